# Reviews

## 2027-01-08, at c7aee60

### What I tried
All of it was with the built program, on real files.
- About 65,000 generated edit lists against a renderer of my own, with tails, clips, fades in each
  encoding, and frames of 1 byte to 12 KB. They took in about 12,000 resumes after kills and disk
  errors, some with a damaged spill file. No byte was wrong without being listed as damaged, and no
  interrupted run had taken more space than its dry run said.
- 500 short lists planned for 1.4 GB, and 300,000 faded cuts made in it, which took 3 s.
- Links, pipes, closed and full streams, odd names, 3,000 clips, and piping the program into itself.
- Files that were renamed, replaced, appended to or cut short, during a run and before a resume.

### Bugs, worst first
Unless it says otherwise, s.raw is 57,600,000 random bytes, with `--rate 48000 --channels 2 --bits 16`.
To act during a run, I held it with SIGSTOP. To kill one at a call, I used
`strace -f -e inject=CALL:signal=KILL:when=1`.

**1. A run can delete another run's spill file, which ruins that other recording.**
- Input: start `cut 0 0.1` on s.raw. Partway, rename s.raw and s.raw.spill together, as README.md
  allows, to a.raw and a.raw.spill. Put the next recording at s.raw, and start `move 4:00 end to 0` on
  it. Let the first run finish while the second is partway. Nothing is killed.
- Right: both finish, or can be resumed (rules 3 and 6).
- Got: the first exits with 0, s.raw.spill is gone, and a.raw.spill is left behind. The second exits
  with 3 and says to resume, but `--resume` says "there's no unfinished run to resume". s.raw stays
  half edited, and its parked audio is lost. With `cut 0 0.1` as a second run that was killed, repeating
  its command gave exit 0 and 20 MB of wrong audio.
- It also happens with no rename: give both runs `cur/s.raw`, and point the link `cur` at the next
  episode's folder between their starts.

**2. Appended audio is lost with exit code 0 when digital silence is involved.** Each case needs a kill
in a short window. Both use `--rate 10 --channels 1 --bits 16 --keep-tail`.
- Right: a refusal that gives the size to cut back to. Rule 7 says so, and neither case is among
  README.md's limits.
- At the end: s.raw is 9,000 `a`s and 1,000 zero bytes. Kill `cut 0 500f` at `unlinkat`, which leaves
  the finished 9,000 bytes and the spill file. Append 800 `N`s and 200 zero bytes. `--resume` exits with
  0, and all 1,000 are gone. If 4 more bytes were appended, it says to cut back to 10,000 bytes, not
  9,000, and doing as it says loses the same 1,000.
- At the start: s.raw is `aabbccdde` and ad.raw is `XXYY`. Kill `insert ad.raw at 1f` at `ftruncate`,
  which leaves s.raw as it was. Append three zero bytes. `--resume` exits with 0 and gives
  `aaXXYYbbccdde`, without them, so the rest of the stream will be out of step. NOTES.md hints at this
  one ("anything but zeros").

**3. Edits that keep the length park all their blocks at once, whatever `--batch` says.**
- Input: 200 bleeps. For each T from 1 to 200, `cut T T.5` and `insert beep.raw at T`, with a clip of
  96,000 bytes and `--batch 1`.
- Right: about one block at once. NOTES.md says "`--batch 1` parks a block at a time", SPEC.md says
  "a few", and no bleep depends on another. With `--fade 2f --encoding signed` added, it does report
  "at most 1 at once" and 28,672 bytes of extra space.
- Got: "at most 375 at once" and 1,560,576 bytes. 1,000 bleeps in two hours ask for 7.7 MB, against
  61 KB with that fade. The figure is honest, but a nearly full disk may not have it.

**4. A spill file that's cut short inside its copy of the edit list blocks the run.**
- Input: kill `cut 0 0.1` partway. Cut its spill file from 12,288 bytes to 12,287, or to 8,192, and
  give `--resume` the edit list.
- Right: it finishes. NOTES.md says that a damaged copy of the list just means giving the list, and
  it does finish exactly if that whole page is zeroed instead.
- Got: exit 1, "s.raw.spill is damaged, or isn't a spill file", while a new run exits with 3. The
  recording stays half edited. Padding the 12,287 bytes with a zero by hand lets it finish exactly.

**5. A clip that nobody wrote to is said to have changed.**
- Input: `cut 0 0.1`, `insert ad.raw at 4:00` and `cut 4:00 4:01`. Early in the run, `chmod` or `chown`
  ad.raw to what it already has, as a routine `chmod -R` would, or rename it and rename it back.
- Right: exit 0. NOTES.md says that renaming a clip, or setting its mode or owner, doesn't count.
- Got: exit 3, "./ad.raw has changed. Put its first audio back", with the recording half edited until
  it's resumed. With `--in-memory`, exit 4 and "may have the wrong audio there", though it's right.

**6. A clip can't be named as `./ad.raw`.**
- Input: `insert ./ad.raw at 0`, with ad.raw in the current folder.
- Right: it's inserted, since it's inside the folder of clips. The program's own messages spell it so.
- Got: exit 1, "./ad.raw isn't in the folder of clips", which is untrue. Its full path gets the same.

### Known gaps, for the owner to decide
README.md or NOTES.md names each of these. I saw each one, and each could hurt a user.
- A half-edited recording that's moved out of its folder without its spill file is scrambled by the
  next run, with exit 0.
- Copying another take of the same size over the recording during a run leaves a file that's neither
  take nor the edit of either, with exit 0.
- `--resume` can't check the interrupted step's blocks. If those are the whole file, it overwrites
  another take of the same size: `123456789` became `aaccdde`, with exit 0.
- Audio that's appended just as the run truncates the file is lost, with exit 0. That matters more with
  `--keep-tail`, which is for a stream that's waiting to append.
- An AIFF header is taken for audio, so `cut 0 0.1` removes it, with exit 0.
- A tail that's damaged while it's parked is changed, against rule 12's words. The run does say so,
  and exits with 4.
- Repeating one frame for ten minutes took 1.7 GB of memory, even as a dry run.
