# Reviews

## 2027-01-08, at c7aee60

### What I tried
All of it was with the built program, on real files.
- About 65,000 generated edit lists against a renderer of my own, with tails, clips, fades in each
  encoding, and frames of 1 byte to 12 KB. They took in about 12,000 resumes after kills and disk
  errors, some with a damaged spill file. No byte was wrong without being listed as damaged, and no
  interrupted run had taken more space than its dry run said.
- 500 short lists planned for 1.4 GB, and 300,000 faded cuts made in it, which took 3 s.
- Links, pipes, closed and full streams, odd names, 3,000 clips, and piping the program into itself.
- Files that were renamed, replaced, appended to or cut short, during a run and before a resume.

### Bugs, worst first
Unless it says otherwise, s.raw is 57,600,000 random bytes, with `--rate 48000 --channels 2 --bits 16`.
To act during a run, I held it with SIGSTOP. To kill one at a call, I used
`strace -f -e inject=CALL:signal=KILL:when=1`.

**1. A run can delete another run's spill file, which ruins that other recording.**
- Input: start `cut 0 0.1` on s.raw. Partway, rename s.raw and s.raw.spill together, as README.md
  allows, to a.raw and a.raw.spill. Put the next recording at s.raw, and start `move 4:00 end to 0` on
  it. Let the first run finish while the second is partway. Nothing is killed.
- Right: both finish, or can be resumed (rules 3 and 6).
- Got: the first exits with 0, s.raw.spill is gone, and a.raw.spill is left behind. The second exits
  with 3 and says to resume, but `--resume` says "there's no unfinished run to resume". s.raw stays
  half edited, and its parked audio is lost. With `cut 0 0.1` as a second run that was killed, repeating
  its command gave exit 0 and 20 MB of wrong audio.
- It also happens with no rename: give both runs `cur/s.raw`, and point the link `cur` at the next
  episode's folder between their starts.

**2. Appended audio is lost with exit code 0 when digital silence is involved.** Each case needs a kill
in a short window. Both use `--rate 10 --channels 1 --bits 16 --keep-tail`.
- Right: a refusal that gives the size to cut back to. Rule 7 says so, and neither case is among
  README.md's limits.
- At the end: s.raw is 9,000 `a`s and 1,000 zero bytes. Kill `cut 0 500f` at `unlinkat`, which leaves
  the finished 9,000 bytes and the spill file. Append 800 `N`s and 200 zero bytes. `--resume` exits with
  0, and all 1,000 are gone. If 4 more bytes were appended, it says to cut back to 10,000 bytes, not
  9,000, and doing as it says loses the same 1,000.
- At the start: s.raw is `aabbccdde` and ad.raw is `XXYY`. Kill `insert ad.raw at 1f` at `ftruncate`,
  which leaves s.raw as it was. Append three zero bytes. `--resume` exits with 0 and gives
  `aaXXYYbbccdde`, without them, so the rest of the stream will be out of step. NOTES.md hints at this
  one ("anything but zeros").

**3. Edits that keep the length park all their blocks at once, whatever `--batch` says.**
- Input: 200 bleeps. For each T from 1 to 200, `cut T T.5` and `insert beep.raw at T`, with a clip of
  96,000 bytes and `--batch 1`.
- Right: about one block at once. NOTES.md says "`--batch 1` parks a block at a time", SPEC.md says
  "a few", and no bleep depends on another. With `--fade 2f --encoding signed` added, it does report
  "at most 1 at once" and 28,672 bytes of extra space.
- Got: "at most 375 at once" and 1,560,576 bytes. 1,000 bleeps in two hours ask for 7.7 MB, against
  61 KB with that fade. The figure is honest, but a nearly full disk may not have it.

**4. A spill file that's cut short inside its copy of the edit list blocks the run.**
- Input: kill `cut 0 0.1` partway. Cut its spill file from 12,288 bytes to 12,287, or to 8,192, and
  give `--resume` the edit list.
- Right: it finishes. NOTES.md says that a damaged copy of the list just means giving the list, and
  it does finish exactly if that whole page is zeroed instead.
- Got: exit 1, "s.raw.spill is damaged, or isn't a spill file", while a new run exits with 3. The
  recording stays half edited. Padding the 12,287 bytes with a zero by hand lets it finish exactly.

**5. A clip that nobody wrote to is said to have changed.**
- Input: `cut 0 0.1`, `insert ad.raw at 4:00` and `cut 4:00 4:01`. Early in the run, `chmod` or `chown`
  ad.raw to what it already has, as a routine `chmod -R` would, or rename it and rename it back.
- Right: exit 0. NOTES.md says that renaming a clip, or setting its mode or owner, doesn't count.
- Got: exit 3, "./ad.raw has changed. Put its first audio back", with the recording half edited until
  it's resumed. With `--in-memory`, exit 4 and "may have the wrong audio there", though it's right.

**6. A clip can't be named as `./ad.raw`.**
- Input: `insert ./ad.raw at 0`, with ad.raw in the current folder.
- Right: it's inserted, since it's inside the folder of clips. The program's own messages spell it so.
- Got: exit 1, "./ad.raw isn't in the folder of clips", which is untrue. Its full path gets the same.

### Known gaps, for the owner to decide
README.md or NOTES.md names each of these. I saw each one, and each could hurt a user.
- A half-edited recording that's moved out of its folder without its spill file is scrambled by the
  next run, with exit 0.
- Copying another take of the same size over the recording during a run leaves a file that's neither
  take nor the edit of either, with exit 0.
- `--resume` can't check the interrupted step's blocks. If those are the whole file, it overwrites
  another take of the same size: `123456789` became `aaccdde`, with exit 0.
- Audio that's appended just as the run truncates the file is lost, with exit 0. That matters more with
  `--keep-tail`, which is for a stream that's waiting to append.
- An AIFF header is taken for audio, so `cut 0 0.1` removes it, with exit 0.
- A tail that's damaged while it's parked is changed, against rule 12's words. The run does say so,
  and exits with 4.
- Repeating one frame for ten minutes took 1.7 GB of memory, even as a dry run.

## 2027-01-08, at 0f3c211

The code is the same as in the review above, so its bugs still stand. These are numbered on from them.

### What I tried
All of it was with the built program, on real files. These turned up no bug:
- 2,300 runs that five earlier releases had started, each finished by this one.
- An error or a kill at each file operation of six short runs, Ctrl-C while the list is being typed or
  piped in, and four `--resume`s at once, 300 times.
- A killed and resumed edit of 4.6 GB, and about 500 edits of sparse files. Those kept to the dry run's
  space on tmpfs. On ext4, 33 took 4 KB more, which I put down to the file system's own records.
- A half-edited recording reached through `..`, `/./`, links, and names that aren't UTF-8.

I didn't try real power cuts or a really full disk. The unreadable page and the slow disk were simulated.

### Bugs, worst first
s.raw and its options are as above, and ad.raw is 5,760,000 random bytes. "Killed at write N" means
`strace -f -e inject=pwrite64:signal=KILL:when=N`.

**7. `--resume` accepts a spill file that's behind its recording, and gives wrong audio with exit 0.**
Moving both files to another disk during a run can cause that, and more often ruins the recording.
- Input: run `cut 0 0.1`, killed at write 20. Copy s.raw.spill. Resume, killed at write 100. Put the
  copy back, and resume.
- Right: a refusal, or the right audio (rule 1).
- Got: exit 0, and about 520 KB of wrong audio.
- With no kill: just after a run starts, `mv` both files, or their folder, to another file system.
  README.md says only to "move them only together". I did it 72 times, with `cut 0 0.1`, `cut 0 0.5` and
  `move 4:00 end to 0`. Each run exited with 3. Then 22 resumes were right, 4 exited with 0 and up to
  220 KB of wrong audio, and 46 were refused with "has changed since the unfinished run", which left
  the only copy half edited for good. That took in all 24 tries of `mv s.raw s.raw.spill FOLDER`.

**8. A half-edited recording is inserted as a clip, with exit 0.**
- Input: run `move 20 end to 0` on ad.raw, killed at write 1000. With ad.raw.spill still beside it, run
  `insert ad.raw at 1:00` on s.raw.
- Right: a refusal that says to finish ad.raw first, as a run on ad.raw itself gives. README.md says
  that such a file mustn't even be played.
- Got: exit 0 and no warning. s.raw has 30 s of scrambled audio, which is neither the old ad nor the
  edited one.

**9. One unreadable page in the spill file blocks the run, even if the page is a spare copy.**
- Input: run `move 4:00 end to 0`, killed at write 100. Give `--resume` the list, while every read that
  touches one 4 KB page of the spill file fails with EIO until that page is rewritten, as at a bad
  sector. I did that by ptrace, for pages 0 to 4, 30 and the last.
- Right: it finishes (rule 6). NOTES.md says that it does so with a damaged list or damaged parked audio.
  With the same page zeroed instead, it gives exit 4 and the times for pages 4 and 30, which are audio,
  and the exact file for the other five.
- Got: "s.raw.spill: the system reported an error" at each try, and the recording stays half edited.
  Pages 0 to 2 give exit 1. The others give exit 3, and advice to resume again.

**10. A half-edited recording that's named as `/dev/stdin` is edited afresh.**
- Input: run `cut 0 0.1`, killed at write 3000. Then, with the same list,
  `recut /dev/stdin edits.txt --in-memory < s.raw`.
- Right: exit 3, as through another link to s.raw, or a refusal, as `/dev/fd/3` gets.
- Got: exit 0 and 16 MB of wrong audio, and `--resume` is then refused. A dry run exits with 0 too.

**11. The advice for a recording that has grown can pass off the run's own padding as new audio.**
- Input: add a byte to s.raw. Run `insert ad.raw at 1:00` with `--keep-tail`, killed at write 4, while
  it's reserving space. Append 1,003 bytes, and resume.
- Right: the message gives byte 63,360,001, where the new audio starts, as after a kill at write 20.
- Got: "Save the new audio at its end, and cut it back to 57600001 bytes". Saving what's past that size
  gives 5,760,000 zeros and then the 1,003 bytes. Put back after the edit, that's 30 s of silence in the
  middle of the tail's frame.

**12. A list whose lines end in CR alone is ignored if it starts with a comment.**
- Input: `printf '# Pauses\rcut 1 2\r'`.
- Right: the cut is made, or the list is refused, as `cut 1 2\rcut 3 4` is.
- Got: exit 0, with no edit made.

**13. The report's `read` is up to 1 MB too low when the recording gets longer.**
- Input: `insert ad.raw at end` with `--in-memory`, and a clip of 960,000 bytes.
- Right: about the 1,922,072 bytes that strace counts. NOTES.md leaves out only the records of progress
  and the samples, and this run has neither.
- Got: "read: 962048 bytes".

### Known gaps, for the owner to decide
README.md or NOTES.md allows each of these. I saw each one, and each could hurt a user.
- One run can edit a clip that another is using. While `insert ad.raw at 0:10` ran on s.raw, `cut 0 1`
  on ad.raw exited with 0. The first run then stopped, and asked for the clip's first audio, which has
  no undo. With no backup of the ad, the whole recording stays half edited.
- A clip that another program has open for writing isn't refused, though a recording is. With its
  writer stalled after 65,536 bytes, just those were inserted, with exit 0.
- `--resume` only samples the audio that it hasn't reached. After a kill, I zeroed 700 KB of that in
  place, and it exited with 0.
- With one damaged byte in the spill file's copy of the list, `--resume` took another clip of the same
  length, with exit 0 and no word that it couldn't check it.
- A half-edited recording that's renamed within its folder isn't recognized if it's also shortened,
  even by a one-byte tail. The next run left 16 MB of wrong audio, with exit 0.
- One short cut can take minutes on a disk that's slow to sync. With 5 ms added to each sync, on 1.4 GB,
  `cut 0 0.4` made 56,255 syncs and took 5 minutes, where `cut 0 0.3` took 13 s and 4 MB more space.
  `--batch 8M` takes it from 18,749 rounds to 165.
