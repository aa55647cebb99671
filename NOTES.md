# Notes

## Rules that must always hold
README.md's [known bugs](README.md#known-bugs) break rule 1 for a list whose lines end in CR alone, and
rule 6 for a spill file that's cut short or has an unreadable page.

1. The finished file is, byte for byte, what I'd get by rendering my edits into a fresh file.
2. No edit ever splits a sample frame.
3. No block of my recording is lost while a later write still needs it.
4. A run never takes more extra space than its dry run said.
5. A dry run, or a run that's refused, leaves my recording as it was.
6. However often a run with a spill file is killed, or the power or the disk fails, I can still finish
   it. If it was only killed or lost power, it ends with the same bytes, with no frame faded twice and
   no false alarm. But a clip that's needed and lost blocks the run, until the same audio is put back.
7. Within README.md's limits, I never get wrong or lost audio with exit code 0 because the recording
   grew or was renamed, a clip was rewritten or half edited, the spill file was out of date, or parked
   audio was damaged.
8. Fading never changes the finished file's length, or any frame outside a fade.
9. A faded sample never lies outside the two that it blends, so fading can't clip.
10. No run loses or changes the tail, unless I cut the last whole frame, or it's damaged while it's
    parked. That gives exit code 4.
11. No run removes another's spill file, or edits a file that another run is using.

## Other rules

### Edits and options
- A position past the end is refused, and a time that's exactly halfway between two gaps goes to the
  later one. A part with no frames is allowed, and does nothing.
- A recording or a clip is refused if it has a WAV header (RIFF, RIFX, RF64, BW64 or Wave64). Other
  headers, such as AIFF's, are taken for audio.
- A clip has to be inside the folder of clips, even through a link, and can't be the recording. Some
  names for one that is inside are refused too, which is a [known bug](README.md#known-bugs).
- If the last whole frame is copied, the tail follows only the one that ends the file. Edits that would
  put audio after the tail are refused even with `--dry-run` or `--joins`.
- `--encoding` and `--big-endian` are allowed without `--fade`, and then do nothing, though `float`
  still needs `--bits 32`. A fade of under two frames fades nothing, but still needs `--encoding`.
- `--joins` gives a clip's name with no folder of clips before it, and prints nothing if there's no
  join.

### Space and memory
- Extra space is the recording's growth, the spill file, and the holes of a sparse recording that may
  get filled, rounded up to 4 KB. The file system's own records aren't counted. A run is refused if the
  disk has less free space than that.
- The checksums of parked blocks take 8 KB for each 1,024 that are parked at once, rounded up. The
  report counts that, and the traffic of writing them and reading parked blocks back.
- More may be parked than a deadlock needs. A deadlock is broken by a batch of blocks, and with a
  spill file, a round also counts as stuck if less than 1/64 of a batch is ready. Audio that slides
  by less than that, or by less than a block, is written twice. `--batch 1` parks a block at a time,
  but for a [known bug](README.md#known-bugs) in edits that keep the length. Finely shuffled audio needs
  far more than a few blocks: 58 MB for 10,000 segments of a 1.4 GB file.
- An edit that only cuts off the end needs no spill file.
- Space that's preallocated past the recording's end is given back when the edit starts.
- A sparse recording's holes keep the space that was reserved for them, even if the run is called
  off. On a file system that can't reserve it, they get it only as they're written.
- The report doesn't count memory for planning. Each repetition of a part takes about 80 bytes, so
  repeating one frame for ten minutes takes over 2 GB. Each fade takes about 200 more. A run that runs
  out of memory exits with 102.

### During a run
- The edit doesn't start if its report can't be printed. `--resume` prints none.
- A run with a spill file first syncs the recording, the clips and the folders that name the clips. It
  reads each clip once more, for a checksum, and so does its dry run.
- With no spill file, Ctrl-C and other requests to stop are ignored once writing has begun.
- Only the user who started a run can read its spill file. If the recording is named through a symbolic
  link, the spill file goes beside the real file, and messages give its real path.
- Even a dry run is refused for a recording that has several hard links, or that another program has
  open for writing. A writer holds up `--resume` too, but hard links don't, under the run's own name.
- A run has its recording and its spill file to itself, and shares its clips, until it ends. That
  includes a clip that it has used up. `--dry-run` and `--joins` share the recording too. A run that
  can't have a file that way is refused at once, even with `--resume`. A new run waits only if another
  was suspended just as it was removing a spill file of the same name.
- A clip counts as changed if its size or times move between the run's opening it, which follows
  reading the edit list, and its last use. A run with no spill file uses what it finds, with zeros for
  any part that's missing. Deleting or renaming an open clip, or setting its mode or owner, doesn't
  count, but for a [known bug](README.md#known-bugs).
- If the recording grows while space is being reserved, the new audio may be followed by zeros, and a
  run with no spill file may say that it made no edit.

### Resuming
- `--resume` with no spill file exits with 1. The run then either never began or had finished. After
  a kill that leaves no spill file, only the recording itself can show which.
- `--resume` is refused if the plan differs, if a clip that it still needs has changed, or if the
  recording has: its size, any byte that an earlier step wrote, or one of the samples of old audio. So
  it reads all that was written. It can't check the blocks of the step that was interrupted. A clip
  isn't used up while a fade still needs it.
- The plan differs if any join's fade would have another length, or its samples another size, encoding
  or byte order. Options that come to the same fades are accepted: `5f` for `4f`, either byte order for
  8 bits, and any encoding if nothing is faded. `--keep-tail` is needed just if the recording had a tail.
- If the spill file's copy of the edit list is damaged, `--resume` needs the list and every clip, and
  checks only the clips' lengths. If the copy is cut short or unreadable, see the
  [known bugs](README.md#known-bugs).
- A renamed recording is known by its inode, its time of creation and its audio, or by its audio alone
  if both files have since moved to another disk. A look-alike is then held up too, if the run stopped
  in its first round and the recording is no longer under its name. That's a file, such as a backup,
  that matches the recording outside that round's blocks. Anything else whose name ends in ".spill" is
  ignored, unless it's RECORDING.spill, but for a [known bug](README.md#known-bugs) with an empty
  recording.
- An earlier release's spill file can be resumed. But damage to its parked audio may not be noticed,
  and nor may a rename until this release has resumed it.

### Damage to parked audio
- Parked audio counts as damaged if it's changed or cut off, while a run waits or is going, or if both
  copies of its checksum are. Damage to a block that's no longer needed is ignored. An unreadable block
  stops the run, which is a [known bug](README.md#known-bugs).
- The times that are listed cover all that came from each damaged block, faded frames included, and are
  rounded outward. They stop at the last whole frame, and a damaged tail has a line of its own. The
  spill file is removed once they're printed.
- A run keeps track of about 1,500 separate damaged places, or about 350 separate accidents. Past
  that, it lists all audio that's unparked from then on, which covers every wrong byte, but not to
  within a block.
