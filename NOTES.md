# Notes

## Open questions
- **Should the report count what's read through digital silence?** To notice an out-of-date spill file,
  a run reads three times over any audio that its writes leave as it was. It also reads a silent end
  that it cuts off. Reports were to stay as they are, so `read` is too low for such a recording.

## Rules that must always hold
1. The finished file is, byte for byte, what I'd get by rendering my edits into a fresh file.
2. No edit ever splits a sample frame.
3. No block of my recording is lost while a later write still needs it.
4. A run never takes more extra space than its dry run said.
5. A dry run, or a run that's refused, leaves my recording as it was.
6. If a run with a spill file is killed, or the power or the disk fails, I can still finish it. But a
   clip that's needed and lost blocks the run, until the same audio is put back.
7. Within README.md's limits, I never get wrong or lost audio with exit code 0 because the recording
   grew or was renamed, a clip was rewritten or half edited, the spill file was out of date, or parked
   audio was damaged.
8. A run that's only killed, or loses power, still finishes exactly, with no false alarm.
9. Fading never changes the finished file's length, or any frame outside a fade.
10. A faded sample never lies outside the two that it blends, so fading can't clip.
11. No frame is faded twice: however often a run is killed and resumed, it ends with the same bytes.
12. No run loses or changes the tail, unless I cut the last whole frame, or it's damaged while it's
    parked. That gives exit code 4.
13. No run removes another's spill file, or edits a file that another run is using.

## Other rules
- Blocks are parked in a spill file by default. Parking in memory has to be asked for.
- A recording with several hard links is refused even for a dry run, though a run that's unfinished
  can still be resumed under its own name.
- More may be parked than a deadlock needs. A deadlock is broken by a batch of blocks, and with a
  spill file, a round also counts as stuck if less than 1/64 of a batch is ready. Audio that slides
  by less than that, or by less than a block, is written twice. `--batch 1` parks a block at a time.
  Finely shuffled audio needs far more than a few blocks: 58 MB for 10,000 segments of a 1.4 GB file.
- Extra space is the recording's growth, the spill file, and the holes of a sparse recording that may
  get filled, rounded up to 4 KB. Memory for parking is reported on its own line. Memory for planning
  and the file system's own records aren't counted.
- A recording or a clip is refused if it has a WAV header (RIFF, RIFX, RF64, BW64 or Wave64). Other
  headers, such as AIFF's, are taken for audio.
- The *tail* is the bytes after a file's last whole frame. A clip that has one is refused. So is a
  recording, unless it has a whole frame too and `--keep-tail` is given, even to `--resume`.
- The tail is kept once, straight after the last whole frame at the end of the finished file, or is cut
  with that frame. If the frame is copied or repeated, the tail follows only the one that ends the
  file. If it isn't cut and doesn't end the file, the run is refused, even with `--dry-run` or `--joins`.
- Positions, times and the lengths of stretches count only whole frames, and sizes count the tail too.
  It makes no join, and no fade changes it or draws on it.
- A position past the end is refused. A part with no frames is allowed, and does nothing.
- A time that's exactly halfway between two gaps goes to the later one.
- A clip has to be inside the folder of clips, even through a link, and can't be the recording.
- A run has its recording and its spill file to itself, and shares its clips, until it ends. That
  includes a clip that it has used up. `--dry-run` and `--joins` share the recording too. A run that
  can't have a file that way is refused at once, even with `--resume`.
- A run whose spill file has been renamed or moved still finishes, and leaves it for `--resume` to clear.
- A new run waits if another was suspended just as it was removing a spill file of the same name.
- Any run, even a dry or resumed one, is refused while another program has the recording open for
  writing. Where the system can't tell, it goes ahead.
- If the recording grows during a run, nothing is cut off. That's a plain refusal if it's seen before
  any space is reserved. Later, a run with a spill file exits with 3 and gives the size to cut it back
  to, and `--resume` is refused until that's done. A run with none exits with 4, and gives the bytes
  at which the edited audio ends and the new audio starts, or says that it made no edit.
  Audio that arrives just as the recording is lengthened may be followed by zeros.
- Audio that's appended just as a run truncates the recording is lost, with exit code 0. That's some
  tens of microseconds as the edit starts, and again at its end if the file shrinks.
- A clip counts as changed if its size or times move between the run's opening it, which follows
  reading the edit list, and its last use. That's a plain refusal if it's seen before any space is
  reserved. Later, a run with a spill file exits with 3. One with none uses what it finds, with zeros
  for any part that's missing, and exits with 4. Deleting or renaming an open clip, or setting its
  mode or owner, doesn't count.
- A run is refused if the disk has less free space than the report's figure.
- The report is printed before the edit starts, and the edit doesn't start if printing fails.
  `--resume` prints none.
- The report's traffic leaves out a few pages at each step, for the records of progress, and the
  samples of old audio. Those are 64 pages, about 128 bytes in each round, and up to 1 MB of an end that's
  cut off. The last two go on through any silence.
- Space that's preallocated past the recording's end is given back when the edit starts.
- A sparse recording's holes keep the space that was reserved for them, even if the run is called
  off. On a file system that can't reserve it, they get it only as they're written.
- A run with a spill file first syncs the recording, the clips and the folders that name the clips.
- An edit that only cuts off the end needs no spill file.
- With no spill file, Ctrl-C and other requests to stop are ignored once writing has begun.
- Only the user who started a run can read its spill file. If the recording is named through a symbolic
  link, the spill file goes beside the real file, and messages give its real path.
- Any run on a half-edited recording that was renamed within its folder changes nothing, exits with
  3, and gives the spill file and the name to put back. The recording is known by its inode, its time
  of creation and its audio, or by its audio alone if both files have since moved to another disk.
  Anything else whose name ends in ".spill" is ignored, unless it's RECORDING.spill.
- After a move to another disk, a look-alike is held up too, if the run stopped in its first round and
  the recording is no longer under its name. That's a file, such as a backup, that matches the
  recording outside that round's blocks.
- `--resume` is refused if the plan differs, or if the recording has changed: its size, any byte
  that an earlier step wrote, or one of the samples of old audio. So it reads all that was
  written. It can't check the blocks of the step that was interrupted.
- If a run stopped while reserving space, `--resume` is refused while anything is past the recording's
  old end, unless that's just as many zeros as the run adds. The message says to cut it back to its old size.
- `--resume` is also refused if a clip that it still needs has changed. To notice that, a run with a
  spill file reads each clip once more, and so does its dry run. A clip that's used up may be gone.
  It isn't used up while a fade still needs it.
- `--resume` is refused if any join's fade would have another length, or its samples another size,
  encoding or byte order. Options that come to the same fades are accepted: `5f` for `4f`, either byte
  order for 8 bits, and any encoding if nothing is faded.
- If the spill file's copy of the edit list is damaged, `--resume` needs the list and every clip,
  and checks only the clips' lengths.
- If parked audio is damaged or cut off, while a run waits or is going, the run still finishes. It
  prints the times of all that came from each damaged block, rounded outward, then removes the spill
  file, and exits with 4. Damage to a block that's no longer needed is ignored. A block also counts
  as damaged if both copies of its checksum are.
- The times that are listed as damaged cover the faded frames that drew on damaged audio. They stop at
  the last whole frame, and a tail that came from a damaged block is listed on a line of its own.
- A run keeps track of about 1,500 separate damaged places, or about 350 separate accidents. Past
  that, it lists all audio that's unparked from then on, which covers every wrong byte, but not to
  within a block.
- The checksums take 8 KB of extra space for each 1,024 blocks that are parked at once, rounded up.
  The report counts that, and the traffic of writing them and reading parked blocks back.
- An earlier release's spill file resumes with the checks that it had. So damage to its parked audio
  may not be noticed, and nor may a rename until this release has resumed it.
- Each repetition of a part takes about 80 bytes of memory, so repeating one frame for ten minutes
  takes over 2 GB. Each fade takes about 200 more. A run that runs out of memory exits with 102.
- `--resume` with no spill file exits with 1. The run then either never began or had finished. After
  a kill that leaves no spill file, only the recording itself can show which.
- `--encoding` and `--big-endian` are allowed without `--fade`, and then do nothing, though `float`
  still needs `--bits 32`. A fade of under two frames fades nothing, but still needs `--encoding`.
- `--joins` gives a clip's name with no folder of clips before it, and prints nothing if there's no
  join.
