# Notes

## Open questions
- **What should happen if a run is interrupted?** The spec doesn't say, but the recording may be the
  only copy. So blocks are parked in a spill file by default, and a run that was stopped can be
  finished later. Parking in memory, which can't survive a crash, has to be asked for.
- **What does an edit list look like?** The spec gives no format. Every position in ours refers to
  the recording before any edit, as a pause detector would report it.

## Rules that must always hold
1. The finished file is, byte for byte, what I'd get by rendering my edits into a fresh file.
2. No edit ever splits a sample frame.
3. No block of my recording is lost while a later write still needs it.
4. A run never takes more extra space than its dry run said.
5. A dry run, or a run that's refused, leaves my recording as it was.
6. If a run with a spill file is killed, or the power or the disk fails, I can still finish it.
