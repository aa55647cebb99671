// The layouts that spill files have had, and what's done differently for the earlier ones. All of
// them can be resumed, and scenes/old_spills/ has one of each. Each has what the one before it had,
// and:
//
//   1  The two records, and then the parking area. A record has a checksum of one page that was written.
//   2  One checksum for all the clips.
//   3  The inputs, with a checksum for each clip. A checksum of all that was written, and samples of the
//      old audio. These replace the checksums of 1 and 2.
//   4  The two tables, and the damage that was found. Both files' ids and the settings, which find a
//      renamed recording. The last bytes of the old end.
//   5  The fade, after the inputs.
//   6  Tripwires, the rest of the old end, and the step :close. This is the layout that new runs write.
//
// A file doesn't give its layout's number. A field that it lacks reads as its default, which
// usually leaves nothing to check. Resuming may fill in such fields, but it never moves the file's
// parts.
import io
import ./checksums
import ./job { Job }
import ./plan { Plan }
import ./spill { Progress }
import ./steps

// Before layout 3, only a page from the last round was recorded. `checksum` is the recording's
// `checksums.written_checksum`, as it is now.
pub fn has_written_audio(
  recording: io.File,
  plan: Plan,
  progress: Progress,
  checksum: u32,
) -> Bool {
  if progress.written_checksum is some(expected) { return checksum == expected }

  round = steps.rounds_done(plan, progress.next_step)
  if round == 0 { return true }
  start = Int(plan.blocks_in(round)[0]) * plan.block_size
  checksums.page_checksum(recording, start, plan.finished.size) == progress.sample_checksum
}

// Whether layout 2's checksum shows that a clip has changed, while any is still needed.
pub fn has_other_clips(progress: Progress, job: Job) -> Bool {
  expected = progress.clip_checksum else return false
  if steps.clips_needed(job.plan, progress.next_step).is_empty() { return false }

  var sum: u32 = 0
  for index in 0..job.clips.size { sum = checksums.add_file(sum, job.clip(index).file) }
  sum != expected
}

// Before layout 4, the tables had no entries, so damage to parked audio can't be found or reported.
pub fn checks_parked_audio(progress: Progress) -> Bool { progress.table_size > 0 }

// Before layout 6, reserving could leave the recording with any size between its old and new ones.
pub fn grows_gradually(progress: Progress) -> Bool { not progress.grows_at_once }
