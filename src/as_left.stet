// Whether a file is as an unfinished run left its recording, and not a backup or another take.
// That's asked for two reasons. `check` decides whether it's safe to go on writing, so it accepts
// nothing but an exact match. `could_be` decides whether a file is half edited, which it still is
// if it has since grown, or if its spill file is out of date. Nothing here changes a file.
import io
import ./checksums
import ./layouts
import ./plan { Plan }
import ./refusal { Refusal }
import ./sizing { page_size }
import ./spill { Progress }
import ./steps
import ./tripwire

pub data Found { size: Size, written_checksum: u32 }

// Refuses a recording that the run can't be resumed on.
pub fn check(recording: io.File, plan: Plan, progress: Progress) -> Found {
  // The size comes second, so that it shows any audio that's appended during this long read.
  written_checksum = checksums.written_checksum(recording, plan, progress.next_step)
  size = recording.size()
  expected_size = size_as_left(recording, size, plan, progress)
  changed = "{recording.name} has changed since the unfinished run"
  if size < expected_size
      or not layouts.has_written_audio(recording, plan, progress, written_checksum)
      or not has_old_samples(recording, plan, progress)
      or has_gone_further(recording, plan, progress) {
    fail Refusal { message: changed }
  }

  if size > expected_size {
    fail Refusal { message: "{changed}: it has grown. {growth_advice(expected_size)}" }
  }

  if progress.next_step is :reserve and not has_only_padding(recording, plan) {
    advice = "If that isn't audio, cut it back to {plan.old_size} bytes"
    fail Refusal { message: "{changed}: it has grown. {advice}" }
  }

  Found { size, written_checksum }
}

pub fn growth_advice(size: Size) -> Text {
  "Save the new audio at its end, and cut it back to {size} bytes"
}

// These are the first three tests of `check`. Here the long read is last, since the file is usually
// some other recording.
pub fn could_be(file: io.File, plan: Plan, progress: Progress) -> Bool {
  size = file.size()
  size >= size_as_left(file, size, plan, progress)
    and has_old_samples(file, plan, progress)
    and layouts.has_written_audio(
      file,
      plan,
      progress,
      checksums.written_checksum(file, plan, progress.next_step),
    )
}

// Returns the size that the run left the recording with. `size` is the one that it has now.
fn size_as_left(recording: io.File, size: Size, plan: Plan, progress: Progress) -> Size {
  full_size = max(plan.old_size, plan.finished.size)
  match progress.next_step {
    :reserve => {
      may_be_padded = size == full_size or layouts.grows_gradually(progress)
      if may_be_padded and plan.old_size <= size <= full_size { size } else { plan.old_size }
    }
    :park(_) | :write(_) => full_size
    :finish => if size >= full_size and progress.old_end().is_there(recording, plan) {
      full_size
    } else {
      plan.finished.size
    }
    :close => plan.finished.size
  }
}

// Compares the samples that no step has begun to overwrite or cut off.
fn has_old_samples(recording: io.File, plan: Plan, progress: Progress) -> Bool {
  step = progress.next_step
  last_begun = steps.rounds_begun(plan, step)
  starts = checksums.sample_starts(plan)
  for index, expected in progress.old_samples {
    start = starts[index]
    is_touched = plan.parking.round_of[start / plan.block_size] <= last_begun
      or (step is :finish | :close and start + page_size > plan.finished.size)
    if not is_touched and checksums.page_checksum(recording, start, plan.old_size) != expected {
      return false
    }
  }

  true
}

// Whether the run has taken a later step than this record knows of.
fn has_gone_further(recording: io.File, plan: Plan, progress: Progress) -> Bool {
  step = progress.next_step
  if step is :finish | :close { return false }
  tripwire.is_any_tripped(progress.tripwires, recording, plan, step)
    or not progress.old_end().has_sample(recording, plan)
}

// Reserving adds only zeros, and when it's taken again it cuts off whatever is past the old end.
fn has_only_padding(recording: io.File, plan: Plan) -> Bool {
  var is_padding = true
  recording.read_with(at: plan.old_size, f: chunk => {
    if chunk.any(byte => byte != 0) { is_padding = false }
  })

  is_padding
}
