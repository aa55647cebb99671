// Checksums that stop a run from being resumed with the wrong edits or clips, or on the wrong file.
// They catch accidents, and aren't meant to stand up to forgery.
import crc
import io
import ./fades { Fade }
import ./old_end
import ./plan { Plan }
import ./sizing { page_size }
import ./spill { Clip, Progress }
import ./steps { Step }
import ./timeline { Source }

const sample_count = 64

// Covers all that decides the transfers, so it also catches a release that plans differently.
pub fn plan_checksum(plan: Plan) -> u32 {
  var sum = add(add(0, plan.old_size), plan.block_size)
  for piece in plan.finished.pieces {
    sum = add(add(add_source(sum, piece.source), piece.from), piece.size)
  }

  for fade in plan.finished.fades { sum = add_fade(sum, fade) }

  for block, round in plan.parking.round_of {
    sum = add(add(sum, round), if plan.parking.slot(u32(block)) is some(slot) { slot } else { -1 })
  }

  sum
}

fn add_source(sum: u32, source: Source) -> u32 {
  match source {
    :clip(clip) => add(sum, clip)
    :recording => add(sum, -1)
    :fade(_) => add(sum, -2)
  }
}

fn add_fade(before: u32, fade: Fade) -> u32 {
  coding = fade.coding
  var sum = add(add(crc.crc32(before, coding.encoding.name), coding.sample_size), fade.frame_size)

  // A single byte has no order.
  if coding.sample_size > 1 { sum = add(sum, Int(coding.is_big_endian)) }
  for side in [fade.outgoing, fade.incoming] {
    sum = add(add(add_source(sum, side.source), side.from), side.file_size)
  }

  sum
}

fn add(sum: u32, number: Int) -> u32 { crc.crc32(sum, u64.wrap(number).le_bytes()) }

// Covers every byte of the clip. Its time would miss a replacement that kept it, and would refuse a
// clip that was put back from a backup.
pub fn describe_clip(clip: io.File) -> Clip {
  Clip { size: clip.size(), checksum: add_file(0, clip) }
}

pub fn add_file(before: u32, file: io.File) -> u32 {
  var sum = before
  file.read_with(f: chunk => { sum = crc.crc32(sum, chunk) })
  sum
}

// Covers all that was written to the recording before this step, in the order that it was written.
pub fn written_checksum(recording: io.File, plan: Plan, step: Step) -> u32 {
  var sum: u32 = 0
  for round in 1..=steps.rounds_done(plan, step) {
    for transfer in plan.writes(round) {
      recording.read_with(transfer.to, transfer.size, chunk => { sum = crc.crc32(sum, chunk) })
    }
  }

  sum
}

// Each covers a page of the recording before any edit. Reading all of it could cost more than the
// edit does.
pub fn old_samples(recording: io.File, plan: Plan) -> List<u32> {
  sample_starts(plan).map(start => page_checksum(recording, start, plan.old_size))
}

fn sample_starts(plan: Plan) -> List<Int> {
  pages = plan.old_size.ceil_div(page_size)
  count = min(pages, sample_count)
  List.filled_by(count, i => i * pages / count * page_size)
}

fn page_checksum(recording: io.File, start: Int, limit: Int) -> u32 {
  page =
    recording.read_exact(start, min(page_size, limit - start)) else fail recording.error(:changed)
  crc.crc32(0, page)
}

// Returns the size that the run left the recording with. `size` is the one that it has now.
pub fn size_as_left(recording: io.File, size: Size, plan: Plan, progress: Progress) -> Size {
  full_size = max(plan.old_size, plan.finished.size)
  match progress.next_step {
    :reserve => {
      may_be_padded = size == full_size or not progress.grows_at_once
      if may_be_padded and plan.old_size <= size <= full_size { size } else { plan.old_size }
    }
    :park(_) | :write(_) => full_size
    :finish => if size >= full_size and old_end.is_there(recording, plan, progress) {
      full_size
    } else {
      plan.finished.size
    }
    :close => plan.finished.size
  }
}

// Whether the recording's audio is as the run left it, and not a backup or another take that has
// been put in its place. It has to have at least its `size_as_left`, and `written` is its
// `written_checksum` as it is now.
pub fn is_as_left(recording: io.File, plan: Plan, progress: Progress, written: u32) -> Bool {
  expected = progress.written_checksum else return has_old_style_sample(recording, plan, progress)
  written == expected and has_old_samples(recording, plan, progress)
}

// Whether the run has taken a later step than this record knows of.
pub fn has_gone_further(recording: io.File, plan: Plan, progress: Progress) -> Bool {
  step = progress.next_step
  if step is :finish | :close { return false }
  begun = steps.rounds_begun(plan, step)
  progress.tripwires.any(wire => wire.round(plan) > begun and not wire.is_intact(recording))
    or not old_end.has_sample(recording, plan, progress)
}

// Whether the file has the audio that the run left, though more may have been appended.
pub fn could_be_left(file: io.File, plan: Plan, progress: Progress) -> Bool {
  size = file.size()
  size >= size_as_left(file, size, plan, progress)
    and has_old_samples(file, plan, progress)
    and progress.written_checksum == written_checksum(file, plan, progress.next_step)
}

// Compares the samples that no step has begun to overwrite or cut off.
fn has_old_samples(recording: io.File, plan: Plan, progress: Progress) -> Bool {
  step = progress.next_step
  last_begun = steps.rounds_begun(plan, step)
  starts = sample_starts(plan)
  for index, expected in progress.old_samples {
    start = starts[index]
    is_touched = plan.parking.round_of[start / plan.block_size] <= last_begun
      or (step is :finish | :close and start + page_size > plan.finished.size)
    if not is_touched and page_checksum(recording, start, plan.old_size) != expected {
      return false
    }
  }

  true
}

// Earlier releases recorded only a page from the last round that they had written.
fn has_old_style_sample(recording: io.File, plan: Plan, progress: Progress) -> Bool {
  round = steps.rounds_done(plan, progress.next_step)
  if round == 0 { return true }
  start = Int(plan.blocks_in(round)[0]) * plan.block_size
  page_checksum(recording, start, plan.finished.size) == progress.sample_checksum
}

// Reserving adds only zeros, and when it's taken again it cuts off whatever is past the old end.
pub fn has_only_padding(recording: io.File, plan: Plan) -> Bool {
  var is_padding = true
  recording.read_with(at: plan.old_size, f: chunk => {
    if chunk.any(byte => byte != 0) { is_padding = false }
  })

  is_padding
}
