// Checksums that stop a run from being resumed with the wrong edits or clips, or on the wrong file.
// They catch accidents, and aren't meant to stand up to forgery.
import crc
import io
import ./plan { Plan }
import ./rounds { Round }
import ./sizing { page_size }
import ./spill { Progress, Step }

// Covers all that decides the transfers, so it also catches a release that plans differently.
pub fn plan_checksum(plan: Plan) -> u32 {
  var sum = add(add(0, plan.old_size), plan.block_size)
  for piece in plan.finished.pieces {
    source = if piece.source is :clip(clip) { clip } else { -1 }
    sum = add(add(add(sum, source), piece.from), piece.size)
  }

  for block, round in plan.parking.round_of {
    sum = add(add(sum, round), if plan.parking.slot(u32(block)) is some(slot) { slot } else { -1 })
  }

  sum
}

fn add(sum: u32, number: Int) -> u32 { crc.crc32(sum, u64.wrap(number).le_bytes()) }

// Covers every byte of the clips. Their times would miss a replacement that kept them, and would
// refuse a clip that was put back from a backup.
pub fn clip_checksum(clips: [io.File]) -> u32 {
  var sum: u32 = 0
  for clip in clips {
    clip.read_with(f: chunk => { sum = crc.crc32(sum, chunk) })
  }

  sum
}

// Whether the rest of the run would get the audio that it started with. Once the last of that is
// written, the clips no longer matter, and the user may not have them.
pub fn has_same_clips(clips: [io.File], plan: Plan, progress: Progress) -> Bool {
  expected = progress.clip_checksum else return true
  for round in rounds_done(plan, progress.next_step) + 1..=plan.round_count() {
    if plan.writes(round).any(transfer => transfer.source is :clip(_)) {
      return clip_checksum(clips) == expected
    }
  }

  true
}

// Returns how many rounds were written before this step.
fn rounds_done(plan: Plan, step: Step) -> Round {
  match step {
    :reserve => 0
    :park(current) | :write(current) => current - 1
    :finish => plan.round_count()
  }
}

// Covers a page from the last round that was written before this step, or is 0 if there's none.
pub fn sample_checksum(recording: io.File, plan: Plan, step: Step) -> u32 {
  round = rounds_done(plan, step)
  if round == 0 { return 0 }
  start = Int(plan.blocks_in(round)[0]) * plan.block_size
  page = recording.read_exact(start, min(page_size, plan.finished.size - start))
    else fail recording.error(:changed)
  crc.crc32(0, page)
}

// Whether the recording looks as the run left it, and not like a backup that has been put back.
pub fn is_as_left(recording: io.File, plan: Plan, progress: Progress) -> Bool {
  size = recording.size()
  full_size = max(plan.old_size, plan.finished.size)
  has_right_size = match progress.next_step {
    :reserve => plan.old_size <= size <= full_size
    :park(_) | :write(_) => size == full_size
    :finish => size == full_size or size == plan.finished.size
  }

  has_right_size
    and sample_checksum(recording, plan, progress.next_step) == progress.sample_checksum
}
