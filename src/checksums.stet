// Checksums that stop a run from being resumed with the wrong edits or clips, or on the wrong file.
// They catch accidents, and aren't meant to stand up to forgery.
import crc
import io
import ./fades { Fade }
import ./plan { Plan }
import ./sizing { page_size }
import ./spill { Clip }
import ./steps { Step }
import ./timeline { Source }

const sample_count = 64

// Covers all that decides the transfers, so it also catches a release that plans differently.
pub fn plan_checksum(plan: Plan) -> u32 {
  var sum = add(add(0, plan.old_size), plan.block_size)
  for piece in plan.finished.pieces {
    sum = add(add(add_source(sum, piece.source), piece.from), piece.size)
  }

  for fade in plan.finished.fades { sum = add_fade(sum, fade) }

  for block, round in plan.parking.round_of {
    sum = add(add(sum, round), if plan.parking.slot(u32(block)) is some(slot) { slot } else { -1 })
  }

  sum
}

fn add_source(sum: u32, source: Source) -> u32 {
  match source {
    :clip(clip) => add(sum, clip)
    :recording => add(sum, -1)
    :fade(_) => add(sum, -2)
  }
}

fn add_fade(before: u32, fade: Fade) -> u32 {
  coding = fade.coding
  var sum = add(add(crc.crc32(before, coding.encoding.name), coding.sample_size), fade.frame_size)

  // A single byte has no order.
  if coding.sample_size > 1 { sum = add(sum, Int(coding.is_big_endian)) }
  for side in [fade.outgoing, fade.incoming] {
    sum = add(add(add_source(sum, side.source), side.from), side.file_size)
  }

  sum
}

fn add(sum: u32, number: Int) -> u32 { crc.crc32(sum, u64.wrap(number).le_bytes()) }

// Covers every byte of the clip. Its time would miss a replacement that kept it, and would refuse a
// clip that was put back from a backup.
pub fn describe_clip(clip: io.File) -> Clip {
  Clip { size: clip.size(), checksum: add_file(0, clip) }
}

pub fn add_file(before: u32, file: io.File) -> u32 {
  var sum = before
  file.read_with(f: chunk => { sum = crc.crc32(sum, chunk) })
  sum
}

// Covers all that was written to the recording before this step, in the order that it was written.
pub fn written_checksum(recording: io.File, plan: Plan, step: Step) -> u32 {
  var sum: u32 = 0
  for round in 1..=steps.rounds_done(plan, step) {
    for transfer in plan.writes(round) {
      recording.read_with(transfer.to, transfer.size, chunk => { sum = crc.crc32(sum, chunk) })
    }
  }

  sum
}

// Each covers a page of the recording before any edit. Reading all of it could cost more than the
// edit does.
pub fn old_samples(recording: io.File, plan: Plan) -> List<u32> {
  sample_starts(plan).map(start => page_checksum(recording, start, plan.old_size))
}

pub fn sample_starts(plan: Plan) -> List<Int> {
  pages = plan.old_size.ceil_div(page_size)
  count = min(pages, sample_count)
  List.filled_by(count, i => i * pages / count * page_size)
}

pub fn page_checksum(recording: io.File, start: Int, limit: Int) -> u32 {
  page =
    recording.read_exact(start, min(page_size, limit - start)) else fail recording.error(:changed)
  crc.crc32(0, page)
}
