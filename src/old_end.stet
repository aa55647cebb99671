// The old end is what finishing cuts off a recording that gets shorter. The size alone can't tell
// it from audio that was appended after the cut. Nothing here changes a file.
import crc
import io
import ./plan { Plan }
import ./sizing { page_size }
import ./spill { Progress, Sample }

const sector_size = 512
const piece_size = 1 << 20
const last_bytes_size = 128

// Whether the old end is still to be cut off. The recording has to have at least its old size.
pub fn is_there(recording: io.File, plan: Plan, progress: Progress) -> Bool {
  // A cut that was lost with the power may still have cleared the rest of its page.
  found = sectors(recording, plan)
  for index, expected in progress.cut_sectors {
    sector = found[index]
    if crc.crc32(0, sector) != expected and sector.any(byte => byte != 0) { return false }
  }

  start = plan.old_size - progress.old_end.size
  for index, byte in read(recording, start, plan.old_size) {
    is_cleared = byte == 0 and start + index < first_page(plan)
    if byte != progress.old_end[index] and not is_cleared { return false }
  }

  has_sample(recording, plan, progress)
}

// Covers the first whole pages, as far as a piece that has some sound, since any silence is like
// any other. Reading them all could cost far more than the edit does.
pub fn sample(recording: io.File, plan: Plan) -> Sample {
  var result = Sample { size: 0, checksum: 0 }
  for start in first_page(plan)..plan.old_size by piece_size {
    piece = read(recording, start, min(start + piece_size, plan.old_size))
    result = Sample { size: result.size + piece.size, checksum: crc.crc32(result.checksum, piece) }
    if not is_silent(piece, plan.finished.frame_size) { break }
  }

  result
}

pub fn has_sample(recording: io.File, plan: Plan, progress: Progress) -> Bool {
  expected = progress.cut_sample else return true
  var sum: u32 = 0
  recording.read_with(first_page(plan), expected.size, chunk => { sum = crc.crc32(sum, chunk) })
  sum == expected.checksum
}

// Whether each frame is like the one before. In some encodings, silence isn't zeros.
fn is_silent(audio: [u8], frame_size: Size) -> Bool {
  audio.starts_with(audio[min(frame_size, audio.size)..])
}

pub fn sector_checksums(recording: io.File, plan: Plan) -> List<u32> {
  sectors(recording, plan).map(sector => crc.crc32(0, sector))
}

// Returns what comes before the first whole page, divided where the disk's sectors are.
fn sectors(recording: io.File, plan: Plan) -> List<List<u8>> {
  var result = List<List<u8>>(), start = plan.finished.size
  while start < first_page(plan) {
    end = min((start + 1).round_up(sector_size), plan.old_size)
    result.push(read(recording, start, end))
    start = end
  }

  result
}

pub fn last_bytes(recording: io.File, plan: Plan) -> List<u8> {
  size = (plan.old_size - plan.finished.size).clamp(0, last_bytes_size)
  read(recording, plan.old_size - size, plan.old_size)
}

// Returns where the first whole page starts, or the old size if there's none.
fn first_page(plan: Plan) -> Size { min(plan.finished.size.round_up(page_size), plan.old_size) }

fn read(recording: io.File, start: Int, end: Int) -> List<u8> {
  recording.read_exact(start, end - start) else fail recording.error(:changed)
}
