// The old end is what finishing cuts off a recording that gets shorter. The size alone can't tell
// it from audio that was appended after the cut. Nothing here changes a file.
import crc
import io
import ./plan { Plan }
import ./sizing { page_size }

const sector_size = 512
const piece_size = 1 << 20
const last_bytes_size = 128

// What a run records of its old end.
pub data OldEnd {
  sample: Sample?,                   // Of its first whole pages.
  sector_checksums: List<u32> = [],  // Of what comes before those pages.
  last_bytes: List<u8> = [],
}

pub data Sample { size: Size, checksum: u32 }

// A run starts with just the sample.
pub fn OldEnd.new(recording: io.File, plan: Plan) -> OldEnd {
  OldEnd { sample: take_sample(recording, plan) }
}

// Adds the rest, once every round has been written.
pub fn OldEnd.completed(self, recording: io.File, plan: Plan) -> OldEnd {
  size = (plan.old_size - plan.finished.size).clamp(0, last_bytes_size)
  last_bytes = read(recording, plan.old_size - size, plan.old_size)
  sector_checksums = sectors(recording, plan).map(sector => crc.crc32(0, sector))
  OldEnd { sample: @sample, sector_checksums, last_bytes }
}

// Whether the old end is still to be cut off. The recording has to have at least its old size.
pub fn OldEnd.is_there(self, recording: io.File, plan: Plan) -> Bool {
  // A cut that was lost with the power may still have cleared the rest of its page.
  found = sectors(recording, plan)
  for index, expected in @sector_checksums {
    sector = found[index]
    if crc.crc32(0, sector) != expected and sector.any(byte => byte != 0) { return false }
  }

  start = plan.old_size - @last_bytes.size
  for index, byte in read(recording, start, plan.old_size) {
    is_cleared = byte == 0 and start + index < first_page(plan)
    if byte != @last_bytes[index] and not is_cleared { return false }
  }

  @has_sample(recording, plan)
}

pub fn OldEnd.has_sample(self, recording: io.File, plan: Plan) -> Bool {
  expected = @sample else return true
  var sum: u32 = 0
  recording.read_with(first_page(plan), expected.size, chunk => { sum = crc.crc32(sum, chunk) })
  sum == expected.checksum
}

// Covers the first whole pages, as far as a piece that has some sound, since any silence is like
// any other. Reading them all could cost far more than the edit does.
fn take_sample(recording: io.File, plan: Plan) -> Sample {
  var result = Sample { size: 0, checksum: 0 }
  for start in first_page(plan)..plan.old_size by piece_size {
    piece = read(recording, start, min(start + piece_size, plan.old_size))
    result = Sample { size: result.size + piece.size, checksum: crc.crc32(result.checksum, piece) }
    if not is_silent(piece, plan.finished.frame_size) { break }
  }

  result
}

// Whether each frame is like the one before. In some encodings, silence isn't zeros.
fn is_silent(audio: [u8], frame_size: Size) -> Bool {
  audio.starts_with(audio[min(frame_size, audio.size)..])
}

// Returns what comes before the first whole page, divided where the disk's sectors are.
fn sectors(recording: io.File, plan: Plan) -> List<List<u8>> {
  var result = List<List<u8>>(), start = plan.finished.size
  while start < first_page(plan) {
    end = min((start + 1).round_up(sector_size), plan.old_size)
    result.push(read(recording, start, end))
    start = end
  }

  result
}

// Returns where the first whole page starts, or the old size if there's none.
fn first_page(plan: Plan) -> Size { min(plan.finished.size.round_up(page_size), plan.old_size) }

fn read(recording: io.File, start: Int, end: Int) -> List<u8> {
  recording.read_exact(start, end - start) else fail recording.error(:changed)
}
