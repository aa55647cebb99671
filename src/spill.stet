// The spill file. It holds the parked blocks, and says how far the run has got:
//
//   page 0    a record of the progress, whose serial number is even
//   page 1    another, whose number is odd
//   then      the run's inputs, in whole pages that are never rewritten
//   then      a table with a checksum for each slot, in whole pages
//   then      the parking area
//   the rest  a second copy of the table
//
// A new record replaces the older of the two, so the newer survives if that write is torn. A step
// destroys what the one before it read, so it begins only once both records name it. Either is then
// enough to resume from.
//
// Likewise, a table is written only while the other is whole and on the disk, so a power cut can't
// tear both. They're apart so that one accident seldom hits both.
//
// A record, like the inputs, is a CRC-32 of the rest of it, and then what's encoded and zeros.
import bytes { Bytes }
import crc
import io
import unix { FileInfo }
import ./damage { Damage }
import ./job { Settings }
import ./joins { Fading }
import ./old_end { OldEnd, Sample }
import ./own_file
import ./rounds { Round }
import ./sizing { page_size }
import ./spans { Span }
import ./steps { Step }
import ./tripwire { Tripwire }

pub const records_size = 2 * page_size

pub fn path_for(recording: Path) -> Path { "{recording}.spill" }

// Undoes `path_for`. Returns none if a spill file can't have this name.
pub fn recording_name(spill_name: Str) -> Str? { spill_name.strip_suffix(".spill") }

// layouts.stet says which of these fields each earlier release recorded.
pub data Progress {
  serial: Size = 0,
  old_size: Size,
  plan_checksum: u32,
  next_step: Step = :reserve,     // All the earlier steps are safely on the disk.
  written_checksum: u32? = none,  // Of all the audio that they wrote.
  old_samples: List<u32> = [],    // Of pages of the recording, before any edit.
  tripwires: List<Tripwire> = [],
  damage: Damage = Damage {},
  recording_id: FileId? = none,
  spill_id: FileId? = none,  // None in the first records, which are made before the file is.
  inputs_size: Size = 0,
  table_size: Size = 0,

  // Go through `old_end` and `set_old_end`. These are apart only because spill files have them so.
  cut_sample: Sample? = none,
  cut_sectors: List<u32> = [],
  cut_last_bytes: List<u8> = [],

  // Only layouts.stet reads these.
  sample_checksum: u32 = 0,
  clip_checksum: u32? = none,
  grows_at_once: Bool = false,
}

Progress is Bytes {
  is_saved = true
  cut_last_bytes as "old_end"
}

pub fn Progress.old_end(self) -> OldEnd {
  OldEnd { sample: @cut_sample, sector_checksums: @cut_sectors, last_bytes: @cut_last_bytes }
}

pub fn Progress.set_old_end(edit self, end: OldEnd) {
  (@cut_sample, @cut_sectors, @cut_last_bytes) = (end.sample, end.sector_checksums, end.last_bytes)
}

// Tells a file from the others on its disk, whatever its name. An inode alone is soon used again,
// and a device's number can change at a restart.
pub data FileId { inode: Int, created: Int? }

pub fn file_id(file: io.File) -> FileId {
  created = if FileInfo.id_of(file.handle) is :ok(id) { id.created } else { none }
  FileId { inode: file.stat().inode, created }
}

// What it takes to plan the run again. A list that was piped in exists nowhere else, and can't be
// worked out again from a half-edited recording.
pub data Inputs {
  edits: Text,
  clips: List<Clip>,
  settings: Settings? = none,  // None before layout 4.
}

pub data Clip { size: Size, checksum: u32 }

Inputs is Bytes { is_saved = true }

// A fade is saved after the rest. As a field, it would add to the space for a run that has none.
pub fn Inputs.pages(self) -> List<u8> {
  var contents = bytes.encode(self)
  if @settings?.fading is some(fading) { bytes.encode_to(fading, edit contents) }
  to_pages(contents)
}

// Returns none if the pages are damaged, or there are none.
pub fn Inputs.from_pages(pages: [u8]) -> Inputs? {
  contents = try contents_of(pages)
  var at = 0
  var inputs = try bytes.try_decode_at<Inputs>(contents, edit at)
  if edit inputs.settings is some(settings) {
    settings.fading = bytes.try_decode_at<Fading>(contents, edit at)
  }

  inputs
}

pub type Spill {
  pub readonly file: io.File,
  pub readonly progress: Progress,
  pub readonly input_pages: List<u8>,
  has_both_records: Bool = true,
}

// The file isn't a spill file, or both of its records are damaged.
pub data Unreadable {}

// The file appears with its first record already in it, so one with no record was never ours.
pub fn Spill.create(path: Path, start: Progress, input_pages: [u8]) -> Spill {
  progress = Progress { ..start, inputs_size: input_pages.size }
  page = encode_record(progress)
  file = own_file.create(path, page + page + input_pages)
  spill_id = file_id(file)
  Spill { file, progress: Progress { ..progress, spill_id }, input_pages }
}

pub fn Spill.of(take file: io.File) -> Spill {
  header = file.read_exact(0, records_size) else fail Unreadable {}
  records = header.chunks(page_size).filter_map(page => decode_record(page))
  progress = records.max_by(record => record.serial) else fail Unreadable {}
  input_pages = file.read_exact(records_size, progress.inputs_size) else fail Unreadable {}
  Spill { file, progress, input_pages, has_both_records: records.size == 2 }
}

// This and the next three reach the disk with the next record.
pub fn Spill.set_written_checksum(edit self, checksum: u32) {
  @progress.written_checksum = checksum
}

pub fn Spill.set_old_end(edit self, end: OldEnd) { @progress.set_old_end(end) }

pub fn Spill.set_tripwires(edit self, take tripwires: List<Tripwire>) {
  @progress.tripwires = tripwires
}

pub fn Spill.add_damage(edit self, round: Round, slots: [Span]) {
  @progress.damage.add(round, slots)
}

// Records that every step before this one is on the disk.
pub fn Spill.advance(edit self, next_step: Step) {
  @progress.next_step = next_step
  @replace_older_record()
  @replace_older_record()
}

// Puts the progress that an earlier run left in both records, and on the disk.
pub fn Spill.confirm(edit self, recording: io.File, written_checksum: u32) {
  @progress.written_checksum = written_checksum  // An earlier release's record has none.

  // The files may have been moved to another disk.
  @progress.recording_id = file_id(recording)
  @progress.spill_id = file_id(@file)

  // The newer record reads back even if its sync failed. But if the other is torn, then that was
  // written later, so this one is on the disk, and mustn't be put at risk.
  if @has_both_records { @save_progress() }
  @replace_older_record()
}

fn Spill.replace_older_record(edit self) {
  @progress.serial += 1
  @save_progress()
  @has_both_records = true
}

fn Spill.save_progress(self) {
  @file.write_at(@progress.serial % 2 * page_size, encode_record(@progress))
  @file.sync()
}

fn encode_record(progress: Progress) -> List<u8> {
  claim result.size == page_size

  page = to_pages(bytes.encode(progress))
  if page.size != page_size {
    panic("each part of a record has a limit, so it fits in a page")
  }

  page
}

fn decode_record(page: [u8]) -> Progress? {
  var at = 0
  bytes.try_decode_at<Progress>(try contents_of(page), edit at)
}

fn to_pages(contents: [u8]) -> List<u8> {
  var pages = List.filled(4, u8(0))
  pages.extend(contents)
  pages.grow_to(pages.size.round_up(page_size), 0)
  pages.store_le32(0, crc.crc32(0, pages[4..]))
  pages
}

// Returns none if the pages are damaged, or there are none.
fn contents_of(pages: [u8]) -> [u8]? {
  if try pages.le32(0) != crc.crc32(0, pages[4..]) { return none }
  pages[4..]
}
