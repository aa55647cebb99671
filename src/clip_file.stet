// Opens a clip, and notices if another program writes to it.
import file_details
import io
import unix { Metadata }
import ./checksums
import ./locks
import ./own_file
import ./refusal { Refusal }

pub data OpenClip {
  path: Path,
  file: io.File,
  first_look: Look,
  checksum: u32? = none,  // Only a run with a spill file has one.
}

// What the system said of a clip at one moment.
pub data Look { details: Metadata, has_its_name: Bool }

// No other run can edit the clip until the result is dropped.
pub fn open(folder: Path, name: Str, recording: io.File) -> OpenClip {
  path = folder.inside(name)
    else fail Refusal { message: "{name} isn't in the folder of clips, which --clips sets" }
  file = file_details.open_regular_file(path)

  // Its blocks would be read with no regard for whether they had been overwritten.
  if file.stat().is_same_file(recording.stat()) {
    fail Refusal { message: "{name} is the recording itself, so use `copy`" }
  }

  // No run edits a file on a disk that has no locks.
  locks.hold(file, shared: true) catch io.Error { reason: :unsupported, .. } {}
  first_look = Look { details: file_details.metadata_of(file), has_its_name: true }
  OpenClip { path, file, first_look }
}

// Whether the clip has been written to since the last look. If not, this is the new last look.
pub fn OpenClip.was_written(self, edit last_look: Look) -> Bool {
  before = last_look.details
  details = file_details.metadata_of(@file)
  if details.size != before.size or details.modified != before.modified { return true }
  if details.changed == before.changed { return false }

  // A write whose time was put back, as by `cp -p`, moves only the time of change. But so does
  // deleting the clip, renaming it or setting its permissions.
  look = Look { details, has_its_name: @has_its_name() }
  if look.labels() == last_look.labels() { return true }
  if @checksum is some(expected) and checksums.add_file(0, @file) != expected { return true }
  last_look = look
  false
}

fn OpenClip.has_its_name(self) -> Bool {
  // The run doesn't need the name any more, so a failure to look it up mustn't stop it.
  own_file.leads_to(@path, @file) catch _ { false }
}

fn Look.labels(self) -> (Bool, [Int; 4]) {
  (@has_its_name, [@details.links, @details.mode, @details.user, @details.group])
}

// Another program has written to a clip that's still needed.
pub data ClipChanged { name: Text }

pub type OnChange = stop | carry_on

// Watches a run's clips as it reads them.
pub type ClipWatch {
  on_change: OnChange,
  last_looks: Map<Size, Look> = Map(),      // At each clip that has been read.
  pub readonly changed: Set<Size> = Set(),  // Those that were used even so.
}

pub fn ClipWatch.new(on_change: OnChange) -> ClipWatch { ClipWatch { on_change } }

// This follows each read. A write moves the clip's times before its bytes, so it can't be missed.
pub fn ClipWatch.check_read(edit self, index: Size, clip: OpenClip, is_whole: Bool) {
  edit look = @last_looks.get_or_insert(index, clip.first_look)
  if is_whole and not clip.was_written(edit look) { return }
  match @on_change {
    :stop => fail ClipChanged { name: clip.file.name }
    :carry_on => @changed.add(index)
  }
}
