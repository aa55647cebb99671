// Finds the name that a recording's spill file goes by. If the recording has been renamed without
// it, that takes a look at the other spill files in its folder. Nothing here changes a file.
import file_details
import io
import system
import unix { FileInfo }
import ./as_left
import ./replanning
import ./spill { Spill }

// A folder may have thousands of clips, so each is listed only once.
pub data Search { old_paths: Map<Text, List<Path>> = Map() }

// Returns a path with no link in it, for the file that was opened by this one. A link has no spill
// file beside it, and may be pointed elsewhere during a run.
pub fn own_path(file: io.File, path: Path) -> Path {
  if has_name(file, path) and not is_below_link(path) { return path }
  match FileInfo.real_path_of(file.handle) {
    :ok(real) => system.any_path(real)
    :failed(:missing | :unsupported) => path
    :failed(reason) => fail file.error(reason)
  }
}

fn is_below_link(path: Path) -> Bool {
  text = path.display()
  for end, byte in text.bytes {
    if byte != '/' or end == 0 { continue }
    folder = system.any_path(text[..end])
    if file_details.metadata(folder, follow: false)?.kind == :link { return true }
  }

  false
}

// Returns the path that a half-edited recording had, if it was renamed without its spill file.
// `path` is its `own_path`.
pub fn Search.find_old_path(edit self, recording: io.File, path: Path) -> Path? {
  folder: Path = path.parent() else "."
  for old_path in @old_paths.get_or_insert_by(folder.display(), () => list_old_paths(folder)) {
    if has_name(recording, old_path) or not is_spill_for(recording, old_path) { continue }

    // The one that was found may be just a copy of the recording's own.
    return if is_spill_for(recording, path) { none } else { old_path }
  }

  none
}

// Returns each PATH for which the folder has a PATH.spill.
fn list_old_paths(folder: Path) -> List<Path> {
  names = io.list_names(folder) catch io.Error { reason: :denied, .. } { return [] }
  names.filter_map(name => folder.inside(try spill.recording_name(name)))
}

fn has_name(file: io.File, path: Path) -> Bool {
  named = file_details.metadata(path, follow: false) else return false
  stat = file.stat()
  named.device == stat.device and named.inode == stat.inode
}

// Whether PATH.spill was left by a run on this recording.
fn is_spill_for(recording: io.File, path: Path) -> Bool {
  file = open_if_readable(spill.path_for(path)) else return false
  left = Spill.of(file) catch spill.Unreadable(_) { return false }
  progress = left.progress
  has_same_id = progress.recording_id == spill.file_id(recording)

  // A move to another disk gives both files new ids, so the spill file's shows whether to go by
  // them.
  are_ids_valid = if progress.spill_id is some(id) {
    id == spill.file_id(left.file)
  } else {
    has_same_id
  }

  if are_ids_valid and not has_same_id { return false }

  // Planning is slow, and most clips are too short to be the recording.
  may_be_cut = progress.next_step is :finish | :close
  if not (has_same_id or may_be_cut) and recording.size() < progress.old_size { return false }

  // Even a file with the same id may have other audio by now.
  plan = replanning.saved_plan(left) else return has_same_id
  if not as_left.could_be(recording, plan, progress) { return false }
  if are_ids_valid { return true }

  // Only the audio is left to go by, so a file that has the right name as well comes first.
  if not has_name(recording, path)
      and open_if_readable(path) is some(named)
      and as_left.could_be(named, plan, progress) {
    return false
  }

  // Until the run has begun to write, any copy of the original has the right audio too, and mustn't
  // be held up. Only the id, or the run's padding, then singles out the recording.
  has_begun = progress.next_step is not :reserve | :park(1)
  is_padded = min(recording.size(), plan.finished.size) > plan.old_size
  has_begun or has_same_id or is_padded
}

// Anything at all may have such a name, so only a fault of the disk or the system is a failure.
fn open_if_readable(path: Path) -> io.File? {
  file_details.open_regular_file(path) catch e {
    if e.reason is :other | :too_many { fail e }
    return none
  }
}
