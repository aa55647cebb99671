// Whether a run has left a file half edited. A run asks this of its recording, and a new one of
// each clip too. Nothing here changes a file.
import io
import ./clip_file { OpenClip }
import ./refusal { Refusal }
import ./renames
import ./spill

pub type Status =
  | no_spill
  | has_spill
  | renamed(old_path: Path)  // Its spill file goes by the name that it used to have.
  | name_too_long(io.Error)  // It can't have a spill file, so it can only be a clip.

// The path is the file's `renames.own_path`.
pub fn status(file: io.File, path: Path, edit search: renames.Search) -> Status {
  if search.find_old_path(file, path) is some(old_path) { return :renamed(old_path) }
  has_spill = io.exists(spill.path_for(path)) catch error {
    if error.reason is not :invalid { fail error }
    return :name_too_long(error)
  }

  if has_spill { :has_spill } else { :no_spill }
}

// Refuses a clip that a run of its own would have to resume.
pub fn check_clip(clip: OpenClip, edit search: renames.Search) {
  path = renames.own_path(clip.file, clip.path.any_links())
  (spill_path, advice) = match status(clip.file, path, edit search) {
    :no_spill | :name_too_long(_) => return
    :has_spill => (spill.path_for(path), "Finish that run first")
    :renamed(old_path) =>
      (spill.path_for(old_path), "Rename it back to {old_path}, and finish that run first")
  }

  fail Refusal {
    message: "{clip.file.name} is half edited, by a run that left {spill_path}. {advice}",
  }
}
