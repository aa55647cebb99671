// Plans an unfinished run again, from its spill file. Its clips are judged by their audio alone,
// even if they have spill files of their own. Nothing here changes a file.
import io
import ./checksums
import ./clip_file { OpenClip }
import ./edit_list { EditList }
import ./job { Job, Settings }
import ./layouts
import ./plan { Plan }
import ./planning
import ./refusal { Refusal }
import ./spill { Inputs, Spill }
import ./steps
import ./wav

const other_run = "these edits, clips or options aren't those of the unfinished run"
const other_clip = "a clip has changed since the unfinished run"

// Plans the run that left this spill file again, and refuses any other. With no edits, it uses
// those that were saved. A clip that's used up isn't opened, since the user may no longer have it.
pub fn prepare_rest(
  recording: io.File,
  left: Spill,
  edits: Str?,
  clip_folder: Path,
  settings: Settings,
) -> Job {
  saved = Inputs.from_pages(left.input_pages)
  text = edits
    else saved?.edits
    else fail Refusal { message: "the spill file has no copy of the edits, so give EDITS" }
  inputs = saved else return prepare_without_inputs(recording, left, text, clip_folder, settings)

  _ = planning.recording_length(recording, left.progress.old_size, settings)
  (list, planned) = plan_again(left, text, inputs.clips, settings)
  var clips = List.filled_by<OpenClip?>(inputs.clips.size, _ => none)
  for index in steps.clips_needed(planned, left.progress.next_step) {
    clip = clip_file.open(clip_folder, list.clip_names[index], recording)
    wav.check_is_raw(clip.file)
    if checksums.describe_clip(clip.file) != inputs.clips[index] {
      fail Refusal { message: "{other_clip}: {clip.file.name}" }
    }

    clips[index] = OpenClip { ..clip, checksum: inputs.clips[index].checksum }
  }

  Job {
    plan: planned,
    format: settings.format,
    clips,
    clip_bytes: 0,
    uses_spill: true,
    input_pages: left.input_pages,
    table_size: left.progress.table_size,
  }
}

// Returns none unless the spill file alone is enough to plan its run again.
pub fn saved_plan(left: Spill) -> Plan? {
  inputs = try Inputs.from_pages(left.input_pages)
  settings = try inputs.settings
  (_, planned) = plan_again(left, inputs.edits, inputs.clips, settings) catch _ { return none }
  planned
}

fn plan_again(
  left: Spill,
  edits: Str,
  clips: [spill.Clip],
  settings: Settings,
) -> (EditList, Plan) {
  format = settings.format
  old_size = left.progress.old_size
  list = planning.read_list(edits, old_size / format.frame_size, format)
  if list.clip_names.size != clips.size { fail Refusal { message: other_run } }
  lengths: List<Size> = clips.map(clip => clip.size / format.frame_size)
  planned = planning.plan_edits(list, old_size, lengths, settings)
  check_same_plan(planned, left)
  (list, planned)
}

// For a spill file of layout 1 or 2, or one whose inputs are damaged. Only the clips
// themselves can then say how long they are.
fn prepare_without_inputs(
  recording: io.File,
  left: Spill,
  edits: Str,
  clip_folder: Path,
  settings: Settings,
) -> Job {
  old_size = left.progress.old_size
  (list, clips) = job.open_sources(recording, old_size, edits, clip_folder, settings)
  for clip in clips { wav.check_is_raw(clip.file) }
  planned = planning.plan_edits(list, old_size, job.clip_lengths(clips, settings.format), settings)
  work = Job(planned, edits, clips, settings)
  check_same_plan(work.plan, left)
  if layouts.has_other_clips(left.progress, work) { fail Refusal { message: other_clip } }

  Job { ..work, input_pages: left.input_pages, table_size: left.progress.table_size }
}

fn check_same_plan(plan: Plan, left: Spill) {
  if checksums.plan_checksum(plan) != left.progress.plan_checksum {
    fail Refusal { message: other_run }
  }
}
