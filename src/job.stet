// Reads and checks all that a run needs, and plans it. Nothing here changes a file.
import bytes { Bytes }
import io
import ./arrange
import ./audio { Format }
import ./blocks { BlockSize }
import ./clip_file { OpenClip }
import ./edit_list { EditList }
import ./identity
import ./joins { Fading }
import ./plan { Plan }
import ./refusal { Refusal }
import ./renames
import ./sizing
import ./spill { Inputs, Spill }
import ./tail
import ./timeline { Timeline }
import ./wav

pub data Settings {
  format: Format,
  block_size: BlockSize?,
  batch_size: Size?,
  in_memory: Bool,
  fading: Fading? = none,
  keep_tail: Bool = false,  // This only lets a recording in. Its size says what tail it has.
}

// A fade is saved by `Inputs.pages`, and planning again doesn't need `keep_tail`.
Settings is Bytes { skip fading, keep_tail }

pub data Job {
  plan: Plan,
  format: Format,
  clips: List<OpenClip?>,  // None for one that's used up.
  clip_bytes: Int,         // Read for the spill file's checksums.
  uses_spill: Bool,
  input_pages: List<u8>,  // As the spill file has them.
  table_size: Size,       // Of each of the spill file's two tables of checksums.
}

pub fn Job.clip(self, index: Size) -> read OpenClip {
  @clips[index] else panic("a clip that's needed is open")
}

// Where the parts of the spill file start.
pub fn Job.first_table_start(self) -> Int { spill.records_size + @input_pages.size }
pub fn Job.parking_start(self) -> Int { @first_table_start() + @table_size }
pub fn Job.second_table_start(self) -> Int { @parking_start() + @plan.parking_size() }

pub fn Job.spill_size(self) -> Int { @second_table_start() + @table_size }

// The largest that the recording and the spill file get during the run.
pub spec fn recording_limit(plan: Plan) -> Int { max(plan.old_size, plan.finished.size) }

pub spec fn spill_limit(job: Job) -> Int {
  spill.records_size
    + job.input_pages.size
    + 2 * job.table_size
    + job.plan.parking.slot_count * job.plan.block_size
}

// The old size isn't the file's size if a run has been at work on it.
pub fn prepare(
  recording: io.File,
  old_size: Size,
  edits: Str,
  clip_folder: Path,
  settings: Settings,
  is_resumed: Bool = false,
) -> Job {
  claim if succeeds { result.plan.old_size == old_size }
  claim if succeeds {
    result.plan.finished.frame_size == settings.format.frame_size
      and result.plan.finished.splits_no_frame(old_size)
      and (settings.keep_tail or old_size % settings.format.frame_size == 0)
  }

  (list, clips, lengths) =
    open_sources(recording, old_size, edits, clip_folder, settings, is_resumed)
  planned = plan_edits(list, old_size, lengths, settings)

  // A plan that writes nothing can't be left half done.
  uses_spill = not settings.in_memory and planned.round_count() > 0
  saved = if uses_spill { clips.map(clip => identity.describe_clip(clip.file)) } else { [] }
  var all_open = List<OpenClip?>()
  for index, clip in take clips {
    all_open.push(OpenClip { ..clip, checksum: saved.get(index)?.checksum })
  }

  table_size = (4 * planned.parking.slot_count).round_up(sizing.page_size)
  Job {
    plan: planned,
    format: settings.format,
    clips: all_open,
    clip_bytes: saved.sum(clip => clip.size),
    uses_spill,
    input_pages: Inputs { edits, clips: saved, settings }.pages(),
    table_size,
  }
}

// Returns what --joins prints.
pub fn list_joins(recording: io.File, edits: Str, clip_folder: Path, settings: Settings) -> Text {
  (old_size, format) = (recording.size(), settings.format)
  (list, _, lengths) = open_sources(recording, old_size, edits, clip_folder, settings)
  stretches = arrange_edits(list, old_size, lengths, format)
  joins.listing(stretches, settings.fading?.length else 0, list.clip_names, format)
}

// Returns the edit list, its clips, and their lengths in frames.
fn open_sources(
  recording: io.File,
  old_size: Size,
  edits: Str,
  clip_folder: Path,
  settings: Settings,
  is_resumed: Bool = false,
) -> (EditList, List<OpenClip>, List<Size>) {
  format = settings.format
  list = read_list(edits, recording_length(recording, old_size, settings), format)
  clips = list.clip_names.map(name => clip_file.open(clip_folder, name, recording))
  var search = renames.Search {}
  for clip in clips {
    if not is_resumed { check_is_finished(clip, edit search) }
    wav.check_is_raw(clip.file)
  }

  lengths: List<Size> = clips.map(clip => count_frames(clip.file, clip.file.size(), format))
  (list, clips, lengths)
}

// Refuses a clip that a run of its own would have to resume.
fn check_is_finished(clip: OpenClip, edit search: renames.Search) {
  path = renames.own_path(clip.file, clip.path.any_links())
  problem = "{clip.file.name} is half edited, by a run that left"
  search.check_name(clip.file, path) catch renames.Renamed { old_name, .. } {
    advice = "Rename it back to {old_name}, and finish that run first"
    fail Refusal { message: "{problem} {old_name}.spill. {advice}" }
  }

  // The name may be too long to have a spill file.
  has_spill = io.exists("{path}.spill") catch io.Error { reason: :invalid, .. } { false }
  if has_spill {
    fail Refusal { message: "{problem} {path}.spill. Finish that run first" }
  }
}

// Refuses a new run if another program has changed its files since it was planned.
pub fn Job.check_sources(self, recording: io.File) {
  size = recording.size()
  if size != @plan.old_size {
    change = if size > @plan.old_size { "grown" } else { "changed" }
    fail Refusal { message: "{recording.name} has {change} since the run began" }
  }

  // Otherwise the spill file could have the checksum of a clip's later audio, and refuse its first.
  for index in 0..@clips.size {
    clip = @clip(index)
    var look = copy clip.first_look
    if clip.was_written(edit look) {
      fail Refusal { message: "{clip.file.name} has changed since the run began" }
    }
  }
}

const other_run = "these edits, clips or options aren't those of the unfinished run"
const other_clip = "a clip has changed since the unfinished run"

// Plans the run that left this spill file again, and refuses any other. With no edits, it uses
// those that were saved. A clip that's used up isn't opened, since the user may no longer have it.
pub fn prepare_rest(
  recording: io.File,
  left: Spill,
  edits: Str?,
  clip_folder: Path,
  settings: Settings,
) -> Job {
  saved = Inputs.from_pages(left.input_pages)
  text = edits
    else saved?.edits
    else fail Refusal { message: "the spill file has no copy of the edits, so give EDITS" }
  inputs = saved else return prepare_without_inputs(recording, left, text, clip_folder, settings)

  _ = recording_length(recording, left.progress.old_size, settings)
  (list, planned) = plan_again(left, text, inputs.clips, settings)
  var clips = List.filled_by<OpenClip?>(inputs.clips.size, _ => none)
  for index in identity.clips_needed(planned, left.progress.next_step) {
    clip = clip_file.open(clip_folder, list.clip_names[index], recording)
    wav.check_is_raw(clip.file)
    if identity.describe_clip(clip.file) != inputs.clips[index] {
      fail Refusal { message: "{other_clip}: {clip.file.name}" }
    }

    clips[index] = OpenClip { ..clip, checksum: inputs.clips[index].checksum }
  }

  Job {
    plan: planned,
    format: settings.format,
    clips,
    clip_bytes: 0,
    uses_spill: true,
    input_pages: left.input_pages,
    table_size: left.progress.table_size,
  }
}

// Returns none unless the spill file alone is enough to plan its run again.
pub fn saved_plan(left: Spill) -> Plan? {
  inputs = try Inputs.from_pages(left.input_pages)
  settings = try inputs.settings
  (_, planned) = plan_again(left, inputs.edits, inputs.clips, settings) catch _ { return none }
  planned
}

fn plan_again(
  left: Spill,
  edits: Str,
  clips: [spill.Clip],
  settings: Settings,
) -> (EditList, Plan) {
  format = settings.format
  old_size = left.progress.old_size
  list = read_list(edits, old_size / format.frame_size, format)
  if list.clip_names.size != clips.size { fail Refusal { message: other_run } }
  lengths: List<Size> = clips.map(clip => clip.size / format.frame_size)
  planned = plan_edits(list, old_size, lengths, settings)
  check_same_plan(planned, left)
  (list, planned)
}

// For a spill file from an earlier release, or one whose inputs are damaged. Only the clips
// themselves can then say how long they are.
fn prepare_without_inputs(
  recording: io.File,
  left: Spill,
  edits: Str,
  clip_folder: Path,
  settings: Settings,
) -> Job {
  job = prepare(recording, left.progress.old_size, edits, clip_folder, settings, is_resumed: true)
  check_same_plan(job.plan, left)
  if left.progress.clip_checksum is some(expected)
      and not identity.clips_needed(job.plan, left.progress.next_step).is_empty()
      and job.old_style_clip_checksum() != expected {
    fail Refusal { message: other_clip }
  }

  Job { ..job, input_pages: left.input_pages, table_size: left.progress.table_size }
}

// Earlier releases recorded one checksum for all the clips.
fn Job.old_style_clip_checksum(self) -> u32 {
  var sum: u32 = 0
  for index in 0..@clips.size { sum = identity.add_file(sum, @clip(index).file) }
  sum
}

fn check_same_plan(plan: Plan, left: Spill) {
  if identity.plan_checksum(plan) != left.progress.plan_checksum {
    fail Refusal { message: other_run }
  }
}

fn read_list(edits: Str, length: Size, format: Format) -> EditList {
  edit_list.parse(edits, edit_list.Recording { rate: format.rate, length }) catch e {
    fail Refusal { message: "line {e.line}: {e.problem.message}" }
  }
}

// The clips' lengths are in frames.
fn plan_edits(list: EditList, old_size: Size, lengths: [Size], settings: Settings) -> Plan {
  claim if succeeds { result.old_size == old_size }
  claim if succeeds { result.finished.frame_size == settings.format.frame_size }
  claim if succeeds { result.finished.splits_no_frame(old_size) }

  // If the edits leave the last whole frame anywhere, the plan keeps the tail, whatever is faded.
  claim if succeeds {
    any arrange.arrange returned stretches {
      if tail.is_needed(stretches, old_size) { result.finished.ends_like(old_size) }
    }
  }

  var finished = arrange_edits(list, old_size, lengths, settings.format)
  if settings.fading is some(fading) {
    finished = joins.faded(finished, fading, old_size / finished.frame_size, lengths) catch _ {
      panic("fading keeps the length")
    }
  }

  block_size = settings.block_size else sizing.default_block_size(max(old_size, finished.size))
  batch_size = settings.batch_size else sizing.default_batch_size(old_size)
  pace = sizing.pace(batch_size, block_size, settings.in_memory)
  Plan(finished, old_size, block_size, pace) catch _ {
    fail Refusal { message: "there would be too many blocks, so give a larger --block" }
  }
}

fn arrange_edits(list: EditList, old_size: Size, lengths: [Size], format: Format) -> Timeline {
  frame_size = format.frame_size
  {
    var stretches = arrange.arrange(list.edits, old_size / frame_size, lengths, frame_size)
    tail.keep(edit stretches, old_size)
    stretches
  } catch e {
    message = match e {
      arrange.Conflict(:overlap(line, other)) => "line {line}: overlaps the move on line {other}"
      arrange.Conflict(:lands_inside(line, other)) =>
        "line {line}: lands inside what line {other} moves"
      tail.NotLast(_) =>
        "the last whole frame has to end the file or be cut, or its tail would split later frames"
      timeline.TooLong(_) => "the finished file would be too large"
    }

    fail Refusal { message }
  }
}

// Returns how many whole frames the recording has.
fn recording_length(recording: io.File, size: Size, settings: Settings) -> Size {
  if not settings.keep_tail { return count_frames(recording, size, settings.format) }
  frame_size = settings.format.frame_size
  if 0 < size < frame_size {
    fail Refusal { message: "{recording.name} is shorter than one whole {frame_size}-byte frame" }
  }

  size / frame_size
}

fn count_frames(file: io.File, size: Size, format: Format) -> Size {
  format.frames_in(size) else fail Refusal {
    message: "{file.name} isn't a whole number of {format.frame_size}-byte frames",
  }
}
