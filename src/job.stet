// All that a run needs, and how a new run reads and checks it. Nothing here changes a file.
import bytes { Bytes }
import io
import ./audio { Format }
import ./blocks { BlockSize }
import ./checksums
import ./clip_file { OpenClip }
import ./edit_list { EditList }
import ./half_edited
import ./joins { Fading }
import ./plan { Plan }
import ./planning
import ./refusal { Refusal }
import ./renames
import ./sizing
import ./spill { Inputs }
import ./wav

pub data Settings {
  format: Format,
  block_size: BlockSize?,
  batch_size: Size?,
  in_memory: Bool,
  fading: Fading? = none,
  keep_tail: Bool = false,  // This only lets a recording in. Its size says what tail it has.
}

// A fade is saved by `Inputs.pages`, and planning again doesn't need `keep_tail`.
Settings is Bytes { skip fading, keep_tail }

pub data Job {
  plan: Plan,
  format: Format,
  clips: List<OpenClip?>,  // None for one that's used up.
  clip_bytes: Int,         // Read for the spill file's checksums.
  uses_spill: Bool,
  input_pages: List<u8>,  // As the spill file has them.
  table_size: Size,       // Of each of the spill file's two tables of checksums.
}

pub fn Job.clip(self, index: Size) -> read OpenClip {
  @clips[index] else panic("a clip that's needed is open")
}

// Where the parts of the spill file start.
pub fn Job.first_table_start(self) -> Int { spill.records_size + @input_pages.size }
pub fn Job.parking_start(self) -> Int { @first_table_start() + @table_size }
pub fn Job.second_table_start(self) -> Int { @parking_start() + @plan.parking_size() }

pub fn Job.spill_size(self) -> Int { @second_table_start() + @table_size }

// The largest that the recording and the spill file get during the run.
pub spec fn recording_limit(plan: Plan) -> Int { max(plan.old_size, plan.finished.size) }

pub spec fn spill_limit(job: Job) -> Int {
  spill.records_size
    + job.input_pages.size
    + 2 * job.table_size
    + job.plan.parking.slot_count * job.plan.block_size
}

pub fn prepare(
  recording: io.File,
  old_size: Size,
  edits: Str,
  clip_folder: Path,
  settings: Settings,
) -> Job {
  claim if succeeds { result.plan.old_size == old_size }
  claim if succeeds {
    result.plan.finished.frame_size == settings.format.frame_size
      and result.plan.finished.splits_no_frame(old_size)
      and (settings.keep_tail or old_size % settings.format.frame_size == 0)
  }

  (list, clips) = open_sources(recording, old_size, edits, clip_folder, settings)
  check_new_clips(clips)
  planned = planning.plan_edits(list, old_size, clip_lengths(clips, settings.format), settings)
  Job(planned, edits, clips, settings)
}

pub fn Job.new(
  take planned: Plan,
  edits: Str,
  take clips: List<OpenClip>,
  settings: Settings,
) -> Job {
  // A plan that writes nothing can't be left half done.
  uses_spill = not settings.in_memory and planned.round_count() > 0
  saved = if uses_spill { clips.map(clip => checksums.describe_clip(clip.file)) } else { [] }
  var all_open = List<OpenClip?>()
  for index, clip in take clips {
    all_open.push(OpenClip { ..clip, checksum: saved.get(index)?.checksum })
  }

  table_size = (4 * planned.parking.slot_count).round_up(sizing.page_size)
  Job {
    plan: planned,
    format: settings.format,
    clips: all_open,
    clip_bytes: saved.sum(clip => clip.size),
    uses_spill,
    input_pages: Inputs { edits, clips: saved, settings }.pages(),
    table_size,
  }
}

// Returns what --joins prints.
pub fn list_joins(recording: io.File, edits: Str, clip_folder: Path, settings: Settings) -> Text {
  (old_size, format) = (recording.size(), settings.format)
  (list, clips) = open_sources(recording, old_size, edits, clip_folder, settings)
  check_new_clips(clips)
  stretches = planning.arrange_edits(list, old_size, clip_lengths(clips, format), format)
  joins.listing(stretches, settings.fading?.length else 0, list.clip_names, format)
}

// Returns the edit list and its clips. The old size isn't the file's size if a run has been at work
// on it.
pub fn open_sources(
  recording: io.File,
  old_size: Size,
  edits: Str,
  clip_folder: Path,
  settings: Settings,
) -> (EditList, List<OpenClip>) {
  length = planning.recording_length(recording, old_size, settings)
  list = planning.read_list(edits, length, settings.format)
  clips = list.clip_names.map(name => clip_file.open(clip_folder, name, recording))
  (list, clips)
}

// The lengths are in frames.
pub fn clip_lengths(clips: [OpenClip], format: Format) -> List<Size> {
  clips.map(clip => planning.count_frames(clip.file, clip.file.size(), format))
}

fn check_new_clips(clips: [OpenClip]) {
  var search = renames.Search {}
  for clip in clips {
    half_edited.check_clip(clip, edit search)
    wav.check_is_raw(clip.file)
  }
}

// Refuses a new run if another program has changed its files since it was planned.
pub fn Job.check_sources(self, recording: io.File) {
  size = recording.size()
  if size != @plan.old_size {
    change = if size > @plan.old_size { "grown" } else { "changed" }
    fail Refusal { message: "{recording.name} has {change} since the run began" }
  }

  // Otherwise the spill file could have the checksum of a clip's later audio, and refuse its first.
  for index in 0..@clips.size {
    clip = @clip(index)
    var look = copy clip.first_look
    if clip.was_written(edit look) {
      fail Refusal { message: "{clip.file.name} has changed since the run began" }
    }
  }
}
