// Reads and checks all that a run needs, and plans it. Nothing here changes a file.
import file_details
import io
import ./arrange
import ./audio { Format }
import ./blocks { BlockSize }
import ./edit_list
import ./plan { Plan }
import ./sizing
import ./spill { Spill }
import ./timeline

// Why a run won't start.
pub data Refusal { message: Text }

pub data Settings { format: Format, block_size: BlockSize?, batch_size: Size?, in_memory: Bool }

pub data Job {
  plan: Plan,
  clips: List<io.File>,
  clip_bytes: Int,
  uses_spill: Bool,
  input_pages: List<u8>,  // As the spill file has them.
}

// Where the spill file's parking area starts.
pub fn Job.parking_start(self) -> Int { spill.records_size + @input_pages.size }

// The largest that the recording and the spill file get during the run.
pub spec fn recording_limit(plan: Plan) -> Int { max(plan.old_size, plan.finished.size) }

pub spec fn spill_limit(job: Job) -> Int {
  spill.records_size + job.input_pages.size + job.plan.parking.slot_count * job.plan.block_size
}

// The old size isn't the file's size if a run has been at work on it.
pub fn prepare(
  recording: io.File,
  old_size: Size,
  edits: Str,
  clip_folder: Path,
  settings: Settings,
) -> Job {
  claim if succeeds { result.plan.old_size == old_size }

  format = settings.format
  length = count_frames(recording, old_size, format)
  list = edit_list.parse(edits, edit_list.Recording { rate: format.rate, length }) catch e {
    fail Refusal { message: "line {e.line}: {e.problem.message}" }
  }

  clips = list.clip_names.map(name => open_clip(clip_folder, name, recording))
  clip_lengths: List<Size> = clips.map(clip => count_frames(clip, clip.size(), format))
  finished = arrange.arrange(list.edits, length, clip_lengths, format.frame_size) catch e {
    message = match e {
      arrange.Conflict(:overlap(line, other)) => "line {line}: overlaps the move on line {other}"
      arrange.Conflict(:lands_inside(line, other)) =>
        "line {line}: lands inside what line {other} moves"
      timeline.TooLong(_) => "the finished file would be too large"
    }

    fail Refusal { message }
  }

  block_size = settings.block_size else sizing.default_block_size(max(old_size, finished.size))
  batch_size = settings.batch_size else sizing.default_batch_size(old_size)
  pace = sizing.pace(batch_size, block_size, settings.in_memory)
  planned = Plan(finished, old_size, block_size, pace) catch _ {
    fail Refusal { message: "there would be too many blocks, so give a larger --block" }
  }

  // A plan that writes nothing can't be left half done.
  uses_spill = not settings.in_memory and planned.round_count() > 0
  clip_bytes = clip_lengths.sum() * format.frame_size
  input_pages = spill.Inputs { edits }.pages()
  Job { plan: planned, clips, clip_bytes, uses_spill, input_pages }
}

// Plans the run that left this spill file again. With no edits, it uses those that were saved.
pub fn prepare_rest(
  recording: io.File,
  left: Spill,
  edits: Str?,
  clip_folder: Path,
  settings: Settings,
) -> Job {
  input_pages = left.input_pages
  saved = spill.decode<spill.Inputs>(input_pages)
  text = edits
    else saved?.edits
    else fail Refusal { message: "the spill file has no copy of the edits, so give EDITS" }
  Job { ..prepare(recording, left.progress.old_size, text, clip_folder, settings), input_pages }
}

fn open_clip(folder: Path, name: Str, recording: io.File) -> io.File {
  path = folder.inside(name)
    else fail Refusal { message: "{name} isn't in the folder of clips, which --clips sets" }
  clip = file_details.open_regular_file(path)

  // Its blocks would be read with no regard for whether they had been overwritten.
  if clip.stat().is_same_file(recording.stat()) {
    fail Refusal { message: "{name} is the recording itself, so use `copy`" }
  }

  check_is_raw(clip)
  clip
}

// A WAV header is often a whole number of frames, so nothing else would catch this mistake.
pub fn check_is_raw(file: io.File) {
  if file.read_exact(0, 12) is some(start) and is_wav(start) {
    fail Refusal { message: "{file.name} is a WAV file, and not raw audio" }
  }
}

// RIFX is big-endian. RF64, BW64 and Wave64 are for files of over 4 GB.
const wav_tags: List<Text> = ["RIFF", "RIFX", "RF64", "BW64"]
const wave64_start: List<u8> = concat(["riff", [0x2e, 0x91, 0xcf, 0x11, 0xa5, 0xd6, 0x28, 0xdb]])

fn is_wav(start: [u8]) -> Bool {
  start == wave64_start or (wav_tags.any(tag => start.starts_with(tag)) and start.ends_with("WAVE"))
}

fn count_frames(file: io.File, size: Size, format: Format) -> Size {
  format.frames_in(size) else fail Refusal {
    message: "{file.name} isn't a whole number of {format.frame_size}-byte frames",
  }
}
