// recut RECORDING EDITS --rate HZ --channels N --bits N
// recut RECORDING [EDITS] --resume --rate HZ --channels N --bits N
import cli
import file_details
import io
import settings
import system { Disk }
import unix { FileControl, FileInfo }
import ./apply
import ./as_left
import ./audio
import ./clip_file
import ./half_edited
import ./job
import ./joins { Fading }
import ./locks
import ./memory_run { MemoryRun }
import ./own_file
import ./pcm
import ./refusal { Refusal }
import ./renames
import ./replanning
import ./report
import ./resizer { Resizer }
import ./sizing
import ./space
import ./spill { Spill }
import ./spill_run { SpillRun }
import ./wav

// Cuts, moves and repeats parts of a raw recording, and inserts clips, inside the same file.
data Options {
  recording: cli.File,
  edits: cli.FileOrDash?,  // the edit list, which --resume doesn't need
  rate: audio.Rate,  // frames per second
  channels: audio.Channels,  // samples in a frame
  bits: audio.Bits,  // bits in a sample
  keep_tail: Bool,  // allow a recording that stops partway through a frame, and keep those bytes
  fade: FadeLength?,  // crossfade each join for this long, such as 0.01 or 480f
  encoding: pcm.Encoding?,  // what a sample is, which --fade needs to know
  big_endian: Bool,  // a sample starts with its most significant byte
  dry_run: Bool,  // report the traffic and extra space, and change nothing
  joins: Bool,  // list the joins in place of the report, and change nothing
  in_memory: Bool,  // use no spill file, at the risk of the recording if the run is cut short
  resume: Bool,  // finish a run that was cut short, given the same options
  clips: cli.File?,  // the folder of clips to insert, if not the current one
  block: BlockOption?,  // the size of a block, such as 64K
  batch: ByteCount?,  // how much to park when writing is stuck, such as 1M
}
  where not (resume and (dry_run or in_memory)), "--resume can't go with --dry-run or --in-memory",
    not (resume and joins), "--resume can't go with --joins",
    resume or edits is not none, "EDITS is required",
    fade is none or encoding is not none, "--fade needs --encoding signed, unsigned or float",
    encoding != :float or bits == 32, "--encoding float needs --bits 32",
    is_countable(fade, rate), "--fade is too long"

Options is cli.Cli {
  recording as "RECORDING"
  edits as "EDITS"
  rate as "--rate HZ"
  fade as "--fade LENGTH"
  encoding as "--encoding"
  dry_run as "-n --dry-run"
  clips as "--clips FOLDER"
  block as "--block SIZE"
  batch as "--batch SIZE"
}

data ByteCount { size: Size }

ByteCount is Shown {
  fn text(self) -> Text { "{@size}" }
}

ByteCount is FromText {
  misfit = "has to be a size, such as 4096, 64K or 2M"

  fn read(text: Str) -> ByteCount? {
    ByteCount { size: try Size.of(try settings.SizeBase.binary.parse_size(text)) }
  }
}

type BlockOption = ByteCount
  where 0 < it.size <= 1 << 30 and it.size % sizing.page_size == 0,
    "has to be a multiple of 4K, up to 1G"

// It's kept as it was written, since a time can't be counted in frames without the rate.
data FadeLength { written: Text }

FadeLength is Shown {
  fn text(self) -> Text { @written }
}

FadeLength is FromText {
  misfit = "has to be a time or a count of frames, such as 0.01 or 480f"

  fn read(text: Str) -> FadeLength? {
    _ = try audio.parse_position(text, 1)
    FadeLength { written: text }
  }
}

fn is_countable(fade: FadeLength?, rate: audio.Rate) -> Bool {
  length = fade else return true
  audio.parse_position(length.written, rate) is not none
}

// An earlier run left the recording half edited.
data MustResume { spill_name: Text }

// Likewise, and the recording has since been renamed without its spill file.
data Renamed { path: Path, old_path: Path }

spec fn changes_nothing() -> Bool {
  io.File.write_at never called
    and io.File.resize never called
    and space.allocate never called
    and Disk.draft never called
    and Disk.publish never called
    and Disk.unlink never called
    and FileControl.remove_in never called
}

fn run(options: Options) {
  // A dry run opens the recording only to read it, and calls nothing that can change a file.
  claim never uses files except [
    files.read,
    io.open_to_write,
    io.File.lock,
    apply.in_memory,
    apply.with_spill,
    resume,
  ]
  claim if options.dry_run or options.joins {
    io.open_to_write never called
      and apply.in_memory never called
      and apply.with_spill never called
      and resume never called
  }

  // No run creates or changes a file in any way but those that `changes_nothing` names.
  claim never uses files except [
    files.read,
    io.open_to_write,
    io.Folder.open_to_edit,
    FileInfo.open_parent,
    io.File.lock,
    Disk.lock,
    io.File.sync,
    io.sync_parent,
    io.File.write_at,
    io.File.resize,
    space.allocate,
    Disk.draft,
    Disk.publish,
    Disk.unlink,
    FileControl.remove_in,
  ]
  claim before io.open_to_write(create: may_create) { not may_create }

  // Nothing is removed unless a name has just been seen to lead to the run's own file.
  claim before FileControl.remove_in(_, _) { last own_file.leads_to returned true }

  // A run that's refused changes no file.
  claim if fails Refusal(_) or fails MustResume(_) { changes_nothing() }

  // A run that ends with a plain error has at most reserved space, and has then given it back.
  claim if fails io.Error(_) {
    not MemoryRun.perform returned _
      and (every MemoryRun.perform(_, step) failed _ { step is :reserve })
      and (MemoryRun.perform never called or Resizer.release returned _)
  }

  claim if fails io.Error(_) {
    not SpillRun.perform returned _
      and (every SpillRun.perform(_, step) failed _ { step is :reserve })
      and (SpillRun.perform never called or Resizer.release returned _)
  }

  edits: Text? = if options.edits is some(file) { read_edits(file) } else { none }
  target = file_details.resolve_link(options.recording.path())
  recording = open_recording(options.recording.path(), target, options.dry_run or options.joins)

  // The spill file is beside the real file, so that a run that's given a link still finds it.
  real_path = renames.own_path(recording, target)
  spill_path = spill.path_for(real_path)
  var search = renames.Search {}
  match half_edited.status(recording, real_path, edit search) {
    :renamed(old_path) => fail Renamed { path: real_path, old_path }
    :name_too_long(error) => fail error
    :has_spill => {
      if not options.resume { fail MustResume { spill_name: spill_path.display() } }
      resume(recording, edits, spill_path, options)
    }
    :no_spill => {
      check_has_one_name(recording)
      if options.resume {
        fail Refusal { message: "there's no unfinished run to resume" }
      }

      start(recording, edits else panic("only --resume may have no edits"), spill_path, options)
    }
  }
}

fn read_edits(file: cli.FileOrDash) -> Text {
  io.reader_or_stdin(file.path()).read_all().into_text()
    else fail Refusal { message: "the edit list isn't UTF-8" }
}

// Whether a report has been printed whose figure covers the job, for the size that the file has.
spec fn was_reported(work: job.Job, recording: io.File) -> Bool {
  (any io.File.size(file) returned size {
    file.name == recording.name and size == work.plan.old_size
  })
    and any report.text(_, costs, _) returned text {
      costs.disk_space
          >= job.recording_limit(work.plan)
            - work.plan.old_size
            + (if work.uses_spill { job.spill_limit(work) } else { 0 })
        and any io.write_stdout(printed) returned _ { printed == text.bytes }
    }
}

spec fn has_frames_of(work: job.Job, options: Options) -> Bool {
  finished = work.plan.finished
  finished.frame_size * 8 == options.channels * options.bits
    and finished.splits_no_frame(work.plan.old_size)
    and (options.keep_tail or finished.size % finished.frame_size == 0)
}

fn start(recording: io.File, edits: Str, spill_path: Path, options: Options) {
  // A job is carried out only after its cost was printed.
  claim before apply.in_memory(file, work) { not work.uses_spill and was_reported(work, file) }
  claim before apply.with_spill(file, work, _) { work.uses_spill and was_reported(work, file) }

  // Its pieces are whole frames of the format that the user gave, but for a tail that was asked
  // for.
  claim before apply.in_memory(_, work) { has_frames_of(work, options) }
  claim before apply.with_spill(_, work, _) { has_frames_of(work, options) }

  wav.check_is_raw(recording)
  if options.joins {
    io.write_stdout(job.list_joins(recording, edits, options.clip_folder(), options.settings()))
    return
  }

  work = job.prepare(recording, recording.size(), edits, options.clip_folder(), options.settings())
  cost = report.cost(work, space.hole_size(recording))

  // The report comes first, so that a failure to print can't make a finished edit look undone.
  io.write_stdout(report.text(work.plan, cost, options.format()))
  if options.dry_run { return }

  space.check_room(recording, cost.disk_space)
  if work.uses_spill {
    apply.with_spill(recording, work, spill_path)
  } else {
    apply.in_memory(recording, work)
  }
}

// This has to be asked for. If running the same command again resumed, then retrying a run that was
// killed just after it had finished would make the edits twice.
fn resume(recording: io.File, edits: Str?, spill_path: Path, options: Options) {
  file = io.open_to_write(spill_path, create: false)
  locks.hold(file, shared: false)
  left = Spill.of(file) catch spill.Unreadable(_) {
    fail Refusal { message: "{spill_path} is damaged, or isn't a spill file" }
  }

  work = replanning.prepare_rest(recording, left, edits, options.clip_folder(), options.settings())
  apply.resume(recording, work, left, spill_path)
}

// A spill file is found by the recording's name, and nothing leads from one hard link to another.
// So a missing spill file shows that no run is unfinished only if there's no other name.
fn check_has_one_name(recording: io.File) {
  if file_details.metadata_of(recording).links > 1 {
    fail Refusal {
      message: "the recording has other hard links, which could hide an unfinished run",
    }
  }
}

fn Options.format(self) -> audio.Format { audio.Format(@rate, @channels, @bits) }

fn Options.clip_folder(self) -> Path { @clips?.path() else "." }

fn Options.settings(self) -> job.Settings {
  job.Settings {
    format: @format(),
    block_size: @block?.size,
    batch_size: @batch?.size,
    in_memory: @in_memory,
    fading: @fading(),
    keep_tail: @keep_tail,
  }
}

fn Options.fading(self) -> Fading? {
  fade = try @fade
  length = audio.parse_position(fade.written, @rate) else panic("--fade was checked")
  encoding = @encoding else panic("--fade comes with --encoding")
  Fading {
    length,
    coding: pcm.Coding { encoding, sample_size: @bits / 8, is_big_endian: @big_endian },
  }
}

// The lock keeps other runs away until the file is closed.
fn open_recording(path: Path, target: Path, is_dry_run: Bool) -> io.File {
  // This comes first, since our own handle would count.
  if io.is_open_for_writing(target) == true {
    fail Refusal {
      message: "{path} is in use by another run, or by a program that has it open for writing",
    }
  }

  file = if is_dry_run {
    file_details.open_regular_file(path)
  } else {
    io.open_to_write(path, create: false)
  }

  if file.stat().kind is not :file { fail file.error(:not_file) }
  locks.hold(file, shared: is_dry_run)
  file
}

const resume_advice = "To finish it, repeat its command with --resume in place of EDITS"

fn complain(exit_code: u8, message: Str) -> u8 {
  io.report(exit_code, "recut: {system.unquoted_line(message)}")
}

fn complain_unfinished(reason: Str) -> u8 {
  complain(3, "the run is unfinished: {reason}. {resume_advice}")
}

fn main() -> u8 {
  options = cli.read<Options>("recut") catch e { return cli.report(e) }
  run(options) catch e {
    return match e {
      Refusal(refused) => complain(1, refused.message)
      io.Error(error) => complain(1, error.unquoted())
      MustResume(left) => complain(3, "an unfinished run left {left.spill_name}. {resume_advice}")
      Renamed { path, old_path } => {
        problem = "{path} is half edited, by a run that left {spill.path_for(old_path)}"
        complain(3, "{problem}. Rename it back to {old_path}. {resume_advice}")
      }
      apply.Unfinished(stop) => complain_unfinished(stop.cause.unquoted())
      resizer.Grown(grown) =>
        complain_unfinished("{grown.name} has grown. {as_left.growth_advice(grown.start)}")
      clip_file.ClipChanged(clip) =>
        complain_unfinished("{clip.name} has changed. Put its first audio back")
      apply.NeedsAttention { problems } => {
        for problem in problems { _ = complain(4, problem) }
        4
      }
      apply.CannotFinish(stop) =>
        complain(4, "{stop.cause.unquoted()}. The recording may be damaged")
    }
  }

  0
}
