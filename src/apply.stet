// Takes a recording through all the steps of a plan. A plain io.Error from here means that the
// recording is as it was.
import io
import sockets
import ./as_left
import ./checksums
import ./job { Job, recording_limit, spill_limit }
import ./memory_run { MemoryRun }
import ./old_end { OldEnd }
import ./own_file
import ./plan { Plan }
import ./resizer { Grown }
import ./spans { Span }
import ./spill { Progress, Spill }
import ./spill_run { SpillRun }
import ./steps { Step }
import ./tripwire

// The run stopped partway, and its spill file has what's needed to finish it.
pub data Unfinished { cause: io.Error }

// The run stopped partway, and what was parked in memory is gone.
pub data CannotFinish { cause: io.Error }

// The run is over, but a file grew, changed or was damaged along the way. Each problem is a message
// for the user.
pub data NeedsAttention { problems: List<Text> }

// Whether the file is the recording or the spill file, and the plan lets it be this large.
spec fn fits(file: io.File, size: Int, job: Job, recording: io.File, spill_path: Path) -> Bool {
  (file.name == recording.name and size <= recording_limit(job.plan))
    or (file.name == spill_path.display() and size <= spill_limit(job))
}

pub fn in_memory(recording: io.File, job: Job) {
  claim before io.File.write_at(file, at, bytes) {
    file.name == recording.name and at + bytes.size <= recording_limit(job.plan)
  }

  claim before io.File.resize(file, size) {
    file.name == recording.name and size <= recording_limit(job.plan)
  }

  claim Disk.draft never called

  var run = MemoryRun(recording, job)
  job.check_sources(recording)

  // Stopping partway would lose audio, so requests to stop are ignored.
  sockets.ignore_signals([:int, :term, :hup, :quit], () => {
    reserve_in_memory(edit run) catch Grown(grown) {
      fail NeedsAttention {
        problems: [growth_text(grown, "It wasn't edited. The old", job.plan.old_size)],
      }
    }

    problems = finish_in_memory(edit run, recording, job) catch io.Error(cause) {
      fail CannotFinish { cause }
    }

    if not problems.is_empty() { fail NeedsAttention { problems } }
  })
}

fn reserve_in_memory(edit run: MemoryRun) {
  run.perform(:reserve) catch io.Error(error) {
    run.release() catch io.Error(cause) { fail CannotFinish { cause } }
    fail error
  }
}

// Returns the problems that other programs caused.
fn finish_in_memory(edit run: MemoryRun, recording: io.File, job: Job) -> List<Text> {
  var problems = List<Text>()
  carry_on_in_memory(edit run, job.plan) catch Grown(grown) {
    recording.sync()  // Only the last steps look for growth, so all the audio has been written.
    problems.push(growth_text(grown, "The edited", job.plan.finished.size))
  }

  for index in run.changed_clips() {
    name = job.clip(index).file.name
    problems.push(
      "{name} changed during the run. The edit was made, but may have the wrong audio there"
    )
  }

  problems
}

fn carry_on_in_memory(edit run: MemoryRun, plan: Plan) {
  var done = Step.reserve
  while steps.step_after(done, plan) is some(step) {
    run.perform(step)
    done = step
  }
}

fn growth_text(grown: Grown, which: Str, end: Size) -> Text {
  "{grown.name} has grown during the run. {which} audio ends at byte {end}, "
    + "and the new audio starts at byte {grown.start}"
}

pub fn with_spill(recording: io.File, job: Job, spill_path: Path) {
  claim before io.File.write_at(file, at, bytes) {
    fits(file, at + bytes.size, job, recording, spill_path)
  }

  claim before io.File.resize(file, size) { fits(file, size, job, recording, spill_path) }
  claim before own_file.create(path, bytes) {
    path == spill_path and bytes.size <= spill_limit(job)
  }

  claim never uses Disk.draft except [own_file.create]

  sync_sources(recording, job)
  progress = first_progress(recording, job)
  job.check_sources(recording)
  created = Spill.create(spill_path, progress, job.input_pages) catch cause {
    if cause.reason is not :exists and may_exist(spill_path) { fail Unfinished { cause } }
    fail cause
  }

  follow(SpillRun(recording, job.plan.old_size, job, created), job, spill_path)
}

fn first_progress(recording: io.File, job: Job) -> Progress {
  var progress = Progress {
    old_size: job.plan.old_size,
    plan_checksum: checksums.plan_checksum(job.plan),
    written_checksum: 0,
    old_samples: checksums.old_samples(recording, job.plan),
    recording_id: spill.file_id(recording),
    table_size: job.table_size,
    grows_at_once: true,
  }

  progress.set_old_end(OldEnd(recording, job.plan))
  progress.tripwires = tripwire.for_first_record(recording, job)
  progress
}

// The recording or a clip may have been made a moment ago. A power cut mustn't take what the rest
// of the run needs.
fn sync_sources(recording: io.File, job: Job) {
  recording.sync()
  for entry in job.clips {
    clip = entry else panic("a new run needs every clip")

    // A disk that can't be written may refuse to sync, and has nothing to lose.
    clip.file.sync() catch io.Error { reason: :invalid | :read_only | :unsupported, .. } {
      continue
    }

    io.sync_parent(clip.path)
  }
}

// The job comes from `replanning.prepare_rest`. Refuses a recording that isn't as the run left it.
pub fn resume(recording: io.File, job: Job, take left: Spill, spill_path: Path) {
  proved require left.file.name == spill_path.display()
  claim before io.File.write_at(file, at, bytes) {
    fits(file, at + bytes.size, job, recording, spill_path)
  }

  claim before io.File.resize(file, size) { fits(file, size, job, recording, spill_path) }
  claim Disk.draft never called

  found = as_left.check(recording, job.plan, left.progress)

  // The run may have been stopped before its last record, or the file's name, reached the disk.
  {
    left.confirm(recording, found.written_checksum)
    io.sync_parent(spill_path)
  } catch cause {
    fail Unfinished { cause }
  }

  inherited_tripwires = left.progress.tripwires
  follow(SpillRun(recording, found.size, job, left, inherited_tripwires), job, spill_path)
}

// Takes the step that the spill file says is next, and all those after it. Any failure but a plain
// io.Error leaves the spill file.
fn follow(take run: SpillRun, job: Job, spill_path: Path) {
  first = run.spill.progress.next_step
  run.load_slots() catch cause { fail Unfinished { cause } }
  run.perform(first) catch io.Error(cause) {
    if first is not :reserve { fail Unfinished { cause } }

    // No audio has been overwritten yet, so the run can be called off.
    {
      run.release()
      own_file.remove(run.spill.file, spill_path)
    } catch io.Error(_) {
      fail Unfinished { cause }
    }

    fail cause
  }

  carry_on(edit run, job.plan, after: first) catch io.Error(cause) { fail Unfinished { cause } }

  // The times are printed while the spill file is still there, so that a kill can't lose them.
  parts = run.spill.progress.damage.finished_parts(job.plan)
  if not parts.is_empty() { print_damage(parts, job) }

  // If a power cut brings the file back, its run can still be resumed.
  own_file.remove(run.spill.file, spill_path) catch cause { fail Unfinished { cause } }
  if not parts.is_empty() {
    fail NeedsAttention { problems: ["the edit is finished, with that damage"] }
  }
}

fn print_damage(parts: [Span], job: Job) {
  io.print_error("recut: parked audio was damaged, so listen to these parts of the finished file:")
  tail_start = job.plan.finished.size - job.plan.finished.tail_size()
  for part in parts {
    if part.start < tail_start {
      io.print_error("recut: {job.format.span_text(part.start, min(part.end, tail_start))}")
    }
  }

  if parts.any(part => part.end > tail_start) {
    io.print_error("recut: the tail, after the last whole frame")
  }
}

// A call that fails to create a file may still have done so.
fn may_exist(path: Path) -> Bool {
  io.exists(path) catch _ { true }
}

fn carry_on(edit run: SpillRun, plan: Plan, after: Step) {
  var done = after
  while steps.step_after(done, plan) is some(step) {
    run.advance(step)
    run.perform(step)
    done = step
  }
}
