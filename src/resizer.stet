// Gives the recording the size and the space that each step needs, and notices if another program
// has changed its size.
import io
import ./job { recording_limit }
import ./plan { Plan }
import ./rounds
import ./space
import ./steps { Step }

// How much of the recording's new part is looked at for audio that has just arrived.
const checked_size = 1 << 20

// Another program has added audio to the recording, from `start` on.
pub data Grown { name: Text, start: Size }

pub type Resizer {
  pub readonly recording: read io.File,
  pub readonly plan: read Plan,
  pub readonly size: Size,  // The recording's, unless another program has changed it.
}

pub fn Resizer.new(recording: io.File, plan: Plan, size: Size) -> Resizer {
  Resizer { recording, plan, size }
}

// Takes all the disk space that the recording needs, so that a full disk stops the run before any
// audio is overwritten.
pub fn Resizer.reserve(edit self, survives_power_cut: Bool) {
  // This also frees any space that's preallocated past the end. That space makes a sparse file's
  // holes look smaller, so the report's figure holds only once it's gone.
  @resize(@plan.old_size)
  if @plan.finished.size > @plan.old_size {
    @lengthen(@plan.finished.size)

    // Otherwise a power cut could keep just some of the padding, which would look like new audio.
    if survives_power_cut { @recording.sync() }
    space.pad(@recording, @plan.old_size, @plan.finished.size)
  }

  if space.hole_size(@recording) > 0 { @reserve_holes() }
}

// The recording grows all at once, so that anything that's appended later lands beyond its padding.
fn Resizer.lengthen(edit self, size: Size) {
  start = @size

  // Unlike a resize, allocating can't cut off audio that has just arrived. Some disks can't do it.
  @check_size()
  space.allocate(@recording, size - 1, size)
  if @recording.size() < size { @resize(size) }
  @size = size

  added = @recording.read_exact(start, min(size - start, checked_size))
    else fail @recording.error(:changed)
  if added.any(byte => byte != 0) { fail Grown { name: @recording.name, start } }
}

// Gives space on the disk to each run of old blocks that will be written.
fn Resizer.reserve_holes(self) {
  var start = 0
  for run in @plan.parking.round_of.chunks_by(round => round == rounds.unwritten) {
    end = min(start + run.size * @plan.block_size, min(@plan.old_size, @plan.finished.size))
    if run[0] != rounds.unwritten { space.allocate(@recording, start, end) }
    start = end
  }

  @recording.sync()
}

// Undoes `reserve`, or a part of it.
pub fn Resizer.release(edit self) {
  claim io.File.write_at never called
  claim before io.File.resize(file, size) {
    file.name == old @recording.name
      and size == old @plan.old_size
      and was_last_seen_with(file, old @size)
  }

  claim if succeeds { io.File.resize returned _ }

  @resize(@plan.old_size)
  @recording.sync()
}

// Cuts off the old end, if there is one.
pub fn Resizer.finish(edit self) {
  if @plan.finished.size < @plan.old_size { @resize(@plan.finished.size) }
  @recording.sync()
}

pub fn Resizer.check_size(self) {
  size = @recording.size()
  if size > @size { fail Grown { name: @recording.name, start: @size } }
  if size < @size { fail @recording.error(:changed) }
}

// Audio that's appended between these two calls is lost, so nothing may come between them.
fn Resizer.resize(edit self, size: Size) {
  @check_size()
  @recording.resize(size)
  @size = size
}

pub spec fn Resizer.is_for(self, recording: io.File, plan: Plan) -> Bool {
  @recording.name == recording.name and identical(@plan, plan)
}

// Whether the file is the recording, and the plan lets it be this large.
pub spec fn Resizer.fits(self, file: io.File, size: Int) -> Bool {
  file.name == @recording.name and size <= recording_limit(@plan)
}

// Reserving writes none of the old audio.
pub spec fn Resizer.allows_write(self, step: Step, file: io.File, at: Int, size: Int) -> Bool {
  @fits(file, at + size) and (step is not :reserve or at >= @plan.old_size)
}

// Nor does it cut any off. And the recording is resized only when it has just been seen to have a
// size that this run gave it.
pub spec fn Resizer.allows_resize(self, step: Step, file: io.File, size: Int) -> Bool {
  @fits(file, size)
    and (step is not :reserve or size >= @plan.old_size)
    and (was_last_seen_with(file, @size)
      or (step is :reserve and was_last_seen_with(file, @plan.old_size)))
}

spec fn was_last_seen_with(file: io.File, size: Int) -> Bool {
  last io.File.size(seen) returned found and seen.name == file.name and found == size
}
