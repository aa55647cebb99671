// Carries out the steps of a plan on real files.
import io
import ./clip_file { Look }
import ./job { Job, recording_limit, spill_limit }
import ./layouts
import ./own_file
import ./plan { Place, Transfer }
import ./resizer { Resizer }
import ./rounds { Round }
import ./slots { Slots }
import ./space
import ./spans { Span }
import ./spill { Spill }
import ./steps { Step }
import ./tripwire { Tripwire }

const buffer_size = 1 << 20

// Where parked blocks wait.
pub type Area = memory(List<u8>) | spill(Spill)

// What a transfer writes to.
type Target = recording | parking

// Another program has written to a clip that's still needed.
pub data ClipChanged { name: Text }

pub type Storage {
  recording: read io.File,
  resizer: Resizer,
  job: read Job,
  area: Area,
  buffer: List<u8>,
  slots: Slots,
  has_more_changes: Bool = true,                  // Until a search for a tripwire finds none.
  last_looks: Map<Size, Look> = Map(),            // At each clip that has been read.
  pub readonly changed_clips: Set<Size> = Set(),  // Those that were used even so.
}
  claim every method { @is_for_same_run(old self) }

pub fn Storage.new(recording: io.File, size: Size, job: Job, take area: Area) -> Storage {
  Storage {
    recording,
    resizer: Resizer(recording, job.plan, size),
    job,
    area,
    buffer: List.filled(buffer_size, u8(0)),
    slots: Slots(job.plan),
  }
}

pub spec fn Storage.is_for_same_run(self, other: Storage) -> Bool {
  @recording.name == other.recording.name
    and identical(@job.plan, other.job.plan)
    and @job.input_pages.size == other.job.input_pages.size
    and @spill_name() == other.spill_name()
}

spec fn Storage.spill_name(self) -> Text? {
  if @area is :spill(parked) { parked.file.name } else { none }
}

spec fn Storage.is_spill(self, file: io.File) -> Bool { @spill_name() == file.name }

spec fn Storage.fits(self, file: io.File, size: Int) -> Bool {
  (file.name == @recording.name and size <= recording_limit(@job.plan))
    or (@is_spill(file) and size <= spill_limit(@job))
}

// How much of the target may be written.
spec fn Storage.room(self, target: Target) -> Int {
  match target {
    :recording => @job.plan.finished.size
    :parking => @job.plan.parking.slot_count * @job.plan.block_size
  }
}

// With a spill file, the step is on the disk when this returns.
pub fn Storage.perform(edit self, step: Step) {
  // No file grows past what the plan allows.
  claim before io.File.write_at(file, at, bytes) { (old self).fits(file, at + bytes.size) }
  claim before io.File.resize(file, size) { (old self).fits(file, size) }

  claim before space.allocate(file, _, end) {
    file.name == old @recording.name and end <= recording_limit(old @job.plan)
  }

  // Reserving touches none of the old audio.
  claim before io.File.write_at(file, at, _) {
    if step is :reserve { (old self).is_spill(file) or at >= old @job.plan.old_size }
  }

  claim before io.File.resize(file, size) {
    if step is :reserve { (old self).is_spill(file) or size >= old @job.plan.old_size }
  }

  // The recording is resized only when it has just been seen to have a size that this run gave it.
  claim before io.File.resize(file, _) {
    (old self).is_spill(file)
      or resizer.was_last_seen_with(file, old @resizer.size)
      or (step is :reserve and resizer.was_last_seen_with(file, old @job.plan.old_size))
  }

  match step {
    :reserve => @reserve()
    :park(round) => @park(round)
    :write(round) => @write(round)
    :finish => @resizer.finish()
    :close => @resizer.check_size()
  }
}

fn Storage.park(edit self, round: Round) {
  if @area is :spill(parked) { @slots.enter_round(@job.plan, parked.progress.damage, round) }
  @carry(@job.plan.parks(round), :parking, round)
  if @area is :spill(parked) {
    @write_table(parked, @job.first_table_start())
    parked.file.sync()
    @write_table(parked, @job.second_table_start())  // The next record's sync saves this one.
  }
}

fn Storage.write(edit self, round: Round) {
  transfers = @job.plan.writes(round)
  @trip_first(transfers)
  @carry(transfers, :recording, round)
  if edit @area is :spill(parked) {
    // Slots are checked after they're used, so that damage can't slip in between. If the run stops
    // before its next record, it takes this step again, and finds the same damage.
    if layouts.checks_parked_audio(parked.progress) {
      used = @job.plan.slots_read_by(@job.plan.reads(transfers, round))
      found = @slots.find_damage(parked.file, @job, used)
      parked.add_damage(round, found)
    }

    @recording.sync()
  }
}

// A power cut can keep any of a round's writes and lose the rest. So a tripwire that may be in a
// backup of the spill file reaches the disk first. Doing that for all would slow every round.
fn Storage.trip_first(self, transfers: [Transfer]) {
  :spill(parked) = @area else return
  for wire in parked.inherited_tripwires {
    if transfers.any(transfer => transfer.to <= wire.at < transfer.to + transfer.size) {
      @recording.write_at(wire.at, [wire.new_byte])
      @recording.sync()
    }
  }
}

// Picks up the checksums that an earlier run left.
pub fn Storage.load_slots(edit self) {
  :spill(parked) = @area else return
  progress = parked.progress
  last_round = match progress.next_step {
    :park(round) => round - 1
    :write(round) => round
    :reserve | :finish | :close => return
  }

  (loaded, is_second_torn) = Slots.load(parked.file, @job, progress.damage, last_round)
  @slots = loaded

  // After parking, the second table may read back well without having reached the disk.
  if is_second_torn or progress.next_step is :write(_) {
    @write_table(parked, @job.second_table_start())
    parked.file.sync()
  }
}

// Returns the bytes of the finished file that damaged audio has gone to, in any run.
pub fn Storage.damaged_parts(self) -> List<Span> {
  :spill(parked) = @area else return []
  parked.progress.damage.finished_parts(@job.plan)
}

// If a power cut brings the file back, its run can still be resumed.
pub fn Storage.remove_spill(self, path: Path) {
  if @area is :spill(parked) { own_file.remove(parked.file, path) }
}

fn Storage.write_table(self, parked: Spill, at: Int) {
  parked.file.write_at(at, @slots.table_pages(@job.table_size))
}

// Records that all the steps before this one are done.
pub fn Storage.advance(edit self, next_step: Step) {
  tripwires = @tripwires_for(next_step)
  if edit @area is :spill(parked) {
    parked.set_tripwires(tripwires)
    if next_step is :finish {
      parked.set_old_end(parked.progress.old_end().completed(@recording, @job.plan))
    }

    parked.advance(next_step)
  }
}

fn Storage.tripwires_for(edit self, step: Step) -> List<Tripwire> {
  :spill(parked) = @area else return []
  plan = @job.plan
  (done, begun) = (steps.rounds_done(plan, step), steps.rounds_begun(plan, step))
  var tripwires = parked.progress.tripwires.filter(wire => wire.round(plan) > done)
  if @has_more_changes and tripwires.all(wire => wire.round(plan) <= begun) {
    if @find_tripwire(after: begun) is some(wire) {
      tripwires.push(wire)
    } else {
      @has_more_changes = false
    }
  }

  tripwires
}

// Returns those for the record that a spill file starts with.
pub fn first_tripwires(recording: io.File, job: Job) -> List<Tripwire> {
  var store = Storage(recording, job.plan.old_size, job, :memory([]))  // Nothing is parked yet.
  if store.find_tripwire(after: 0) is some(wire) { [wire] } else { [] }
}

// The round has to have parked its blocks, and the next one mustn't have.
fn Storage.find_tripwire(edit self, after: Round) -> Tripwire? {
  for later in after + 1..=@job.plan.round_count() {
    for transfer in @job.plan.preview(later, after) {
      if @first_change(transfer, after) is some(wire) { return wire }
    }
  }

  none
}

// Unless it's in a silence, that's one of the first few bytes, so the parts that are read start
// small.
fn Storage.first_change(edit self, transfer: Transfer, round: Round) -> Tripwire? {
  overlap = min(transfer.size, @job.plan.old_size - transfer.to)
  var done = 0
  while done < overlap {
    size = min(overlap - done, done.clamp(64, buffer_size / 2))
    @fetch(Transfer { ..transfer, from: transfer.from + done, to: 0, size }, round)
    @gather(:recording, transfer.to + done, size, size)
    (new_bytes, old_bytes) = (@buffer[..size], @buffer[size..2 * size])
    if new_bytes != old_bytes {
      for index, new_byte in new_bytes {
        old_byte = old_bytes[index]
        if new_byte != old_byte {
          return Tripwire { at: transfer.to + done + index, old_byte, new_byte }
        }
      }
    }

    done += size
  }

  none
}

fn Storage.reserve(edit self) {
  if @area is :spill(parked) {
    // Both files are cut first, because new pages whose sync has failed can't be trusted again.
    parked.file.resize(@job.first_table_start())
    space.pad(parked.file, @job.first_table_start(), @job.spill_size())
  }

  @resizer.reserve(survives_power_cut: @area is :spill(_))
}

// Undoes the step :reserve, or a part of it.
pub fn Storage.release(edit self) { @resizer.release() }

// Transfers that land next to each other are gathered in the buffer, and written together.
fn Storage.carry(edit self, transfers: [Transfer], target: Target, round: Round) {
  proved require every transfer in transfers { transfer.to + transfer.size <= @room(target) }
  claim before io.File.write_at(file, at, bytes) { (old self).fits(file, at + bytes.size) }

  var start = 0, filled = 0
  for transfer in transfers {
    var done = 0
    while done < transfer.size {
      invariant @is_for_same_run(old self) and start + filled <= @room(target)

      // Splitting a transfer from a fade would read some audio twice.
      least_size = if transfer.source is :fade(_) { transfer.size } else { 1 }
      if filled + least_size > buffer_size or transfer.to + done != start + filled {
        @flush(filled, target, start)
        (start, filled) = (transfer.to + done, 0)
      }

      size = min(transfer.size - done, buffer_size - filled)
      @fetch(Transfer { ..transfer, from: transfer.from + done, to: filled, size }, round)
      filled += size
      done += size
    }
  }

  @flush(filled, target, start)
}

// Makes a transfer into the buffer.
fn Storage.fetch(edit self, transfer: Transfer, round: Round) {
  if transfer.source is :fade(fade) {
    @blend(fade, transfer, round)
  } else {
    @gather(transfer.source, transfer.from, transfer.to, transfer.size)
  }
}

// Makes a transfer from a fade into the buffer. Its inputs go past the part that's flushed.
fn Storage.blend(edit self, fade: Size, transfer: Transfer, round: Round) {
  for input in @job.plan.fade_reads(fade, transfer, round) {
    at = buffer_size + input.to
    @buffer.grow_to(at + input.size, 0)
    @gather(input.source, input.from, at, input.size)
  }

  @job.plan.finished.fades[fade].render(
    transfer.from,
    @buffer[buffer_size..],
    edit @buffer[..buffer_size][transfer.to..transfer.to + transfer.size],
  )
}

// Reads into the buffer at offset `at`.
fn Storage.gather(edit self, source: Place, from: Int, at: Int, size: Int) {
  edit into = @buffer[at..at + size]
  match source {
    :recording => read_fully(@recording, from, edit into)
    :clip(index) => {
      clip = @job.clip(index)
      is_whole = read_or_clear(clip.file, from, edit into)

      // A write moves the clip's times before its bytes, so a look after the read can't miss one.
      edit look = @last_looks.get_or_insert(index, clip.first_look)
      if not is_whole or clip.was_written(edit look) {
        // With no spill file, stopping would ruin the recording.
        if @area is :spill(_) { fail ClipChanged { name: clip.file.name } }
        @changed_clips.add(index)
      }
    }
    :parking => match @area {
      :memory(parked) => into.copy_from(parked[from..from + size])
      :spill(parked) => {
        // With checksums, audio that's missing is reported like any other damage.
        is_whole = read_or_clear(parked.file, @job.parking_start() + from, edit into)
        if not is_whole and not layouts.checks_parked_audio(parked.progress) {
          fail parked.file.error(:changed)
        }
      }
    }
    :fade(_) => panic("a fade is blended, and never draws on another")
  }
}

// Writes the start of the buffer at offset `to`.
fn Storage.flush(edit self, size: Int, target: Target, to: Int) {
  if size == 0 { return }
  match target {
    :recording => {
      @recording.write_at(to, @buffer[..size])
      if edit @area is :spill(parked) { parked.add_written(@buffer[..size]) }
    }
    :parking => match edit @area {
      :memory(parked) => parked[to..to + size].copy_from(@buffer[..size])
      :spill(parked) => {
        parked.file.write_at(@job.parking_start() + to, @buffer[..size])
        @slots.add_parked(@job.plan, to, @buffer[..size])
      }
    }
  }
}

fn read_fully(file: io.File, at: Int, edit into: [u8]) {
  if file.read_at(at, edit into) < into.size { fail file.error(:changed) }
}

// Gives zeros for what's past the end of the file, and returns whether there was no need to.
fn read_or_clear(file: io.File, at: Int, edit into: [u8]) -> Bool {
  size = file.read_at(at, edit into)
  into[size..].fill(0)
  size == into.size
}
