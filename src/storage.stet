// Carries out the steps of a plan on real files.
import io
import ./job { Job, recording_limit, spill_limit }
import ./layouts
import ./own_file
import ./plan { Transfer }
import ./reader { Parked, Reader }
import ./resizer { Resizer }
import ./rounds { Round }
import ./slots { Slots }
import ./space
import ./spans { Span }
import ./spill { Spill }
import ./steps { Step }
import ./tripwire

const buffer_size = 1 << 20

// Where parked blocks wait.
pub type Area = memory(List<u8>) | spill(Spill)

fn Area.contents(self) -> Parked {
  match self {
    :memory(area) => :in_memory(area)
    :spill(file) => :in_spill(file)
  }
}

// What a transfer writes to.
type Target = recording | parking

pub type Storage {
  recording: read io.File,
  resizer: Resizer,
  job: read Job,
  area: Area,
  buffer: List<u8>,
  slots: Slots,
  pub readonly source: Reader,
  tripwires: tripwire.Search,
}
  claim every method { @is_for_same_run(old self) }

pub fn Storage.new(recording: io.File, size: Size, job: Job, take area: Area) -> Storage {
  Storage {
    recording,
    resizer: Resizer(recording, job.plan, size),
    job,
    // With no spill file, stopping would ruin the recording.
    source: Reader(recording, job, if area is :spill(_) { :stop } else { :carry_on }),
    tripwires: tripwire.Search(recording, job.plan),
    area,
    buffer: List.filled(buffer_size, u8(0)),
    slots: Slots(job.plan),
  }
}

pub spec fn Storage.is_for_same_run(self, other: Storage) -> Bool {
  @recording.name == other.recording.name
    and identical(@job.plan, other.job.plan)
    and @job.input_pages.size == other.job.input_pages.size
    and @spill_name() == other.spill_name()
}

spec fn Storage.spill_name(self) -> Text? {
  if @area is :spill(parked) { parked.file.name } else { none }
}

spec fn Storage.is_spill(self, file: io.File) -> Bool { @spill_name() == file.name }

spec fn Storage.fits(self, file: io.File, size: Int) -> Bool {
  (file.name == @recording.name and size <= recording_limit(@job.plan))
    or (@is_spill(file) and size <= spill_limit(@job))
}

// How much of the target may be written.
spec fn Storage.room(self, target: Target) -> Int {
  match target {
    :recording => @job.plan.finished.size
    :parking => @job.plan.parking.slot_count * @job.plan.block_size
  }
}

// With a spill file, the step is on the disk when this returns.
pub fn Storage.perform(edit self, step: Step) {
  // No file grows past what the plan allows.
  claim before io.File.write_at(file, at, bytes) { (old self).fits(file, at + bytes.size) }
  claim before io.File.resize(file, size) { (old self).fits(file, size) }

  claim before space.allocate(file, _, end) {
    file.name == old @recording.name and end <= recording_limit(old @job.plan)
  }

  // Reserving touches none of the old audio.
  claim before io.File.write_at(file, at, _) {
    if step is :reserve { (old self).is_spill(file) or at >= old @job.plan.old_size }
  }

  claim before io.File.resize(file, size) {
    if step is :reserve { (old self).is_spill(file) or size >= old @job.plan.old_size }
  }

  // The recording is resized only when it has just been seen to have a size that this run gave it.
  claim before io.File.resize(file, _) {
    (old self).is_spill(file)
      or resizer.was_last_seen_with(file, old @resizer.size)
      or (step is :reserve and resizer.was_last_seen_with(file, old @job.plan.old_size))
  }

  match step {
    :reserve => @reserve()
    :park(round) => @park(round)
    :write(round) => @write(round)
    :finish => @resizer.finish()
    :close => @resizer.check_size()
  }
}

fn Storage.park(edit self, round: Round) {
  if @area is :spill(parked) { @slots.enter_round(@job.plan, parked.progress.damage, round) }
  @carry(@job.plan.parks(round), :parking, round)
  if @area is :spill(parked) {
    @write_table(parked, @job.first_table_start())
    parked.file.sync()
    @write_table(parked, @job.second_table_start())  // The next record's sync saves this one.
  }
}

fn Storage.write(edit self, round: Round) {
  transfers = @job.plan.writes(round)
  if @area is :spill(parked) {
    tripwire.trip_first(parked.inherited_tripwires, @recording, transfers)
  }

  @carry(transfers, :recording, round)
  if edit @area is :spill(parked) {
    // Slots are checked after they're used, so that damage can't slip in between. If the run stops
    // before its next record, it takes this step again, and finds the same damage.
    if layouts.checks_parked_audio(parked.progress) {
      used = @job.plan.slots_read_by(@job.plan.reads(transfers, round))
      found = @slots.find_damage(parked.file, @job, used)
      parked.add_damage(round, found)
    }

    @recording.sync()
  }
}

// Picks up the checksums that an earlier run left.
pub fn Storage.load_slots(edit self) {
  :spill(parked) = @area else return
  progress = parked.progress
  last_round = match progress.next_step {
    :park(round) => round - 1
    :write(round) => round
    :reserve | :finish | :close => return
  }

  (loaded, is_second_torn) = Slots.load(parked.file, @job, progress.damage, last_round)
  @slots = loaded

  // After parking, the second table may read back well without having reached the disk.
  if is_second_torn or progress.next_step is :write(_) {
    @write_table(parked, @job.second_table_start())
    parked.file.sync()
  }
}

// Returns the bytes of the finished file that damaged audio has gone to, in any run.
pub fn Storage.damaged_parts(self) -> List<Span> {
  :spill(parked) = @area else return []
  parked.progress.damage.finished_parts(@job.plan)
}

// If a power cut brings the file back, its run can still be resumed.
pub fn Storage.remove_spill(self, path: Path) {
  if @area is :spill(parked) { own_file.remove(parked.file, path) }
}

fn Storage.write_table(self, parked: Spill, at: Int) {
  parked.file.write_at(at, @slots.table_pages(@job.table_size))
}

// Records that all the steps before this one are done.
pub fn Storage.advance(edit self, next_step: Step) {
  if edit @area is :spill(parked) {
    wires =
      @tripwires.for_step(next_step, parked.progress.tripwires, edit @source, :in_spill(parked))
    parked.set_tripwires(wires)
    if next_step is :finish {
      parked.set_old_end(parked.progress.old_end().completed(@recording, @job.plan))
    }

    parked.advance(next_step)
  }
}

fn Storage.reserve(edit self) {
  if @area is :spill(parked) {
    // Both files are cut first, because new pages whose sync has failed can't be trusted again.
    parked.file.resize(@job.first_table_start())
    space.pad(parked.file, @job.first_table_start(), @job.spill_size())
  }

  @resizer.reserve(survives_power_cut: @area is :spill(_))
}

// Undoes the step :reserve, or a part of it.
pub fn Storage.release(edit self) { @resizer.release() }

// Transfers that land next to each other are gathered in the buffer, and written together.
fn Storage.carry(edit self, transfers: [Transfer], target: Target, round: Round) {
  proved require every transfer in transfers { transfer.to + transfer.size <= @room(target) }
  claim before io.File.write_at(file, at, bytes) { (old self).fits(file, at + bytes.size) }

  var start = 0, filled = 0
  for transfer in transfers {
    var done = 0
    while done < transfer.size {
      invariant @is_for_same_run(old self) and start + filled <= @room(target)

      // Splitting a transfer from a fade would read some audio twice.
      least_size = if transfer.source is :fade(_) { transfer.size } else { 1 }
      if filled + least_size > buffer_size or transfer.to + done != start + filled {
        @flush(filled, target, start)
        (start, filled) = (transfer.to + done, 0)
      }

      size = min(transfer.size - done, buffer_size - filled)
      @source.fetch(
        transfer.part(done, size),
        round,
        @area.contents(),
        edit @buffer[filled..filled + size],
      )
      filled += size
      done += size
    }
  }

  @flush(filled, target, start)
}

// Writes the start of the buffer at offset `to`.
fn Storage.flush(edit self, size: Int, target: Target, to: Int) {
  if size == 0 { return }
  match target {
    :recording => {
      @recording.write_at(to, @buffer[..size])
      if edit @area is :spill(parked) { parked.add_written(@buffer[..size]) }
    }
    :parking => match edit @area {
      :memory(parked) => parked[to..to + size].copy_from(@buffer[..size])
      :spill(parked) => {
        parked.file.write_at(@job.parking_start() + to, @buffer[..size])
        @slots.add_parked(@job.plan, to, @buffer[..size])
      }
    }
  }
}
