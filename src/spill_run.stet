// Carries out the steps of a plan, parking blocks in a spill file and recording its progress there.
import crc
import io
import ./copier { Copier }
import ./job { Job, spill_limit }
import ./layouts
import ./reader { Reader }
import ./resizer { Resizer }
import ./rounds { Round }
import ./slots { Slots }
import ./space
import ./spill { Spill }
import ./steps { Step }
import ./tripwire { Tripwire }

pub type SpillRun {
  recording: read io.File,
  job: read Job,
  pub readonly spill: Spill,
  resizer: Resizer,
  reader: Reader,
  copier: Copier,
  slots: Slots,
  tripwire_search: tripwire.Search,
  inherited_tripwires: List<Tripwire>,  // Those that an earlier run left.
}
  claim @resizer.is_for(@recording, @job.plan)
  claim every method { @is_same_run(old self) }

spec fn SpillRun.is_same_run(self, other: SpillRun) -> Bool {
  @recording.name == other.recording.name
    and identical(@job.plan, other.job.plan)
    and @job.input_pages.size == other.job.input_pages.size
    and @spill.file.name == other.spill.file.name
}

// `size` is the one that the recording has now.
pub fn SpillRun.new(
  recording: io.File,
  size: Size,
  job: Job,
  take spill: Spill,
  take inherited_tripwires: List<Tripwire> = [],
) -> SpillRun {
  SpillRun {
    recording,
    job,
    spill,
    resizer: Resizer(recording, job.plan, size),
    reader: Reader(recording, job, on_clip_change: :stop),
    copier: Copier(),
    slots: Slots(job.plan),
    tripwire_search: tripwire.Search(recording, job.plan),
    inherited_tripwires,
  }
}

// Picks up the checksums that an earlier run left.
pub fn SpillRun.load_slots(edit self) {
  progress = @spill.progress
  last_round = match progress.next_step {
    :park(round) => round - 1
    :write(round) => round
    :reserve | :finish | :close => return
  }

  (loaded, is_second_torn) = Slots.load(@spill.file, @job, progress.damage, last_round)
  @slots = loaded

  // After parking, the second table may read back well without having reached the disk.
  if is_second_torn or progress.next_step is :write(_) {
    @write_table(@job.second_table_start())
    @spill.file.sync()
  }
}

// Whether the file is the spill file, and the plan lets it be this large.
spec fn SpillRun.spill_fits(self, file: io.File, size: Int) -> Bool {
  file.name == @spill.file.name and size <= spill_limit(@job)
}

// The step is on the disk when this returns.
pub fn SpillRun.perform(edit self, step: Step) {
  claim before io.File.write_at(file, at, bytes) {
    (old @resizer).allows_write(step, file, at, bytes.size)
      or (old self).spill_fits(file, at + bytes.size)
  }

  claim before io.File.resize(file, size) {
    (old @resizer).allows_resize(step, file, size) or (old self).spill_fits(file, size)
  }

  claim before space.allocate(file, _, end) { (old @resizer).fits(file, end) }

  match step {
    :reserve => @reserve()
    :park(round) => @park(round)
    :write(round) => @write(round)
    :finish => @resizer.finish()
    :close => @resizer.check_size()
  }
}

fn SpillRun.reserve(edit self) {
  // Both files are cut first, because new pages whose sync has failed can't be trusted again.
  @spill.file.resize(@job.first_table_start())
  space.pad(@spill.file, @job.first_table_start(), @job.spill_size())
  @resizer.reserve(survives_power_cut: true)
}

fn SpillRun.park(edit self, round: Round) {
  @slots.enter_round(@job.plan, @spill.progress.damage, round)
  @copier.carry(
    @job.plan.parks(round),
    (part, edit into) => reader.read_fully(@recording, part.from, edit into),
    (at, audio) => {
      @spill.file.write_at(@job.parking_start() + at, audio)
      @slots.add_parked(@job.plan, at, audio)
    },
  )

  @write_table(@job.first_table_start())
  @spill.file.sync()
  @write_table(@job.second_table_start())  // The next record's sync saves this one.
}

fn SpillRun.write_table(self, at: Int) {
  @spill.file.write_at(at, @slots.table_pages(@job.table_size))
}

fn SpillRun.write(edit self, round: Round) {
  transfers = @job.plan.writes(round)
  tripwire.trip_first(@inherited_tripwires, @recording, transfers)
  var checksum = @spill.progress.written_checksum else panic("a run starts or resumes with one")
  @copier.carry(
    transfers,
    (part, edit into) => @reader.fetch(part, round, :in_spill(@spill), edit into),
    (at, audio) => {
      @recording.write_at(at, audio)
      checksum = crc.crc32(checksum, audio)
    },
  )
  @spill.set_written_checksum(checksum)

  // Slots are checked after they're used, so that damage can't slip in between. If the run stops
  // before its next record, it takes this step again, and finds the same damage.
  if layouts.checks_parked_audio(@spill.progress) {
    used = @job.plan.slots_read_by(@job.plan.reads(transfers, round))
    found = @slots.find_damage(@spill.file, @job, used)
    @spill.add_damage(round, found)
  }

  @recording.sync()
}

// Records that all the steps before this one are done.
pub fn SpillRun.advance(edit self, next_step: Step) {
  wires =
    @tripwire_search.for_step(next_step, @spill.progress.tripwires, edit @reader, :in_spill(@spill))
  @spill.set_tripwires(wires)
  if next_step is :finish {
    @spill.set_old_end(@spill.progress.old_end().completed(@recording, @job.plan))
  }

  @spill.advance(next_step)
}

// Undoes the step :reserve, or a part of it.
pub fn SpillRun.release(edit self) { @resizer.release() }
