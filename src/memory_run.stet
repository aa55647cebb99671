// Carries out the steps of a plan, parking blocks in memory.
import io
import ./copier { Copier }
import ./job { Job }
import ./plan { Plan }
import ./reader { Reader }
import ./resizer { Resizer }
import ./rounds { Round }
import ./space
import ./steps { Step }

pub type MemoryRun {
  recording: read io.File,
  plan: read Plan,
  resizer: Resizer,
  reader: Reader,
  copier: Copier,
  area: List<u8>,
}
  claim @resizer.is_for(@recording, @plan)
  claim every method { @resizer.is_for(old @recording, old @plan) }

pub fn MemoryRun.new(recording: io.File, job: Job) -> MemoryRun {
  MemoryRun {
    recording,
    plan: job.plan,
    resizer: Resizer(recording, job.plan, job.plan.old_size),
    // Stopping would ruin the recording.
    reader: Reader(recording, job, on_clip_change: :carry_on),
    copier: Copier(),
    area: List.filled(job.plan.parking_size(), u8(0)),
  }
}

pub fn MemoryRun.perform(edit self, step: Step) {
  claim before io.File.write_at(file, at, bytes) {
    (old @resizer).allows_write(step, file, at, bytes.size)
  }

  claim before io.File.resize(file, size) { (old @resizer).allows_resize(step, file, size) }
  claim before space.allocate(file, _, end) { (old @resizer).fits(file, end) }

  match step {
    :reserve => @resizer.reserve(survives_power_cut: false)
    :park(round) => @park(round)
    :write(round) => @write(round)
    :finish => @resizer.finish()
    :close => @resizer.check_size()
  }
}

fn MemoryRun.park(edit self, round: Round) {
  @copier.carry(
    @plan.parks(round),
    (part, edit into) => reader.read_fully(@recording, part.from, edit into),
    (at, audio) => @area[at..at + audio.size].copy_from(audio),
  )
}

fn MemoryRun.write(edit self, round: Round) {
  @copier.carry(
    @plan.writes(round),
    (part, edit into) => @reader.fetch(part, round, :in_memory(@area), edit into),
    (at, audio) => @recording.write_at(at, audio),
  )
}

// Undoes the step :reserve, or a part of it.
pub fn MemoryRun.release(edit self) { @resizer.release() }

// Returns the clips that were used though another program had written to them.
pub fn MemoryRun.changed_clips(self) -> read Set<Size> { @reader.clips.changed }
