// Carries out a plan's transfers on real files.
import io
import ./job { Job }
import ./plan { Place, Transfer }
import ./rounds { Round }

const buffer_size = 1 << 20

// What a transfer writes to.
type Target = recording | parking

pub type Storage { recording: read io.File, job: read Job, parked: List<u8>, buffer: List<u8> }

pub fn Storage.new(recording: io.File, job: Job) -> Storage {
  Storage {
    recording,
    job,
    parked: List.filled(job.plan.parking_size(), u8(0)),
    buffer: List.filled(buffer_size, u8(0)),
  }
}

// Takes all the disk space that the run needs, so that a full disk stops it before any audio is
// overwritten.
pub fn Storage.reserve(edit self) {
  @buffer.fill(0)
  for at in @job.plan.old_size..@job.plan.finished.size by buffer_size {
    @recording.write_at(at, @buffer[..min(buffer_size, @job.plan.finished.size - at)])
  }
}

pub fn Storage.park(edit self, round: Round) { @carry(@job.plan.parks(round), :parking) }
pub fn Storage.write(edit self, round: Round) { @carry(@job.plan.writes(round), :recording) }

// Transfers that land next to each other are gathered in the buffer, and written together.
fn Storage.carry(edit self, transfers: [Transfer], target: Target) {
  var start = 0, filled = 0
  for transfer in transfers {
    var done = 0
    while done < transfer.size {
      if filled == buffer_size or transfer.to + done != start + filled {
        @flush(filled, target, start)
        (start, filled) = (transfer.to + done, 0)
      }

      size = min(transfer.size - done, buffer_size - filled)
      @gather(transfer.source, transfer.from + done, filled, size)
      filled += size
      done += size
    }
  }

  @flush(filled, target, start)
}

// Reads into the buffer at offset `at`.
fn Storage.gather(edit self, source: Place, from: Int, at: Int, size: Int) {
  edit into = @buffer[at..at + size]
  match source {
    :recording => read_fully(@recording, from, edit into)
    :clip(clip) => read_fully(@job.clips[clip], from, edit into)
    :parking => into.copy_from(@parked[from..from + size])
  }
}

// Writes the start of the buffer at offset `to`.
fn Storage.flush(edit self, size: Int, target: Target, to: Int) {
  if size == 0 { return }
  match target {
    :recording => @recording.write_at(to, @buffer[..size])
    :parking => @parked[to..to + size].copy_from(@buffer[..size])
  }
}

fn read_fully(file: io.File, at: Int, edit into: [u8]) {
  if file.read_at(at, edit into) < into.size { fail file.error(:changed) }
}
