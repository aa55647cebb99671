// Takes a recording through all the rounds of a plan.
import io
import ./job { Job }
import ./storage { Storage }

// The run stopped after it had begun to overwrite audio, and what was parked in memory is gone.
pub data Damaged { cause: io.Error }

// A plain io.Error from this means that the recording is as it was.
pub fn in_memory(recording: io.File, job: Job) {
  var store = Storage(recording, job)
  store.reserve() catch e {
    recording.resize(job.plan.old_size) catch cause { fail Damaged { cause } }
    fail e
  }

  {
    for round in 1..=job.plan.round_count() {
      store.park(round)
      store.write(round)
    }

    recording.resize(job.plan.finished.size)
    recording.sync()
  } catch cause {
    fail Damaged { cause }
  }
}
