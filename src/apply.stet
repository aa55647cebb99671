// Takes a recording through all the steps of a plan. A plain io.Error from here means that the
// recording is as it was.
import io
import sockets
import ./job { Job }
import ./plan { Plan }
import ./rounds { Round }
import ./spill { Progress, Spill, Step }
import ./storage { Storage }

// The run stopped partway, and its spill file has what's needed to finish it.
pub data Unfinished { cause: io.Error }

// The run stopped partway, and what was parked in memory is gone.
pub data Damaged { cause: io.Error }

pub fn in_memory(recording: io.File, job: Job) {
  var store = Storage(recording, job, :memory(List.filled(job.plan.parking_size(), u8(0))))

  // Stopping partway would lose audio, so a request to stop has to wait for the end.
  sockets.ignore_signals([:int, :term, :hup, :quit], () => {
    store.perform(:reserve) catch e {
      store.release() catch cause { fail Damaged { cause } }
      fail e
    }

    carry_on(edit store, job.plan, after: :reserve) catch cause { fail Damaged { cause } }
  })
}

pub fn with_spill(recording: io.File, job: Job, spill_path: Path) {
  progress = Progress { old_size: job.plan.old_size, plan_checksum: 0 }
  var store = Storage(recording, job, :spill(Spill.create(spill_path, progress)))
  store.perform(:reserve) catch e {
    {
      store.release()
      io.remove(spill_path)
    } catch _ {
      fail Unfinished { cause: e }
    }

    fail e
  }

  {
    carry_on(edit store, job.plan, after: :reserve)
    io.remove(spill_path)
  } catch cause {
    fail Unfinished { cause }
  }
}

fn carry_on(edit store: Storage, plan: Plan, after: Step) {
  var done = after
  while step_after(done, plan) is some(step) {
    store.advance(step)
    store.perform(step)
    done = step
  }
}

fn step_after(step: Step, plan: Plan) -> Step? {
  round: Round = match step {
    :reserve => 1
    :park(parked) => return :write(parked)
    :write(written) => written + 1
    :finish => return none
  }

  if round > plan.round_count() {
    :finish
  } else if plan.parks(round).is_empty() {
    :write(round)
  } else {
    :park(round)
  }
}
