// The steps of a run, and how far through its plan each one is.
import ./plan { Plan }
import ./rounds { Round }

// A run takes these steps in order, parking and writing once for each round. No step overwrites
// what it reads, so one that was interrupted can be taken again. The last has a record of its own
// to show that :finish has cut the recording to size.
pub type Step = reserve | park(Round) | write(Round) | finish | close

pub fn step_after(step: Step, plan: Plan) -> Step? {
  round: Round = match step {
    :reserve => 1
    :park(parked) => return :write(parked)
    :write(written) => written + 1
    :finish => return :close
    :close => return none
  }

  if round > plan.round_count() {
    :finish
  } else if plan.parks(round).is_empty() {
    :write(round)
  } else {
    :park(round)
  }
}

// Returns how many rounds were written before this step.
pub fn rounds_done(plan: Plan, step: Step) -> Round {
  match step {
    :reserve => 0
    :park(current) | :write(current) => current - 1
    :finish | :close => plan.round_count()
  }
}

// Returns how many rounds may have written something by the end of this step.
pub fn rounds_begun(plan: Plan, step: Step) -> Round {
  if step is :write(round) { round } else { rounds_done(plan, step) }
}

// Returns the clips that this step, or a later one, reads.
pub fn clips_needed(plan: Plan, step: Step) -> Set<Size> {
  var needed = Set<Size>()
  for round in rounds_done(plan, step) + 1..=plan.round_count() {
    for transfer in plan.reads(plan.writes(round), round) {
      if transfer.source is :clip(clip) { needed.add(clip) }
    }
  }

  needed
}
