// Stops a run, or meddles with its files, at a chosen moment. There are two ways to count moments.
// A
// *change* is a call that changes the disk, such as a write, a resize or a sync. An *operation* is
// any call on a file, even one that only reads. The test at the end gives both counts for each
// step.
import file_details
import sim
import system
import server/scenarios { CommandResult, main_host, run_command, write_file }
import ./files { next_step, with_edits }
import ./formats { command, original }
import /src/steps { Step }

// Generated moments.
pub type Change = Int where 0 <= it < 130
pub type Operation = Int where 1 <= it <= 200

// After this many changes, even a run with two clips has its spill file, and none has parked a
// block.
pub const changes_to_start = 12

// A resumed run makes fewer changes than this before it takes its first step.
pub const changes_to_resume = 8

// By this operation, a run has opened its clips.
pub const operations_to_open = 50

// Until about this operation, a resumed run is only checking its files.
pub const operations_to_resume = 40

// The run that's meddled with. One that's :killed dies at that moment, and one that's :resumed had
// stopped while reserving.
pub type Course = straight | in_memory | killed | resumed

// Runs the command on a disk that fails once, after so many changes, and returns the exit code.
pub fn run_with_failure(arguments: Str, nth: Int) -> Int { run_with_failures(arguments, [nth]) }

// Each number is how many changes succeed before the next failure.
pub fn run_with_failures(arguments: Str, gaps: [Int]) -> Int {
  main_host().edit_disk(disk => { disk.failing_changes = copy gaps })
  exit_code = run_command(arguments).exit_code
  main_host().edit_disk(disk => { disk.failing_changes = [] })
  exit_code
}

// The disk fails after each of these `gaps`, which leaves a spill file that names this step.
pub data Stop { gaps: List<Int>, step: Step }

// These two are for a run with a clip. Without the second failure, it would be called off.
pub const starting_to_reserve = Stop { gaps: [8, 0], step: :reserve }
pub const reserving = Stop { gaps: [10, 0], step: :reserve }

// These two are for a run with no clip, whose first two rounds both park.
pub const after_first_round = Stop { gaps: [25], step: :park(2) }
pub const parking_second_round = Stop { gaps: [30], step: :park(2) }

// Leaves a run unfinished. The recording has to be its first argument.
pub fn stop_run(arguments: Str, stop: Stop) {
  expect run_with_failures(arguments, stop.gaps) == 3
  path = system.any_path(arguments.cut(' ').0)
  expect next_step(main_host().run_function(() => file_details.resolve_link(path))) == stop.step
}

// Runs the command, and calls `meddle` just before its nth file operation, with the number that
// `sim.kill` takes. Returns none if the run had fewer.
pub fn run_with_meddling(arguments: Str, nth: Int, meddle: concurrent fn(Int)) -> CommandResult? {
  (result, meddled) = sim.pause_at_file_operation(nth, 1m, () => run_command(arguments), meddle)
  if meddled is none { none } else { result }
}

// Just before this file operation, the spill file names this step.
pub data Pause { operation: Int, step: Step }

// This is for a run with one clip.
pub const before_clip_is_used = Pause { operation: 80, step: :reserve }

pub fn meddle_at(pause: Pause, arguments: Str, meddle: concurrent fn()) -> CommandResult {
  result = run_with_meddling(arguments, pause.operation, _ => {
    expect next_step() == pause.step
    meddle()
  })

  result else panic("the run ended before the pause")
}

// Each clip puts every step off by two changes and 22 operations, and growth by a few more. A round
// that parks nothing goes straight to :write.
test "the changes and the operations that each step of a plain cut takes" with scenarios {
  (step, changes, operations) = each(
    (Step.reserve, [5, 9], [42, 53]),
    (Step.park(1), [10, 17], [54, 64]),
    (Step.write(1), [18, 23], [65, 74]),
    (Step.park(2), [24, 31], [75, 85]),
    (Step.write(2), [32, 37], [86, 95]),
    (Step.park(3), [38, 45], [96, 106]),
  )
  first_or_last = each(0, 1)
  with_edits("cut 0 1", () => {
    _ = meddle_at(Pause { operation: operations[first_or_last], step }, command, () => {})
    write_file("show", original())
    stop_run(command, Stop { gaps: [changes[first_or_last], 0], step })
  })
}
