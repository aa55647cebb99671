// Spill files that are behind their recordings.
import io
import random
import server/scenarios { CommandResult, main_host, run_command, write_file }
import /src/model { Sketch }
import /src/spill { Spill }
import ./support/files { append, recording, with_edits, zeros }
import ./support/formats { Fades, Pages, command, recuts, resume_without_edits, with_silence }
import ./support/moments {
  Change, Stop, changes_to_resume, changes_to_start, run_with_failure, run_with_failures, stop_run,
}
import ./support/results { refusal }

fn spill_contents() -> List<u8> {
  scenarios.read_file_bytes("show.spill") else panic("there's no spill file")
}

test "a backup of the spill file isn't resumed once the run has gone further" with scenarios {
  // The samples of old audio are four pages apart.
  var rng = random.new(1)
  with_edits("cut 0 1", () => {
    write_file("show", rng.bytes(1_048_000))
    stop_run(command, Stop { gaps: [21], step: :write(1) })
    backup = spill_contents()
    stop_run(resume_without_edits, Stop { gaps: [30], step: :park(3) })
    write_file("show.spill", backup)
    expect run_command(resume_without_edits) == refusal("show has changed since the unfinished run")
  })
}

// Returns the spill file as if the recording were so long that no edited page was a sample.
fn backup_without_samples() -> List<u8> {
  records = main_host().run_function(() => {
    left = Spill.of(io.open("show.spill"))
    _ = Spill.create("blind", spill.Progress { ..left.progress, old_samples: [] }, left.input_pages)
    io.read("blind")
  })

  records + spill_contents()[records.size..]
}

// Stops a run after so many changes, by a failure or else by a power cut with this seed.
fn stop_partway(arguments: Str, changes: Int, seed: u8?) {
  if seed is some(lost) {
    main_host().edit_disk(disk => { disk.power_loss_after = changes })
    _ = run_command(arguments)
    main_host().edit_disk(disk => disk.restart(lost))
  } else {
    _ = run_with_failures(arguments, [changes, 0])
  }
}

// Backs up a stopped run's spill file, resumes it as far as each stop, and puts the backup back.
fn check_backup(arguments: Str, stops: [(Int, u8?)], expected: [u8]) {
  backup = backup_without_samples()
  at_backup = recording()
  for (changes, seed) in stops { stop_partway("{arguments} --resume", changes, seed) }
  write_file("show.spill", backup)
  before = recording()
  result = run_command("{arguments} --resume")
  if result.exit_code == 0 or before == at_backup {
    expect result == CommandResult {} and recording() == expected
  } else {
    expect result.exit_code == 1 and result.stderr.contains("changed") and recording() == before
  }
}

test "however far a spill file is behind, it finishes exactly or is refused, even after a silence"
    with scenarios {
  set_time_limit(120s)
  edits = (recuts + [[Sketch.cut(0, 1)]])[each(0..3)]
  silence: [model.Point; 2] = each([0, 0], [0, 15], [4, 24])
  (first, second, seed) = (each(8, 19, 24, 33), each(0..16), u8.of(each(-1, 1, 2, 3)))
  arguments = "{command} --batch 8K"
  with_edits(model.edit_list_text(edits), () => {
    write_file("show", with_silence(model.render([]), silence))
    expect run_with_failures(arguments, [first, 0]) == 3
    check_backup(
      arguments,
      [(changes_to_resume + 3 * second, seed)],
      with_silence(model.render(edits), silence),
    )
  })
}

test "with any edits and fades, a spill file that's behind finishes exactly or is refused" (
  sketches: List<Sketch>,
  fades: Fades,
  block: Pages,
  nth: Change,
  stops: [(Change, u8?); 2],
) with scenarios {
  set_time_limit(120s)
  edits = model.without_conflicts([Sketch.cut(1, 2)] + sketches.first_items(4))
  arguments = "{fades.command(:over_a_page)} --block {4 * block}K"
  with_edits(model.edit_list_text(edits), noise: :over_a_page, () => {
    if run_with_failures(arguments, [nth, 0]) != 3 { return }
    soon = stops.map(((changes, seed)) => (changes_to_resume + changes % 30, seed))
    check_backup(arguments, soon, fades.render(edits, :over_a_page))
  })
}

test "a spill file from before the cut doesn't take appended audio for the old end" with scenarios {
  with_edits("cut 4 20", () => {
    if run_with_failure(command, each(changes_to_start..30)) != 3 { return }
    backup = backup_without_samples()
    expect run_command(resume_without_edits) == CommandResult {}
    append(zeros(16_000))
    write_file("show.spill", backup)
    result = run_command(resume_without_edits)
    expect result.exit_code == 1 and result.stderr.contains("changed")
  })
}
