// Half-edited recordings that go by other names.
import file_details
import io
import server/scenarios { CommandResult, main_host, run_command, write_file }
import /src/main { with_files }
import /src/model { Sketch }
import ./support/files {
  append, has_spill, next_step, overwrite, recording, rename, resize, with_edits,
}
import ./support/formats {
  Layout, audio_of, command, command_for, long_fades, long_tail, original, recuts,
  resume_without_edits, retake,
}
import ./support/moments {
  Change, Stop, after_first_round, parking_second_round, run_with_failures, stop_run,
}
import ./support/results { refusal, run_small, small_result, twenty }

test "a half-edited recording that's renamed isn't edited afresh" with scenarios {
  with_edits("move 0 11 to end", () => {
    stop_run(command, parking_second_round)
    half_done = recording()
    rename("show", "take")
    expect run_command(command_for("take")).exit_code == 3
    expect scenarios.read_file_bytes("take") == half_done
  })
}

// What happens to both files before the recording alone is renamed.
type Journey = stayed | renamed | moved_to_other_disk

// Returns the recording's new path.
fn Journey.make(self) -> Path {
  if self is :stayed { return "show" }
  main_host().run_function(() => io.make_folders("far"))
  main_host().edit_disk(disk => disk.mount("far"))
  path: Path = if self is :renamed { "pair" } else { "far/show" }
  rename("show", path)
  rename("show.spill", "{path}.spill")
  path
}

fn Journey.folder(self) -> Path {
  if self is :moved_to_other_disk { "far" } else { "." }
}

test "wherever a run stopped, its recording is known under any name, and no other is held up" (
  sketches: List<Sketch>,
  nth: Change,
  has_grown: Bool,
  is_name_reused: Bool,
) with scenarios {
  set_time_limit(120s)
  journey = each(Journey.all)
  edits = model.without_conflicts([Sketch.move(0, 11, 24)] + sketches.first_items(3))
  expected = audio_of(model.render(edits))
  with_edits(model.edit_list_text(edits), () => {
    if run_with_failures(command, [nth % 60, 0]) != 3 { return }
    half_done = recording()
    path = journey.make()
    new_path: Path = "{journey.folder()}/take"
    rename(path, new_path)
    if has_grown { overwrite(new_path, half_done.size, audio_of([50])) }
    if is_name_reused { write_file(path.display(), audio_of([60, 61])) }

    // A copy that's still all the original's audio is as good as any other recording.
    if journey is not :moved_to_other_disk or half_done != original() {
      before = main_host().edit_disk(disk => disk.changes_tried)
      for option in ["", "-n", "--in-memory", "--resume", "--block 8K"] {
        result = run_command(command_for(new_path.display(), option))
        expect result.exit_code == 3 and result.stdout == ""
        expect result.stderr.contains("{path}.spill")
          and result.stderr.contains("{path}. To finish")
      }

      expect main_host().edit_disk(disk => disk.changes_tried) == before
    }

    twin: Path = "{journey.folder()}/twin"
    main_host().run_function(() => io.save(twin, original()))

    // On another disk, only the audio can tell them apart, and the first round's has no checksum
    // yet.
    step = next_step(path)
    is_alike = journey is :moved_to_other_disk and step == :write(1) and half_done.size == 24_000
    expect run_command(command_for(twin.display())).exit_code == if is_alike { 3 } else { 0 }

    resize(new_path, half_done.size)
    rename(new_path, path)
    expect run_command(command_for(path.display(), "--resume")) == CommandResult {}
    expect scenarios.read_file_bytes(path.display()) == expected
  })
}

test "a half-faded recording is known under another name" with scenarios {
  edits: List<Sketch> = [:move(0, 11, 24), :insert(true, 5)]
  arguments = long_fades.command(:odd)
  journey = each(Journey.all)
  with_edits(model.edit_list_text(edits), noise: :odd, () => {
    stop_run(
      arguments,
      each(Stop { gaps: [30], step: :write(2) }, Stop { gaps: [45], step: :park(4) }),
    )
    path = journey.make()
    new_path: Path = "{journey.folder()}/take"
    rename(path, new_path)
    result = run_command(Layout.odd.command().replace("show", new_path.display()))
    expect result.exit_code == 3 and result.stderr.contains("{path}.spill")
    rename(new_path, path)
    expect run_command("{arguments.replace("show", path.display())} --resume") == CommandResult {}
    expect scenarios.read_file_bytes(path.display()) == long_fades.render(edits, :odd)
  })
}

test "a half-edited recording with a tail is known under another name" with scenarios {
  edits: List<Sketch> = [:move(0, 11, 23)]
  journey = each(Journey.all)
  with_edits(model.edit_list_text(edits), () => {
    append(long_tail())
    stop_run("{command} --keep-tail", parking_second_round)
    path = journey.make()
    new_path: Path = "{journey.folder()}/take"
    rename(path, new_path)
    result = run_command(command_for(new_path.display(), each("", "--keep-tail")))
    expect result.exit_code == 3 and result.stderr.contains("{path}.spill")
    rename(new_path, path)
    expect run_command(command_for(path.display(), "--keep-tail --resume")) == CommandResult {}
    expect scenarios.read_file_bytes(path.display()) == audio_of(model.render(edits)) + long_tail()
  })
}

test "two half-edited recordings that swap names aren't resumed as each other" with scenarios {
  with_edits("move 0 11 to end", () => {
    write_file("twin", original())
    stop_run(command, Stop { gaps: [20], step: :write(1) })
    stop_run(command_for("twin"), Stop { gaps: [35], step: :write(2) })
    for (from, to) in [("show", "spare"), ("twin", "show"), ("spare", "twin")] {
      rename("./{from}", "./{to}")
    }

    result = run_command(resume_without_edits)
    expect result.exit_code == 3 and result.stderr.contains("twin.spill")
  })
}

test "a spill file doesn't hold up new audio in its recording's old inode" with scenarios {
  with_edits("move 0 11 to end", () => {
    stop_run(command, parking_second_round)
    rename("show", "take")
    overwrite("take", 0, each(original(), retake(model.render([]))))
    expect run_command(command_for("take")).exit_code == 0
  })
}

test "copies of both files, or of the spill file, don't hold up the first pair" with scenarios {
  with_edits("move 0 11 to end", () => {
    stop_run(command, parking_second_round)
    main_host().run_function(() => {
      io.copy_file("show", "pair")
      io.copy_file("show.spill", "pair.spill")
      io.copy_file("show.spill", "backup.spill")
    })

    for name in each(["show", "pair"], ["pair", "show"]) {
      expect run_command(command_for(name, "--resume")) == CommandResult {}
      expect scenarios.read_file_bytes(name) == audio_of(model.render([:move(0, 11, 24)]))
      expect run_command(command_for(name, "-n")).exit_code == 0
    }
  })
}

test "a name that merely ends in .spill holds nothing up, unless it's the recording's own"
    with scenarios {
  with_files([("s.raw", twenty), ("oil.spill", twenty), ("ad.raw", "VWXYZ")], () => {
    write_file("notes.spill", "not a spill file\n")
    write_file("empty.raw.spill", "")
    write_file("old.spill/notes.txt", "a folder\n")
    for name in ["long.spill", "private.spill", ".spill", "..spill"] {
      write_file(name, original())
    }

    main_host().edit_disk(disk => { disk.denied = ["private.spill"] })
    main_host().run_function(() => {
      file_details.make_symlink("gone", "dangling.spill")
      file_details.make_symlink("loop.spill", "loop.spill")
      file_details.make_pipe("pipe.spill", 0o600)
    })

    expect run_small("s.raw -", "cut 1 end\n") == small_result(20, 10)
    expect run_small("s.raw --resume", "") == refusal("there's no unfinished run to resume")
    write_file("s.raw", twenty)
    expect run_small("s.raw - --in-memory", "insert ad.raw at 1\n") == small_result(20, 25)
    expect run_small("s.raw - --dry-run", "cut 2 end\n") == small_result(25, 20)
    expect run_small("oil.spill -", "cut 1.5 end\n") == small_result(20, 15)

    write_file("s.raw.spill", "not a spill file\n")
    expect run_small("s.raw -", "cut 1 end\n") == CommandResult {
      exit_code: 3,
      stderr: "recut: an unfinished run left s.raw.spill. "
        + "To finish it, repeat its command with --resume in place of EDITS\n",
    }

    expect run_small("s.raw --resume", "")
      == refusal("s.raw.spill is damaged, or isn't a spill file")
  })
}

const linked_message = "the recording has other hard links, which could hide an unfinished run"

fn link_as(name: Path) {
  main_host().run_function(() => file_details.make_hard_link("show", name))
}

test "a recording with another hard link is refused" with scenarios {
  option = each("", "-n", "--in-memory")
  with_edits("cut 0 1", () => {
    link_as("other")
    expect run_command("{command} {option}".trim()) == refusal(linked_message)
    expect recording() == original() and not has_spill()
  })
}

test "a run under another hard link can't spoil an unfinished one" with scenarios {
  option = each("", "--in-memory", "--resume")
  with_edits(model.edit_list_text(recuts[1]), () => {
    stop_run(command, after_first_round)
    half_done = recording()
    link_as("other")
    expect run_command("{command.replace("show", "other")} {option}".trim())
      == refusal(linked_message)
    expect recording() == half_done

    expect run_command(command).exit_code == 3
    expect run_command("{command} --resume") == CommandResult {}
    expect recording() == audio_of(model.render(recuts[1]))
  })
}
