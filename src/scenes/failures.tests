// Runs that are finished after kills, power cuts and a failing disk.
import io
import sim
import server/scenarios { CommandResult, main_host, run_command, write_file }
import /src/model { Sketch }
import ./support/files { append, has_spill, leave_free, recording, with_edits }
import ./support/formats {
  Fades, Layout, LongLayout, Pages, audio_of, command, frame_size, original, recuts,
  resume_without_edits,
}
import ./support/moments {
  Change, Operation, Stop, changes_to_start, operations_to_resume, run_with_failure,
  run_with_failures, run_with_meddling, stop_run,
}
import ./support/results { figure }

test "whatever fails, even while resuming, the edit is undone or can be finished" with scenarios {
  edits = recuts[each(0..recuts.size)]
  expected = audio_of(model.render(edits))
  with_edits(model.edit_list_text(edits), () => {
    exit_code = simulate(() => {
      first = run_command(command).exit_code
      if has_spill() { _ = run_command("{command} --resume") }
      first
    })

    // The simulation may cut the power after this too. That can remove a spill file that was never
    // synced, which is harmless if the recording is untouched, as is checked below.
    if has_spill() { expect run_command(command).exit_code == 3 }
    if has_spill() {
      expect run_command("{command} --resume") == CommandResult {}
      expect recording() == expected
    }

    before_power_loss = recording()
    scenarios.power_loss()
    expect recording() == before_power_loss
    expect recording() == expected or (exit_code != 0 and recording() == original())
  })
}

// The second failure hits whatever the run does about the first.
test "the exit code says what a failing disk has left" with scenarios {
  set_time_limit(120s)
  edits = recuts[0]
  (first, second) = (each(0..110), each(0, 1, 2, 3, 4, 1000))
  with_edits(model.edit_list_text(edits), () => {
    exit_code = run_with_failures(command, [first, second])
    expect has_spill() == (exit_code == 3)
    match exit_code {
      0 => expect recording() == audio_of(model.render(edits))
      1 => expect recording() == original()
      3 => {
        expect run_command("{command} --resume") == CommandResult {}
        expect recording() == audio_of(model.render(edits)) and not has_spill()
      }
      else => panic("unexpected exit code")
    }
  })
}

test "a run that has made its edits and removed its spill file isn't unfinished" with scenarios {
  with_edits("cut 0 1", () => {
    before = main_host().edit_disk(disk => disk.changes_tried)
    _ = run_command(command)
    changes = main_host().edit_disk(disk => disk.changes_tried) - before

    // The last change is the sync of the spill file's removal.
    write_file("show", original())
    expect run_with_failure(command, changes - 1) == 0
    expect recording() == original()[frame_size..] and not has_spill()
  })
}

test "a run that fails to create its spill file leaves no draft of it" with scenarios {
  with_edits("cut 0 1", () => {
    _ = run_with_failure(command, each(0..8))
    expect main_host().run_function(() => io.list_names(".")).all(name => not name.starts_with("."))
  })
}

test "any edits can be finished after failures and power cuts, in the space that was reported" (
  sketches: List<Sketch>,
  layout: Layout,
  block: Pages,
  failures: [Change; 3],
) with scenarios {
  set_time_limit(120s)
  edits = model.without_conflicts([Sketch.move(0, 11, 24)] + sketches.first_items(4))
  arguments = "{layout.command()} --block {4 * block}K"
  with_edits(model.edit_list_text(edits), noise: layout, () => {
    leave_free(figure(run_command("{arguments} -n").stdout, "extra disk space"))
    expected = layout.noise(model.render(edits))
    for nth in failures {
      _ = run_with_failure(if has_spill() { "{arguments} --resume" } else { arguments }, nth)
      scenarios.power_loss()
      if has_spill() { continue }
      if recording() == expected { return }
      expect recording() == layout.noise(model.render([]))
    }

    expect run_command(if has_spill() { "{arguments} --resume" } else { arguments }).exit_code == 0
    expect recording() == expected and not has_spill()
  })
}

// A record whose sync failed still reads back, until the power goes.
test "a failure, another while resuming, and then a power cut lose nothing" with scenarios {
  edits = recuts[1]
  (first, second) = (each(15..40), each(0..10))
  with_edits(model.edit_list_text(edits), () => {
    expect run_with_failure(command, first) == 3
    _ = run_with_failure("{command} --resume", second)
    scenarios.power_loss()
    if has_spill() { expect run_command("{command} --resume") == CommandResult {} }
    expect recording() == audio_of(model.render(edits))
  })
}

test "power cuts that garble what a resumed run is writing lose nothing" with scenarios {
  set_time_limit(120s)
  (first, second, seed) = (each(20..32), each(1..6), each(0..8))
  with_edits("cut 0 1", () => {
    expect run_with_failure(command, first) == 3
    main_host().edit_disk(disk => { disk.garbles_torn_writes = true })
    for changes in [second, 1] {
      main_host().edit_disk(disk => { disk.power_loss_after = changes })
      expect run_command("{command} --resume").exit_code == 3
      main_host().edit_disk(disk => disk.restart(seed))
    }

    expect run_command("{command} --resume") == CommandResult {}
    expect recording() == original()[frame_size..]
  })
}

// A run may stop when its spill file has a name, but before that name is on the disk.
test "a resumed run doesn't rely on a spill file that a power cut could remove" with scenarios {
  edits = recuts[1]
  first = each(0..10)
  with_edits(model.edit_list_text(edits), () => {
    _ = run_with_failure(command, first)
    if not has_spill() { return }
    expect run_with_failure("{command} --resume", 20) == 3
    scenarios.power_loss()
    expect run_command("{command} --resume") == CommandResult {}
    expect recording() == audio_of(model.render(edits))
  })
}

// Makes a file as most programs do, with nothing synced.
fn write_unsynced(path: Path, contents: [u8]) {
  main_host().run_function(() => {
    io.remove(path)
    io.open_to_write(path, durable: false).write_at(0, contents)
  })
}

test "a power cut doesn't take a clip that was made just before the run" with scenarios {
  edits: List<Sketch> = [:move(2, 7, 17), :insert(true, 1)]
  with_edits(model.edit_list_text(edits), () => {
    write_unsynced("long", audio_of(model.clip_labels("long")))
    stop_run(command, Stop { gaps: [25], step: :write(2) })
    scenarios.power_loss()
    expect run_command("{command} --resume") == CommandResult {}
    expect recording() == audio_of(model.render(edits))
  })
}

test "once there's a spill file, a power cut can take nothing that the run needs" (
  sketches: List<Sketch>,
  nth: Change,
) with scenarios {
  set_time_limit(120s)
  fixed: List<Sketch> = [:insert(false, 3), :insert(true, 20), :move(0, 11, 24)]
  edits = model.without_conflicts(fixed + sketches.first_items(3))
  with_edits("", () => {
    main_host().run_function(() => io.make_folders("clips"))
    for name in ["short", "long"] {
      write_unsynced("clips/{name}", audio_of(model.clip_labels(name)))
    }

    write_unsynced("edits", model.edit_list_text(edits))
    write_unsynced("show", original())
    _ = run_with_failure("{command} --clips clips", nth)
    scenarios.power_loss()
    if not has_spill() { return }
    expect run_command("{resume_without_edits} --clips clips") == CommandResult {}
    expect recording() == audio_of(model.render(edits))
  })
}

test "a damaged record of progress doesn't send a run back to a step that it has left"
    with scenarios {
  page = each(0, 1)
  with_edits("cut 0 1", () => {
    expect run_with_failure(command, each(20..30)) == 3
    main_host().edit_disk(disk => { disk.files["show.spill"][page * 4096 + 100] ^= 1 })
    expect run_command("{command} --resume") == CommandResult {}
    expect recording() == original()[frame_size..]
  })
}

test "wherever any run stopped, either record of progress is enough to finish it" (
  sketches: List<Sketch>,
  nth: Change,
  is_first_page: Bool,
) with scenarios {
  edits = model.without_conflicts([Sketch.move(0, 11, 24)] + sketches.first_items(4))
  with_edits(model.edit_list_text(edits), () => {
    if run_with_failure(command, nth) != 3 { return }
    at = if is_first_page { 0 } else { 4096 }
    main_host().edit_disk(disk => { disk.files["show.spill"][at..at + 4096].fill(0x55) })
    expect run_command("{command} --resume") == CommandResult {}
    expect recording() == audio_of(model.render(edits))
  })
}

// Kills each resumption of a run at one of these operations, and cuts the power after those that
// say so. The tail may be empty.
fn check_kills(
  edits: [Sketch],
  layout: Layout,
  fades: Fades,
  tail: [u8],
  kills: [(Operation, Bool)],
) {
  arguments = "{fades.command(layout)}{if tail.is_empty() { "" } else { " --keep-tail" }}"
  resume = "{arguments} --resume"
  with_edits(model.edit_list_text(edits), noise: layout, () => {
    if not tail.is_empty() { append(tail) }
    if run_with_failures(arguments, [changes_to_start, 0]) != 3 { return }
    for (nth, loses_power) in kills {
      if has_spill() {
        _ = run_with_meddling(resume, operations_to_resume + nth / 2, sim.kill)
      }

      if loses_power { scenarios.power_loss() }
    }

    if has_spill() { expect run_command(resume) == CommandResult {} }
    frames = fades.render(edits, layout)
    expect recording() == if model.tail_fate(edits) is :kept { frames + tail } else { frames }
  })
}

test "however often a run with fades is killed or loses power, it ends with the same bytes" (
  sketches: List<Sketch>,
  layout: Layout,
  fades: Fades,
  kills: [(Operation, Bool); 4],
) with scenarios {
  set_time_limit(120s)
  edits = model.without_conflicts([Sketch.cut(8, 10)] + sketches.first_items(3))
  check_kills(edits, layout, fades, [], kills)
}

test "however often a run is killed or loses power, it ends with the tail or cuts it" (
  sketches: List<Sketch>,
  layout: LongLayout,
  tail_size: u16,
  fades: Fades,
  kills: [(Operation, Bool); 3],
) with scenarios {
  set_time_limit(120s)
  first = each(Sketch.cut(8, 10), Sketch.insert(true, 3))
  edits = model.without_conflicts([first] + sketches.first_items(3))
  if model.tail_fate(edits) is :refused { return }
  check_kills(edits, layout, fades, layout.tail(tail_size), kills)
}
