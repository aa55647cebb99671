// Damage to parked audio, and to its checksums.
import sim
import server/scenarios { CommandResult, main_host, run_command }
import /src/audio
import /src/model { Sketch }
import ./support/files {
  append, damage_pages, first_other_page, has_spill, overwrite, recording, resize, with_edits,
}
import ./support/formats {
  Layout, Pages, audio_of, command, frame_size, long_fades, resume_without_edits,
}
import ./support/moments {
  Change, Operation, changes_to_start, operations_to_open, parking_second_round, run_with_failure,
  run_with_failures, run_with_meddling, stop_run,
}

test "damage to parked audio is reported" with scenarios {
  with_edits("move 0 11 to end", () => {
    stop_run(command, parking_second_round)
    damage_pages(first_other_page, 100)
    result = run_command(resume_without_edits)
    expect recording() != audio_of(model.render([:move(0, 11, 24)]))
    expect result.exit_code == 4 and result.stderr.contains("damaged") and not has_spill()
  })
}

// Returns the frames that a message says to listen to.
fn listed_frames(message: Str) -> List<Int> {
  var frames = List<Int>()
  for line in message.lines() {
    ["recut:", from, "to", to] = line.words().list() else continue
    [start, end] =
      [from, to].filter_map(time => audio.parse_position(time, 1)) else panic("no times")
    for frame in start..end { frames.push(frame) }
  }

  frames
}

// Returns the recording's whole frames that aren't as expected. Each has `size` bytes.
fn wrong_frames(expected: [u8], size: Int = frame_size) -> List<Int> {
  found = recording()
  expect found.size == expected.size
  List.filled_by(found.size / size, i => i).filter(i => {
    found[i * size..(i + 1) * size] != expected[i * size..(i + 1) * size]
  })
}

type Page = Int where 0 <= it <= 7
type Harm = pages(first: Page, count: Page) | cut_short(Page)

fn Harm.make(self) {
  match self {
    :pages(first, count) => damage_pages(first_other_page + first, count)
    :cut_short(kept) => if scenarios.read_file_bytes("show.spill") is some(contents) {
      resize("show.spill", min((first_other_page + kept) * 4096, contents.size))
    }
  }
}

test "whatever parked audio is damaged, --resume lists just the frames that are wrong" (
  sketches: List<Sketch>,
  batch: Pages,
  nth: Change,
  harm: Harm,
  kill_at: Operation,
  is_all_damaged_next: Bool,
) with scenarios {
  set_time_limit(120s)
  edits = model.without_conflicts([Sketch.move(0, 11, 24)] + sketches.first_items(3))
  expected = audio_of(model.render(edits))
  arguments = "{command} --batch {4 * batch}K"
  with_edits(model.edit_list_text(edits), () => {
    if run_with_failure(arguments, changes_to_start + nth % 40) != 3 { return }
    harm.make()
    (first, _) =
      sim.pause_at_file_operation(kill_at, 1m, () => run_command("{arguments} --resume"), sim.kill)
    var result = first
    if has_spill() {
      if is_all_damaged_next { damage_pages(first_other_page, 100) }
      result = run_command("{arguments} --resume")
      expect result.exit_code == if wrong_frames(expected).is_empty() { 0 } else { 4 }
    }

    expect listed_frames(result.stderr) == wrong_frames(expected) and not has_spill()
  })
}

test "a byte of parked audio that's damaged while a run is going doesn't go unreported" (
  sketches: List<Sketch>,
  block: Pages,
  nth: Operation,
  position: u16,
) with scenarios {
  set_time_limit(120s)
  edits = model.without_conflicts([Sketch.move(0, 11, 24)] + sketches.first_items(3))
  with_edits(model.edit_list_text(edits), () => {
    result = run_with_meddling(
      "{command} --block {4 * block}K",
      operations_to_open + nth / 2,
      _ => {
        contents = scenarios.read_file_bytes("show.spill") else return
        start = first_other_page * 4096
        if contents.size == start { return }
        at = start + Int(position) * 7919 % (contents.size - start)
        overwrite("show.spill", at, [contents[at] ^ 1])
      },
    ) else return

    listed = listed_frames(result.stderr)
    expect wrong_frames(audio_of(model.render(edits))).all(frame => listed.has(frame))
    expect result.exit_code == if listed.is_empty() { 0 } else { 4 }
  })
}

test "whatever parked audio is damaged, the faded frames that drew on it are listed too" (
  sketches: List<Sketch>,
  batch: Pages,
  nth: Change,
  harm: Harm,
) with scenarios {
  set_time_limit(120s)
  layout = each(Layout.one_page, Layout.odd)
  edits = model.without_conflicts([Sketch.move(0, 11, 24)] + sketches.first_items(3))
  arguments = "{long_fades.command(layout)} --batch {4 * batch}K"
  with_edits(model.edit_list_text(edits), noise: layout, () => {
    if run_with_failure(arguments, changes_to_start + nth % 40) != 3 { return }
    harm.make()
    result = run_command("{arguments} --resume")
    listed = listed_frames(result.stderr)
    expect result.exit_code == if listed.is_empty() { 0 } else { 4 }

    wrong = Set.of(wrong_frames(long_fades.render(edits, layout), layout.frame_size()))

    // Where just a low byte of a frame is in a damaged block, rounding may hide the damage.
    expect Set.of(listed).has_all(wrong)
    if layout is :one_page { expect Set.of(listed) == wrong }
  })
}

// With frames of a page each, the tail has a block to itself, and can be all that's damaged.
test "damage to a parked tail is listed apart from the times, which are of whole frames"
    with scenarios {
  set_time_limit(120s)
  layout = each(Layout.one_page, Layout.odd)
  edits: List<Sketch> = [:insert(false, each(1, 23))]
  arguments = "{layout.command()} --keep-tail --batch 4M"
  (frames, tail) = (layout.noise(model.render(edits)), layout.tail(900))
  var damaged_tails = 0
  for nth in changes_to_start..25 {
    with_edits(model.edit_list_text(edits), noise: layout, () => {
      append(tail)
      expect run_with_failures(arguments, [nth, 0]) == 3
      damage_pages(first_other_page, 100)
      result = run_command("{arguments} --resume")
      found = recording()
      expect result.exit_code == if found == frames + tail { 0 } else { 4 }

      wrong = Set.of(wrong_frames(frames + tail, layout.frame_size()))
      is_tail_wrong = found[frames.size..] != tail
      expect Set.of(listed_frames(result.stderr)) == wrong
      expect result.stderr.count("recut: the tail, after the last whole frame\n")
        == Int(is_tail_wrong)
      damaged_tails += Int(is_tail_wrong)
    })
  }

  expect damaged_tails > 0
}

// One block stays parked while others come and go.
test "two power cuts that garble what's being written raise no false alarm" with scenarios {
  set_time_limit(120s)
  edits: List<Sketch> = [:move(0, 1, 14)]
  (first, second, seed) = (each(18..36), each(1..12), each(1..5))
  with_edits(model.edit_list_text(edits), () => {
    main_host().edit_disk(disk => { disk.garbles_torn_writes = true })
    for (arguments, changes) in [(command, first), (resume_without_edits[..], second)] {
      main_host().edit_disk(disk => { disk.power_loss_after = changes })
      expect run_command(arguments).exit_code == 3
      main_host().edit_disk(disk => disk.restart(seed))
    }

    expect run_command(resume_without_edits) == CommandResult {}
    expect recording() == audio_of(model.render(edits))
  })
}

test "wherever a run stopped, one damaged table of checksums raises no false alarm" with scenarios {
  with_edits("move 0 11 to end", () => {
    expect run_with_failure(command, each(14..34)) == 3
    pages = main_host().edit_disk(disk => disk.files["show.spill"].size / 4096)
    damage_pages(each(first_other_page, pages - 1), 1)
    expect run_command(resume_without_edits) == CommandResult {}
    expect recording() == audio_of(model.render([:move(0, 11, 24)]))
  })
}
