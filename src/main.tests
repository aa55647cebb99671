// These tests run the real main on a simulated machine.
import sim
import server/scenarios { CommandResult, check_concurrent, main_host, run_command, write_file }
import ./model { Sketch }
import ./scenes/support/files {
  append, damage_pages, exists, first_other_page, has_spill, overwrite, point, recording, remove,
  rename, resize, with_edits,
}
import ./scenes/support/formats {
  Layout, Pages, audio_of, command, command_for, frame_size, long_fades, memory_option, original,
  resume_without_edits, retake,
}
import ./scenes/support/moments {
  Change, Course, Operation, Pause, Stop, after_first_round, before_clip_is_used, changes_to_start,
  meddle_at, operations_to_open, parking_second_round, reserving, run_with_failure,
  run_with_failures, run_with_meddling, stop_run,
}
import ./scenes/support/results { refusal, run_small, small_result, twenty }

// Plays a scene on a machine that has the program and these files.
pub fn with_files(files: [(Str, Str)], scene: fn()) {
  scenarios.run(main, autostart: false, () => {
    for (name, contents) in files { write_file(name, contents) }
    scene()
  })
}

test "a wrong option exits with 2" with scenarios {
  option =
    each("--bits 12", "--rate 0", "--channels 0", "--block 1000", "--block 0", "--batch some")
  with_edits("", () => { expect run_command("{command} {option}").exit_code == 2 })
}

test "only --resume may leave out the edits" with scenarios {
  with_edits("", () => {
    expect run_command(command.replace("edits ", "")).exit_code == 2
  })
}

test "two runs at once act as if one ran after the other" with scenarios {
  with_edits("move 0 5 to 20\ninsert short at 9", () => {
    check_concurrent(command, each(command, "{command} -n"), busy: ["in use"])
  })
}

test "a run isn't finished with a clip that has changed, even by one bit" with scenarios {
  edits: List<Sketch> = [:move(2, 7, 17), :insert(true, 1), :insert(false, 3)]
  (name, is_at_end) = (each("short", "long"), each(false, true))
  with_edits(model.edit_list_text(edits), () => {
    stop_run(command, Stop { gaps: [17], step: :reserve })
    half_done = recording()
    clip = audio_of(model.clip_labels(name))
    var other = copy clip
    other[if is_at_end { other.size - 1 } else { 0 }] ^= 1
    write_file(name, other)
    expect run_command("{command} --resume")
      == refusal("a clip has changed since the unfinished run: ./{name}")
    expect recording() == half_done

    write_file(name, clip)
    expect run_command("{command} --resume") == CommandResult {}
    expect recording() == audio_of(model.render(edits))
  })
}

test "wherever a run stopped, another clip's audio never gets in" with scenarios {
  edits: List<Sketch> = [:cut(0, 9), :insert(true, 0)]
  nth = each(0..100)
  with_edits(model.edit_list_text(edits), () => {
    if run_with_failure(command, nth) != 3 or not has_spill() { return }
    is_all_written = recording().starts_with(audio_of(model.render(edits)))
    write_file("long", original()[..7 * frame_size])
    if run_command("{command} --resume").exit_code != 0 {
      // A clip that's safely in the recording is no reason to leave the run unfinished.
      expect not is_all_written
      write_file("long", audio_of(model.clip_labels("long")))
      expect run_command("{command} --resume") == CommandResult {}
    }

    expect recording() == audio_of(model.render(edits))
  })
}

test "a clip that's already in the recording needn't exist to finish the run" with scenarios {
  edits: List<Sketch> = [:cut(0, 9), :insert(true, 0)]
  with_edits(model.edit_list_text(edits), () => {
    stop_run(command, Stop { gaps: [50], step: :park(4) })
    expect recording().starts_with(audio_of(model.clip_labels("long")))
    remove("long")
    expect run_command("{command} --resume") == CommandResult {}
    expect recording() == audio_of(model.render(edits))
  })
}

// Whether each of the clip's frames is where the finished recording has it.
fn is_in_recording(name: Str, edits: [Sketch]) -> Bool {
  audio = recording()
  for index, label in model.render(edits) {
    frame = audio.slice(index * frame_size, (index + 1) * frame_size)
    if model.clip_labels(name).has(label) and frame != audio_of([label]) { return false }
  }

  true
}

type Fate = removed | shortened | replaced

test "whatever happens to a clip, it holds up a run only while it's needed" (
  sketches: List<Sketch>,
  places: [model.Point; 2],
  nth: Change,
  fate: Fate,
) with scenarios {
  set_time_limit(120s)
  name = each("short", "long")
  inserts: List<Sketch> = [:insert(false, places[0]), :insert(true, places[1]), :move(0, 11, 24)]
  edits = model.without_conflicts(inserts + sketches.first_items(3))
  with_edits(model.edit_list_text(edits), () => {
    if run_with_failure(command, nth) != 3 { return }
    is_used_up = is_in_recording(name, edits)

    // This is enough to finish the step that was interrupted, and to record that.
    if is_used_up and run_with_failure(resume_without_edits, 16) != 3 { return }
    clip = audio_of(model.clip_labels(name))
    match fate {
      :removed => remove("./{name}")
      :shortened => write_file(name, clip[frame_size..])
      :replaced => write_file(name, clip.reversed())
    }

    if not is_used_up {
      half_done = recording()
      expect run_command(resume_without_edits).exit_code == 1 and recording() == half_done
      write_file(name, clip)
    }

    expect run_command(resume_without_edits) == CommandResult {}
    expect recording() == audio_of(model.render(edits))
  })
}

const in_use = "is in use by another run, or by a program that has it open for writing"

test "no run starts while another program has the recording open for writing" with scenarios {
  option = each("", "-n", "--in-memory", "--resume")
  name = each("show", "link")
  arguments = "{command.replace("show", name)} {option}"
  with_edits("cut 0 1", () => {
    main_host().run_function(() => file_details.make_symlink("show", "link"))
    if option == "--resume" { stop_run(command, after_first_round) }
    before = recording()
    writer = main_host().run_function(() => io.open_to_write("show"))
    expect run_command(arguments.trim()) == refusal("{name} {in_use}")
    expect recording() == before and has_spill() == (option == "--resume")

    // A program that only reads it is no obstacle.
    _ = take writer
    _reader = main_host().run_function(() => io.open("show"))
    expect run_command(arguments.trim()).exit_code == 0
  })
}

test "a clip that's rewritten during a run doesn't go in" with scenarios {
  with_edits("cut 2 4\ninsert long at 20", () => {
    result = meddle_at(before_clip_is_used, command, () => overwrite("long", 0, original()[..7000]))
    expect result.exit_code == 3
    overwrite("long", 0, audio_of(model.clip_labels("long")))
    expect run_command(resume_without_edits) == CommandResult {}
    expect recording() == audio_of(model.render([:cut(2, 4), :insert(true, 20)]))
  })
}

table ClipChange        | is_write: Bool {
  rewritten             | true
  shortened             | true
  lengthened            | true
  rewritten_with_time   | true
  rewritten_and_deleted | true
  deleted               | false
  renamed               | false
  replaced_by_name      | false
  made_private          | false
}

fn ClipChange.make(self) {
  other = copy original()[..7000]
  main_host().run_function(() => {
    before = file_details.metadata_of(io.open("long"))
    if self is :rewritten | :rewritten_with_time | :rewritten_and_deleted {
      io.open_to_write("long").write_at(0, other)
    }

    match self {
      :rewritten => {}
      :shortened => io.open_to_write("long").resize(1500)
      :lengthened => io.open_to_write("long").resize(8000)
      :rewritten_with_time => file_details.set_times("long", before.modified, before.accessed)
      :rewritten_and_deleted | :deleted => io.remove("long")
      :renamed => io.rename("long", "trash")
      :replaced_by_name => io.save("long", other)
      :made_private => file_details.chmod("long", 0o600)
    }
  })
}

// The frames of the long clip become zeros.
fn without_clip(take audio: List<u8>, edits: [Sketch]) -> List<u8> {
  for index, label in model.render(edits) {
    if model.clip_labels("long").has(label) {
      audio[index * frame_size..(index + 1) * frame_size].fill(0)
    }
  }

  audio
}

test "whenever a clip changes, the result has its first audio, or the run says that it hasn't" (
  sketches: List<Sketch>,
  place: model.Point,
  nth: Operation,
  course: Course,
) with scenarios {
  set_time_limit(120s)
  change = each(ClipChange.all)
  fixed: List<Sketch> = [:insert(true, place), :move(0, 11, 24)]
  edits = model.without_conflicts(fixed + sketches.first_items(3))
  expected = audio_of(model.render(edits))
  with_edits(model.edit_list_text(edits), () => {
    var arguments = "{command}{memory_option(course is :in_memory)}"
    if course is :resumed {
      stop_run(command, reserving)
      arguments = resume_without_edits
    }

    result = run_with_meddling(arguments, operations_to_open + nth, process => {
      change.make()
      if course is :killed { sim.kill(process) }
    }) else return

    if course is not :killed {
      if result.exit_code == 0 or not change.is_write {
        expect result.exit_code == 0 and recording() == expected and not has_spill()
        return
      }

      expect result.stderr.contains("./long") and result.stderr.contains("changed")
      if result.exit_code == 4 {
        expect course is :in_memory
        expect without_clip(recording(), edits) == without_clip(expected, edits)
        return
      }

      if course is not :resumed {
        expect result.exit_code == if has_spill() { 3 } else { 1 }
      }
    }

    if not has_spill() {
      expect recording() == original() or (course is :killed and recording() == expected)
      return
    }

    write_file("long", audio_of(model.clip_labels("long")))
    expect run_command(resume_without_edits) == CommandResult {}
    expect recording() == expected
  })
}

test "a write to a clip is refused, then reported, and after its last use ignored" with scenarios {
  set_time_limit(120s)
  in_memory = each(false, true)
  change = each(ClipChange.all)
  with_edits("cut 0 20\ninsert long at 0", () => {
    var exit_codes: List<Int> = [0]
    for nth in 1..1000 {
      for name in ["show.spill", "long"] { remove("./{name}") }
      write_file("show", original())
      write_file("long", audio_of(model.clip_labels("long")))
      arguments = "{command}{memory_option(in_memory)}"
      result = run_with_meddling(arguments, nth, _ => change.make()) else break

      // There's no report if the clip was missing, or not whole frames, when the run opened it.
      if result.stdout != "" { exit_codes.push(result.exit_code) }
    }

    exit_codes.dedup()
    expect exit_codes
      == if not change.is_write { [0] } else if in_memory { [0, 1, 4, 0] } else { [0, 1, 3, 0] }
  })
}

test "a clip's checksum shows a write that its times don't" with scenarios {
  with_edits("cut 2 4\ninsert long at 20", () => {
    result = meddle_at(before_clip_is_used, command, () => {
      ClipChange.rewritten_with_time.make()
      ClipChange.deleted.make()
    })

    expect result.exit_code == 3
  })
}

test "damage to parked audio is reported" with scenarios {
  with_edits("move 0 11 to end", () => {
    stop_run(command, parking_second_round)
    damage_pages(first_other_page, 100)
    result = run_command(resume_without_edits)
    expect recording() != audio_of(model.render([:move(0, 11, 24)]))
    expect result.exit_code == 4 and result.stderr.contains("damaged") and not has_spill()
  })
}

// Returns the frames that a message says to listen to.
fn listed_frames(message: Str) -> List<Int> {
  var frames = List<Int>()
  for line in message.lines() {
    ["recut:", from, "to", to] = line.words().list() else continue
    [start, end] =
      [from, to].filter_map(time => audio.parse_position(time, 1)) else panic("no times")
    for frame in start..end { frames.push(frame) }
  }

  frames
}

// Returns the recording's whole frames that aren't as expected. Each has `size` bytes.
fn wrong_frames(expected: [u8], size: Int = frame_size) -> List<Int> {
  found = recording()
  expect found.size == expected.size
  List.filled_by(found.size / size, i => i).filter(i => {
    found[i * size..(i + 1) * size] != expected[i * size..(i + 1) * size]
  })
}

type Page = Int where 0 <= it <= 7
type Harm = pages(first: Page, count: Page) | cut_short(Page)

fn Harm.make(self) {
  match self {
    :pages(first, count) => damage_pages(first_other_page + first, count)
    :cut_short(kept) => if scenarios.read_file_bytes("show.spill") is some(contents) {
      resize("show.spill", min((first_other_page + kept) * 4096, contents.size))
    }
  }
}

test "whatever parked audio is damaged, --resume lists just the frames that are wrong" (
  sketches: List<Sketch>,
  batch: Pages,
  nth: Change,
  harm: Harm,
  kill_at: Operation,
  is_all_damaged_next: Bool,
) with scenarios {
  set_time_limit(120s)
  edits = model.without_conflicts([Sketch.move(0, 11, 24)] + sketches.first_items(3))
  expected = audio_of(model.render(edits))
  arguments = "{command} --batch {4 * batch}K"
  with_edits(model.edit_list_text(edits), () => {
    if run_with_failure(arguments, changes_to_start + nth % 40) != 3 { return }
    harm.make()
    (first, _) =
      sim.pause_at_file_operation(kill_at, 1m, () => run_command("{arguments} --resume"), sim.kill)
    var result = first
    if has_spill() {
      if is_all_damaged_next { damage_pages(first_other_page, 100) }
      result = run_command("{arguments} --resume")
      expect result.exit_code == if wrong_frames(expected).is_empty() { 0 } else { 4 }
    }

    expect listed_frames(result.stderr) == wrong_frames(expected) and not has_spill()
  })
}

test "a byte of parked audio that's damaged while a run is going doesn't go unreported" (
  sketches: List<Sketch>,
  block: Pages,
  nth: Operation,
  position: u16,
) with scenarios {
  set_time_limit(120s)
  edits = model.without_conflicts([Sketch.move(0, 11, 24)] + sketches.first_items(3))
  with_edits(model.edit_list_text(edits), () => {
    result = run_with_meddling(
      "{command} --block {4 * block}K",
      operations_to_open + nth / 2,
      _ => {
        contents = scenarios.read_file_bytes("show.spill") else return
        start = first_other_page * 4096
        if contents.size == start { return }
        at = start + Int(position) * 7919 % (contents.size - start)
        overwrite("show.spill", at, [contents[at] ^ 1])
      },
    ) else return

    listed = listed_frames(result.stderr)
    expect wrong_frames(audio_of(model.render(edits))).all(frame => listed.has(frame))
    expect result.exit_code == if listed.is_empty() { 0 } else { 4 }
  })
}

// One block stays parked while others come and go.
test "two power cuts that garble what's being written raise no false alarm" with scenarios {
  set_time_limit(120s)
  edits: List<Sketch> = [:move(0, 1, 14)]
  (first, second, seed) = (each(18..36), each(1..12), each(1..5))
  with_edits(model.edit_list_text(edits), () => {
    main_host().edit_disk(disk => { disk.garbles_torn_writes = true })
    for (arguments, changes) in [(command, first), (resume_without_edits[..], second)] {
      main_host().edit_disk(disk => { disk.power_loss_after = changes })
      expect run_command(arguments).exit_code == 3
      main_host().edit_disk(disk => disk.restart(seed))
    }

    expect run_command(resume_without_edits) == CommandResult {}
    expect recording() == audio_of(model.render(edits))
  })
}

test "wherever a run stopped, one damaged table of checksums raises no false alarm" with scenarios {
  with_edits("move 0 11 to end", () => {
    expect run_with_failure(command, each(14..34)) == 3
    pages = main_host().edit_disk(disk => disk.files["show.spill"].size / 4096)
    damage_pages(each(first_other_page, pages - 1), 1)
    expect run_command(resume_without_edits) == CommandResult {}
    expect recording() == audio_of(model.render([:move(0, 11, 24)]))
  })
}

test "a mistake in the options for fading exits with 2" with scenarios {
  (options, word) = each(
    ("--fade 0.4", "encoding"),
    ("--fade 0", "encoding"),
    ("--fade 0.4 --encoding float", "float"),
    ("--encoding float", "float"),
    ("--fade 0.4 --encoding alaw", "encoding"),
    ("--fade end --encoding signed", "fade"),
    ("--fade -1 --encoding signed", "fade"),
    ("--fade 1.5f --encoding signed", "fade"),
    ("--fade 72057594037927936 --encoding signed", "fade"),
  )
  with_files([("s.raw", twenty)], () => {
    result =
      run_command("s.raw - --rate 10 --channels 1 --bits 16 {options}", input: "cut 0.2 0.4\n")
    expect result.exit_code == 2 and result.stdout == "" and result.stderr.lines()[0].contains(word)
    expect scenarios.read_file("s.raw") == twenty
  })
}

// The last block that needs the clip has none of its frames, and only the fade out of it.
test "wherever a run stopped, a clip holds it up until the fades are done with it" with scenarios {
  set_time_limit(120s)
  edits: List<Sketch> = [:cut(0, 8), :insert(true, 0)]
  (arguments, expected) = (long_fades.command(:one_page), long_fades.render(edits, :one_page))
  with_edits(model.edit_list_text(edits), noise: :one_page, () => {
    expect run_with_failure(arguments, each(changes_to_start..60)) == 3
    half_done = recording()
    remove("long")
    exit_code = run_command("{arguments} --resume").exit_code
    if not half_done.starts_with(expected[..10 * 4096]) { expect exit_code == 1 }
    if half_done.starts_with(expected[..11 * 4096]) { expect exit_code == 0 }
    if exit_code == 1 {
      expect recording() == half_done
      write_file("long", Layout.one_page.noise(model.clip_labels("long")))
      expect run_command("{arguments} --resume") == CommandResult {}
    }

    expect recording() == expected
  })
}

test "whatever parked audio is damaged, the faded frames that drew on it are listed too" (
  sketches: List<Sketch>,
  batch: Pages,
  nth: Change,
  harm: Harm,
) with scenarios {
  set_time_limit(120s)
  layout = each(Layout.one_page, Layout.odd)
  edits = model.without_conflicts([Sketch.move(0, 11, 24)] + sketches.first_items(3))
  arguments = "{long_fades.command(layout)} --batch {4 * batch}K"
  with_edits(model.edit_list_text(edits), noise: layout, () => {
    if run_with_failure(arguments, changes_to_start + nth % 40) != 3 { return }
    harm.make()
    result = run_command("{arguments} --resume")
    listed = listed_frames(result.stderr)
    expect result.exit_code == if listed.is_empty() { 0 } else { 4 }

    wrong = Set.of(wrong_frames(long_fades.render(edits, layout), layout.frame_size()))

    // Where just a low byte of a frame is in a damaged block, rounding may hide the damage.
    expect Set.of(listed).has_all(wrong)
    if layout is :one_page { expect Set.of(listed) == wrong }
  })
}

// With frames of a page each, the tail has a block to itself, and can be all that's damaged.
test "damage to a parked tail is listed apart from the times, which are of whole frames"
    with scenarios {
  set_time_limit(120s)
  layout = each(Layout.one_page, Layout.odd)
  edits: List<Sketch> = [:insert(false, each(1, 23))]
  arguments = "{layout.command()} --keep-tail --batch 4M"
  (frames, tail) = (layout.noise(model.render(edits)), layout.tail(900))
  var damaged_tails = 0
  for nth in changes_to_start..25 {
    with_edits(model.edit_list_text(edits), noise: layout, () => {
      append(tail)
      expect run_with_failures(arguments, [nth, 0]) == 3
      damage_pages(first_other_page, 100)
      result = run_command("{arguments} --resume")
      found = recording()
      expect result.exit_code == if found == frames + tail { 0 } else { 4 }

      wrong = Set.of(wrong_frames(frames + tail, layout.frame_size()))
      is_tail_wrong = found[frames.size..] != tail
      expect Set.of(listed_frames(result.stderr)) == wrong
      expect result.stderr.count("recut: the tail, after the last whole frame\n")
        == Int(is_tail_wrong)
      damaged_tails += Int(is_tail_wrong)
    })
  }

  expect damaged_tails > 0
}

test "a run whose files were renamed doesn't remove the next run's spill file" with scenarios {
  with_edits("cut 0 1", () => {
    result = meddle_at(Pause { operation: 80, step: :park(2) }, command, () => {
      rename("show", "first")
      rename("show.spill", "first.spill")
      write_file("show", retake(model.render([])))
      stop_run(command, parking_second_round)
    })

    expect result.exit_code == 0 and exists("show.spill")
  })
}

// How the name that a run was given passes to another recording.
table Handover   | given: Str {
  files_renamed  | "one/show"
  folder_renamed | "one/show"
  folder_link    | "current/show"
  file_link      | "latest"
}

// Gives the name of one/show to two/show, and returns where they both are then.
fn Handover.make(self) -> (Path, Path) {
  match self {
    :files_renamed => {
      rename("one/show", "one/first")
      rename("one/show.spill", "one/first.spill")
      rename("two/show", "one/show")
      return ("one/first", "one/show")
    }
    :folder_renamed => {
      rename("one", "first")
      rename("two", "one")
      return ("first/show", "one/show")
    }
    :folder_link => point("current", "two")
    :file_link => point("latest", "two/show")
  }

  ("one/show", "two/show")
}

fn Handover.can_be_made(self) -> Bool {
  if self is :files_renamed | :folder_renamed { return exists("one/show.spill") }
  main_host().run_function(() => io.is_open_for_writing("one/show")) == true
}

test "whenever a run's name passes to another recording, each run keeps to its own files"
    with scenarios {
  set_time_limit(120s)
  (handover, nth) = (each(Handover.all), each(1..=150))
  edits: List<Sketch> = [:cut(19, 20)]
  arguments = command_for(handover.given)
  with_edits(model.edit_list_text(edits), () => {
    write_file("one/show", original())
    write_file("two/show", retake(model.render([])))
    point("current", "one")
    point("latest", "one/show")
    (result, paths) = sim.pause_at_file_operation(
      nth,
      1m,
      () => run_command(arguments),
      _ => {
        if not handover.can_be_made() { return List<Path>() }
        (first, second) = handover.make()
        stop_run(arguments, after_first_round)
        [first, second]
      },
    )

    if nth == 150 { expect paths is none }  // So no moment was left out.
    [first, second] = (paths else []) else return
    expect result.exit_code == 0 and exists("{second}.spill")

    // A spill file that has moved is left for --resume to clear.
    if handover is :files_renamed | :folder_renamed and exists("{first}.spill") {
      expect run_command(command_for(first.display(), "--resume")) == CommandResult {}
    }

    expect run_command("{arguments} --resume") == CommandResult {}
    expect scenarios.read_file_bytes(first.display()) == audio_of(model.render(edits))
    expect scenarios.read_file_bytes(second.display()) == retake(model.render(edits))
    expect not exists("{first}.spill") and not exists("{second}.spill")
  })
}

test "a spill file that a run is using can't be resumed with a copy of its recording"
    with scenarios {
  with_edits("cut 19 20", () => {
    result = run_with_meddling(command, each(1..=150), _ => {
      if not has_spill() { return }
      half_done = recording()
      rename("show", "first")
      write_file("show", half_done)
      expect run_command(resume_without_edits) == refusal("show.spill is in use by another run")
    }) else return

    expect result.exit_code == 0 and not has_spill()
  })
}

test "a clip that a run is using can't be edited" with scenarios {
  with_edits("insert long at 1", () => {
    write_file("trim", "cut 0 1")
    result = meddle_at(before_clip_is_used, command, () => {
      expect run_command(command.replace("show edits", "long trim"))
        == refusal("long is in use by another run")
    })

    expect result.exit_code == 0 and recording() == audio_of(model.render([:insert(true, 1)]))
  })
}

// What a second run does with the long clip.
table ClipUse      | operands: Str | option: Str    | is_edit: Bool {
  edited           | "long trim"   | ""             | true
  edited_in_memory | "long trim"   | " --in-memory" | true
  costed           | "long trim"   | " -n"          | false
  joins_listed     | "long trim"   | " --joins"     | false
  inserted         | "twin edits"  | ""             | false
}

fn ClipUse.command(self) -> Text { "{command.replace("show edits", @operands)}{@option}" }

// Each run has to act as if it came wholly before the other or after it, or else be refused.
test "whenever a second run wants a clip, it may share it, but not edit it while it's in use"
    with scenarios {
  set_time_limit(120s)
  (use, course) = (each(ClipUse.all), each(Course.all))
  clip = audio_of(model.clip_labels("long"))
  with_edits("cut 0 20\ninsert long at 0", () => {
    write_file("trim", "cut 0 1")
    var exit_codes = List<Int>()
    for nth in 1..1000 {
      remove("show.spill")
      for name in ["show", "twin"] { write_file(name, original()) }
      write_file("long", clip)
      var arguments = "{command}{memory_option(course is :in_memory)}"
      if course is :resumed {
        stop_run(command, reserving)
        arguments = resume_without_edits
      }

      (first, meddled) = sim.pause_at_file_operation(
        nth,
        1m,
        () => run_command(arguments),
        process => {
          if course is :killed { sim.kill(process) }
          run_command(use.command())
        },
      )

      second = meddled else break
      exit_codes.push(second.exit_code)
      if second.exit_code != 0 { expect second == refusal("long is in use by another run") }
      is_edited = use.is_edit and second.exit_code == 0
      expect scenarios.read_file_bytes("long") == copy clip[Int(is_edited) * frame_size..]

      came_first = is_edited and not exit_codes.has(1)
      if course is :resumed and came_first {
        expect first == refusal("a clip has changed since the unfinished run: ./long")
      } else if course is not :killed {
        expect first.exit_code == 0
        expect recording() == clip[Int(came_first) * frame_size..] + original()[20 * frame_size..]
      }
    }

    expect exit_codes.has(1) == (use.is_edit and course is not :killed)
  })
}

test "a half-edited clip isn't inserted" with scenarios {
  with_edits("insert long at 1", () => {
    write_file("turn", "move 5 end to 0")
    stop_run(command.replace("show edits", "long turn"), after_first_round)
    result = run_command(command)
    expect result.exit_code == 1 and result.stderr.contains("long.spill")
    expect recording() == original()
  })
}

test "only a spill file beside a clip that's inserted holds up a run" with scenarios {
  junk = "not a spill file\n"
  files = [("s.raw", twenty), ("ad.raw", "VWXYZ"), ("ads/ad.raw", "VWXYZ"), ("ads/intro.raw", "PQ")]
  with_files(files, () => {
    write_file("ad.raw.spill", junk)
    result = run_small("s.raw -{each("", " --dry-run", " --joins")}", "insert ad.raw at 1\n")
    expect result.exit_code == 1 and result.stdout == "" and result.stderr.contains("ad.raw.spill")
    expect run_small("s.raw -", "# insert ad.raw at 1\ncut 1.5 end\n") == small_result(20, 15)

    write_file("s.raw", twenty)
    report = """
      old size: 20 bytes (0:00:02.000)
      new size: 25 bytes (0:00:02.500)
      block size: 4096 bytes
      blocks written: 1 of 1
      rounds: 1
      blocks parked: 1 (at most 1 at once)
      read: 4146 bytes
      written: 24626 bytes
      extra disk space: 28672 bytes
      memory for parking: 0 bytes

      """
    expect run_small("s.raw - --clips ads", "insert ad.raw at 1\n")
      == CommandResult { stdout: report }

    write_file("s.raw", twenty)
    write_file("ads/ad.raw.spill", junk)
    both =
      run_small("s.raw - --clips ads --in-memory", "insert intro.raw at 0\ninsert ad.raw at 1\n")
    expect both.exit_code == 1 and both.stdout == "" and both.stderr.contains("ads/ad.raw.spill")

    listing = """
      0:00:00.500 (5f): fade 0f, into clip intro.raw
      0:00:00.700 (7f): fade 0f, into 0:00:00.500
      0:00:01.700 (17f): fade 0f, into clip intro.raw
      0:00:01.900 (19f): fade 0f, into 0:00:01.500

      """
    twice = "insert intro.raw at 0.5\ninsert intro.raw at 1.5\n"
    expect run_small("s.raw - --clips ads --joins", twice) == CommandResult { stdout: listing }
  })
}

// How a list comes to name the clip that was edited as ads/long.
table Route       | name_in_list: Str | folder: Str {
  direct          | "long"            | "ads"
  subfolder       | "ads/long"        | "."
  file_link       | "latest"          | "."
  folder_link     | "long"            | "current"
  renamed         | "ads/take"        | "."
  link_to_renamed | "latest"          | "."
  both_renamed    | "take"            | "ads"
}

fn Route.make(self) {
  is_renamed = self is :renamed | :link_to_renamed | :both_renamed
  if is_renamed { rename("ads/long", "ads/take") }
  if self is :both_renamed and exists("ads/long.spill") {
    rename("ads/long.spill", "ads/take.spill")
  }

  point("latest", if is_renamed { "ads/take" } else { "ads/long" })
  point("current", "ads")
}

fn is_locked(path: Path) -> Bool {
  main_host().run_function(() => {
    io.open(path).lock(wait: 0s, shared: true) catch io.Error { reason: :busy, .. } { return true }
    false
  })
}

test "wherever a clip's own run has got to, the clip goes in whole or is refused" with scenarios {
  set_time_limit(120s)
  (route, nth) = (each(Route.all), each(1..=130))
  course = each(Course.straight, Course.in_memory, Course.killed)
  before = audio_of(model.clip_labels("long"))
  after = before[5 * frame_size..] + before[..5 * frame_size]
  arguments = "{command} --clips {route.folder}"
  with_edits("insert short at end\ninsert {route.name_in_list} at end", () => {
    write_file("ads/short", audio_of(model.clip_labels("short")))
    write_file("ads/long", before)
    write_file("turn", "move 5 end to 0")
    own_run =
      "{command.replace("show edits", "ads/long turn")}{memory_option(course is :in_memory)}"
    ended = run_with_meddling(own_run, nth, process => {
      if course is :killed { sim.kill(process) }
      route.make()
      on_clip =
        run_command(command.replace("show edits", "{route.folder}/{route.name_in_list} turn -n"))
      is_free = on_clip.exit_code != 3 and not is_locked("latest")
      for option in [" -n", " --joins", " --in-memory", ""] {
        write_file("show", original())
        result = run_command("{arguments}{option}")
        if is_free {
          expect result.exit_code == 0
        } else {
          expect result.exit_code == 1 and result.stdout == "" and recording() == original()
          spill_name = if route is :both_renamed { "ads/take.spill" } else { "ads/long.spill" }
          expect result.stderr.contains(if on_clip.exit_code == 3 { spill_name } else { "in use" })
        }
      }

      if is_free {
        expect [before, after].any(clip => recording().ends_with(clip))
      }
    })

    if nth == 130 { expect ended is none }  // So no moment was left out.
  })
}

test "--resume goes by a clip's audio, even if there's a spill file beside it" with scenarios {
  with_edits("insert long at 1", () => {
    stop_run(command, Stop { gaps: [16], step: :write(1) })
    write_file("long.spill", "not a spill file")
    if each(false, true) { damage_pages(2, 1) }  // The saved checksums of the clips.
    expect run_command("{command} --resume") == CommandResult {}
    expect recording() == audio_of(model.render([:insert(true, 1)]))
  })
}

test "a clip's name may be too long to have a spill file" with scenarios {
  name = "a".repeat(255)
  with_files([("s.raw", twenty), (name, "VWXYZ")], () => {
    expect run_small("s.raw - --in-memory", "insert {name} at 1\n") == small_result(20, 25)
  })
}
