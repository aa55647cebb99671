// Runs that want the same files, or the same names, at once.
import file_details
import io
import sim
import server/scenarios { CommandResult, check_concurrent, main_host, run_command, write_file }
import /src/model { Sketch }
import ./support/files { exists, has_spill, point, recording, remove, rename, with_edits }
import ./support/formats {
  audio_of, command, command_for, frame_size, memory_option, original, resume_without_edits, retake,
}
import ./support/moments {
  Course, Pause, after_first_round, before_clip_is_used, meddle_at, parking_second_round, reserving,
  run_with_meddling, stop_run,
}
import ./support/results { refusal }

test "two runs at once act as if one ran after the other" with scenarios {
  with_edits("move 0 5 to 20\ninsert short at 9", () => {
    check_concurrent(command, each(command, "{command} -n"), busy: ["in use"])
  })
}

const in_use = "is in use by another run, or by a program that has it open for writing"

test "no run starts while another program has the recording open for writing" with scenarios {
  option = each("", "-n", "--in-memory", "--resume")
  name = each("show", "link")
  arguments = "{command.replace("show", name)} {option}"
  with_edits("cut 0 1", () => {
    main_host().run_function(() => file_details.make_symlink("show", "link"))
    if option == "--resume" { stop_run(command, after_first_round) }
    before = recording()
    writer = main_host().run_function(() => io.open_to_write("show"))
    expect run_command(arguments.trim()) == refusal("{name} {in_use}")
    expect recording() == before and has_spill() == (option == "--resume")

    // A program that only reads it is no obstacle.
    _ = take writer
    _reader = main_host().run_function(() => io.open("show"))
    expect run_command(arguments.trim()).exit_code == 0
  })
}

test "a run whose files were renamed doesn't remove the next run's spill file" with scenarios {
  with_edits("cut 0 1", () => {
    result = meddle_at(Pause { operation: 80, step: :park(2) }, command, () => {
      rename("show", "first")
      rename("show.spill", "first.spill")
      write_file("show", retake(model.render([])))
      stop_run(command, parking_second_round)
    })

    expect result.exit_code == 0 and exists("show.spill")
  })
}

// How the name that a run was given passes to another recording.
table Handover   | given: Str {
  files_renamed  | "one/show"
  folder_renamed | "one/show"
  folder_link    | "current/show"
  file_link      | "latest"
}

// Gives the name of one/show to two/show, and returns where they both are then.
fn Handover.make(self) -> (Path, Path) {
  match self {
    :files_renamed => {
      rename("one/show", "one/first")
      rename("one/show.spill", "one/first.spill")
      rename("two/show", "one/show")
      return ("one/first", "one/show")
    }
    :folder_renamed => {
      rename("one", "first")
      rename("two", "one")
      return ("first/show", "one/show")
    }
    :folder_link => point("current", "two")
    :file_link => point("latest", "two/show")
  }

  ("one/show", "two/show")
}

fn Handover.can_be_made(self) -> Bool {
  if self is :files_renamed | :folder_renamed { return exists("one/show.spill") }
  main_host().run_function(() => io.is_open_for_writing("one/show")) == true
}

test "whenever a run's name passes to another recording, each run keeps to its own files"
    with scenarios {
  set_time_limit(120s)
  (handover, nth) = (each(Handover.all), each(1..=150))
  edits: List<Sketch> = [:cut(19, 20)]
  arguments = command_for(handover.given)
  with_edits(model.edit_list_text(edits), () => {
    write_file("one/show", original())
    write_file("two/show", retake(model.render([])))
    point("current", "one")
    point("latest", "one/show")
    (result, paths) = sim.pause_at_file_operation(
      nth,
      1m,
      () => run_command(arguments),
      _ => {
        if not handover.can_be_made() { return List<Path>() }
        (first, second) = handover.make()
        stop_run(arguments, after_first_round)
        [first, second]
      },
    )

    if nth == 150 { expect paths is none }  // So no moment was left out.
    [first, second] = (paths else []) else return
    expect result.exit_code == 0 and exists("{second}.spill")

    // A spill file that has moved is left for --resume to clear.
    if handover is :files_renamed | :folder_renamed and exists("{first}.spill") {
      expect run_command(command_for(first.display(), "--resume")) == CommandResult {}
    }

    expect run_command("{arguments} --resume") == CommandResult {}
    expect scenarios.read_file_bytes(first.display()) == audio_of(model.render(edits))
    expect scenarios.read_file_bytes(second.display()) == retake(model.render(edits))
    expect not exists("{first}.spill") and not exists("{second}.spill")
  })
}

test "a spill file that a run is using can't be resumed with a copy of its recording"
    with scenarios {
  with_edits("cut 19 20", () => {
    result = run_with_meddling(command, each(1..=150), _ => {
      if not has_spill() { return }
      half_done = recording()
      rename("show", "first")
      write_file("show", half_done)
      expect run_command(resume_without_edits) == refusal("show.spill is in use by another run")
    }) else return

    expect result.exit_code == 0 and not has_spill()
  })
}

test "a clip that a run is using can't be edited" with scenarios {
  with_edits("insert long at 1", () => {
    write_file("trim", "cut 0 1")
    result = meddle_at(before_clip_is_used, command, () => {
      expect run_command(command.replace("show edits", "long trim"))
        == refusal("long is in use by another run")
    })

    expect result.exit_code == 0 and recording() == audio_of(model.render([:insert(true, 1)]))
  })
}

// What a second run does with the long clip.
table ClipUse      | operands: Str | option: Str    | is_edit: Bool {
  edited           | "long trim"   | ""             | true
  edited_in_memory | "long trim"   | " --in-memory" | true
  costed           | "long trim"   | " -n"          | false
  joins_listed     | "long trim"   | " --joins"     | false
  inserted         | "twin edits"  | ""             | false
}

fn ClipUse.command(self) -> Text { "{command.replace("show edits", @operands)}{@option}" }

// Each run has to act as if it came wholly before the other or after it, or else be refused.
test "whenever a second run wants a clip, it may share it, but not edit it while it's in use"
    with scenarios {
  set_time_limit(120s)
  (use, course) = (each(ClipUse.all), each(Course.all))
  clip = audio_of(model.clip_labels("long"))
  with_edits("cut 0 20\ninsert long at 0", () => {
    write_file("trim", "cut 0 1")
    var exit_codes = List<Int>()
    for nth in 1..1000 {
      remove("show.spill")
      for name in ["show", "twin"] { write_file(name, original()) }
      write_file("long", clip)
      var arguments = "{command}{memory_option(course is :in_memory)}"
      if course is :resumed {
        stop_run(command, reserving)
        arguments = resume_without_edits
      }

      (first, meddled) = sim.pause_at_file_operation(
        nth,
        1m,
        () => run_command(arguments),
        process => {
          if course is :killed { sim.kill(process) }
          run_command(use.command())
        },
      )

      second = meddled else break
      exit_codes.push(second.exit_code)
      if second.exit_code != 0 { expect second == refusal("long is in use by another run") }
      is_edited = use.is_edit and second.exit_code == 0
      expect scenarios.read_file_bytes("long") == copy clip[Int(is_edited) * frame_size..]

      came_first = is_edited and not exit_codes.has(1)
      if course is :resumed and came_first {
        expect first == refusal("a clip has changed since the unfinished run: ./long")
      } else if course is not :killed {
        expect first.exit_code == 0
        expect recording() == clip[Int(came_first) * frame_size..] + original()[20 * frame_size..]
      }
    }

    expect exit_codes.has(1) == (use.is_edit and course is not :killed)
  })
}
