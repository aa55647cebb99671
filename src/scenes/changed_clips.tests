// Clips that change or go missing, during a run or before it's resumed.
import file_details
import io
import sim
import server/scenarios { CommandResult, main_host, run_command, write_file }
import /src/model { Sketch }
import ./support/files { has_spill, overwrite, recording, remove, with_edits }
import ./support/formats {
  Layout, audio_of, command, frame_size, long_fades, memory_option, original, resume_without_edits,
}
import ./support/moments {
  Change, Course, Operation, Stop, before_clip_is_used, changes_to_start, meddle_at,
  operations_to_open, reserving, run_with_failure, run_with_meddling, stop_run,
}
import ./support/results { refusal }

test "a clip that's rewritten during a run doesn't go in" with scenarios {
  with_edits("cut 2 4\ninsert long at 20", () => {
    result = meddle_at(before_clip_is_used, command, () => overwrite("long", 0, original()[..7000]))
    expect result.exit_code == 3
    overwrite("long", 0, audio_of(model.clip_labels("long")))
    expect run_command(resume_without_edits) == CommandResult {}
    expect recording() == audio_of(model.render([:cut(2, 4), :insert(true, 20)]))
  })
}

table ClipChange        | is_write: Bool {
  rewritten             | true
  shortened             | true
  lengthened            | true
  rewritten_with_time   | true
  rewritten_and_deleted | true
  deleted               | false
  renamed               | false
  replaced_by_name      | false
  made_private          | false
}

fn ClipChange.make(self) {
  other = copy original()[..7000]
  main_host().run_function(() => {
    before = file_details.metadata_of(io.open("long"))
    if self is :rewritten | :rewritten_with_time | :rewritten_and_deleted {
      io.open_to_write("long").write_at(0, other)
    }

    match self {
      :rewritten => {}
      :shortened => io.open_to_write("long").resize(1500)
      :lengthened => io.open_to_write("long").resize(8000)
      :rewritten_with_time => file_details.set_times("long", before.modified, before.accessed)
      :rewritten_and_deleted | :deleted => io.remove("long")
      :renamed => io.rename("long", "trash")
      :replaced_by_name => io.save("long", other)
      :made_private => file_details.chmod("long", 0o600)
    }
  })
}

test "a clip's checksum shows a write that its times don't" with scenarios {
  with_edits("cut 2 4\ninsert long at 20", () => {
    result = meddle_at(before_clip_is_used, command, () => {
      ClipChange.rewritten_with_time.make()
      ClipChange.deleted.make()
    })

    expect result.exit_code == 3
  })
}

// The frames of the long clip become zeros.
fn without_clip(take audio: List<u8>, edits: [Sketch]) -> List<u8> {
  for index, label in model.render(edits) {
    if model.clip_labels("long").has(label) {
      audio[index * frame_size..(index + 1) * frame_size].fill(0)
    }
  }

  audio
}

test "whenever a clip changes, the result has its first audio, or the run says that it hasn't" (
  sketches: List<Sketch>,
  place: model.Point,
  nth: Operation,
  course: Course,
) with scenarios {
  set_time_limit(120s)
  change = each(ClipChange.all)
  fixed: List<Sketch> = [:insert(true, place), :move(0, 11, 24)]
  edits = model.without_conflicts(fixed + sketches.first_items(3))
  expected = audio_of(model.render(edits))
  with_edits(model.edit_list_text(edits), () => {
    var arguments = "{command}{memory_option(course is :in_memory)}"
    if course is :resumed {
      stop_run(command, reserving)
      arguments = resume_without_edits
    }

    result = run_with_meddling(arguments, operations_to_open + nth, process => {
      change.make()
      if course is :killed { sim.kill(process) }
    }) else return

    if course is not :killed {
      if result.exit_code == 0 or not change.is_write {
        expect result.exit_code == 0 and recording() == expected and not has_spill()
        return
      }

      expect result.stderr.contains("./long") and result.stderr.contains("changed")
      if result.exit_code == 4 {
        expect course is :in_memory
        expect without_clip(recording(), edits) == without_clip(expected, edits)
        return
      }

      if course is not :resumed {
        expect result.exit_code == if has_spill() { 3 } else { 1 }
      }
    }

    if not has_spill() {
      expect recording() == original() or (course is :killed and recording() == expected)
      return
    }

    write_file("long", audio_of(model.clip_labels("long")))
    expect run_command(resume_without_edits) == CommandResult {}
    expect recording() == expected
  })
}

test "a write to a clip is refused, then reported, and after its last use ignored" with scenarios {
  set_time_limit(120s)
  in_memory = each(false, true)
  change = each(ClipChange.all)
  with_edits("cut 0 20\ninsert long at 0", () => {
    var exit_codes: List<Int> = [0]
    for nth in 1..1000 {
      for name in ["show.spill", "long"] { remove("./{name}") }
      write_file("show", original())
      write_file("long", audio_of(model.clip_labels("long")))
      arguments = "{command}{memory_option(in_memory)}"
      result = run_with_meddling(arguments, nth, _ => change.make()) else break

      // There's no report if the clip was missing, or not whole frames, when the run opened it.
      if result.stdout != "" { exit_codes.push(result.exit_code) }
    }

    exit_codes.dedup()
    expect exit_codes
      == if not change.is_write { [0] } else if in_memory { [0, 1, 4, 0] } else { [0, 1, 3, 0] }
  })
}

test "a run isn't finished with a clip that has changed, even by one bit" with scenarios {
  edits: List<Sketch> = [:move(2, 7, 17), :insert(true, 1), :insert(false, 3)]
  (name, is_at_end) = (each("short", "long"), each(false, true))
  with_edits(model.edit_list_text(edits), () => {
    stop_run(command, Stop { gaps: [17], step: :reserve })
    half_done = recording()
    clip = audio_of(model.clip_labels(name))
    var other = copy clip
    other[if is_at_end { other.size - 1 } else { 0 }] ^= 1
    write_file(name, other)
    expect run_command("{command} --resume")
      == refusal("a clip has changed since the unfinished run: ./{name}")
    expect recording() == half_done

    write_file(name, clip)
    expect run_command("{command} --resume") == CommandResult {}
    expect recording() == audio_of(model.render(edits))
  })
}

test "wherever a run stopped, another clip's audio never gets in" with scenarios {
  edits: List<Sketch> = [:cut(0, 9), :insert(true, 0)]
  nth = each(0..100)
  with_edits(model.edit_list_text(edits), () => {
    if run_with_failure(command, nth) != 3 or not has_spill() { return }
    is_all_written = recording().starts_with(audio_of(model.render(edits)))
    write_file("long", original()[..7 * frame_size])
    if run_command("{command} --resume").exit_code != 0 {
      // A clip that's safely in the recording is no reason to leave the run unfinished.
      expect not is_all_written
      write_file("long", audio_of(model.clip_labels("long")))
      expect run_command("{command} --resume") == CommandResult {}
    }

    expect recording() == audio_of(model.render(edits))
  })
}

test "a clip that's already in the recording needn't exist to finish the run" with scenarios {
  edits: List<Sketch> = [:cut(0, 9), :insert(true, 0)]
  with_edits(model.edit_list_text(edits), () => {
    stop_run(command, Stop { gaps: [50], step: :park(4) })
    expect recording().starts_with(audio_of(model.clip_labels("long")))
    remove("long")
    expect run_command("{command} --resume") == CommandResult {}
    expect recording() == audio_of(model.render(edits))
  })
}

// Whether each of the clip's frames is where the finished recording has it.
fn is_in_recording(name: Str, edits: [Sketch]) -> Bool {
  audio = recording()
  for index, label in model.render(edits) {
    frame = audio.slice(index * frame_size, (index + 1) * frame_size)
    if model.clip_labels(name).has(label) and frame != audio_of([label]) { return false }
  }

  true
}

type Fate = removed | shortened | replaced

test "whatever happens to a clip, it holds up a run only while it's needed" (
  sketches: List<Sketch>,
  places: [model.Point; 2],
  nth: Change,
  fate: Fate,
) with scenarios {
  set_time_limit(120s)
  name = each("short", "long")
  inserts: List<Sketch> = [:insert(false, places[0]), :insert(true, places[1]), :move(0, 11, 24)]
  edits = model.without_conflicts(inserts + sketches.first_items(3))
  with_edits(model.edit_list_text(edits), () => {
    if run_with_failure(command, nth) != 3 { return }
    is_used_up = is_in_recording(name, edits)

    // This is enough to finish the step that was interrupted, and to record that.
    if is_used_up and run_with_failure(resume_without_edits, 16) != 3 { return }
    clip = audio_of(model.clip_labels(name))
    match fate {
      :removed => remove("./{name}")
      :shortened => write_file(name, clip[frame_size..])
      :replaced => write_file(name, clip.reversed())
    }

    if not is_used_up {
      half_done = recording()
      expect run_command(resume_without_edits).exit_code == 1 and recording() == half_done
      write_file(name, clip)
    }

    expect run_command(resume_without_edits) == CommandResult {}
    expect recording() == audio_of(model.render(edits))
  })
}

// The last block that needs the clip has none of its frames, and only the fade out of it.
test "wherever a run stopped, a clip holds it up until the fades are done with it" with scenarios {
  set_time_limit(120s)
  edits: List<Sketch> = [:cut(0, 8), :insert(true, 0)]
  (arguments, expected) = (long_fades.command(:one_page), long_fades.render(edits, :one_page))
  with_edits(model.edit_list_text(edits), noise: :one_page, () => {
    expect run_with_failure(arguments, each(changes_to_start..60)) == 3
    half_done = recording()
    remove("long")
    exit_code = run_command("{arguments} --resume").exit_code
    if not half_done.starts_with(expected[..10 * 4096]) { expect exit_code == 1 }
    if half_done.starts_with(expected[..11 * 4096]) { expect exit_code == 0 }
    if exit_code == 1 {
      expect recording() == half_done
      write_file("long", Layout.one_page.noise(model.clip_labels("long")))
      expect run_command("{arguments} --resume") == CommandResult {}
    }

    expect recording() == expected
  })
}
