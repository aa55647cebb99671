// Audio that's appended to the recording, during a run or before it's resumed.
import sim
import server/scenarios { CommandResult, main_host, run_command, write_file }
import /src/main { with_files }
import /src/model { Sketch }
import ./support/files {
  append, has_spill, next_step, recording, remove, resize, with_edits, zeros,
}
import ./support/formats {
  audio_of, command, frame_size, memory_option, original, resume_without_edits,
}
import ./support/moments {
  Course, Pause, meddle_at, run_with_meddling, starting_to_reserve, stop_run,
}
import ./support/results { number_after }
import /src/steps { Step }

test "audio that's appended during a run isn't cut off" with scenarios {
  added = audio_of([50])
  with_edits("cut 10 20", () => {
    result = meddle_at(Pause { operation: 60, step: :reserve }, command, () => append(added))
    expect result.exit_code == 3
    expect recording()[24_000..] == added
    resize("show", 24_000)
    expect run_command(resume_without_edits) == CommandResult {}
    expect recording() == audio_of(model.render([:cut(10, 20)]))
  })
}

// Whether the recording has just the added audio from `start` on, and then any of the edit's
// padding.
fn is_rest(start: Int, added: [u8], padded_size: Int) -> Bool {
  padding = List.filled(max(padded_size - start - added.size, 0), u8(0))
  recording()[start..] == added or recording()[start..] == added + padding
}

// Expects to get the new audio and the edited recording by doing what the message says.
fn check_advice_on_growth(result: CommandResult, added: [u8], expected: [u8]) {
  message = result.stderr
  expect message.contains("grown")
  if has_spill() {
    size = number_after(message, "cut it back to ")
    if message.contains("since the unfinished run") {
      expect result.exit_code == 1 and recording()[size..].ends_with(added)
    } else {
      expect result.exit_code == 3 and is_rest(size, added, expected.size)
    }

    grown = recording()
    expect run_command(resume_without_edits).exit_code == 1 and recording() == grown
    resize("show", size)
    expect run_command(resume_without_edits) == CommandResult {}
    expect recording() == expected
  } else if result.exit_code == 1 {
    expect recording() == original() + added
  } else {
    expect result.exit_code == 4
    expect is_rest(number_after(message, "new audio starts at byte "), added, expected.size)
    audio = copy recording()[..number_after(message, "audio ends at byte ")]
    expect audio == if message.contains("wasn't edited") { original() } else { copy expected }
  }
}

// Each has the bytes to append, which for a cut restore the old size, and how often the file is
// truncated.
const growth_cases: List<(List<Sketch>, Int, Int)> = [
  ([:cut(10, 20)], 10_000, 2),
  ([:cut(22, 23)], 1000, 2),
  ([:cut(20, 24)], 4000, 2),
  ([:insert(true, 22)], 2000, 1),
  ([:insert(false, 22)], 9000, 1),
  ([:move(0, 1, 3)], 1000, 1),
]

// No program can see audio that arrives between its look at a file's size and its very next call.
// So that moment before each truncation is the only one that may lose any.
test "whenever audio is appended, it's kept, and the message says where" with scenarios {
  set_time_limit(120s)
  (edits, added_size, truncations) = growth_cases[each(0..growth_cases.size)]
  course = each(Course.all)
  added = List.filled(added_size, u8(99))
  expected = audio_of(model.render(edits))
  with_edits(model.edit_list_text(edits), () => {
    var losses = 0
    for nth in 1..1000 {
      write_file("show", original())
      var arguments = "{command}{memory_option(course is :in_memory)}"
      if course is :resumed {
        if edits == [:cut(20, 24)] { return }  // It has no spill file.
        stop_run(command, starting_to_reserve)
        arguments = resume_without_edits
      }

      var result = run_with_meddling(arguments, nth, process => {
        if course is :killed { sim.kill(process) }
        append(added)
      }) else break

      if course is :killed {
        if not has_spill() {
          expect recording() == original() + added or recording() == expected + added
          continue
        }

        result = run_command(resume_without_edits)
      }

      if result.exit_code != 0 {
        check_advice_on_growth(result, added, expected)
      } else if recording() != expected + added {
        losses += 1
      }
    }

    expect losses == if course is :killed { 0 } else { truncations }
  })
}

test "a stream that carries on during a run can be put back after its tail" with scenarios {
  stream = audio_of([50, 51])
  with_edits("cut 10 20", () => {
    append(stream[..300])
    pause = Pause { operation: 60, step: :reserve }
    result = meddle_at(pause, "{command} --keep-tail", () => append(stream[300..]))
    expect result.exit_code == 3 and number_after(result.stderr, "cut it back to ") == 24_300
    saved = copy recording()[24_300..]
    resize("show", 24_300)
    expect run_command("{resume_without_edits} --keep-tail") == CommandResult {}
    expect recording() + saved == audio_of(model.render([:cut(10, 20)])) + stream
  })
}

test "audio that was added after a run stopped isn't cut off as its padding" with scenarios {
  with_edits("insert long at 1", () => {
    stop_run(command, starting_to_reserve)
    longer = original() + audio_of([50, 51])
    write_file("show", longer)
    expect run_command("{command} --resume").exit_code == 1
    expect recording() == longer
  })
}

const tailed = "show edits --rate 10 --channels 1 --bits 16 --keep-tail"

// Edits this audio afresh, and kills the run before its nth file operation, if it has that many.
fn kill_new_run(arguments: Str, audio: [u8], nth: Int) -> Bool {
  remove("show.spill")
  write_file("show", audio)
  run_with_meddling(arguments, nth, sim.kill) is not none
}

// Kills a run at the last moment when it has a spill file and the recording has this size.
fn kill_last_at_size(audio: [u8], size: Int) {
  var last = 0
  for nth in 1..1000 {
    if not kill_new_run(tailed, audio, nth) { break }
    if has_spill() and recording().size == size { last = nth }
  }

  expect kill_new_run(tailed, audio, last)
}

// Appends to a stopped run's recording, and follows the advice of the refusal.
fn check_kept(added: [u8], expected: [u8]) {
  before = recording()
  append(added)
  result = run_command("{tailed} --resume")
  expect result.exit_code == 1 and result.stderr.contains("grown") and recording() == before + added
  expect number_after(result.stderr, "cut it back to ") == before.size
  resize("show", before.size)
  expect run_command("{tailed} --resume") == CommandResult {} and recording() == expected
}

test "audio that's appended where silence was cut off isn't taken for that silence" with scenarios {
  sound = "a".repeat(9000)
  with_files([("edits", "cut 0 500f")], () => {
    kill_last_at_size(concat([sound, zeros(1000)]), 9000)
    added = concat(["N".repeat(each(800, 0)), zeros(1004)])
    check_kept(added[..each(1000, 1004)], concat([sound[1000..], zeros(1000)]))
  })
}

test "silence that's appended isn't taken for a run's padding" with scenarios {
  with_files([("edits", "insert ad.raw at 1f"), ("ad.raw", "XXYY")], () => {
    kill_last_at_size("aabbccdde", 9)
    check_kept(zeros(3), "aaXXYYbbccdde")
  })
}

type ExtraSize = Int where -2 <= it <= 2

// Audio that's much like what a run cuts off or pads with.
data LookAlike { is_silent: Bool, extra_size: ExtraSize, changed_at: u16? }

fn LookAlike.of(self, model_audio: [u8]) -> List<u8> {
  var audio = if @is_silent { zeros(model_audio.size) } else { copy model_audio }
  audio.grow_by(2, 0)
  audio.truncate(model_audio.size + @extra_size)
  if @changed_at is some(at) { audio[Int(at) * 7919 % audio.size] ^= 1 }
  audio
}

// The edits shorten the recording within a page and by several, and lengthen it.
test "after any kill, --resume goes ahead only with files that the run could have left" (
  look_alike: LookAlike,
  silent_frames: model.Point,
) with scenarios {
  set_time_limit(120s)
  edits = each("cut 23 23.5", "cut 10 20", "insert short at 22")
  kept = 24_000 - silent_frames * frame_size
  audio = original()[..kept] + zeros(24_000 - kept)
  with_edits(edits, () => {
    var states = List<(Step, List<u8>)>(), moments = List<Int>()
    for nth in 1..1000 {
      if not kill_new_run(command, audio, nth) { break }
      if not has_spill() or states.has((next_step(), recording())) { continue }
      states.push((next_step(), recording()))
      moments.push(nth)
    }

    // A cut that's lost with the power may still have cleared the rest of its page.
    expected = recording()
    if expected.size < audio.size {
      page_end = min(expected.size.round_up(4096), audio.size)
      states.push((:finish, expected + zeros(page_end - expected.size) + audio[page_end..]))
    }

    added = look_alike.of(
      if expected.size < audio.size { copy audio[expected.size..] } else { zeros(1000) }
    )
    for nth in moments {
      _ = kill_new_run(command, audio, nth)
      append(added)
      (step, grown) = (next_step(), recording())
      var result = run_command(resume_without_edits)
      if not states.has((step, grown)) {
        expect result.exit_code == 1 and result.stderr.contains("grown") and recording() == grown
        resize("show", number_after(result.stderr, "cut it back to "))
        expect states.has((step, recording()))
        result = run_command(resume_without_edits)
      }

      expect result == CommandResult {} and recording() == expected
    }
  })
}

test "a sound in 2 MB of appended silence is noticed, just after as much was cut off"
    with scenarios {
  set_time_limit(120s)
  silence = List.filled(2_200_000, each(u8(0), u8(128)))
  with_files([("edits", "cut 0 1f\ncut 4f end")], () => {
    for nth in 1..1000 {
      expect kill_new_run(tailed, concat(["aabbccdd", silence]), nth)
      if recording().size == 6 { break }
    }

    var added = concat(["dd", silence])
    added[2_150_000] = 1
    check_kept(added, "bbccdd")
  })
}

test "a power cut as the recording is lengthened or cut isn't taken for growth" with scenarios {
  set_time_limit(120s)
  edits: List<Sketch> = [each(Sketch.insert(true, 23), Sketch.cut(22, 23), Sketch.cut(13, 23))]
  (changes, seed) = (each(4..50), each(0..8))
  with_edits(model.edit_list_text(edits), () => {
    main_host().edit_disk(disk => { disk.power_loss_after = changes })
    _ = run_command(command)
    main_host().edit_disk(disk => disk.restart(seed))
    if not has_spill() { return }
    expect run_command(resume_without_edits) == CommandResult {}
    expect recording() == audio_of(model.render(edits))
  })
}
