// Recordings that stop partway through a frame.
import server/scenarios { CommandResult, run_command }
import /src/main { with_files }
import /src/model { Sketch }
import ./support/files { append, damage_pages, has_spill, inputs_page, recording, with_edits }
import ./support/formats {
  Fades, LongLayout, Pages, command, command_and_result, frame_size, long_tail, memory_option,
  original,
}
import ./support/moments { after_first_round, stop_run }
import ./support/results { check_result, refusal }

const mono = "s.raw - --rate 10 --channels 1 --bits 16"

test "a tail is kept, and the report counts its bytes but not its time" with scenarios {
  with_files([("s.raw", "aabbccdde")], () => {
    stdout = """
      old size: 9 bytes (0:00:00.400)
      new size: 7 bytes (0:00:00.300)
      block size: 4096 bytes
      blocks written: 1 of 1
      rounds: 1
      blocks parked: 1 (at most 1 at once)
      read: 4112 bytes
      written: 24592 bytes
      extra disk space: 24576 bytes
      memory for parking: 0 bytes

      """
    expect run_command("{mono} --keep-tail", input: "cut 1f 2f\n") == CommandResult { stdout }
    expect scenarios.read_file("s.raw") == "aaccdde"
    expect run_command(mono, input: "cut 0 1f\n")
      == refusal("s.raw isn't a whole number of 2-byte frames")
    expect scenarios.read_file("s.raw") == "aaccdde"
  })
}

test "a tail is cut with the last whole frame" with scenarios {
  with_files([("s.raw", "aabbccdde")], () => {
    stdout = """
      old size: 9 bytes (0:00:00.400)
      new size: 6 bytes (0:00:00.300)
      block size: 4096 bytes
      blocks written: 0 of 1
      rounds: 0
      blocks parked: 0 (at most 0 at once)
      read: 0 bytes
      written: 0 bytes
      extra disk space: 0 bytes
      memory for parking: 0 bytes

      """
    expect run_command("{mono} --keep-tail", input: "cut 3f end\n") == CommandResult { stdout }
    expect scenarios.read_file("s.raw") == "aabbcc"
  })
}

const stereo = "s.raw - --rate 3 --channels 2 --bits 24"

test "a tail is kept with no spill file" with scenarios {
  contents = "aaaaaabbbbbbccccccddddddeeeeeeffffffgggggghhhhh"
  with_files([("s.raw", contents), ("ad.raw", "XXXXXX")], () => {
    input = "move 3f 5f to 0\ninsert ad.raw at 2f\ncut 5f 6f\n"
    stdout = """
      old size: 47 bytes (0:00:02.333)
      new size: 47 bytes (0:00:02.333)
      block size: 4096 bytes
      blocks written: 1 of 1
      rounds: 1
      blocks parked: 1 (at most 1 at once)
      read: 53 bytes
      written: 47 bytes
      extra disk space: 0 bytes
      memory for parking: 4096 bytes

      """
    expect run_command("{stereo} --keep-tail --in-memory", input: input) == CommandResult { stdout }
    expect scenarios.read_file("s.raw") == "ddddddeeeeeeaaaaaabbbbbbXXXXXXccccccgggggghhhhh"
  })
}

test "a tail makes no join, and adds nothing to its stretch" with scenarios {
  with_files([("s.raw", "aabbccddeeffgghhiijjkkllmmnnoop")], () => {
    arguments = "{mono} --keep-tail --fade 4f --encoding signed --joins"
    stdout = """
      0:00:00.400 (4f): fade 4f, into 0:00:00.600
      0:00:00.800 (8f): fade 2f, into 0:00:01.200

      """
    expect run_command(arguments, input: "cut 0.4 0.6\ncut 1 1.2\n") == CommandResult { stdout }
  })
}

test "--keep-tail allows no position in the tail, no clip with one, and no tail alone"
    with scenarios {
  // A recording that's opened only to be read is named as a clip is.
  (option, name) = each(("", "s.raw"), (" --joins", "./s.raw"))
  too_short = "{name} is shorter than one whole 6-byte frame"
  (format, contents, input, message) = each(
    (mono, "aabbccdde", "cut 1f 5f\n", "line 1: a position is past the end of the recording"),
    (mono, "aabbccdd", "insert ad.raw at 1f\n", "./ad.raw isn't a whole number of 2-byte frames"),
    (stereo, "aaaaa", "# Nothing yet.\n", too_short[..]),
  )
  with_files([("s.raw", contents), ("ad.raw", "XXY")], () => {
    expect run_command("{format} --keep-tail{option}", input: input) == refusal(message)
    expect scenarios.read_file("s.raw") == contents
  })
}

const tail_not_last =
  "the last whole frame has to end the file or be cut, or its tail would split later frames"

test "edits that would put audio after the tail are refused" with scenarios {
  input = each(
    "insert ad.raw at end",
    "move 2f end to 0",
    "move 0 1f to end",
    "copy 0 1f to end",
    "move 2f end to 0\ncopy 0 3f to end",
  )
  option = each("", " -n", " --joins", " --in-memory", " --fade 2f --encoding signed")
  with_files([("s.raw", "aabbccdde"), ("ad.raw", "XX")], () => {
    expect run_command("{mono} --keep-tail{option}", input: input) == refusal(tail_not_last)
    expect scenarios.read_file("s.raw") == "aabbccdde"
  })
}

test "edits at the end are made if the last whole frame still ends the file, or is cut"
    with scenarios {
  (input, expected) = each(
    ("", "aabbccdde"),
    ("cut end end", "aabbccdde"),
    ("cut 0 3f", "dde"),
    ("cut 0 end", ""),
    ("insert empty.raw at end", "aabbccdde"),
    ("move 2f end to end", "aabbccdde"),
    ("copy 3f end to 0", "ddaabbccdde"),
    ("repeat 2f end 2 times", "aabbccddccdde"),
    ("cut 3f end\ninsert ad.raw at end", "aabbccXX"),
  )
  with_files([("s.raw", "aabbccdde"), ("ad.raw", "XX"), ("empty.raw", "")], () => {
    expect run_command("{mono} --keep-tail", input: input).exit_code == 0
    expect scenarios.read_file("s.raw") == expected
  })
}

test "--keep-tail changes nothing for a recording that has none" with scenarios {
  contents = each("aabbccdd", "")

  // One of these lists just fills its page of the spill file.
  input = "insert ad.raw at end\n{"#".repeat(each(4020..4050))}"
  with_files([("s.raw", contents), ("ad.raw", "XX")], () => {
    dry_run = run_command("{mono} -n", input: input)
    expect run_command("{mono} --keep-tail", input: input)
      == CommandResult { stdout: dry_run.stdout }
    expect scenarios.read_file("s.raw") == "{contents}XX"
  })
}

test "any edits and fades keep the tail, cut it or are refused, as the model says" (
  sketches: List<Sketch>,
  layout: LongLayout,
  tail_size: u16,
  fades: Fades,
  has_fades: Bool,
  block: Pages,
  in_memory: Bool,
) with scenarios {
  set_time_limit(120s)
  edits = model.without_conflicts(sketches.first_items(6))
  (format, frames) = command_and_result(edits, layout, if has_fades { fades } else { none })
  arguments = "{format} --block {4 * block}K{memory_option(in_memory)}"
  with_edits(model.edit_list_text(edits), noise: layout, () => {
    joins_without_tail = run_command("{arguments} --joins")
    tail = layout.tail(tail_size)
    append(tail)
    before = recording()
    fate = model.tail_fate(edits)
    if fate is :refused {
      expect run_command("{arguments} --keep-tail") == refusal(tail_not_last)
      expect recording() == before and not has_spill()
      return
    }

    expect run_command("{arguments} --keep-tail --joins") == joins_without_tail
    check_result("{arguments} --keep-tail", if fate is :kept { frames + tail } else { frames })
  })
}

test "--resume needs --keep-tail just if the recording had a tail" with scenarios {
  has_tail = each(false, true)
  tail = if has_tail { long_tail() } else { [] }
  with_edits("cut 0 1", () => {
    append(tail)
    stop_run("{command} --keep-tail", after_first_round)
    half_done = recording()
    if each(false, true) { damage_pages(inputs_page, 1) }
    var result = run_command("{command} --resume")
    if has_tail {
      expect result == refusal("show isn't a whole number of 1000-byte frames")
      expect recording() == half_done
      result = run_command("{command} --resume --keep-tail")
    }

    expect result == CommandResult {} and recording() == original()[frame_size..] + tail
  })
}
