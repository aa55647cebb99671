// Edits that are made, and the report and the space that go with them.
import server/scenarios { CommandResult, run_command }
import /src/main { with_files }
import /src/model { Sketch }
import ./support/files { has_spill, leave_free, recording, with_edits }
import ./support/formats { Layout, Pages, audio_of, command, frame_size, memory_option, original }
import ./support/results { check_edits, check_result, figure }

test "the report, worked by hand" with scenarios {
  // Blocks 0 and 1 feed each other, and the clip starts in block 5, so those three are parked. That
  // reads 11,712 bytes. The other reads are the clip, and the 1,000 bytes that block 1 gives
  // block 0.
  expected = """
    old size: 24000 bytes (0:00:24.000)
    new size: 31000 bytes (0:00:31.000)
    block size: 4096 bytes
    blocks written: 5 of 8
    rounds: 3
    blocks parked: 3 (at most 2 at once)
    read: 19712 bytes
    written: 25712 bytes
    extra disk space: 8192 bytes
    memory for parking: 8192 bytes

    """
  with_edits("move 0 1 to 8\ninsert long at end", () => {
    expect run_command("{command} --in-memory --dry-run") == CommandResult { stdout: expected }

    // A spill file is filled with zeros first, and what's parked is written and read once more.
    // The clip is read once more too, for its checksum, and the edit list is saved in a page.
    // Two tables of a page each are filled with zeros, and written in each round. The rounds check
    // four slots in all.
    report = run_command("{command} --dry-run").stdout
    expect figure(report, "read") == 11_712 + 18_712 + 7000 + 4 * 4096
    expect figure(report, "written") == 25_712 + 8192 + 11_712 + 4096 + 4 * 8192
    expect figure(report, "extra disk space") == 8192 + 8192 + 8192 + 4096 + 8192
    expect figure(report, "memory for parking") == 0
  })
}

test "any edits give what the model renders, in the space that the dry run said" (
  sketches: List<Sketch>,
  has_large_batch: Bool,
  in_memory: Bool,
) with scenarios {
  edits = model.without_conflicts(sketches.first_items(8))
  var arguments = if has_large_batch { "{command} --batch 12K" } else { "{command}" }
  if in_memory { arguments += " --in-memory" }
  with_edits(model.edit_list_text(edits), () => {
    check_result(arguments, audio_of(model.render(edits)))
  })
}

test "any edits give what the model renders, for any size of frame, block and batch" (
  sketches: List<Sketch>,
  layout: Layout,
  block: Pages,
  batch: Pages,
  in_memory: Bool,
) with scenarios {
  set_time_limit(120s)
  options = "--block {4 * block}K --batch {4 * block * batch}K{memory_option(in_memory)}"
  check_edits(model.without_conflicts(sketches.first_items(8)), layout, options)
}

// The recording has 2.4 MB, and its halves change places.
test "any edits give what the model renders, with transfers that are longer than the buffer" (
  sketches: List<Sketch>,
  has_large_block: Bool,
  in_memory: Bool,
) with scenarios {
  set_time_limit(120s)
  sizes = if has_large_block { "--block 1540K" } else { "--block 64K --batch 4M" }
  edits = model.without_conflicts([Sketch.move(0, 11, 24)] + sketches.first_items(4))
  check_edits(edits, :huge, "{sizes}{memory_option(in_memory)}")
}

test "a disk that's too full leaves the recording as it was" with scenarios {
  with_edits("insert long at 1", () => {
    (option, free) = each(("--in-memory", 2000), ("", 2000), ("", 10_000), ("", 18_000))
    leave_free(free)
    result = run_command("{command} {option}".trim())
    expect result.exit_code == 1 and result.stderr.ends_with("and {free} are free\n")
    expect recording() == original() and not has_spill()
  })
}

test "cutting off the end needs no space at all" with scenarios {
  with_edits("cut 5 end", () => {
    leave_free(0)
    expect run_command(command).exit_code == 0
    expect recording() == original()[..5 * frame_size]
  })
}

test "two blocks change places by parking one" with scenarios {
  (first, second) = ("a".repeat(4096), "b".repeat(4096))
  stdout = """
    old size: 8192 bytes (0:00:02.000)
    new size: 8192 bytes (0:00:02.000)
    block size: 4096 bytes
    blocks written: 2 of 2
    rounds: 2
    blocks parked: 1 (at most 1 at once)
    read: 8192 bytes
    written: 8192 bytes
    extra disk space: 0 bytes
    memory for parking: 4096 bytes

    """
  with_files([("s.raw", first + second)], () => {
    arguments = "s.raw - --rate 4096 --channels 1 --bits 8 --in-memory"
    expect run_command(arguments, input: "move 1 end to 0\n") == CommandResult { stdout }
    expect scenarios.read_file("s.raw") == second + first
  })
}
