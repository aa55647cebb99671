// Joins, and the fades across them.
import server/scenarios { CommandResult, run_command, write_file }
import /src/main { with_files }
import /src/model { Sketch }
import ./support/files { damage_pages, inputs_page, recording, with_edits }
import ./support/formats {
  Fades, Layout, Pages, command, memory_option, original, resume_without_edits,
}
import ./support/moments { after_first_round, stop_run }
import ./support/results { check_edits, figure, refusal, run_small, small_result, twenty }

test "the file's edges aren't joins, and nor are edits that leave frames in order" with scenarios {
  edits =
    "cut 0 0.2\ncut 0.5 0.8\ncut 0.7 1\nmove 1.2 1.4 to 1.4\ninsert empty.raw at 1.6\ncut 1.9 end\n"
  with_files([("s.raw", twenty), ("empty.raw", "")], () => {
    expect run_small("s.raw - --joins", edits)
      == CommandResult { stdout: "0:00:00.300 (3f): fade 0f, into 0:00:01.000\n" }
    expect run_small("s.raw - --joins", each("", "cut 0 1", "cut 0 end")) == CommandResult {}
    expect scenarios.read_file("s.raw") == twenty
  })
}

const small_fade = "s.raw - --fade 0.4 --encoding unsigned"

test "joins are where times round to, and where edits meet" with scenarios {
  (edits, lines) = each(
    (
      "# Pauses\r\n\r\ncut 0.25 0:00:00.85\r\ncut 1.24 14f\r\n",
      """
        0:00:00.300 (3f): fade 0f, into 0:00:00.900
        0:00:00.600 (6f): fade 0f, into 0:00:01.400
        """,
    ),
    (
      "insert ad.raw at 0.4\ninsert ad.raw at 0.6\nmove 0.2 0.6 to 1.5\nrepeat 0.5 0.6 2 times\n",
      """
        0:00:00.200 (2f): fade 0f, into clip ad.raw
        0:00:00.500 (5f): fade 0f, into 0:00:00.600
        0:00:01.400 (14f): fade 0f, into 0:00:00.200
        0:00:01.600 (16f): fade 0f, into clip ad.raw
        0:00:01.900 (19f): fade 0f, into 0:00:00.400
        0:00:02.100 (21f): fade 0f, into 0:00:00.500
        0:00:02.200 (22f): fade 0f, into 0:00:01.500
        """,
    ),
    (
      "copy 0 0.5 to 1\ncut 0.2 0.3\nrepeat 0.8 1 2 times\n",
      """
        0:00:00.200 (2f): fade 0f, into 0:00:00.300
        0:00:00.900 (9f): fade 0f, into 0:00:00.800
        0:00:01.100 (11f): fade 0f, into 0:00:00.000
        0:00:01.300 (13f): fade 0f, into 0:00:00.300
        0:00:01.500 (15f): fade 0f, into 0:00:01.000
        """,
    ),
  )
  with_files([("s.raw", twenty), ("ad.raw", "XYZ")], () => {
    expect run_small("s.raw - --joins", edits) == CommandResult { stdout: "{lines}\n" }
    write_file("edits.txt", edits)
    expect run_small("s.raw edits.txt --joins", "") == CommandResult { stdout: "{lines}\n" }
    expect scenarios.read_file("s.raw") == twenty
  })
}

test "each join is listed with its fade, which a short stretch limits" with scenarios {
  with_files([("s.raw", twenty), ("ad.raw", "XYZ")], () => {
    stdout = """
      0:00:00.800 (8f): fade 4f, into 0:00:01.200
      0:00:01.400 (14f): fade 2f, into clip ad.raw
      0:00:01.700 (17f): fade 2f, into 0:00:01.800

      """
    expect run_small("{small_fade} --joins", "cut 0.8 1.2\ninsert ad.raw at 1.8\n")
      == CommandResult { stdout }
  })
}

test "a fade has an even length, and a single frame gets none" with scenarios {
  with_files([("s.raw", "0123456789abcdefghijklmnopqrstuvwxyzABCD")], () => {
    edits = "move 3 end to 0\nrepeat 0.2 0.8 2 times\ncut 1.5 2\ncut 2.1 2.4\n"
    stdout = """
      0:00:01.000 (10f): fade 4f, into 0:00:00.000
      0:00:01.800 (18f): fade 4f, into 0:00:00.200
      0:00:03.100 (31f): fade 0f, into 0:00:02.000
      0:00:03.200 (32f): fade 0f, into 0:00:02.400

      """
    expect run_small("s.raw - --fade 5f --encoding signed --joins", edits)
      == CommandResult { stdout }
  })
}

test "a clip that follows itself makes a join" with scenarios {
  with_files([("s.raw", "abcdef".repeat(12)), ("ad two.raw", "UVWXYZ".repeat(7))], () => {
    options = "--rate 3 --channels 2 --bits 24 --fade 1:00 --encoding signed --big-endian --joins"
    input = "insert ad two.raw at 0\ninsert ad two.raw at 0\ncut 0 2f\ncopy 5f 8f to end\n"
    stdout = """
      0:00:02.333 (7f): fade 6f, into clip ad two.raw
      0:00:04.666 (14f): fade 6f, into 0:00:00.666
      0:00:08.000 (24f): fade 2f, into 0:00:01.666

      """
    expect run_command("s.raw - {options}", input: input) == CommandResult { stdout }
  })
}

test "the joins of an unfinished run aren't listed" with scenarios {
  with_edits("cut 1 2", () => {
    stop_run(command, after_first_round)
    expect run_command("{command} --joins").exit_code == 3
    result = run_command("{resume_without_edits} --joins")
    expect result.exit_code == 2 and result.stdout == "" and result.stderr.contains("joins")
  })
}

test "a cut is faded, worked by hand" with scenarios {
  with_files([("s.raw", twenty)], () => {
    expect run_small("{small_fade}{memory_option(each(false, true))}", "cut 0.8 1.2\n").exit_code
      == 0
    expect scenarios.read_file("s.raw") == "012345?HR[efghij"
  })
}

test "with no join, a fade costs nothing" with scenarios {
  with_files([("s.raw", twenty)], () => {
    expect run_small(small_fade, "cut 1.5 end\n") == small_result(20, 15)
  })
}

test "without a fade, an edit list fills its page at the same length as in layout 4"
    with scenarios {
  (comment_size, disk_space) = each((4054, 24_576), (4055, 28_672))
  with_files([("s.raw", twenty)], () => {
    options = each("-n", "-n --encoding signed --big-endian")
    result = run_small("s.raw - {options}", "cut 0 1\n{"#".repeat(comment_size)}")
    expect figure(result.stdout, "extra disk space") == disk_space
  })
}

test "any fades give what the model renders, in the space that the dry run said" (
  sketches: List<Sketch>,
  layout: Layout,
  fades: Fades,
  block: Pages,
  batch: Pages,
  in_memory: Bool,
) with scenarios {
  set_time_limit(120s)
  options = "--block {4 * block}K --batch {4 * block * batch}K{memory_option(in_memory)}"
  check_edits(model.without_conflicts(sketches.first_items(8)), layout, options, fades)
}

test "a fade may be longer than the buffer" with scenarios {
  set_time_limit(120s)
  fades = Fades { frames: 24, encoding: :signed, is_big_endian: false }
  options = each("--block 1540K", "--block 64K --batch 4M", "--batch 4M --in-memory")
  check_edits([each(Sketch.move(0, 12, 24), Sketch.repeat(0, 24, 2))], :huge, options, fades)
}

test "--resume accepts just the options that give the same fades" with scenarios {
  (first, second, is_same) = each(
    ("--fade 4 --encoding signed", "--fade 5f --encoding signed", true),
    ("--fade 12 --encoding signed", "--fade 1:00 --encoding signed", true),
    ("", "--fade 1 --encoding unsigned --big-endian", true),
    ("--fade 4 --encoding signed", "--fade 6 --encoding signed", false),
    ("--fade 4 --encoding signed", "--fade 4 --encoding unsigned", false),
    ("--fade 4 --encoding signed", "--fade 4 --encoding signed --big-endian", false),
    ("--fade 4 --encoding signed", "--encoding signed", false),
    ("", "--fade 4 --encoding signed", false),
  )
  with_edits("cut 10 11", () => {
    stop_run("{command} {first}".trim(), after_first_round)
    half_done = recording()
    if each(false, true) { damage_pages(inputs_page, 1) }
    result = run_command("{command} --resume {second}".trim())
    if is_same {
      expect result == CommandResult {}
      resumed = recording()
      write_file("show", original())
      expect run_command("{command} {first}".trim()).exit_code == 0 and recording() == resumed
    } else {
      expect result == refusal("these edits, clips or options aren't those of the unfinished run")
      expect recording() == half_done
    }
  })
}

test "--resume minds the size of a faded sample, but not the order of a single byte"
    with scenarios {
  arguments = "show edits --rate 1 --fade 4 --encoding signed"
  with_edits("cut 10 11", () => {
    stop_run("{arguments} --channels 1000 --bits 8", after_first_round)
    expect run_command("{arguments} --channels 500 --bits 16 --resume").exit_code == 1
    expect run_command("{arguments} --channels 1000 --bits 8 --big-endian --resume").exit_code == 0
  })
}
