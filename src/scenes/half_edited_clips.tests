// Clips that have unfinished runs of their own.
import io
import sim
import server/scenarios { CommandResult, main_host, run_command, write_file }
import /src/main { with_files }
import /src/model
import ./support/files { damage_pages, exists, inputs_page, point, recording, rename, with_edits }
import ./support/formats { audio_of, command, frame_size, memory_option, original }
import ./support/moments { Course, Stop, after_first_round, run_with_meddling, stop_run }
import ./support/results { run_small, small_result, twenty }

test "a half-edited clip isn't inserted" with scenarios {
  with_edits("insert long at 1", () => {
    write_file("turn", "move 5 end to 0")
    stop_run(command.replace("show edits", "long turn"), after_first_round)
    result = run_command(command)
    expect result.exit_code == 1 and result.stderr.contains("long.spill")
    expect recording() == original()
  })
}

test "only a spill file beside a clip that's inserted holds up a run" with scenarios {
  junk = "not a spill file\n"
  files = [("s.raw", twenty), ("ad.raw", "VWXYZ"), ("ads/ad.raw", "VWXYZ"), ("ads/intro.raw", "PQ")]
  with_files(files, () => {
    write_file("ad.raw.spill", junk)
    result = run_small("s.raw -{each("", " --dry-run", " --joins")}", "insert ad.raw at 1\n")
    expect result.exit_code == 1 and result.stdout == "" and result.stderr.contains("ad.raw.spill")
    expect run_small("s.raw -", "# insert ad.raw at 1\ncut 1.5 end\n") == small_result(20, 15)

    write_file("s.raw", twenty)
    report = """
      old size: 20 bytes (0:00:02.000)
      new size: 25 bytes (0:00:02.500)
      block size: 4096 bytes
      blocks written: 1 of 1
      rounds: 1
      blocks parked: 1 (at most 1 at once)
      read: 4146 bytes
      written: 24626 bytes
      extra disk space: 28672 bytes
      memory for parking: 0 bytes

      """
    expect run_small("s.raw - --clips ads", "insert ad.raw at 1\n")
      == CommandResult { stdout: report }

    write_file("s.raw", twenty)
    write_file("ads/ad.raw.spill", junk)
    both =
      run_small("s.raw - --clips ads --in-memory", "insert intro.raw at 0\ninsert ad.raw at 1\n")
    expect both.exit_code == 1 and both.stdout == "" and both.stderr.contains("ads/ad.raw.spill")

    listing = """
      0:00:00.500 (5f): fade 0f, into clip intro.raw
      0:00:00.700 (7f): fade 0f, into 0:00:00.500
      0:00:01.700 (17f): fade 0f, into clip intro.raw
      0:00:01.900 (19f): fade 0f, into 0:00:01.500

      """
    twice = "insert intro.raw at 0.5\ninsert intro.raw at 1.5\n"
    expect run_small("s.raw - --clips ads --joins", twice) == CommandResult { stdout: listing }
  })
}

// How a list comes to name the clip that was edited as ads/long.
table Route       | name_in_list: Str | folder: Str {
  direct          | "long"            | "ads"
  subfolder       | "ads/long"        | "."
  file_link       | "latest"          | "."
  folder_link     | "long"            | "current"
  renamed         | "ads/take"        | "."
  link_to_renamed | "latest"          | "."
  both_renamed    | "take"            | "ads"
}

fn Route.make(self) {
  is_renamed = self is :renamed | :link_to_renamed | :both_renamed
  if is_renamed { rename("ads/long", "ads/take") }
  if self is :both_renamed and exists("ads/long.spill") {
    rename("ads/long.spill", "ads/take.spill")
  }

  point("latest", if is_renamed { "ads/take" } else { "ads/long" })
  point("current", "ads")
}

fn is_locked(path: Path) -> Bool {
  main_host().run_function(() => {
    io.open(path).lock(wait: 0s, shared: true) catch io.Error { reason: :busy, .. } { return true }
    false
  })
}

test "wherever a clip's own run has got to, the clip goes in whole or is refused" with scenarios {
  set_time_limit(120s)
  (route, nth) = (each(Route.all), each(1..=130))
  course = each(Course.straight, Course.in_memory, Course.killed)
  before = audio_of(model.clip_labels("long"))
  after = before[5 * frame_size..] + before[..5 * frame_size]
  arguments = "{command} --clips {route.folder}"
  with_edits("insert short at end\ninsert {route.name_in_list} at end", () => {
    write_file("ads/short", audio_of(model.clip_labels("short")))
    write_file("ads/long", before)
    write_file("turn", "move 5 end to 0")
    own_run =
      "{command.replace("show edits", "ads/long turn")}{memory_option(course is :in_memory)}"
    ended = run_with_meddling(own_run, nth, process => {
      if course is :killed { sim.kill(process) }
      route.make()
      on_clip =
        run_command(command.replace("show edits", "{route.folder}/{route.name_in_list} turn -n"))
      is_free = on_clip.exit_code != 3 and not is_locked("latest")
      for option in [" -n", " --joins", " --in-memory", ""] {
        write_file("show", original())
        result = run_command("{arguments}{option}")
        if is_free {
          expect result.exit_code == 0
        } else {
          expect result.exit_code == 1 and result.stdout == "" and recording() == original()
          spill_name = if route is :both_renamed { "ads/take.spill" } else { "ads/long.spill" }
          expect result.stderr.contains(if on_clip.exit_code == 3 { spill_name } else { "in use" })
        }
      }

      if is_free {
        expect [before, after].any(clip => recording().ends_with(clip))
      }
    })

    if nth == 130 { expect ended is none }  // So no moment was left out.
  })
}

test "--resume goes by a clip's audio, even if there's a spill file beside it" with scenarios {
  with_edits("insert long at 1", () => {
    stop_run(command, Stop { gaps: [16], step: :write(1) })
    write_file("long.spill", "not a spill file")
    if each(false, true) { damage_pages(inputs_page, 1) }
    expect run_command("{command} --resume") == CommandResult {}
    expect recording() == audio_of(model.render([:insert(true, 1)]))
  })
}

test "a clip's name may be too long to have a spill file" with scenarios {
  name = "a".repeat(255)
  with_files([("s.raw", twenty), (name, "VWXYZ")], () => {
    expect run_small("s.raw - --in-memory", "insert {name} at 1\n") == small_result(20, 25)
  })
}
