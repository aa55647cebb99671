// Spill files that earlier releases wrote. Each run was killed just before it wrote its only block.
import server/scenarios { CommandResult, write_file }
import /src/main { with_files }
import ./support/files { exists }
import ./support/results { run_small, twenty }

const spills = embed "old_spills/"

test "a spill file of any layout can be resumed" with scenarios {
  (name, contents) = spills[each(0..spills.size)]
  (options, expected) = if name == "layout_5" {
    (" --fade 2f --encoding unsigned", "04Qbcda]Y^bghij")
  } else {
    ("", "01abcdeXYZfghij")
  }

  // If the write was torn, only the spill file has the old audio.
  with_files([("s.raw", each(twenty, "????????????????????")), ("ad.raw", "XYZ")], () => {
    write_file("s.raw.spill", contents)
    edits = "cut 0.2 1\ninsert ad.raw at 1.5\n"
    expect run_small("s.raw - --resume{options}", edits) == CommandResult {}
    expect scenarios.read_file("s.raw") == expected and not exists("s.raw.spill")
  })
}
