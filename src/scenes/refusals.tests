// Edits and files that are refused.
import server/scenarios { run_command, write_file }
import /src/main { with_files }
import ./support/files { recording, with_edits }
import ./support/formats { command, original }
import ./support/results { refusal, run_small, twenty }

test "edits that can't be made are refused" with scenarios {
  (edits, message) = each(
    ("cut 0 1\ncut 1 25", "line 2: a position is past the end of the recording"),
    ("move 0 3 to 9\nmove 2 4 to 9", "line 2: overlaps the move on line 1"),
    ("move 0 3 to 9\nmove 5 6 to 1", "line 2: lands inside what line 1 moves"),
    ("repeat 0 9 9999999999999999 times", "the finished file would be too large"),
    ("insert gone at 0", "./gone: no such file or folder"),
    ("insert ../long at 0", "../long isn't in the folder of clips, which --clips sets"),
    ("insert show at 0", "show is the recording itself, so use `copy`"),
    ("insert edits at 0", "./edits isn't a whole number of 1000-byte frames"),
  )
  with_edits(edits, () => {
    expect run_command(command) == refusal(message)
    expect recording() == original()
  })
}

test "a recording that isn't whole frames of raw audio is refused" with scenarios {
  with_edits("cut 0 1", () => {
    write_file("show", original()[1..])
    expect run_command(command) == refusal("show isn't a whole number of 1000-byte frames")
    write_file("show", concat(["RIFF1234WAVE", original()[12..]]))
    expect run_command(command) == refusal("show is a WAV file, and not raw audio")
  })
}

test "a WAV file of over 4 GB, which starts with RF64, is refused" with scenarios {
  with_edits("cut 0 1", () => {
    write_file("show", concat(["RF641234WAVE", original()[12..]]))
    expect run_command(command) == refusal("show is a WAV file, and not raw audio")
  })
}

// The standard form, the big-endian one, the EBU's and the ITU's for long files, and Sony's Wave64.
const wav_starts: List<List<u8>> = [
  concat(["RIFF1234WAVE"]),
  concat(["RIFX1234WAVE"]),
  concat(["RF641234WAVE"]),
  concat(["BW641234WAVE"]),
  [0x72, 0x69, 0x66, 0x66, 0x2e, 0x91, 0xcf, 0x11, 0xa5, 0xd6, 0x28, 0xdb],
]

test "no form of WAV file is taken for raw audio, but a near miss is" with scenarios {
  (name, shown) = each(("show", "show"), ("long", "./long"))
  var contents = wav_starts[each(0..wav_starts.size)] + original()[12..]
  with_edits("insert long at 1", () => {
    write_file(name, contents)
    expect run_command(command) == refusal("{shown} is a WAV file, and not raw audio")
    contents[each(0, 11)] ^= 1
    write_file(name, contents)
    expect run_command(command).exit_code == 0
  })
}

test "a refusal prints no report, and gives its reason" with scenarios {
  (contents, option, edits, exit_code, word) = each(
    (twenty, "", "move 0 0.5 to end\nmove 0.4 0.8 to 1\n", 1, "overlaps"),
    ("RIFF1234WAVEabcdefgh", "", "cut 0 1\n", 1, "WAV"),
    (twenty, "", "insert s.raw at 1\n", 1, "itself"),
    (twenty, " --block 6K", "cut 0 1\n", 2, "4K"),
  )
  with_files([("s.raw", contents)], () => {
    result = run_small("s.raw -{option}", edits)
    expect result.exit_code == exit_code and result.stdout == "" and result.stderr.contains(word)
    expect scenarios.read_file("s.raw") == contents
  })
}
