// A *scene* runs the real main on a simulated machine. Those here are about the options. scenes/
// has a file for each other subject, and scenes/support/ has the helpers that they share.
import server/scenarios { run_command, write_file }
import ./scenes/support/files { with_edits }
import ./scenes/support/formats { command }
import ./scenes/support/results { twenty }

// Plays a scene on a machine that has the program and these files.
pub fn with_files(files: [(Str, Str)], scene: fn()) {
  scenarios.run(main, autostart: false, () => {
    for (name, contents) in files { write_file(name, contents) }
    scene()
  })
}

test "a wrong option exits with 2" with scenarios {
  option =
    each("--bits 12", "--rate 0", "--channels 0", "--block 1000", "--block 0", "--batch some")
  with_edits("", () => { expect run_command("{command} {option}").exit_code == 2 })
}

test "only --resume may leave out the edits" with scenarios {
  with_edits("", () => {
    expect run_command(command.replace("edits ", "")).exit_code == 2
  })
}

test "a mistake in the options for fading exits with 2" with scenarios {
  (options, word) = each(
    ("--fade 0.4", "encoding"),
    ("--fade 0", "encoding"),
    ("--fade 0.4 --encoding float", "float"),
    ("--encoding float", "float"),
    ("--fade 0.4 --encoding alaw", "encoding"),
    ("--fade end --encoding signed", "fade"),
    ("--fade -1 --encoding signed", "fade"),
    ("--fade 1.5f --encoding signed", "fade"),
    ("--fade 72057594037927936 --encoding signed", "fade"),
  )
  with_files([("s.raw", twenty)], () => {
    result =
      run_command("s.raw - --rate 10 --channels 1 --bits 16 {options}", input: "cut 0.2 0.4\n")
    expect result.exit_code == 2 and result.stdout == "" and result.stderr.lines()[0].contains(word)
    expect scenarios.read_file("s.raw") == twenty
  })
}
