// What a run is expected to print and to leave.
import server/scenarios { CommandResult, run_command }
import /src/model { Sketch }
import ./files { has_spill, leave_free, recording, with_edits }
import ./formats { Fades, Layout, command_and_result }

pub fn refusal(message: Str) -> CommandResult {
  CommandResult { exit_code: 1, stderr: "recut: {message}\n" }
}

// Returns the number on a line of the report.
pub fn figure(report: Str, label: Str) -> Int {
  line =
    report.lines().first_where(line => line.starts_with("{label}: ")) else panic("no such line")
  line[label.size + 2..].cut(' ').0.to_int() else panic("no number")
}

pub fn number_after(text: Str, words: Str) -> Int {
  rest = text.cut_text(words).1 else panic("the message doesn't say")
  rest[..rest.skip(0, ascii_set("0123456789"))].to_int() else panic("no number")
}

pub const twenty = "0123456789abcdefghij"

// Runs a list from standard input, at ten bytes a second.
pub fn run_small(arguments: Str, edits: Str) -> CommandResult {
  run_command("{arguments} --rate 10 --channels 1 --bits 8", input: edits)
}

// The result of an edit in one block, which is written only if there's a clip.
pub fn small_result(old_size: Int, new_size: Int) -> CommandResult {
  blocks = if new_size > old_size { 1 } else { 0 }
  stdout = """
    old size: {old_size} bytes (0:00:0{old_size / 10}.{old_size % 10}00)
    new size: {new_size} bytes (0:00:0{new_size / 10}.{new_size % 10}00)
    block size: 4096 bytes
    blocks written: {blocks} of 1
    rounds: {blocks}
    blocks parked: {blocks} (at most {blocks} at once)
    read: {blocks * 25} bytes
    written: {blocks * 30} bytes
    extra disk space: {blocks * 4096} bytes
    memory for parking: {blocks * 4096} bytes

    """
  CommandResult { stdout }
}

// Expects this result, on a disk that has just the space that the dry run said.
pub fn check_result(arguments: Str, expected: [u8]) {
  before = recording()
  dry_run = run_command("{arguments} -n")
  expect recording() == before
  leave_free(figure(dry_run.stdout, "extra disk space"))
  expect run_command(arguments) == CommandResult { stdout: dry_run.stdout }
  expect recording() == expected and not has_spill()
}

pub fn check_edits(edits: [Sketch], layout: Layout, options: Str, fades: Fades? = none) {
  (arguments, expected) = command_and_result(edits, layout, fades)
  with_edits(
    model.edit_list_text(edits),
    noise: layout,
    () => check_result("{arguments} {options}", expected),
  )
}
