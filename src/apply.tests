import crc
import file_details
import system { FakeDisk }
import ./audio
import ./joins
import ./pcm
import ./model { Sketch }
import ./replanning
import ./report
import ./space
import ./refusal

with Fs, Disk, FileInfo, FileControl = FakeDisk.new(), Signals = sockets.FakeSignals.new()

fn original() -> List<u8> { List.filled_by(50_000, at => u8(at % 251)) }

const edit_list = "move 0 9000 to 40000\nrepeat 20000 27000 2 times\ninsert clip at 30000"

fn byte_settings(in_memory: Bool) -> job.Settings {
  job.Settings { format: audio.Format(1, 1, 8), block_size: none, batch_size: 8192, in_memory }
}

fn prepared(recording: io.File, in_memory: Bool) -> Job {
  Fs.files["clip"] = List.filled(3000, u8(255))
  job.prepare(recording, 50_000, edit_list, ".", byte_settings(in_memory))
}

fn resume_prepared(recording: io.File) {
  left = Spill.of(io.open_to_write("spill", create: false))
  work = replanning.prepare_rest(recording, left, edit_list, ".", byte_settings(false))
  resume(recording, work, left, "spill")
}

fn run(recording: io.File, work: Job) {
  if work.uses_spill { with_spill(recording, work, "spill") } else { in_memory(recording, work) }
}

test "a disk that fills up after the check leaves the recording as it was" {
  Fs.files["show"] = original()
  recording = io.open_to_write("show")
  work = prepared(recording, each(true, false))

  // The space runs out in the spill file's header, in its parking area, or in the recording.
  needed = 10_000 + if work.uses_spill { work.spill_size() } else { 0 }
  Fs.free_bytes = each(2000, needed / 2, needed - 1)
  expect run(recording, work) fails io.Error { reason: :full, .. }
  expect Fs.files["show"] == original() and not Fs.files.has("spill")
}

// The fake disk's metadata hides a file's holes, so this corrects its next answer, or the one after
// that if a clip will be looked at first.
fn show_holes(recording: io.File, filled: Size, clip: read io.File? = none) {
  var details = file_details.metadata_of(recording)
  details.blocks = filled.ceil_div(512)
  if clip is some(file) {
    FileInfo.stat_of.answer_next(:ok(file_details.metadata_of(file)))
  }

  FileInfo.stat_of.answer_next(:ok(details))
}

test "a disk with no room for a sparse recording's holes leaves it as it was" {
  Fs.files["show"] = copy original()[..20_000]
  recording = io.open_to_write("show")
  recording.resize(50_000)
  before = copy Fs.files["show"]
  work = prepared(recording, true)
  Fs.free_bytes = 15_000  // It grows by 10,000.
  show_holes(recording, 20_000, work.clip(0).file)
  expect run(recording, work) fails io.Error { reason: :full, .. }
  expect Fs.files["show"] == before
}

// The recording's frames have 2,000 bytes, and those from `hole` on have no space on the disk.
test "a run reserves no more than it reported, and then needs no more space" (
  sketches: List<Sketch>,
  hole: model.Point,
  in_memory: Bool,
) {
  Fs.files["show"] = copy original()[..hole * 2000]
  for name in ["short", "long"] { Fs.files[name] = copy original()[..6000] }
  recording = io.open_to_write("show")
  recording.resize(model.length * 2000)
  edits = model.edit_list_text(model.without_conflicts(sketches.first_items(4)))
  format = audio.Format(1, 1000, 16)
  settings = job.Settings { format, block_size: none, batch_size: none, in_memory }
  work = job.prepare(recording, recording.size(), edits, ".", settings)

  show_holes(recording, hole * 2000)
  Fs.free_bytes = report.cost(work, space.hole_size(recording)).disk_space
  if work.uses_spill {
    progress = Progress { old_size: 0, plan_checksum: 0, written_checksum: 0 }
    created = Spill.create("spill", progress, work.input_pages)
    var started = SpillRun(recording, work.plan.old_size, work, created)
    show_holes(recording, hole * 2000)
    started.perform(:reserve)
    Fs.free_bytes = 0
    carry_on(edit started, work.plan, after: :reserve)
  } else {
    var started = MemoryRun(recording, work)
    show_holes(recording, hole * 2000)
    started.perform(:reserve)
    Fs.free_bytes = 0
    carry_on_in_memory(edit started, work.plan)
  }

  expect recording.size() == work.plan.finished.size
}

test "the report has the traffic that reaches the disk" {
  Fs.files["show"] = original()
  recording = io.open_to_write("show")
  check_traffic(recording, prepared(recording, each(true, false)))
}

// The longer fades outgrow the buffer, and their samples straddle its end and those of blocks.
test "the report has the traffic that fades take" {
  Fs.files["show"] = List.filled(3_000_000, u8(1))
  Fs.files["clip"] = List.filled(3000, u8(255))
  recording = io.open_to_write("show")
  coding = pcm.Coding { encoding: :signed, sample_size: 3, is_big_endian: false }
  settings = job.Settings {
    format: audio.Format(1, 2, 24),
    block_size: none,
    batch_size: 2 << 20,
    in_memory: each(true, false),
    fading: joins.Fading { length: each(100, 250_000), coding },
  }

  edits = "move 0 250001 to end\ninsert clip at 260000"
  check_traffic(recording, job.prepare(recording, 3_000_000, edits, ".", settings))
}

fn bytes_read() -> Int {
  Disk.read_at_yielding.calls.sum(call => if call.result is :ok(size) { size } else { 0 })
}

// Makes the edit on another copy of the audio, and returns what it reads to find its tripwires.
fn tripwire_traffic(audio: [u8], work: Job) -> Int {
  if not work.uses_spill { return 0 }
  Fs.files["twin"] = copy audio
  twin = io.open_to_write("twin")
  var traffic = -bytes_read()
  tripwires = tripwire.for_first_record(twin, work)
  traffic += bytes_read()

  progress = Progress { old_size: 0, plan_checksum: 0, written_checksum: 0, tripwires }
  created = Spill.create("twin.spill", progress, work.input_pages)
  var started = SpillRun(twin, audio.size, work, created)
  var step = Step.reserve
  while steps.step_after(step, work.plan) is some(next) {
    started.perform(step)
    traffic -= bytes_read()
    started.advance(next)
    traffic += bytes_read()
    step = next
  }

  traffic
}

test "outside a silence, a tripwire takes only a few bytes to find" {
  Fs.files["show"] = original()
  work = prepared(io.open_to_write("show"), false)
  expect tripwire_traffic(original(), work) <= 128 * work.plan.round_count()
}

fn check_traffic(recording: io.File, work: Job) {
  old_audio = copy Fs.files["show"]
  run(recording, work)

  // The report leaves out the spill file's first two records, and the two of each step.
  var overhead = 0, step = Step.reserve
  if work.uses_spill {
    overhead = spill.records_size
    while steps.step_after(step, work.plan) is some(next) {
      overhead += 2 * 4096
      step = next
    }
  }

  cost = report.cost(work, 0)
  expect Disk.write_at.calls.sum(call => call.args.data.size) == cost.written + overhead

  // It also leaves out the search for tripwires.
  read_size = bytes_read()
  expect read_size == cost.read + tripwire_traffic(old_audio, work)
}

test "a run of layout 1, with no checksum of its clips, can be finished" {
  Fs.files["show"] = original()
  recording = io.open_to_write("show")
  work = prepared(recording, false)
  progress = Progress { old_size: 50_000, plan_checksum: checksums.plan_checksum(work.plan) }
  _ = Spill.create("spill", progress, [])
  resume_prepared(recording)
  expect Fs.files["show"].size == 60_000 and not Fs.files.has("spill")
}

test "a run of layout 2 is checked by its one checksum of the clips" {
  Fs.files["show"] = original()
  recording = io.open_to_write("show")
  plan_checksum = checksums.plan_checksum(prepared(recording, false).plan)
  clip_checksum = crc.crc32(0, Fs.files["clip"])
  _ = Spill.create("spill", Progress { old_size: 50_000, plan_checksum, clip_checksum }, [])
  Fs.files["clip"][2999] ^= 1
  expect resume_prepared(recording) fails refusal.Refusal(_)
  Fs.files["clip"][2999] ^= 1
  resume_prepared(recording)
  expect Fs.files["show"].size == 60_000 and not Fs.files.has("spill")
}

test "a run of layout 1 or 2 is checked by its one sample, and can be finished" {
  Fs.files["show"] = original()
  recording = io.open_to_write("show")
  work = prepared(recording, false)
  plan = work.plan
  start = Progress { old_size: 50_000, plan_checksum: checksums.plan_checksum(plan) }
  run(recording, work)
  finished = copy Fs.files["show"]

  at = Int(plan.blocks_in(plan.round_count())[0]) * 4096
  sample_checksum = crc.crc32(0, finished[at..at + 4096])
  _ = Spill.create("spill", Progress { ..start, next_step: :finish, sample_checksum }, [])
  recording.write_at(at, [finished[at] ^ 1])
  expect resume_prepared(recording) fails refusal.Refusal(_)
  recording.write_at(at, [finished[at]])
  resume_prepared(recording)
  expect Fs.files["show"] == finished and not Fs.files.has("spill")
}

test "a run whose spill file has no tables, as before layout 4, can be finished from any step" {
  Fs.files["show"] = original()
  recording = io.open_to_write("show")
  run(recording, prepared(recording, true))
  finished = copy Fs.files["show"]
  recording.resize(0)
  recording.write_at(0, original())

  work = Job { ..prepared(recording, false), table_size: 0 }
  Fs.failing_changes = [each(15..45)]
  expect run(recording, work) fails Unfinished(_)
  expect Fs.files["spill"].size == 3 * 4096 + work.plan.parking_size()
  Fs.free_bytes = 0
  resume_prepared(io.open_to_write("show"))
  expect Fs.files["show"] == finished
}

test "a run that has only some of its padding, as before layout 6, can be finished" {
  Fs.files["show"] = original()
  recording = io.open_to_write("show")
  plan_checksum = checksums.plan_checksum(prepared(recording, false).plan)
  _ = Spill.create("spill", Progress { old_size: 50_000, plan_checksum }, [])
  recording.resize(54_000)
  resume_prepared(recording)
  expect Fs.files["show"].size == 60_000 and not Fs.files.has("spill")
}

test "a clip that gets shorter before a run writes stops it" {
  Fs.files["show"] = original()
  recording = io.open_to_write("show")
  work = prepared(recording, each(true, false))
  io.open_to_write("clip").resize(2999)
  expect run(recording, work) fails refusal.Refusal {
    message: "./clip has changed since the run began",
  }

  expect Fs.files["show"] == original() and not Fs.files.has("spill")
}

test "a recording grows on a disk that can't allocate" {
  Fs.files["show"] = original()
  recording = io.open_to_write("show")
  work = prepared(recording, each(true, false))
  Disk.reserve.answer_next(:failed(:unsupported))
  run(recording, work)
  expect Fs.files["show"].size == 60_000
}

test "a clip may be on a disk that can't sync" {
  Fs.files["show"] = original()
  recording = io.open_to_write("show")
  work = prepared(recording, false)
  Disk.sync_yielding.answer_next(:done)  // The recording's.
  Disk.sync_yielding.answer_next(:failed(each(:invalid, :read_only, :unsupported)))
  run(recording, work)
  expect Fs.files["show"].size == 60_000
}

test "a clip may be on a disk that has no locks" {
  Fs.files["show"] = original()
  Fs.has_flock = false
  expect prepared(io.open_to_write("show"), false).plan.finished.size == 60_000
}
