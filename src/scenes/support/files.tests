// Sets up the simulated machine's files, reads them, and changes them as another program would.
import file_details
import io
import server/scenarios { main_host, write_file }
import /src/main { with_files }
import /src/model
import /src/spill { Spill }
import ./formats { Layout, audio_of }
import /src/steps { Step }

// Plays a scene with this list in "edits", the model's recording in "show", and its two clips.
// Their audio is from `audio_of`, unless a layout is given for noise.
pub fn with_edits(edits: Str, noise: Layout? = none, scene: fn()) {
  with_files([("edits", edits)], () => {
    for name in ["show", "short", "long"] {
      labels = if name == "show" { model.render([]) } else { model.clip_labels(name) }
      write_file(name, if noise is some(layout) { layout.noise(labels) } else { audio_of(labels) })
    }

    scene()
  })
}

pub fn recording() -> List<u8> {
  scenarios.read_file_bytes("show") else panic("the recording is gone")
}

pub fn has_spill() -> Bool { scenarios.read_file_bytes("show.spill") is not none }

pub fn exists(path: Path) -> Bool { main_host().run_function(() => io.exists(path)) }

// Returns the step that this recording's spill file names.
pub fn next_step(path: Path = "show") -> Step {
  main_host().run_function(() => Spill.of(io.open("{path}.spill")).progress.next_step)
}

pub fn leave_free(size: Int) {
  main_host().edit_disk(disk => { disk.free_bytes = size })
}

pub fn remove(path: Path) { main_host().run_function(() => io.remove(path)) }

pub fn rename(from: Path, to: Path) { main_host().run_function(() => file_details.move(from, to)) }

pub fn point(link: Path, target: Path) {
  main_host().run_function(() => {
    io.remove(link)
    file_details.make_symlink(target, link)
  })
}

// Unlike `write_file`, these two change the file that a run has open.
pub fn overwrite(path: Path, at: Int, contents: [u8]) {
  main_host().run_function(() => {
    file = io.open_to_write(path, create: false)
    file.write_at(at, contents)
    file.sync()
  })
}

pub fn resize(path: Path, size: Int) {
  main_host().run_function(() => io.open_to_write(path, create: false).resize(size))
}

pub fn append(audio: [u8]) { overwrite("show", recording().size, audio) }

pub fn zeros(size: Int) -> List<u8> { List.filled(size, u8(0)) }

// After its two records, a spill file has the edit list, the options and the clips' checksums. With
// a short list, those take one page.
pub const inputs_page = 2
pub const first_other_page = 3

// Changes every byte in these pages of the spill file, as far as it goes.
pub fn damage_pages(first: Int, count: Int) {
  contents = scenarios.read_file_bytes("show.spill") else return
  start = min(first * 4096, contents.size)
  overwrite("show.spill", start, contents[start..].first_items(count * 4096).map(byte => byte +% 1))
}
