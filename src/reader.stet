// Gets the bytes that a transfer copies, from wherever the plan says that they are. Nothing here
// changes a file.
import io
import ./clip_file { ClipWatch, OnChange }
import ./job { Job }
import ./layouts
import ./plan { Transfer }
import ./rounds { Round }
import ./spill { Spill }

// Where the parked blocks are.
pub type Parked = nothing | in_memory([u8]) | in_spill(read Spill)

pub type Reader {
  recording: read io.File,
  job: read Job,
  pub readonly clips: ClipWatch,
  fade_inputs: List<u8> = [],  // Kept only so that each fade needn't allocate.
}

pub fn Reader.new(recording: io.File, job: Job, on_clip_change: OnChange) -> Reader {
  Reader { recording, job, clips: ClipWatch(on_clip_change) }
}

// `into` has the transfer's size.
pub fn Reader.fetch(edit self, transfer: Transfer, round: Round, parked: Parked, edit into: [u8]) {
  if transfer.source is :fade(fade) {
    @blend(fade, transfer, round, parked, edit into)
  } else {
    @read(transfer, parked, edit into)
  }
}

fn Reader.blend(
  edit self,
  fade: Size,
  transfer: Transfer,
  round: Round,
  parked: Parked,
  edit into: [u8],
) {
  var inputs = replace(edit @fade_inputs, [])
  for input in @job.plan.fade_reads(fade, transfer, round) {
    inputs.grow_to(input.to + input.size, 0)
    @read(input, parked, edit inputs[input.to..input.to + input.size])
  }

  @job.plan.finished.fades[fade].render(transfer.from, inputs, edit into)
  @fade_inputs = inputs
}

fn Reader.read(edit self, transfer: Transfer, parked: Parked, edit into: [u8]) {
  match transfer.source {
    :recording => read_fully(@recording, transfer.from, edit into)
    :clip(index) => {
      clip = @job.clip(index)
      is_whole = read_or_clear(clip.file, transfer.from, edit into)
      @clips.check_read(index, clip, is_whole)
    }
    :parking => parked.read(@job, transfer.from, edit into)
    :fade(_) => panic("a fade is blended, and never draws on another")
  }
}

fn Parked.read(self, job: Job, at: Int, edit into: [u8]) {
  match self {
    :nothing => panic("a block is read from the parking area only once it's parked")
    :in_memory(area) => into.copy_from(area[at..at + into.size])
    :in_spill(spill) => {
      // With checksums, audio that's missing is reported like any other damage.
      is_whole = read_or_clear(spill.file, job.parking_start() + at, edit into)
      if not is_whole and not layouts.checks_parked_audio(spill.progress) {
        fail spill.file.error(:changed)
      }
    }
  }
}

pub fn read_fully(file: io.File, at: Int, edit into: [u8]) {
  if file.read_at(at, edit into) < into.size { fail file.error(:changed) }
}

// Gives zeros for what's past the end of the file, and returns whether there was no need to.
fn read_or_clear(file: io.File, at: Int, edit into: [u8]) -> Bool {
  size = file.read_at(at, edit into)
  into[size..].fill(0)
  size == into.size
}
