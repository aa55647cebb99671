// The audio that stands for the model's frames, and the options that describe it.
import random
import /src/model { Sketch }

// A frame has 1,000 bytes and lasts a second, so the model's recording fills nearly six blocks.
pub const frame_size = 1000
pub const command = "show edits --rate 1 --channels 500 --bits 16"

pub const resume_without_edits = "{command.replace("edits ", "")} --resume"

pub fn command_for(name: Str, option: Str = "") -> Text {
  "{command.replace("show", name)} {option}".trim()
}

pub fn memory_option(in_memory: Bool) -> Str {
  if in_memory { " --in-memory" } else { "" }
}

pub type Pages = Int where 1 <= it <= 5

// No two frames, and no two nearby bytes of one, are alike.
pub fn audio_of(labels: [Int]) -> List<u8> {
  labels.flat_map(label => List.filled_by(frame_size, i => u8.wrap(label + i * 7 + i / 256)))
}

pub fn original() -> List<u8> { audio_of(List.filled_by(model.length, frame => frame)) }

// The frames from one point to the other are all alike, as in a silence.
pub fn with_silence(labels: [Int], silence: [model.Point; 2]) -> List<u8> {
  audio_of(labels.map(label => if silence[0] <= label < silence[1] { 77 } else { label }))
}

// The recording's frames all differ from the original's, and the clips' don't.
pub fn retake(labels: [Int]) -> List<u8> {
  audio_of(labels.map(label => if label < model.length { label + 30 } else { label }))
}

// Between them, these swap, slide, grow and shrink the recording.
pub const recuts: List<List<Sketch>> = [
  [:move(0, 9, 20), :insert(true, 13), :cut(21, 22)],
  [:cut(1, 2), :move(18, 24, 5), :cut(7, 13)],
]

// Frames that are smaller than a block, the same size and larger, and that mostly don't divide it.
pub table Layout | channels: Int | bits: Int {
  one_byte       | 1             | 8
  odd            | 333           | 24
  one_page       | 1024          | 32
  over_a_page    | 4097          | 8
  three_pages    | 1537          | 64
  huge           | 33_333        | 24
}

pub fn Layout.frame_size(self) -> Int { @channels * @bits / 8 }

// Unlike `audio_of`, this has no period, so a byte that's misplaced by any distance shows.
pub fn Layout.noise(self, labels: [Int]) -> List<u8> {
  var noise = List<u8>()
  for label in labels {
    var rng = random.new(label)
    noise.extend(rng.bytes(@frame_size()))
  }

  noise
}

pub fn Layout.command(self) -> Text { "show edits --rate 1 --channels {@channels} --bits {@bits}" }

// Returns a tail for this layout, whose frames have to be longer than a byte.
pub fn Layout.tail(self, size: u16) -> List<u8> {
  frame = @noise([300])
  copy frame[..1 + Int(size) % (frame.size - 1)]
}

pub type LongLayout = Layout where it is not :one_byte

// This reaches from the recording's sixth block into its seventh.
pub fn long_tail() -> List<u8> { copy audio_of([50])[..999] }

pub type FadeFrames = Int where 0 <= it <= model.length

// The options for fading. Only some layouts can be floats, and the others are then signed.
pub data Fades { frames: FadeFrames, encoding: model.Encoding, is_big_endian: Bool }

fn Fades.encoding_for(self, layout: Layout) -> model.Encoding {
  if @encoding is :float and layout.bits != 32 { :signed } else { @encoding }
}

pub fn Fades.command(self, layout: Layout) -> Text {
  order = if @is_big_endian { " --big-endian" } else { "" }
  "{layout.command()} --fade {@frames}f --encoding {@encoding_for(layout).name}{order}"
}

pub fn Fades.render(self, edits: [Sketch], layout: Layout) -> List<u8> {
  model.render_faded(edits, @frames).flat_map(frame => match frame {
    :plain(label) => layout.noise([label])
    :faded(outgoing, incoming, k, n) => {
      (first, second) = (@turned(layout.noise([outgoing])), @turned(layout.noise([incoming])))
      var blended = List<u8>()
      for at in 0..first.size by layout.bits / 8 {
        end = at + layout.bits / 8
        blended += model.fade_sample(first[at..end], second[at..end], k, n, @encoding_for(layout))
      }

      @turned(blended)
    }
  })
}

// Takes a frame's samples to the model's byte order, or back.
fn Fades.turned(self, frame: [u8]) -> List<u8> {
  if @is_big_endian { copy frame } else { frame.reversed() }
}

pub const long_fades = Fades { frames: 6, encoding: :signed, is_big_endian: true }

// Returns the command for these edits, and the model's result.
pub fn command_and_result(edits: [Sketch], layout: Layout, fades: Fades?) -> (Text, List<u8>) {
  chosen = fades else return (layout.command(), layout.noise(model.render(edits)))
  (chosen.command(layout), chosen.render(edits, layout))
}
