// One crossfade: the audio that any part of it draws on, and the bytes that it then has. A part may
// start or end inside a sample, as a block may. Offsets are in bytes, from the fade's start.
import ./audio { FrameSize }
import ./pcm { Coding, Weights }
import ./spans { Span }
import ./timeline { Piece, Source }

// What a stretch plays during a fade. It starts at offset `from` in a file of `file_size` bytes,
// and may reach beyond either edge of that file.
pub data Side { source: Source, from: Int, file_size: Size }

pub data Fade {
  outgoing: Side,
  incoming: Side,
  frames: Size,
  frame_size: FrameSize,
  coding: Coding,
} where frame_size <= outgoing.file_size and frame_size <= incoming.file_size

// Whether each side is from a clip, or from a recording of this size.
pub fn Fade.fits(self, old_size: Size) -> Bool {
  @outgoing.fits(old_size) and @incoming.fits(old_size)
}

fn Side.fits(self, old_size: Size) -> Bool {
  @source is :clip(_) or (@source is :recording and @file_size <= old_size)
}

// Returns the offset in its file of the byte that a side plays at `at`. Beyond the file's edge, its
// first or last frame is held.
pub fn Fade.origin(self, side: Side, at: Int) -> Int {
  if side.from + at < 0 {
    at % @frame_size
  } else if side.from + at >= side.file_size {
    side.file_size - @frame_size + at % @frame_size
  } else {
    side.from + at
  }
}

// Returns what the bytes from start up to end draw on: the outgoing audio, and then the incoming.
// Each piece's `at` is its place when the two are gathered end to end.
pub fn Fade.inputs(self, start: Size, end: Size) -> [Piece; 2] {
  outgoing = @input(@outgoing, start, end, at: 0)
  [outgoing, @input(@incoming, start, end, at: outgoing.size)]
}

fn Fade.input(self, side: Side, start: Size, end: Size, at: Size) -> Piece {
  claim result.source == side.source and result.at == at
  claim result.from == @input_start(side, start)
    and result.from + result.size == @input_end(side, end)

  // It has what the side plays in the whole of each sample that's touched.
  claim every byte in start - start % @coding.sample_size..end.round_up(@coding.sample_size) {
    result.from <= @origin(side, byte) < result.from + result.size
  }

  // This takes whole samples, and all of a frame that's held.
  from = (side.from + @sample_start(start)).clamp(0, side.file_size - @frame_size)
  to = (side.from + end.round_up(@coding.sample_size)).clamp(@frame_size, side.file_size)
  Piece { source: side.source, from, at, size: to - from }
}

spec fn Fade.input_start(self, side: Side, start: Int) -> Int {
  max(0, min(side.from + start - start % @coding.sample_size, side.file_size - @frame_size))
}

spec fn Fade.input_end(self, side: Side, end: Int) -> Int {
  size = @coding.sample_size
  max(@frame_size, min(side.from + (end + size - 1) / size * size, side.file_size))
}

// Whether the bytes from start up to end draw on any of the recording's, from `from` up to `to`.
pub spec fn Fade.draws_on(self, start: Int, end: Int, from: Int, to: Int) -> Bool {
  @side_draws_on(@outgoing, start, end, from, to) or @side_draws_on(@incoming, start, end, from, to)
}

spec fn Fade.side_draws_on(self, side: Side, start: Int, end: Int, from: Int, to: Int) -> Bool {
  side.source is :recording and @input_start(side, start) < to and from < @input_end(side, end)
}

fn Fade.sample_start(self, at: Size) -> Size { at - at % @coding.sample_size }

// Returns where the two samples that are blended at `at` are, among the gathered inputs.
fn Fade.find_samples(self, inputs: [Piece; 2], at: Int) -> (Int, Int) {
  [outgoing, incoming] = inputs
  (
    outgoing.at + @origin(@outgoing, at) - outgoing.from,
    incoming.at + @origin(@incoming, at) - incoming.from,
  )
}

// Fills `into` with the bytes from `start` on, given their inputs.
pub fn Fade.render(self, start: Size, gathered: [u8], edit into: [u8]) {
  (end, size) = (start + into.size, @coding.sample_size)
  inputs = @inputs(start, end)
  var sample: [u8; 8] = [0; 8]
  for at in @sample_start(start)..end by size {
    (outgoing, incoming) = @find_samples(inputs, at)
    frame = at / @frame_size
    weights = Weights { outgoing: @frames - frame, incoming: frame + 1 }
    @coding.blend(
      gathered[outgoing..outgoing + size],
      gathered[incoming..incoming + size],
      weights,
      edit sample[..size],
    )
    for byte in max(at, start)..min(at + size, end) { into[byte - start] = sample[byte - at] }
  }
}

// Returns the bytes from start up to end whose samples draw on these parts of their gathered
// inputs.
pub fn Fade.reached_by(self, start: Size, end: Size, parts: [Span]) -> List<Span> {
  size = @coding.sample_size
  inputs = @inputs(start, end)
  var reached = List<Span>()
  for at in @sample_start(start)..end by size {
    (outgoing, incoming) = @find_samples(inputs, at)
    if parts.any(
      part => part.start - size < outgoing < part.end or part.start - size < incoming < part.end
    ) {
      spans.add(edit reached, Span { start: max(at, start), end: min(at + size, end) })
    }
  }

  reached
}
