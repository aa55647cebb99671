import random

// A fade of four unsigned frames, between two offsets of one recording.
fn fade_in(recording: [u8], outgoing: Int, incoming: Int, channels: Int, sample_size: Int) -> Fade {
  Fade {
    outgoing: Side { source: :recording, from: outgoing, file_size: recording.size },
    incoming: Side { source: :recording, from: incoming, file_size: recording.size },
    frames: 4,
    frame_size: channels * sample_size,
    coding: Coding { encoding: :unsigned, sample_size, is_big_endian: false },
  }
}

fn Fade.part(self, recording: [u8], start: Int, end: Int) -> List<u8> {
  gathered =
    @inputs(start, end).flat_map(input => copy recording[input.from..input.from + input.size])
  var bytes = List.filled(end - start, u8(0))
  @render(start, gathered, edit bytes)
  bytes
}

test "a fade across a cut draws on the frames that were cut" {
  recording = "0123456789abcdefghij"
  expect fade_in(recording, 6, 10, 1, 1).part(recording, 0, 4) == "?HR[".bytes
}

test "beyond a file's edge, each channel of its first or last frame is held" {
  recording: List<u8> = [0, 200, 10, 100, 50, 5, 100, 0]
  expect fade_in(recording, 4, -4, 2, 1).part(recording, 0, 8) == [40, 44, 60, 80, 40, 120, 28, 80]
}

test "any part of a fade can be rendered alone, even if it splits a sample" {
  var rng = random.new(1)
  recording = rng.bytes(60)
  fade = fade_in(recording, each(6, 48), each(-12, 24), 2, 3)
  start = each(0..24)
  end = each(start + 1..=24)
  expect fade.part(recording, start, end) == fade.part(recording, 0, 24)[start..end]
}

test "a byte of input reaches the whole of each sample that it's blended into" {
  // The incoming side holds its first frame for two, and then plays two.
  fade = fade_in(List.filled(60, u8(0)), 6, -12, 2, 3)
  expect fade.reached_by(0, 24, [Span { start: 5, end: 6 }]) == [Span { start: 3, end: 6 }]
  expect fade.reached_by(0, 24, [Span { start: 25, end: 26 }])
    == [0, 6, 12].map(start => Span { start, end: start + 3 })
}
