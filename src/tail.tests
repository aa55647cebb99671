import ./joins
import ./pcm

// The recording has ten frames of four bytes, and a tail of three. Each range is of frames.
fn kept(ranges: [(Int, Int)], old_size: Size = 43) -> Timeline {
  var stretches = Timeline(4)
  for (start, end) in ranges { stretches.add(:recording, start, end - start) }
  keep(edit stretches, old_size)
  stretches
}

test "the tail is part of the stretch that ends the file" {
  expect kept([(0, 10)]).pieces == [Piece { source: :recording, from: 0, at: 0, size: 43 }]
  expect kept([(8, 10), (8, 10)]).pieces == [
    Piece { source: :recording, from: 32, at: 0, size: 8 },
    Piece { source: :recording, from: 32, at: 8, size: 11 },
  ]
}

test "the tail is cut with the last whole frame" {
  expect kept([(5, 9), (0, 1)]).size == 20 and kept([]).size == 0
}

test "nothing may follow a tail" {
  expect kept([(9, 10), (0, 9)]) fails NotLast {}
  expect kept([(9, 10), (0, 9)], old_size: 40).size == 40
}

test "a clip that's as long as the recording isn't taken for it" {
  var stretches = Timeline(4)
  stretches.add(:clip(0), 0, 10)
  keep(edit stretches, 43)
  expect stretches.size == 40
}

test "fading leaves the tail out of every fade, and keeps it" {
  coding = pcm.Coding { encoding: :signed, sample_size: 1, is_big_endian: false }
  finished = joins.faded(kept([(0, 10), (7, 10)]), joins.Fading { length: 9, coding }, 10, [])
  expect finished.pieces == [
    Piece { source: :recording, from: 0, at: 0, size: 36 },
    Piece { source: :fade(0), from: 0, at: 36, size: 8 },
    Piece { source: :recording, from: 32, at: 44, size: 11 },
  ]
  expect finished.fades[0].inputs(0, 8).all(input => input.from + input.size <= 40)
}
