// Timelines for tests. Their frames are single bytes.
import ./joins
import ./pcm
import ./timeline { Timeline }

// Makes a timeline from ranges of the recording, each given by its start and end.
pub fn of_ranges(ranges: [(Int, Int)]) -> Timeline {
  var result = Timeline(1)
  for (start, end) in ranges { result.add(:recording, start, end - start) }
  result
}

// Generated timelines take their pieces from a recording and a clip of this size.
pub const source_size = 41

pub type Offset = Int where 0 <= it <= source_size
pub type SmallSize = Int where 1 <= it <= 9
pub type Stretch = kept(Offset, Offset) | short(Offset, SmallSize) | clip(Offset, SmallSize)

pub fn of_stretches(stretches: [Stretch]) -> Timeline {
  var result = Timeline(1)
  for stretch in stretches.first_items(12) {
    match stretch {
      :kept(a, b) => result.add(:recording, min(a, b), (a - b).abs())
      :short(start, size) => result.add(:recording, start, min(size, source_size - start))
      :clip(start, size) => result.add(:clip(0), start, min(size, source_size - start))
    }
  }

  result
}

pub fn faded(stretches: Timeline, length: Size, old_size: Size = source_size) -> Timeline {
  coding = pcm.Coding { encoding: :unsigned, sample_size: 1, is_big_endian: false }
  joins.faded(stretches, joins.Fading { length, coding }, old_size, [source_size])
}

// Returns the offset in the recording of each finished byte, or none if it's from a clip or a fade.
pub fn origins(finished: Timeline) -> List<Int?> {
  var result = List<Int?>()
  for piece in finished.pieces {
    for i in 0..piece.size {
      result.push(if piece.source is :recording { piece.from + i } else { none })
    }
  }

  result
}
