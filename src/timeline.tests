fn sample() -> Timeline {
  var timeline = Timeline(4)
  timeline.add(:recording, 5, 2)
  timeline.add(:recording, 7, 1)
  timeline.add(:recording, 0, 0)
  timeline.add(:clip(0), 8, 2)
  timeline
}

test "frames that carry on from the last piece join it" {
  expect sample().size == 20
  expect sample().pieces == [
    Piece { source: :recording, from: 20, at: 0, size: 12 },
    Piece { source: :clip(0), from: 32, at: 12, size: 8 },
  ]
}

test "any range is covered by parts of the pieces" {
  start = each(0..=20)
  end = each(start..=20)
  var offsets = List<Int>()
  timeline = sample()
  for whole in timeline.pieces_in(start, end) {
    piece = whole.part(start, end)
    expect piece.at == start + offsets.size and piece.size > 0
    expect (piece.source is :recording) == (piece.at < 12)
    for i in 0..piece.size { offsets.push(piece.from + i) }
  }

  expect offsets == List.filled_by(end - start, i => 20 + start + i)
}

test "a file can't outgrow the largest size" {
  var timeline = Timeline(4)
  timeline.add(:recording, 0, max_size / 4)
  expect timeline.add(:recording, 0, 1) fails TooLong {}
}
