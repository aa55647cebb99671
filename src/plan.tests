import ./samples { SmallSize, Stretch }

const one_at_a_time = Pace { narrowest: 1, batch: 1 }

test "swapping two blocks parks one of them" {
  plan = Plan(samples.of_ranges([(10, 20), (0, 10), (20, 25)]), 25, 10, one_at_a_time)
  expect plan.round_count() == 2 and plan.parking_size() == 10
  expect plan.parks(1) == [Transfer { source: :recording, from: 0, to: 0, size: 10 }]
  expect plan.writes(1) == [Transfer { source: :recording, from: 10, to: 0, size: 10 }]
  expect plan.parks(2).is_empty()
  expect plan.writes(2) == [Transfer { source: :parking, from: 0, to: 10, size: 10 }]
  expect plan.totals == Totals {
    blocks_parked: 1,
    bytes_parked: 10,
    bytes_written: 20,
    bytes_fetched: 20,
    bytes_unparked: 10,
    parking_rounds: 1,
    slots_read: 1,
  }
}

test "a long cut parks only the block that it starts in" {
  plan = Plan(samples.of_ranges([(0, 105), (333, 10_000)]), 10_000, 10, one_at_a_time)
  expect plan.totals == Totals {
    blocks_parked: 1,
    bytes_parked: 10,
    bytes_written: 9672,
    bytes_fetched: 9672,
    bytes_unparked: 5,
    parking_rounds: 1,
    slots_read: 1,
  }
}

test "moving any share of a recording to its end parks few blocks at once" {
  split = each(3, 1234, 38_197, 50_015, 77_777, 99_991)
  plan = Plan(samples.of_ranges([(split, 100_000), (0, split)]), 100_000, 10, one_at_a_time)
  expect plan.parking.slot_count <= 200  // Of 10,000.
}

test "a fade's block is parked, and both of its sides are read" {
  finished = samples.faded(samples.of_ranges([(0, 10), (30, 40)]), 4)
  plan = Plan(finished, 41, 10, Pace { narrowest: 1, batch: 2 })
  fade = Transfer { source: :fade(0), from: 0, to: 8, size: 4 }
  expect plan.writes(1) == [
    Transfer { source: :parking, from: 0, to: 0, size: 8 },
    fade,
    Transfer { source: :recording, from: 32, to: 12, size: 8 },
  ]
  expect plan.fade_reads(0, fade, 1) == [
    Transfer { source: :parking, from: 8, to: 0, size: 4 },
    Transfer { source: :recording, from: 28, to: 4, size: 4 },
  ]
  expect plan.totals.bytes_fetched == 24 and plan.totals.bytes_unparked == 12
}

test "a long fade of audio that stays in place parks only a batch at a time" {
  finished = samples.faded(samples.of_ranges([(0, 3000), (6000, 10_000)]), 2000, 10_000)
  plan = Plan(finished, 10_000, 10, Pace { narrowest: 1, batch: 8 })
  expect plan.totals.blocks_parked == 200 and plan.parking.slot_count == 8
}

test "too many blocks are refused" {
  expect Plan(samples.of_ranges([]), 1 << 40, 1, one_at_a_time) fails TooManyBlocks {}
}

// Each byte is its offset in the recording, or that plus 100 in the clip.
data Memory { recording: List<Int>, parking: List<Int> }

fn Memory.value(self, source: Place, at: Int) -> Int {
  match source {
    :recording => @recording[at]
    :parking => @parking[at]
    :clip(_) => 100 + at
    :fade(_) => panic("these timelines have no fades")
  }
}

test "following a plan gives the timeline, even if each step is done twice" (
  stretches: List<Stretch>,
  size: SmallSize,
  a: SmallSize,
  b: SmallSize,
) {
  finished = samples.of_stretches(stretches)
  plan = Plan(finished, samples.source_size, size, Pace { narrowest: min(a, b), batch: max(a, b) })
  var memory = Memory {
    recording: List.filled_by(samples.source_size, at => at),
    parking: List.filled(plan.parking_size(), -1),
  }

  memory.recording.grow_to(finished.size, -1)
  for round in 1..=plan.round_count() {
    for Transfer { source, from, to, size: count } in plan.parks(round) + plan.parks(round) {
      for i in 0..count { memory.parking[to + i] = memory.value(source, from + i) }
    }

    for Transfer { source, from, to, size: count } in plan.writes(round) + plan.writes(round) {
      for i in 0..count { memory.recording[to + i] = memory.value(source, from + i) }
    }
  }

  expected = finished.pieces.flat_map(piece => {
    List.filled_by(piece.size, i => piece.from + i + if piece.source is :clip(_) { 100 } else { 0 })
  })

  expect memory.recording[..finished.size] == expected
}
