import ./samples { SmallSize, Stretch }

const one_at_a_time = Pace { narrowest: 1, batch: 1 }

fn rounds_for(ranges: [(Int, Int)], pace: Pace = one_at_a_time) -> List<Round> {
  choose(Graph(samples.of_ranges(ranges), 60, 10), pace)
}

test "after a cut, blocks are written from the front" {
  expect rounds_for([(20, 60)]) == [1, 1, 2, 2, unwritten, unwritten]
}

test "after a repeat, blocks are written from the back" {
  expect rounds_for([(0, 20), (0, 60)]) == [unwritten, unwritten, 3, 3, 2, 2, 1, 1]
}

test "a block doesn't wait for itself" {
  expect rounds_for([(3, 60)]) == [1, 2, 3, 4, 5, 6]
  expect rounds_for([(0, 3), (0, 57)]) == [6, 5, 4, 3, 2, 1]
}

test "a deadlock is broken at its earliest blocks" {
  expect rounds_for([(10, 60), (0, 10)]) == [1, 2, 3, 4, 5, 6]
  expect rounds_for([(30, 60), (0, 30)]) == [1, 3, 5, 2, 4, 6]
  expect rounds_for([(30, 60), (0, 30)], Pace { narrowest: 1, batch: 2 }) == [1, 1, 3, 2, 2, 3]
}

test "only a round that's too narrow is filled up" {
  expect rounds_for([(10, 60)], Pace { narrowest: 1, batch: 3 }) == [1, 2, 3, 4, 5, unwritten]
  expect rounds_for([(10, 60)], Pace { narrowest: 2, batch: 3 }) == [1, 1, 1, 2, 2, unwritten]
}

test "exactly the changed blocks get a round, and no round is empty" (
  stretches: List<Stretch>,
  size: SmallSize,
  a: SmallSize,
  b: SmallSize,
) {
  graph = Graph(samples.of_stretches(stretches), samples.source_size, size)
  round_of = choose(graph, Pace { narrowest: min(a, b), batch: max(a, b) })
  expect round_of.map(round => round != unwritten) == graph.is_changed
  expect round_of.all(round => round == 1 or round == unwritten or round_of.has(round - 1))
}
