import ./samples { SmallSize, Stretch }

fn feeders(graph: Graph, block: Int) -> List<Block> {
  graph.feeds_of(u32(block)).map(feed => feed.old_block)
}

test "a cut changes the blocks from there on, and each draws on two old ones" {
  graph = Graph(samples.of_ranges([(0, 15), (28, 50)]), 50, 10)
  expect graph.is_changed == [false, true, true, true, false]
  expect List.filled_by(5, block => feeders(graph, block)) == [[], [1, 2, 3], [3, 4], [4], []]
}

test "cutting off the end changes no block" {
  graph = Graph(samples.of_ranges([(0, 15)]), 50, 10)
  expect graph.feeds.is_empty() and not graph.is_changed.has(true)
}

test "the graph agrees with a look at every byte" (stretches: List<Stretch>, size: SmallSize) {
  finished = samples.of_stretches(stretches)
  graph = Graph(finished, samples.source_size, size)
  origins = samples.origins(finished)
  for block in 0..graph.block_count() {
    var is_changed = false, expected = Set<Block>()
    for at in block * size..min((block + 1) * size, origins.size) {
      if origins[at] != at { is_changed = true }
      if origins[at] is some(origin) { expected.add(u32(origin / size)) }
    }

    expect graph.is_changed[block] == is_changed
    expect Set.of(feeders(graph, block)) == if is_changed { expected } else { Set() }
  }
}
