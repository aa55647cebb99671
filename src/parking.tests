fn feeds_of(pairs: [(Block, Block)]) -> List<Feed> {
  pairs.map(((old_block, new_block)) => Feed { old_block, new_block })
}

test "a block that's read before it's overwritten isn't parked" {
  parking = Parking(feeds_of([(1, 0), (2, 1)]), [1, 2, rounds.unwritten])
  expect parking.slot_count == 0
  expect parking.locate(1, 1) == :recording and parking.locate(1, 2) is none
}

test "two swaps in turn share a slot" {
  parking = Parking(feeds_of([(1, 0), (0, 1), (3, 2), (2, 3)]), [1, 2, 3, 4])
  expect parking.slot_count == 1
  expect List.filled_by(4, block => parking.slot(u32(block))) == [0, none, 0, none]
  expect parking.locate(0, 2) == :slot(0) and parking.locate(0, 3) is none
}

type FewBlocks = u32 where it < 8
type FewRounds = u32 where 1 <= it <= 5

test "in any order, each write finds its blocks, and no slot is spare" (
  pairs: List<(FewBlocks, FewBlocks)>,
  order: [FewRounds; 8],
) {
  feeds = pairs.map(((old_block, new_block)) => Feed { old_block, new_block })
  parking = Parking(feeds, List.filled_by(8, block => u32(order[block])))

  // Act it out, keeping track of the block that each slot holds.
  var slots = List.filled(parking.slot_count, -1), most_needed = 0
  for round in 1..=5 {
    var needed = 0
    for block in 0..8 {
      is_needed = feeds.any(feed => feed.old_block == block and order[feed.new_block] >= round)
      if order[block] <= round and is_needed { needed += 1 }
      if order[block] == round {
        expect (parking.slot(u32(block)) is not none) == is_needed
        if parking.slot(u32(block)) is some(slot) { slots[slot] = block }
      }
    }

    most_needed = max(most_needed, needed)
    for feed in feeds.filter(feed => order[feed.new_block] == round) {
      location = parking.locate(feed.old_block, u32(round)) else panic("a block was lost")
      match location {
        :recording => expect order[feed.old_block] > round
        :slot(slot) => expect slots[slot] == feed.old_block
      }
    }
  }

  expect parking.slot_count == most_needed
}
