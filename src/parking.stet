// Decides which old blocks have to be rescued, and in which slot each one waits.
//
// A round first parks its blocks, and then writes. A block is parked in the round that overwrites
// it, if that round or a later one reads it. So no round reads a part of the recording that it
// writes, and one that was interrupted can be run again.
import ./blocks { Block, Feed }
import ./rounds { Round }

pub type Slot = u32
pub type Location = recording | slot(Slot)

pub type Parking {
  // Each of these lists has an item for each block.
  pub readonly round_of: List<Round>,
  last_use: List<Round>,  // 0 for a block that nothing reads.
  slot_of: List<Slot>,    // Only for a block that's parked.
  pub readonly slot_count: Size,
}
  claim @last_use.size == @round_of.size and @slot_of.size == @round_of.size
  claim slots_are_apart(@round_of, @last_use, @slot_of, @slot_count)

// Each parked block has a real slot, which no other has between its parking and its last use.
spec fn slots_are_apart(round_of: [Round], last_use: [Round], slot_of: [Slot], count: Int) -> Bool {
  every a in 0..round_of.size {
    if round_of[a] <= last_use[a] {
      slot_of[a] < count and every b in 0..round_of.size {
        if b != a and round_of[b] <= last_use[b] and slot_of[b] == slot_of[a] {
          last_use[a] < round_of[b] or last_use[b] < round_of[a]
        }
      }
    }
  }
}

// Whether an old block's bytes are at this location while a round writes. In the recording, they
// must not have been overwritten. In a slot, they must have been put there, and nothing else since.
pub spec fn Parking.is_at(self, block: Block, location: Location, round: Round) -> Bool {
  match location {
    :recording => round < @round_of[block]
    :slot(slot) => @slot(block) == slot and @round_of[block] <= round and every other: Block {
      if other < @round_of.size and other != block and @slot(other) == slot {
        not (@round_of[block] <= @round_of[other] <= round)
      }
    }
  }
}

// The rounds can be any at all. They decide only how much is parked.
pub fn Parking.new(feeds: [Feed], take round_of: List<Round>) -> Parking {
  require round_of.size <= blocks.max_count
  require feeds.all(feed => feed.old_block < round_of.size and feed.new_block < round_of.size)
  claim result.round_of == old round_of

  // Each write can find every block that it needs.
  claim every feed in feeds {
    result.locate(feed.old_block, result.round_of[feed.new_block]) is not none
  }

  // A block is parked only if it's needed in or after the round that overwrites it.
  claim every block: Block {
    if block < result.round_of.size
        and result.round_of[block] > 0
        and result.slot(block) is not none {
      any feed in feeds {
        feed.old_block == block and result.round_of[feed.new_block] >= result.round_of[block]
      }
    }
  }

  last_use = last_uses(feeds, round_of)
  (slot_of, slot_count) = assign_slots(round_of, last_use)
  Parking { round_of, last_use, slot_of, slot_count }
}

// Returns none if the block is never parked.
pub fn Parking.slot(self, block: Block) -> Slot? {
  require block < @round_of.size
  claim if result is some(slot) { slot < @slot_count }

  if @round_of[block] <= @last_use[block] { @slot_of[block] } else { none }
}

// Returns where an old block is while a round writes, or none if it's gone by then.
pub fn Parking.locate(self, block: Block, round: Round) -> Location? {
  require block < @round_of.size
  claim if result is some(location) { @is_at(block, location, round) }

  if round < @round_of[block] {
    :recording
  } else if round <= @last_use[block] {
    :slot(@slot_of[block])
  } else {
    none
  }
}

spec fn are_last_uses(last_use: [Round], feeds: [Feed], round_of: [Round]) -> Bool {
  last_use.size == round_of.size
    and (every feed in feeds { round_of[feed.new_block] <= last_use[feed.old_block] })
    and every block in 0..last_use.size {
      last_use[block] == 0 or any feed in feeds {
        feed.old_block == block and round_of[feed.new_block] == last_use[block]
      }
    }
}

fn last_uses(feeds: [Feed], round_of: [Round]) -> List<Round> {
  require feeds.all(feed => feed.old_block < round_of.size and feed.new_block < round_of.size)
  claim are_last_uses(result, feeds, round_of)

  var last_use = List.filled(round_of.size, u32(0))
  for feed in feeds {
    last_use[feed.old_block] = max(last_use[feed.old_block], round_of[feed.new_block])
  }

  last_use
}

// A slot is added only when every other is busy, so there are as few as the rounds allow.
fn assign_slots(round_of: [Round], last_use: [Round]) -> (List<Slot>, Size) {
  require last_use.size == round_of.size <= blocks.max_count
  claim result.0.size == round_of.size and slots_are_apart(round_of, last_use, result.0, result.1)

  parked = parked_in_order(round_of, last_use)
  var slot_of = List.filled(round_of.size, u32(0)), busy_until = List<Round>(), queue = Heap<Slot>()
  for at, block in parked {
    invariant every a in parked[..at] {
      slot_of[a] < busy_until.size and last_use[a] <= busy_until[slot_of[a]]
    }

    invariant every a in parked[..at] {
      every b in parked[..at] {
        if a != b and slot_of[a] == slot_of[b] {
          last_use[a] < round_of[b] or last_use[b] < round_of[a]
        }
      }
    }

    var slot = u32(busy_until.size)
    if queue.peek() is some(first) and busy_until[first] < round_of[block] {
      slot = first
      queue.pop((a, b) => frees_first(busy_until, a, b))
      busy_until[slot] = last_use[block]
    } else {
      busy_until.push(last_use[block])
    }

    slot_of[block] = slot
    queue.push(slot, (a, b) => frees_first(busy_until, a, b))
  }

  (slot_of, busy_until.size)
}

fn parked_in_order(round_of: [Round], last_use: [Round]) -> List<Block> {
  require last_use.size == round_of.size <= blocks.max_count
  claim every block in result { block < round_of.size and round_of[block] <= last_use[block] }
  claim every block in 0..round_of.size {
    if round_of[block] <= last_use[block] { result.has(u32(block)) }
  }

  var parked = List<Block>()
  for block, round in round_of {
    if round <= last_use[block] { parked.push(u32(block)) }
  }

  parked.sort_by_int(block => round_of[block])
  parked
}

// Ties go to the lower slot, so that neighboring blocks tend to get neighboring slots.
fn frees_first(busy_until: [Round], a: Slot, b: Slot) -> Bool {
  (busy_until[a], a) < (busy_until[b], b)
}
