// Decides which old blocks have to be rescued, and in which slot each one waits.
//
// A round first parks its blocks, and then writes. A block is parked in the round that overwrites
// it, if that round or a later one reads it. So no round reads a part of the recording that it
// writes, and one that was interrupted can be run again.
import ./blocks { Block, Feed }
import ./rounds { Round }

pub type Slot = u32
pub type Location = recording | slot(Slot)

pub type Parking {
  // Each of these lists has an item for each block.
  pub readonly round_of: List<Round>,
  last_use: List<Round>,  // 0 for a block that nothing reads.
  slot_of: List<Slot>,    // Only for a block that's parked.
  pub readonly slot_count: Size,
}

// The rounds can be any at all. They decide only how much is parked.
pub fn Parking.new(feeds: [Feed], take round_of: List<Round>) -> Parking {
  require round_of.size <= blocks.max_count
  require feeds.all(feed => feed.old_block < round_of.size and feed.new_block < round_of.size)

  last_use = last_uses(feeds, round_of)
  (slot_of, slot_count) = assign_slots(round_of, last_use)
  Parking { round_of, last_use, slot_of, slot_count }
}

// Returns none if the block is never parked.
pub fn Parking.slot(self, block: Block) -> Slot? {
  require block < @round_of.size

  if @round_of[block] <= @last_use[block] { @slot_of[block] } else { none }
}

// Returns where an old block is while a round writes, or none if it's gone by then.
pub fn Parking.locate(self, block: Block, round: Round) -> Location? {
  require block < @round_of.size

  if round < @round_of[block] {
    :recording
  } else if round <= @last_use[block] {
    :slot(@slot_of[block])
  } else {
    none
  }
}

fn last_uses(feeds: [Feed], round_of: [Round]) -> List<Round> {
  var last_use = List.filled(round_of.size, u32(0))
  for feed in feeds {
    last_use[feed.old_block] = max(last_use[feed.old_block], round_of[feed.new_block])
  }

  last_use
}

// A slot is added only when every other is busy, so there are as few as the rounds allow.
fn assign_slots(round_of: [Round], last_use: [Round]) -> (List<Slot>, Size) {
  var parked = List<Block>()
  for block, round in round_of {
    if round <= last_use[block] { parked.push(u32(block)) }
  }

  parked.sort_by_int(block => round_of[block])

  var slot_of = List.filled(round_of.size, u32(0)), busy_until = List<Round>(), queue = Heap<Slot>()
  for block in parked {
    var slot = u32(busy_until.size)
    if queue.peek() is some(first) and busy_until[first] < round_of[block] {
      slot = first
      queue.pop((a, b) => frees_first(busy_until, a, b))
      busy_until[slot] = last_use[block]
    } else {
      busy_until.push(last_use[block])
    }

    slot_of[block] = slot
    queue.push(slot, (a, b) => frees_first(busy_until, a, b))
  }

  (slot_of, busy_until.size)
}

// Ties go to the lower slot, so that neighboring blocks tend to get neighboring slots.
fn frees_first(busy_until: [Round], a: Slot, b: Slot) -> Bool {
  (busy_until[a], a) < (busy_until[b], b)
}
