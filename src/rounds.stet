// Chooses the order of the writes, by counting each old block's remaining uses. The blocks are
// written in rounds, and those of one round can be written in any order.
//
// Only the cost depends on this choice. Whatever the order is, parking.stet rescues every block
// that it would overwrite too early.
import ./blocks { Block, Feed, Graph }

// Rounds are numbered from 1.
pub type Round = u32

// The round of a block that's never written.
pub const unwritten: Round = 0xffff_ffff

// If fewer than `narrowest` blocks are ready, a round is filled up to `batch` with blocks that
// aren't. So with a `narrowest` of 1, that happens only in a deadlock.
pub data Pace { narrowest: Size, batch: Size } where 1 <= narrowest <= batch

// Returns the round in which each block is written.
pub fn choose(graph: Graph, pace: Pace) -> List<Round> {
  // Exactly the blocks that change get a round.
  claim result.size == graph.is_changed.size
  claim every block, round in result {
    round >= 1 and (round != unwritten) == graph.is_changed[block]
  }

  count = graph.block_count()

  // A block that feeds itself has to be parked whenever it's written, so that's no reason to wait.
  var uses = List.filled(count, 0)
  for feed in graph.feeds {
    if feed.old_block != feed.new_block { uses[feed.old_block] += 1 }
  }

  var round_of = List.filled(count, unwritten), ready = List<Block>(), next_ready = List<Block>()
  for block in 0..count {
    if graph.is_changed[block] and uses[block] == 0 {
      round_of[block] = 1
      ready.push(u32(block))
    }
  }

  var round: Round = 1, first_waiting = 0
  loop {
    invariant every block, chosen in round_of {
      chosen >= 1 and (chosen == unwritten or graph.is_changed[block])
    }

    // Taking the earliest blocks that wait keeps reads and writes in long runs, and lets later
    // rounds free the neighbors of what's parked. Taking those that are partly used, or those
    // that a parked block feeds, scatters the writes and parks more.
    if ready.size < pace.narrowest {
      while ready.size < pace.batch and first_waiting < count {
        invariant (round == unwritten and not ready.is_empty()) or every block in 0..first_waiting {
          not graph.is_changed[block] or round_of[block] != unwritten
        }

        if graph.is_changed[first_waiting] and round_of[first_waiting] == unwritten {
          round_of[first_waiting] = round
          ready.push(u32(first_waiting))
        }

        first_waiting += 1
      }
    }

    if ready.is_empty() { return round_of }

    round += 1
    for block in ready {
      invariant every early in 0..first_waiting {
        not graph.is_changed[early] or round_of[early] != unwritten
      }

      for Feed { old_block, .. } in graph.feeds_of(block) {
        if old_block == block { continue }
        uses[old_block] -= 1
        if uses[old_block] == 0
            and graph.is_changed[old_block]
            and round_of[old_block] == unwritten {
          round_of[old_block] = round
          next_ready.push(old_block)
        }
      }
    }

    swap(edit ready, edit next_ready)
    next_ready.clear()
  }
}

type RealRound = Round where 1 <= it < unwritten

// Splits each round so that at most a batch of its blocks feed themselves. A long fade of audio
// that stays in place has many such blocks, which are all ready at once, and all have to be parked.
pub fn split(graph: Graph, round_of: [Round], pace: Pace) -> List<Round> {
  claim result.size == round_of.size
  claim every block, round in result {
    round >= 1 and (round == unwritten) == (round_of[block] == unwritten)
  }

  var part_of = List.filled(round_of.size, u32(0)), self_fed = List<Size>()
  for block, round in round_of {
    if round == unwritten { continue }
    self_fed.grow_to(Int(round), 0)
    if graph.feeds_of(u32(block)).any(feed => feed.old_block == block) { self_fed[round - 1] += 1 }
    part_of[block] = last_part(self_fed[round - 1], pace)
  }

  var first_parts: List<Round> = [1]
  for index, count in self_fed {
    first_parts.push(first_parts[index] + last_part(count, pace) + 1)
  }

  var result = List.filled(round_of.size, unwritten)
  for block, round in round_of {
    if round != unwritten {
      result[block] = RealRound(first_parts[round - 1] + part_of[block])
    }
  }

  result
}

// Parts are numbered from 0.
fn last_part(self_fed: Size, pace: Pace) -> u32 { u32(max(self_fed - 1, 0) / pace.batch) }
