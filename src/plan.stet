// Turns a timeline into the copies that each round makes. Dry runs and real ones both follow this.
import ./blocks { Block, BlockSize, Feed, Graph }
import ./parking { Parking }
import ./rounds { Pace, Round }
import ./spans { Span }
import ./timeline { Piece, Source, Timeline }

// The parking area is a row of slots, each the size of a block. A fade's bytes aren't kept
// anywhere, and are blended as they're written.
pub type Place = recording | parking | clip(Size) | fade(Size)

// A transfer from a fade is blended all at once, so it's never longer than this.
const max_blend_size = 256 << 10

// Bytes to copy from one offset to another.
pub data Transfer { source: Place, from: Size, to: Size, size: Size }

// Returns the transfer of `size` of its bytes, after the first `skipped`.
pub fn Transfer.part(self, skipped: Size, size: Size) -> Transfer {
  Transfer { source: @source, from: @from + skipped, to: @to + skipped, size }
}

pub data Totals {
  blocks_parked: Int = 0,
  bytes_parked: Int = 0,
  bytes_written: Int = 0,
  bytes_fetched: Int = 0,   // To make those that are written.
  bytes_unparked: Int = 0,  // Those of the fetched bytes that come from the parking area.
  parking_rounds: Int = 0,
  slots_read: Int = 0,  // Each counts once for every round that reads it.
}

pub type Plan {
  pub readonly finished: Timeline,
  pub readonly old_size: Size,
  pub readonly block_size: BlockSize,
  pub readonly parking: Parking,
  order: List<Block>,      // The blocks that are written, by round and then by number.
  round_ends: List<Size>,  // Where each round ends in that list. Round 0 has no blocks.
  pub readonly totals: Totals = Totals {},
}
  claim @parking.round_of.size
    == max(@old_size, @finished.size).ceil_div(@block_size)
    <= blocks.max_count
  claim every piece in @finished.pieces {
    piece.source is not :recording or piece.from + piece.size <= @old_size
  }
  claim every fade in @finished.fades { fade.fits(@old_size) }
  claim are_rounds(@order, @round_ends, @parking.round_of)

  // A block is written exactly if one of its bytes isn't in place already.
  claim every block, round in @parking.round_of {
    (round != rounds.unwritten) == blocks.changes(@finished, @block_size, block)
  }

  // No block is lost while a later write still needs it.
  claim every piece in @finished.pieces {
    every at in piece.at..piece.at + piece.size {
      if piece.source is :recording {
        can_feed(@parking, piece.origin(at) / @block_size, at / @block_size)
      }
    }
  }

  // Nor is one lost while a fade still needs it.
  claim every piece in @finished.pieces {
    every new_block in 0..@parking.round_of.size {
      every old_block: Size {
        if blocks.fade_needs(@finished, piece, @block_size, old_block, new_block) {
          can_feed(@parking, old_block, new_block)
        }
      }
    }
  }

  // A block is parked only if it's needed in or after the round that overwrites it.
  claim every block: Block {
    if block < @parking.round_of.size and @parking.slot(block) is not none {
      any feed: Feed {
        feed.old_block == block
          and blocks.is_real(feed, @finished, @block_size)
          and feed.new_block < @parking.round_of.size
          and @parking.round_of[block] <= @parking.round_of[feed.new_block] < rounds.unwritten
      }
    }
  }

// If the new block is written, the old one is still somewhere in that round.
spec fn can_feed(rescues: Parking, old_block: Int, new_block: Int) -> Bool {
  count = min(rescues.round_of.size, blocks.max_count)
  if not (0 <= old_block < count and 0 <= new_block < count) { return false }
  round = rescues.round_of[new_block]
  round == rounds.unwritten or rescues.locate(u32(old_block), round) is not none
}

// Whether `order` lists the blocks that are written, and `ends` divides it into their rounds.
spec fn are_rounds(order: [Block], ends: [Size], round_of: [Round]) -> Bool {
  1 <= ends.size <= rounds.unwritten
    and (every end in ends { end <= order.size })
    and (every block in order { block < round_of.size and 1 <= round_of[block] < ends.size })
    and (every block, round in round_of {
      round == rounds.unwritten or any listed in order { listed == block }
    })
    and every position, block in order {
      every round, end in ends { (position < end) == (round_of[block] <= round) }
    }
}

pub data TooManyBlocks {}

pub fn Plan.new(
  take finished: Timeline,
  old_size: Size,
  block_size: BlockSize,
  pace: Pace,
) -> Plan {
  require finished.pieces.all(
    piece => piece.source is not :recording or piece.from + piece.size <= old_size
  )
  require finished.fades.all(fade => fade.fits(old_size))
  claim fails == (max(old_size, old finished.size).ceil_div(block_size) > blocks.max_count)
  claim if succeeds {
    result.finished == old finished
      and result.old_size == old_size
      and result.block_size == block_size
  }

  if max(old_size, finished.size).ceil_div(block_size) > blocks.max_count { fail TooManyBlocks {} }

  graph = Graph(finished, old_size, block_size)
  var round_of = rounds.choose(graph, pace)

  // With no fades, the plan has to stay the one that earlier releases' spill files were made for.
  if not finished.fades.is_empty() { round_of = rounds.split(graph, round_of, pace) }
  rescues = Parking(graph.feeds, round_of)

  // Every byte that's copied has a feed. Without this step, the proof needs a long search.
  prove every piece in finished.pieces {
    every at in piece.at..piece.at + piece.size {
      if piece.source is :recording and graph.is_changed[at / block_size] {
        blocks.has_feed(graph.feeds, piece.origin(at) / block_size, at / block_size)
      }
    }
  }

  (order, round_ends) = sort_into_rounds(rescues.round_of)
  var plan = Plan { finished, old_size, block_size, parking: rescues, order, round_ends }

  // This goes through every transfer, so a plan that lost a block would panic here, before any file
  // is touched.
  plan.totals = plan.add_up()
  plan
}

fn sort_into_rounds(round_of: [Round]) -> (List<Block>, List<Size>) {
  proved require round_of.size <= blocks.max_count and every round in round_of { round >= 1 }
  claim are_rounds(result.0, result.1, round_of)

  order = written_in_order(round_of)
  var round_ends: List<Size> = [0]
  for position, block in order {
    invariant round_ends.size == if position == 0 { 1 } else { round_of[order[position - 1]] + 1 }
    invariant every end in round_ends { end <= position }

    round_ends.grow_to(Int(round_of[block]) + 1, position)
    round_ends[round_of[block]] = position + 1
  }

  (order, round_ends)
}

fn written_in_order(round_of: [Round]) -> List<Block> {
  require round_of.size <= blocks.max_count
  claim every block in result {
    block < round_of.size and round_of[block] != rounds.unwritten
  }

  claim every block, round in round_of { round == rounds.unwritten or result.has(u32(block)) }
  claim every j in 0..result.size {
    every i in 0..j { round_of[result[i]] <= round_of[result[j]] }
  }

  var order = List<Block>()
  for block, round in round_of {
    if round != rounds.unwritten { order.push(u32(block)) }
  }

  order.sort_by_int(block => round_of[block])
  order
}

fn Plan.add_up(self) -> Totals {
  var totals = Totals {}
  for round in 1..=@round_count() {
    totals.blocks_parked += @blocks_in(round).count(block => @parking.slot(block) is not none)
    (parks, writes) = (@parks(round), @writes(round))
    totals.bytes_parked += parks.sum(transfer => transfer.size)
    if not parks.is_empty() { totals.parking_rounds += 1 }
    totals.bytes_written += writes.sum(transfer => transfer.size)
    reads = @reads(writes, round)
    totals.slots_read += @slots_read_by(reads).sum(span => span.end - span.start)
    for transfer in reads {
      totals.bytes_fetched += transfer.size
      if transfer.source is :parking { totals.bytes_unparked += transfer.size }
    }
  }

  totals
}

pub fn Plan.round_count(self) -> Round { u32(@round_ends.size - 1) }
pub fn Plan.blocks_written(self) -> Size { @order.size }
pub fn Plan.parking_size(self) -> Size { @parking.slot_count * @block_size }

// Returns none if the transfer isn't from the parking area.
pub fn Plan.slots_of(self, transfer: Transfer) -> Span? {
  if transfer.source is not :parking { return none }
  end = transfer.from + transfer.size
  Span { start: transfer.from / @block_size, end: end.ceil_div(@block_size) }
}

pub fn Plan.slots_read_by(self, transfers: [Transfer]) -> List<Span> {
  var slots = List<Span>()
  for transfer in transfers {
    if @slots_of(transfer) is some(span) { spans.add(edit slots, span) }
  }

  spans.joined(slots)
}

pub fn Plan.blocks_in(self, round: Round) -> [Block] {
  require 1 <= round <= @round_count()
  claim every block in result {
    block < @parking.round_of.size and @parking.round_of[block] == round
  }

  claim every block, written_in in @parking.round_of {
    if written_in == round {
      any listed in result { listed == block }
    }
  }

  @order[@round_ends[round - 1]..@round_ends[round]]
}

// Returns what a round copies into the parking area, before it writes.
pub fn Plan.parks(self, round: Round) -> List<Transfer> {
  claim all_end_by(result, @parking.slot_count * @block_size)

  // Each block that's parked in this round is copied whole, from its own place to its own slot.
  claim every block: Block {
    if @parking.round_of.get(block) == round { @is_copied(block, result) }
  }

  // Nothing else is copied.
  claim every transfer in result { @is_parking(transfer, round) }

  var transfers = List<Transfer>()
  written = @blocks_in(round)
  for index, block in written {
    invariant every done in written[..index] { @is_copied(done, transfers) }
    invariant every transfer in transfers { @is_parking(transfer, round) }

    slot = @parking.slot(block) else continue
    from = Int(block) * @block_size
    size = min(@block_size, @old_size - from)
    add(edit transfers, Transfer { source: :recording, from, to: Int(slot) * @block_size, size })
  }

  transfers
}

// Returns what a round copies into the recording.
pub fn Plan.writes(self, round: Round) -> List<Transfer> {
  claim all_end_by(result, @finished.size)
  claim @are_right(result, round)

  // It writes every byte of this round's blocks, and nothing else.
  claim every at in 0..@finished.size { covers(result, at) == @is_written_in(at, round) }

  var transfers = List<Transfer>()
  written = @blocks_in(round)
  for index, block in written {
    invariant every at in 0..@finished.size {
      covers(transfers, at) == any done in written[..index] { done == at / @block_size }
    }

    @add_block(edit transfers, block, round)
  }

  transfers
}

// Returns what a later round will copy into the recording, from where it is while this one writes.
pub fn Plan.preview(self, later: Round, round: Round) -> List<Transfer> {
  claim @are_right(result, round)

  var transfers = List<Transfer>()
  for block in @blocks_in(later) { @add_block(edit transfers, block, round) }
  transfers
}

// Returns what a round reads to make these writes: the same, with each fade's inputs in its place.
pub fn Plan.reads(self, take writes: List<Transfer>, round: Round) -> List<Transfer> {
  var inputs = List<Transfer>()
  for write in writes {
    if write.source is :fade(fade) { inputs.append(@fade_reads(fade, write, round)) }
  }

  writes.retain(write => write.source is not :fade(_))
  writes.append(inputs)
  writes
}

// Returns the transfers that gather the inputs for a write from this fade.
pub fn Plan.fade_reads(self, fade: Size, write: Transfer, round: Round) -> List<Transfer> {
  // They bring all of both inputs, as they were before any edit.
  claim @gathers(
    result,
    @finished.fades[fade].inputs(write.from, write.from + write.size)[0],
    round,
  )
  claim @gathers(
    result,
    @finished.fades[fade].inputs(write.from, write.from + write.size)[1],
    round,
  )

  [outgoing, incoming] = @finished.fades[fade].inputs(write.from, write.from + write.size)
  @input_reads(outgoing, round) + @input_reads(incoming, round)
}

fn Plan.input_reads(self, input: Piece, round: Round) -> List<Transfer> {
  claim @gathers(result, input, round)
  claim every transfer in result {
    input.at <= transfer.to and transfer.to + transfer.size <= input.at + input.size
  }

  var transfers = List<Transfer>(), done = 0
  while done < input.size {
    next = @fetch(input.part(input.at + done, input.end()), round)
    add(edit transfers, next)
    done += next.size
  }

  transfers
}

fn Plan.add_block(self, edit transfers: List<Transfer>, block: Block, round: Round) {
  proved require all_end_by(transfers, @finished.size) and @are_right(transfers, round)
  claim all_end_by(transfers, @finished.size) and @are_right(transfers, round)
  claim every at in 0..@finished.size {
    covers(transfers, at) == (covers(old transfers, at) or at / @block_size == block)
  }

  start = Int(block) * @block_size
  end = start + @block_size
  pieces = @finished.pieces_in(start, end)
  for index, piece in pieces {
    invariant all_end_by(transfers, @finished.size) and @are_right(transfers, round)
    invariant every at in 0..@finished.size {
      covers(transfers, at)
        == (covers(old transfers, at)
          or (start <= at < end and any done in pieces[..index] { done.has(at) }))
    }

    @add_piece(edit transfers, piece.part(start, end), round)
  }
}

fn Plan.add_piece(self, edit transfers: List<Transfer>, piece: Piece, round: Round) {
  proved require piece.at + piece.size <= @finished.size and @finished.has_part(piece)
  proved require all_end_by(transfers, @finished.size) and @are_right(transfers, round)
  claim all_end_by(transfers, @finished.size) and @are_right(transfers, round)
  claim every at in 0..@finished.size {
    covers(transfers, at) == (covers(old transfers, at) or piece.has(at))
  }

  var done = 0
  while done < piece.size {
    invariant every at in 0..@finished.size {
      covers(transfers, at) == (covers(old transfers, at) or piece.at <= at < piece.at + done)
    }

    transfer = @fetch(piece.part(piece.at + done, piece.end()), round)
    add(edit transfers, transfer)
    done += transfer.size
  }
}

// Returns the transfer for as much of the start of a piece as is kept in one place.
fn Plan.fetch(self, piece: Piece, round: Round) -> Transfer {
  claim result.to == piece.at and result.size <= piece.size
  claim every i in 0..result.size {
    @holds(result.source, result.from + i, piece.source, piece.from + i, round)
  }

  if piece.source is :clip(clip) {
    return Transfer { source: :clip(clip), from: piece.from, to: piece.at, size: piece.size }
  }

  if piece.source is :fade(fade) {
    return Transfer {
      source: :fade(fade),
      from: piece.from,
      to: piece.at,
      size: min(piece.size, max_blend_size),
    }
  }

  offset = piece.from % @block_size
  size = min(piece.size, @block_size - offset)
  match @parking.locate(u32(piece.from / @block_size), round) else panic("the plan lost a block") {
    :recording => Transfer { source: :recording, from: piece.from, to: piece.at, size }
    :slot(slot) => Transfer {
      source: :parking,
      from: Int(slot) * @block_size + offset,
      to: piece.at,
      size,
    }
  }
}

// Joins a transfer to the last one if it carries on from it, so that reads are few and long.
fn add(edit transfers: List<Transfer>, next: Transfer) {
  if transfers.last() is some(last)
      and last.source == next.source
      and last.from + last.size == next.from
      and last.to + last.size == next.to
      and (next.source is not :fade(_) or last.size + next.size <= max_blend_size) {
    transfers[transfers.size - 1].size += next.size
  } else {
    transfers.push(next)
  }
}

pub spec fn covers(transfers: [Transfer], at: Int) -> Bool {
  any transfer in transfers { transfer.to <= at < transfer.to + transfer.size }
}

// Whether the block that has this offset is written in this round.
pub spec fn Plan.is_written_in(self, at: Int, round: Round) -> Bool {
  @parking.round_of.get(at / @block_size) == round
}

// If the block has a slot, one of the transfers takes all of it there.
spec fn Plan.is_copied(self, block: Block, transfers: [Transfer]) -> Bool {
  if block >= @parking.round_of.size { return false }
  slot = @parking.slot(block) else return true
  start = block * @block_size
  any transfer in transfers {
    transfer.from <= start
      and min(start + @block_size, @old_size) <= transfer.from + transfer.size
      and transfer.to + start - transfer.from == slot * @block_size
  }
}

// Whether the transfer takes only bytes that are parked in this round, each to its own place.
spec fn Plan.is_parking(self, transfer: Transfer, round: Round) -> Bool {
  transfer.source is :recording
    and transfer.from + transfer.size <= @old_size
    and every from in transfer.from..transfer.from + transfer.size {
      @is_written_in(from, round) and @is_parked_at(from, transfer.to + from - transfer.from)
    }
}

// Whether the recording's byte at `offset` is in a block that's parked, with its place at `at`.
pub spec fn Plan.is_parked_at(self, offset: Int, at: Int) -> Bool {
  block = offset / @block_size
  0 <= block < min(@parking.round_of.size, blocks.max_count)
    and @parking.slot(u32(block)) is some(slot)
    and at == slot * @block_size + offset % @block_size
}

spec fn all_end_by(transfers: [Transfer], end: Int) -> Bool {
  every transfer in transfers { transfer.to + transfer.size <= end }
}

spec fn Plan.are_right(self, transfers: [Transfer], round: Round) -> Bool {
  every transfer in transfers { @is_right(transfer, round) }
}

// Whether each byte that the transfer writes is the one that the timeline has there.
spec fn Plan.is_right(self, transfer: Transfer, round: Round) -> Bool {
  every to in transfer.to..transfer.to + transfer.size {
    @supplies(transfer.source, transfer.from + to - transfer.to, to, round)
  }
}

spec fn Plan.supplies(self, place: Place, from: Int, to: Int, round: Round) -> Bool {
  any piece in @finished.pieces {
    piece.at <= to < piece.at + piece.size
      and @holds(place, from, piece.source, piece.from + to - piece.at, round)
  }
}

pub spec fn Plan.gathers(self, transfers: [Transfer], input: Piece, round: Round) -> Bool {
  (every at in input.at..input.at + input.size { covers(transfers, at) })
    and every transfer in transfers { @brings(transfer, input, round) }
}

// Whether each byte that the transfer puts in the input's place is the one that belongs there.
spec fn Plan.brings(self, transfer: Transfer, input: Piece, round: Round) -> Bool {
  every to in transfer.to..transfer.to + transfer.size {
    if input.has(to) {
      @holds(
        transfer.source,
        transfer.from + to - transfer.to,
        input.source,
        input.origin(to),
        round,
      )
    }
  }
}

// Whether, while a round writes, the byte at `at` is the one that the source first had at `offset`.
pub spec fn Plan.holds(
  self,
  place: Place,
  at: Int,
  source: Source,
  offset: Int,
  round: Round,
) -> Bool {
  if source is :clip(clip) { return place == :clip(clip) and at == offset }
  if source is :fade(fade) { return place == :fade(fade) and at == offset }

  block = offset / @block_size
  slot = at / @block_size
  if not (0 <= block < @parking.round_of.size and block <= 0xffff_ffff) { return false }
  match place {
    :recording => at == offset and @parking.is_at(u32(block), :recording, round)
    :parking => 0 <= slot <= 0xffff_ffff
      and at % @block_size == offset % @block_size
      and @parking.is_at(u32(block), :slot(u32(slot)), round)
    :clip(_) | :fade(_) => false
  }
}
