// Divides the file into blocks, and works out which old blocks feed each new one. A block's number
// is the same before and after the edit, so writing a new block destroys the old one of that
// number.
import ./fades { Fade }
import ./timeline { Piece, Timeline }

// Blocks needn't hold whole frames, since they only group bytes for reading and writing.
pub type BlockSize = Int where 1 <= it <= 1 << 30
pub type Block = u32

pub const max_count = 1 << 31

// The new block holds some of the old one's bytes, or a fade that draws on them.
pub data Feed { old_block: Block, new_block: Block }

pub type Graph {
  pub readonly is_changed: List<Bool>,  // For each block of the old file or the new one.
  pub readonly feeds: List<Feed>,       // Only of the blocks that change, in their order.
  first_feed: List<Size>,               // Where each block's feeds start, and then their end.
}

pub fn Graph.new(finished: Timeline, old_size: Size, block_size: BlockSize) -> Graph {
  require max(old_size, finished.size).ceil_div(block_size) <= max_count
  claim result.is_changed.size == max(old_size, finished.size).ceil_div(block_size)

  // A block changes exactly if one of its bytes isn't in place already.
  claim every block, is_changed in result.is_changed {
    is_changed == changes(finished, block_size, block)
  }

  // A block that changes is fed by every old block that it has or blends a byte of, and by no
  // other.
  claim every block, is_changed in result.is_changed {
    if is_changed { has_feeds(result.feeds, finished, block_size, block) }
  }

  claim every feed in result.feeds {
    feed.new_block < result.is_changed.size
      and result.is_changed[feed.new_block]
      and is_real(feed, finished, block_size)
  }

  count = max(old_size, finished.size).ceil_div(block_size)
  var is_changed = List.filled(count, false), feeds = List<Feed>(), first_feed: List<Size> = [0]
  for block in 0..count {
    invariant is_changed.size == count
      and first_feed.size == block + 1
      and first_feed[block] == feeds.size
    invariant every done in 0..block {
      if is_changed[done] { has_feeds(feeds, finished, block_size, done) }
    }

    is_changed[block] = add_block(edit feeds, finished, block_size, u32(block))

    // A block that isn't written needs nothing.
    if not is_changed[block] { feeds.truncate(first_feed[block]) }
    first_feed.push(feeds.size)
  }

  Graph { is_changed, feeds, first_feed }
}

// Adds a new block's feeds, and returns whether it changes.
fn add_block(
  edit feeds: List<Feed>,
  finished: Timeline,
  block_size: BlockSize,
  block: Block,
) -> Bool {
  claim result == changes(finished, block_size, block)
  claim has_feeds(feeds, finished, block_size, block)
  claim (old feeds).is_prefix_of(feeds)
  claim every i in old feeds.size..feeds.size {
    feeds[i].new_block == block and is_real(feeds[i], finished, block_size)
  }

  start = Int(block) * block_size
  end = start + block_size
  pieces = finished.pieces_in(start, end)
  for index, piece in pieces {
    invariant every done in pieces[..index] { is_fed(feeds, done, block_size, block) }
    invariant every done in pieces[..index] {
      is_fade_fed(feeds, finished, done, block_size, block)
    }

    part = piece.part(start, end)
    match part.source {
      :recording => add_part(edit feeds, part, block_size, block)
      :fade(fade) => add_fade(edit feeds, finished.fades[fade], part, block_size, block)
      :clip(_) => {}
    }
  }

  pieces.any(piece => not piece.is_in_place())
}

fn add_fade(
  edit feeds: List<Feed>,
  fade: Fade,
  part: Piece,
  block_size: BlockSize,
  new_block: Block,
) {
  claim (old feeds).is_prefix_of(feeds)
  claim every old_block: Size {
    if is_drawn_on(fade, part.from, part.from + part.size, block_size, old_block) {
      has_feed(feeds, old_block, new_block)
    }
  }

  claim every i in old feeds.size..feeds.size {
    feeds[i].new_block == new_block
      and is_drawn_on(fade, part.from, part.from + part.size, block_size, feeds[i].old_block)
  }

  [outgoing, incoming] = fade.inputs(part.from, part.from + part.size)
  if outgoing.source is :recording { add_part(edit feeds, outgoing, block_size, new_block) }
  if incoming.source is :recording { add_part(edit feeds, incoming, block_size, new_block) }
}

fn add_part(edit feeds: List<Feed>, part: Piece, block_size: BlockSize, new_block: Block) {
  claim (old feeds).is_prefix_of(feeds)
  claim every old_block in part.from / block_size..(part.from + part.size).ceil_div(block_size) {
    has_feed(feeds, old_block, new_block)
  }

  claim every i in old feeds.size..feeds.size {
    feeds[i].new_block == new_block
      and part.from / block_size
        <= feeds[i].old_block
        < (part.from + part.size).ceil_div(block_size)
  }

  for old_block in part.from / block_size..(part.from + part.size).ceil_div(block_size) {
    feed = Feed { old_block: u32(old_block), new_block }
    if feeds.last() != feed { feeds.push(feed) }
  }
}

// Whether one of the block's finished bytes isn't in place already.
pub spec fn changes(finished: Timeline, block_size: BlockSize, block: Int) -> Bool {
  any piece in finished.pieces {
    piece.meets(block * block_size, block * block_size + block_size) and not piece.is_in_place()
  }
}

pub spec fn has_feed(feeds: [Feed], old_block: Int, new_block: Int) -> Bool {
  any feed in feeds { feed.old_block == old_block and feed.new_block == new_block }
}

// Whether there's a feed for each byte of the recording that the piece puts in the block.
pub spec fn is_fed(feeds: [Feed], piece: Piece, block_size: BlockSize, block: Int) -> Bool {
  every at in block * block_size..block * block_size + block_size {
    if piece.source is :recording and piece.has(at) {
      has_feed(feeds, piece.origin(at) / block_size, block)
    }
  }
}

spec fn is_drawn_on(fade: Fade, start: Int, end: Int, block_size: BlockSize, block: Int) -> Bool {
  fade.draws_on(start, end, block * block_size, block * block_size + block_size)
}

// Whether the piece is a fade, whose part in the new block draws on the old block.
pub spec fn fade_needs(
  finished: Timeline,
  piece: Piece,
  block_size: BlockSize,
  old_block: Int,
  new_block: Int,
) -> Bool {
  start = new_block * block_size
  from = piece.origin(max(piece.at, start))
  to = piece.origin(min(piece.at + piece.size, start + block_size))
  piece.source is :fade(index)
    and from < to
    and finished.fades.get(index) is some(fade)
    and is_drawn_on(fade, from, to, block_size, old_block)
}

spec fn is_fade_fed(
  feeds: [Feed],
  finished: Timeline,
  piece: Piece,
  block_size: BlockSize,
  block: Int,
) -> Bool {
  every old_block: Size {
    if fade_needs(finished, piece, block_size, old_block, block) {
      has_feed(feeds, old_block, block)
    }
  }
}

pub spec fn has_feeds(
  feeds: [Feed],
  finished: Timeline,
  block_size: BlockSize,
  block: Int,
) -> Bool {
  every piece in finished.pieces {
    is_fed(feeds, piece, block_size, block)
      and is_fade_fed(feeds, finished, piece, block_size, block)
  }
}

// Whether some piece takes bytes from the old block to the new one, as they are or in a fade.
pub spec fn is_real(feed: Feed, finished: Timeline, block_size: BlockSize) -> Bool {
  start = feed.new_block * block_size
  any piece in finished.pieces {
    from = piece.origin(max(piece.at, start))
    to = piece.origin(min(piece.at + piece.size, start + block_size))
    fade_needs(finished, piece, block_size, feed.old_block, feed.new_block)
      or (piece.source is :recording
        and from < to
        and from < feed.old_block * block_size + block_size
        and feed.old_block * block_size < to)
  }
}

pub fn Graph.block_count(self) -> Size { @is_changed.size }

pub fn Graph.feeds_of(self, new_block: Block) -> [Feed] {
  @feeds[@first_feed[new_block]..@first_feed[Int(new_block) + 1]]
}
