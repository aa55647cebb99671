// Divides the file into blocks, and works out which old blocks feed each new one. A block's number
// is the same before and after the edit, so writing a new block destroys the old one of that
// number.
import ./timeline { Timeline }

// Blocks needn't hold whole frames, since they only group bytes for reading and writing.
pub type BlockSize = Int where 1 <= it <= 1 << 30
pub type Block = u32

pub const max_count = 1 << 31

// The new block holds some of the old one's bytes.
pub data Feed { old_block: Block, new_block: Block }

pub type Graph {
  pub readonly is_changed: List<Bool>,  // For each block of the old file or the new one.
  pub readonly feeds: List<Feed>,       // Only of the blocks that change, in their order.
  first_feed: List<Size>,               // Where each block's feeds start, and then their end.
}

pub fn Graph.new(finished: Timeline, old_size: Size, block_size: BlockSize) -> Graph {
  require max(old_size, finished.size).ceil_div(block_size) <= max_count

  count = max(old_size, finished.size).ceil_div(block_size)
  var is_changed = List.filled(count, false), feeds = List<Feed>(), first_feed: List<Size> = [0]
  for block in 0..count {
    start = min(block * block_size, finished.size)
    finished.each_piece(start, min(start + block_size, finished.size), piece => {
      if not piece.is_in_place() { is_changed[block] = true }
      if piece.source is :recording {
        for old_block in piece.from / block_size..(piece.from + piece.size).ceil_div(block_size) {
          feed = Feed { old_block: u32(old_block), new_block: u32(block) }
          if feeds.last() != feed { feeds.push(feed) }
        }
      }
    })

    // A block that isn't written needs nothing.
    if not is_changed[block] { feeds.truncate(first_feed[block]) }
    first_feed.push(feeds.size)
  }

  Graph { is_changed, feeds, first_feed }
}

pub fn Graph.block_count(self) -> Size { @is_changed.size }

pub fn Graph.feeds_of(self, new_block: Block) -> [Feed] {
  @feeds[@first_feed[new_block]..@first_feed[Int(new_block) + 1]]
}
