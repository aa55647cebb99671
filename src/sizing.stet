// How large blocks and batches are, unless the user says.
import ./blocks { BlockSize }
import ./rounds { Pace }

// Disks allocate, and lose, a page at a time. Blocks are whole pages, so that a write that's torn
// by a power cut can't damage another block.
pub const page_size = 4096

// Smaller blocks need less parking, but each costs about 45 bytes of memory while planning.
const usual_max_blocks = 1 << 20

const usual_max_batch_size = 4 << 20

pub fn default_block_size(file_size: Size) -> BlockSize {
  file_size.ceil_div(usual_max_blocks).round_up(page_size).clamp(page_size, 1 << 30)
}

pub fn default_batch_size(file_size: Size) -> Size { min(file_size / 256, usual_max_batch_size) }

// With a spill file, every round waits for the disk, so a long series of narrow rounds would cost
// more than parking does. The threshold is at most 64 KiB by default, which is less than the
// shortest pause that's worth cutting, so an ordinary cut still parks just one block.
pub fn pace(batch_size: Size, block_size: BlockSize, in_memory: Bool) -> Pace {
  batch = max(batch_size / block_size, 1)
  Pace { narrowest: if in_memory { 1 } else { batch.ceil_div(64) }, batch }
}

expect default_block_size(0) == 4096 and default_block_size(4 << 30) == 4096
expect default_block_size(100 << 30) == 100 << 10
expect default_batch_size(256 << 20) == 1 << 20 and default_batch_size(100 << 30) == 4 << 20
expect pace(1, 4096, in_memory: false) == Pace { narrowest: 1, batch: 1 }
expect pace(1 << 20, 4096, in_memory: false) == Pace { narrowest: 4, batch: 256 }
expect pace(1 << 20, 4096, in_memory: true) == Pace { narrowest: 1, batch: 256 }
