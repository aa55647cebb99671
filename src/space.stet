// What the disk says about space.
import file_details
import io
import system { Disk }
import ./job { Refusal }
import ./sizing { page_size }

// Returns how much of a sparse file has no space on the disk yet.
pub fn hole_size(file: io.File) -> Size {
  details = file_details.metadata_of(file)
  max(details.size - details.blocks * 512, 0).round_up(page_size)
}

// This spares other programs a disk that's filled for nothing. A run still reserves its space
// before it overwrites anything, since the disk may not say, or may fill up meanwhile.
pub fn check_room(file: io.File, needed: Int) {
  if Disk.free_space(file.handle) is :ok(free) and free < needed {
    fail Refusal { message: "this needs {needed} bytes of extra disk space, and {free} are free" }
  }
}
