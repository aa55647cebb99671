// What the disk says about space, and two ways to take some.
import file_details
import io
import system { Disk }
import ./refusal { Refusal }
import ./sizing { page_size }

// Some file systems want room for all that one call asks for, even the part that has it already.
const allocation_step = 1 << 20

const padding_step = 1 << 20

// Returns how much of a sparse file has no space on the disk yet.
pub fn hole_size(file: io.File) -> Size {
  details = file_details.metadata_of(file)
  max(details.size - details.blocks * 512, 0).round_up(page_size)
}

// This spares other programs a disk that's filled for nothing. A run still reserves its space
// before it overwrites anything, since the disk may not say, or may fill up meanwhile.
pub fn check_room(file: io.File, needed: Int) {
  if Disk.free_space(file.handle) is :ok(free) and free < needed {
    fail Refusal { message: "this needs {needed} bytes of extra disk space, and {free} are free" }
  }
}

// Gives space to any holes in this part of the file, if its file system can. No byte changes.
pub fn allocate(file: io.File, start: Size, end: Size) {
  for at in start..end by allocation_step {
    match Disk.reserve(file.handle, at, min(allocation_step, end - at)) {
      :done => {}
      :failed(:unsupported) => return
      :failed(reason) => fail file.error(reason)
    }
  }
}

// Fills this part of the file with zeros, which are on the disk when this returns.
pub fn pad(file: io.File, start: Size, end: Size) {
  zeros = List.filled(min(padding_step, end - start), u8(0))
  for at in start..end by padding_step { file.write_at(at, zeros[..min(padding_step, end - at)]) }
  file.sync()
}
