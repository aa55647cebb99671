// Creates and removes a file that's one run's alone, though its name may pass to another run's file
// at any time.
//
// A run may be held up between its look at a name and its removal of it. Meanwhile it locks a byte
// of the folder, and no other run gives that name to a new file. Unlike an flock, that can't clash
// with a lock that a user's script has on the folder. A folder that can't be locked does without.
import crc
import io
import system { Disk }
import tasks
import unix { FileControl, FileInfo }

// The file appears with all its contents, and only this user can read it. It's open and locked
// before it has the name, since opening it afterward could find another.
pub fn create(path: Path, contents: [u8]) -> io.File {
  claim if succeeds { result.name == path.display() }

  (folder, name) = open_parent(path)

  // Once the name has been seen to be free, no new removal of it can begin.
  if io.exists(path) { fail io.error(path, :exists) }
  while Disk.is_locked(folder, lock_offset(name), 1) is :locked {
    if tasks.sleep(10ms) is not :woke { fail io.error(path, :canceled) }
  }

  file = match Disk.draft(folder, name, :nothing, 0o600) {
    :ok(handle) => io.File.of(handle, path.display())
    :failed(reason) => fail io.error(path, reason)
  }

  publish(file, contents) catch cause {
    _ = Disk.unlink(file.handle)  // If this fails, the name's next draft removes it.
    fail cause
  }

  io.sync_parent(path)
  file
}

fn publish(draft: io.File, contents: [u8]) {
  draft.lock(wait: 0s)
  draft.write_at(0, contents)
  draft.sync()
  match Disk.publish(draft.handle, even_if_canceled: false, stays_open: true) {
    :done => {}
    :failed(reason) => fail draft.error(reason)
    else => fail draft.error(:other)
  }
}

// Does nothing if the path no longer leads to this file.
pub fn remove(file: io.File, path: Path) {
  {
    (folder, name) = open_parent(path)
    _ = Disk.lock(folder, lock_offset(name), 1, :shared)
    if not leads_to(path, file) { return }
    if FileControl.remove_in(folder, name) is :failed(reason) { fail file.error(reason) }
    io.sync_parent(path)
  } catch cause {
    // It's enough that the file is gone, even if a power cut could bring it back.
    if (leads_to(path, file) catch _ { true }) { fail cause }
  }
}

pub fn leads_to(path: Path, file: io.File) -> Bool {
  io.stat(path) is some(named) and named.is_same_file(file.stat())
}

// Returns the folder that has the path's last name, and that name.
fn open_parent(path: Path) -> (system.OpenFile, List<u8>) {
  name = path.name() else panic("a file's path ends in a name")
  folder = io.Folder.open_to_edit(path.parent() else ".") catch io.Error { reason: :denied, .. } {
    // This needs no right to read the folder, but its handle can't be locked.
    match FileInfo.open_parent(path, :manage) {
      :ok(handle) => return (handle, name.bytes)
      :failed(reason) => fail io.error(path, reason)
    }
  }

  (folder.into_handle(), name.bytes)
}

fn lock_offset(name: [u8]) -> Int { crc.crc32(0, name) }
