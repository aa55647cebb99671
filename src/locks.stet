// Keeps runs apart. A run has a file that it edits to itself, and shares one that it only reads.
import io
import ./refusal { Refusal }

// The lock lasts until the file is closed.
pub fn hold(file: io.File, shared: Bool) {
  file.lock(wait: 0s, shared: shared) catch io.Error { reason: :busy, .. } {
    fail Refusal { message: "{file.name} is in use by another run" }
  }
}
