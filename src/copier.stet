// Makes transfers through a buffer. Those that land next to each other are written together.
import ./plan { Transfer }

const buffer_size = 1 << 20

pub type Copier { buffer: List<u8> }

pub fn Copier.new() -> Copier { Copier { buffer: List.filled(buffer_size, u8(0)) } }

// `fetch` gets the bytes for all or part of a transfer, and `write` puts bytes at an offset.
pub fn Copier.carry<E>(
  edit self,
  transfers: [Transfer],
  fetch: fn(Transfer, edit [u8]) fails E,
  write: fn(Size, [u8]) fails E,
) {
  var start = 0, filled = 0
  for transfer in transfers {
    invariant filled == 0 or reaches(transfers, start + filled)

    var done = 0
    while done < transfer.size {
      invariant filled == 0 or reaches(transfers, start + filled)

      // Splitting a transfer from a fade would read some audio twice.
      least_size = if transfer.source is :fade(_) { transfer.size } else { 1 }
      if filled + least_size > buffer_size or transfer.to + done != start + filled {
        if filled > 0 { write(start, @buffer[..filled]) }
        (start, filled) = (transfer.to + done, 0)
      }

      size = min(transfer.size - done, buffer_size - filled)
      fetch(transfer.part(done, size), edit @buffer[filled..filled + size])
      filled += size
      done += size
    }
  }

  if filled > 0 { write(start, @buffer[..filled]) }
}

spec fn reaches(transfers: [Transfer], end: Int) -> Bool {
  any transfer in transfers { end <= transfer.to + transfer.size }
}
