// What becomes of the recording's tail, which is the bytes after its last whole frame.
import ./timeline { Piece, Timeline }

// Other audio would follow the tail, and each of its frames would be split across two.
pub data NotLast {}

// Puts the tail straight after the last whole frame, unless that's cut. This comes before fading,
// which could hide that frame in a fade.
pub fn keep(edit stretches: Timeline, old_size: Size) {
  start = old_size - old_size % stretches.frame_size
  if start == old_size { return }

  index = stretches.pieces.find_last_where(piece => stops_at(piece, start)) else return
  if index != stretches.pieces.size - 1 { fail NotLast {} }
  stretches.add_tail(old_size)
}

fn stops_at(piece: Piece, end: Size) -> Bool {
  piece.source is :recording and piece.from + piece.size == end
}
