// What becomes of the recording's tail, which is the bytes after its last whole frame.
import ./timeline { Piece, Timeline }

// Other audio would follow the tail, and each of its frames would be split across two.
pub data NotLast {}

// Whether the recording has a tail, and these stretches play its last whole frame.
pub spec fn is_needed(stretches: Timeline, old_size: Int) -> Bool {
  tail_size = old_size % stretches.frame_size
  tail_size > 0 and any piece in stretches.pieces {
    piece.source is :recording and piece.from + piece.size == old_size - tail_size
  }
}

// Puts the tail straight after the last whole frame, unless that's cut. This comes before fading,
// which could hide that frame in a fade.
pub fn keep(edit stretches: Timeline, old_size: Size) {
  proved require stretches.size % stretches.frame_size == 0
  spec tail_size = old_size % (old stretches).frame_size
  spec is_kept = is_needed(old stretches, old_size)

  // The tail is never lost unless that frame is, and nothing else is added.
  claim stretches.frame_size == old stretches.frame_size
  claim if is_kept and succeeds {
    stretches.ends_like(old_size) and stretches.size == old stretches.size + tail_size
  }

  claim if not is_kept { succeeds and identical(stretches, old stretches) }
  claim (fails NotLast(_)) == (is_kept and not (old stretches).ends_like(old_size - tail_size))

  start = old_size - old_size % stretches.frame_size
  if start == old_size { return }

  index = stretches.pieces.find_last_where(piece => stops_at(piece, start)) else return
  if index != stretches.pieces.size - 1 { fail NotLast {} }
  stretches.add_tail(old_size)
}

fn stops_at(piece: Piece, end: Size) -> Bool {
  piece.source is :recording and piece.from + piece.size == end
}
