// The joins of the finished file. Until it's faded, each piece of a timeline is a whole stretch, so
// a join comes before every piece but the first. The last may have the recording's tail too.
import bytes { Bytes }
import ./audio { Format }
import ./fades { Fade, Side }
import ./pcm { Coding }
import ./timeline { Piece, Timeline }

// The fade that the user asked for. Its length is in frames.
pub data Fading { length: Size, coding: Coding }

pub Fading is Bytes { is_saved = true }

// Returns how many frames are faded on each side of the start of this stretch. The index after the
// last stretch's stands for the end of the file.
fn half_fade(stretches: Timeline, index: Size, length: Size) -> Size {
  claim result * stretches.frame_size == half_size(stretches, index, length)

  // Fades never overlap.
  claim if index < stretches.pieces.size {
    2 * result * stretches.frame_size <= stretches.pieces[index].size
  }

  claim if index > 0 {
    2 * result * stretches.frame_size <= stretches.pieces[index - 1].size
  }

  if index == 0 or index == stretches.pieces.size { return 0 }
  shorter = min(stretches.pieces[index - 1].size, stretches.pieces[index].size)
  min(length, shorter / stretches.frame_size) / 2
}

// Returns the timeline with a fade in place of the frames around each join. The recording's length
// and the clips' are in frames.
pub fn faded(
  stretches: Timeline,
  fading: Fading,
  old_length: Size,
  clip_lengths: [Size],
) -> Timeline {
  // Fading never changes the length, or any frame outside a fade.
  claim succeeds
  claim if succeeds {
    result.size == stretches.size and result.frame_size == stretches.frame_size
  }

  claim if succeeds {
    every piece in result.pieces { is_kept_or_faded(piece, stretches, fading.length) }
  }

  // Nor does it touch a tail, or the frame before it.
  claim if succeeds {
    every old_size: Size {
      if stretches.ends_like(old_size) { result.ends_like(old_size) }
    }
  }

  frame_size = stretches.frame_size
  var result = Timeline(frame_size)
  for index, stretch in stretches.pieces {
    invariant result.size
      == if index == stretches.pieces.size {
        stretches.size
      } else {
        stretches.pieces[index].at + half_size(stretches, index, fading.length)
      }

    invariant every piece in result.pieces { is_kept_or_faded(piece, stretches, fading.length) }
    invariant if index == stretches.pieces.size and stretches.pieces.last() is some(last) {
      if stretches.ends_like(last.from + last.size) { result.ends_like(last.from + last.size) }
    }

    faded_in = half_fade(stretches, index, fading.length)
    faded_out = half_fade(stretches, index + 1, fading.length)
    result.add(
      stretch.source,
      stretch.from / frame_size + faded_in,
      stretch.size / frame_size - faded_in - faded_out,
    )
    if stretch.size % frame_size != 0 {
      prove (stretch.from + stretch.size) % frame_size == stretch.size % frame_size
      prove index == stretches.pieces.size - 1 and faded_out == 0
      result.add_tail(stretch.from + stretch.size)
    }

    if faded_out == 0 { continue }

    next = stretches.pieces[index + 1]
    result.add_fade(Fade {
      outgoing: side(
        stretch,
        result.size,
        file_length(stretch, old_length, clip_lengths) * frame_size,
      ),
      incoming: side(next, result.size, file_length(next, old_length, clip_lengths) * frame_size),
      frames: 2 * faded_out,
      frame_size,
      coding: fading.coding,
    })
  }

  result
}

// Whether each of the piece's bytes is the one that a stretch has there, unless it's in a join's
// fade.
spec fn is_kept_or_faded(piece: Piece, stretches: Timeline, length: Int) -> Bool {
  every at in piece.at..piece.at + piece.size {
    is_in_fade(stretches, length, at) or any stretch in stretches.pieces {
      stretch.has(at) and stretch.source == piece.source and stretch.origin(at) == piece.origin(at)
    }
  }
}

spec fn is_in_fade(stretches: Timeline, length: Int, at: Int) -> Bool {
  any index in 1..stretches.pieces.size {
    half = half_size(stretches, index, length)
    stretches.pieces[index].at - half <= at < stretches.pieces[index].at + half
  }
}

// The bytes in half of the fade into this stretch.
spec fn half_size(stretches: Timeline, index: Int, length: Int) -> Int {
  if not (0 < index < stretches.pieces.size) { return 0 }
  outgoing = stretches.pieces[index - 1].size / stretches.frame_size
  incoming = stretches.pieces[index].size / stretches.frame_size
  min(length, min(outgoing, incoming)) / 2 * stretches.frame_size
}

// Returns what a stretch plays in a fade that starts at this offset in the finished file.
fn side(stretch: Piece, start: Size, file_size: Size) -> Side {
  Side { source: stretch.source, from: stretch.from + start - stretch.at, file_size }
}

fn file_length(stretch: Piece, old_length: Size, clip_lengths: [Size]) -> Size {
  if stretch.source is :clip(clip) { clip_lengths[clip] } else { old_length }
}

// Returns a line for each join.
pub fn listing(stretches: Timeline, fade_length: Size, clip_names: [Text], format: Format) -> Text {
  var lines = ""
  for index in 1..stretches.pieces.size {
    incoming = stretches.pieces[index]
    place = "{format.duration_text(incoming.at)} ({incoming.at / format.frame_size}f)"
    origin = if incoming.source is :clip(clip) {
      "clip {clip_names[clip]}"
    } else {
      format.duration_text(incoming.from)
    }

    lines.add("{place}: fade {2 * half_fade(stretches, index, fade_length)}f, into {origin}\n")
  }

  lines
}
