// The joins of the finished file. Until it's faded, each piece of a timeline is a whole stretch, so
// a join comes before every piece but the first.
import bytes { Bytes }
import ./audio { Format }
import ./fades { Fade, Side }
import ./pcm { Coding }
import ./timeline { Piece, Timeline }

// The fade that the user asked for. Its length is in frames.
pub data Fading { length: Size, coding: Coding }

pub Fading is Bytes { is_saved = true }

// Returns how many frames are faded on each side of the start of this stretch. The index after the
// last stretch's stands for the end of the file.
fn half_fade(stretches: Timeline, index: Size, length: Size) -> Size {
  if index == 0 or index == stretches.pieces.size { return 0 }
  shorter = min(stretches.pieces[index - 1].size, stretches.pieces[index].size)
  min(length, shorter / stretches.frame_size) / 2
}

// Returns the timeline with a fade in place of the frames around each join. The recording's length
// and the clips' are in frames.
pub fn faded(
  stretches: Timeline,
  fading: Fading,
  old_length: Size,
  clip_lengths: [Size],
) -> Timeline {
  frame_size = stretches.frame_size
  var result = Timeline(frame_size)
  for index, stretch in stretches.pieces {
    head = half_fade(stretches, index, fading.length)
    tail = half_fade(stretches, index + 1, fading.length)
    result.add(
      stretch.source,
      stretch.from / frame_size + head,
      stretch.size / frame_size - head - tail,
    )
    if tail == 0 { continue }

    next = stretches.pieces[index + 1]
    result.add_fade(Fade {
      outgoing: side(
        stretch,
        result.size,
        file_length(stretch, old_length, clip_lengths) * frame_size,
      ),
      incoming: side(next, result.size, file_length(next, old_length, clip_lengths) * frame_size),
      frames: 2 * tail,
      frame_size,
      coding: fading.coding,
    })
  }

  result
}

// Returns what a stretch plays in a fade that starts at this offset in the finished file.
fn side(stretch: Piece, start: Size, file_size: Size) -> Side {
  Side { source: stretch.source, from: stretch.from + start - stretch.at, file_size }
}

fn file_length(stretch: Piece, old_length: Size, clip_lengths: [Size]) -> Size {
  if stretch.source is :clip(clip) { clip_lengths[clip] } else { old_length }
}

// Returns a line for each join.
pub fn listing(stretches: Timeline, fade_length: Size, clip_names: [Text], format: Format) -> Text {
  var lines = ""
  for index in 1..stretches.pieces.size {
    incoming = stretches.pieces[index]
    place = "{format.duration_text(incoming.at)} ({incoming.at / format.frame_size}f)"
    origin = if incoming.source is :clip(clip) {
      "clip {clip_names[clip]}"
    } else {
      format.duration_text(incoming.from)
    }

    lines.add("{place}: fade {2 * half_fade(stretches, index, fade_length)}f, into {origin}\n")
  }

  lines
}
