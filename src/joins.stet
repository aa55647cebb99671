// The joins of the finished file. Until it's faded, each piece of a timeline is a whole stretch, so
// a join comes before every piece but the first.
import ./audio { Format }
import ./timeline { Timeline }

// Returns a line for each join.
pub fn listing(stretches: Timeline, clip_names: [Text], format: Format) -> Text {
  var lines = ""
  for index in 1..stretches.pieces.size {
    incoming = stretches.pieces[index]
    place = "{format.duration_text(incoming.at)} ({incoming.at / format.frame_size}f)"
    origin = if incoming.source is :clip(clip) {
      "clip {clip_names[clip]}"
    } else {
      format.duration_text(incoming.from)
    }

    lines.add("{place}: fade 0f, into {origin}\n")
  }

  lines
}
