// Takes an edit list from its text to a plan, and words the refusal at each stage.
import io
import ./arrange
import ./audio { Format }
import ./edit_list { EditList }
import ./job { Settings }
import ./joins
import ./plan { Plan }
import ./refusal { Refusal }
import ./sizing
import ./tail
import ./timeline { Timeline }

// Returns how many whole frames the recording has.
pub fn recording_length(recording: io.File, size: Size, settings: Settings) -> Size {
  if not settings.keep_tail { return count_frames(recording, size, settings.format) }
  frame_size = settings.format.frame_size
  if 0 < size < frame_size {
    fail Refusal { message: "{recording.name} is shorter than one whole {frame_size}-byte frame" }
  }

  size / frame_size
}

pub fn count_frames(file: io.File, size: Size, format: Format) -> Size {
  format.frames_in(size) else fail Refusal {
    message: "{file.name} isn't a whole number of {format.frame_size}-byte frames",
  }
}

pub fn read_list(edits: Str, length: Size, format: Format) -> EditList {
  edit_list.parse(edits, edit_list.Recording { rate: format.rate, length }) catch e {
    fail Refusal { message: "line {e.line}: {e.problem.message}" }
  }
}

// The clips' lengths are in frames.
pub fn plan_edits(list: EditList, old_size: Size, lengths: [Size], settings: Settings) -> Plan {
  claim if succeeds { result.old_size == old_size }
  claim if succeeds { result.finished.frame_size == settings.format.frame_size }
  claim if succeeds { result.finished.splits_no_frame(old_size) }

  // If the edits leave the last whole frame anywhere, the plan keeps the tail, whatever is faded.
  claim if succeeds {
    any arrange.arrange returned stretches {
      if tail.is_needed(stretches, old_size) { result.finished.ends_like(old_size) }
    }
  }

  var finished = arrange_edits(list, old_size, lengths, settings.format)
  if settings.fading is some(fading) {
    finished = joins.faded(finished, fading, old_size / finished.frame_size, lengths) catch _ {
      panic("fading keeps the length")
    }
  }

  block_size = settings.block_size else sizing.default_block_size(max(old_size, finished.size))
  batch_size = settings.batch_size else sizing.default_batch_size(old_size)
  pace = sizing.pace(batch_size, block_size, settings.in_memory)
  Plan(finished, old_size, block_size, pace) catch _ {
    fail Refusal { message: "there would be too many blocks, so give a larger --block" }
  }
}

pub fn arrange_edits(list: EditList, old_size: Size, lengths: [Size], format: Format) -> Timeline {
  frame_size = format.frame_size
  {
    var stretches = arrange.arrange(list.edits, old_size / frame_size, lengths, frame_size)
    tail.keep(edit stretches, old_size)
    stretches
  } catch e {
    message = match e {
      arrange.Conflict(:overlap(line, other)) => "line {line}: overlaps the move on line {other}"
      arrange.Conflict(:lands_inside(line, other)) =>
        "line {line}: lands inside what line {other} moves"
      tail.NotLast(_) =>
        "the last whole frame has to end the file or be cut, or its tail would split later frames"
      timeline.TooLong(_) => "the finished file would be too large"
    }

    fail Refusal { message }
  }
}
