// Reads an edit list. It has one edit on each line, and a line that starts with # is a comment.
//
//   cut START END
//   move START END to POSITION
//   copy START END to POSITION
//   repeat START END COUNT times
//   insert CLIP at POSITION
//
// Every position is in the recording as it is before any edit.
import ./audio
import ./spans { Span }

// Spans and positions are in frames.
pub type Action =
  | cut(Span)
  | move(Span, to: Size)
  | duplicate(Span, to: Size)
  | repeat(Span, times: Size)
  | insert(clip: Size, at: Size)  // The clip is an index into the list's clip_names.

pub data Edit { line: Int, action: Action }

// Each clip is named once, however often it's inserted.
pub data EditList { edits: List<Edit>, clip_names: List<Text> }

pub table Problem | message: Str {
  unknown_edit    | "expected cut, move, copy, repeat or insert"
  bad_cut         | "expected `cut START END`"
  bad_move        | "expected `move START END to POSITION`"
  bad_copy        | "expected `copy START END to POSITION`"
  bad_repeat      | "expected `repeat START END COUNT times`, with a count of 1 or more"
  bad_insert      | "expected `insert CLIP at POSITION`"
  bad_position    | "expected a position such as 83.5, 1:23.5, 4000f or end"
  past_the_end    | "a position is past the end of the recording"
  backward        | "the end comes before the start"
}

pub data InvalidEdit { line: Int, problem: Problem }

// The recording that an edit list is read for. Its length is in frames.
pub data Recording { rate: audio.Rate, length: Size }

pub fn parse(text: Str, recording: Recording) -> EditList {
  var edits = List<Edit>(), clips = Map<Text, Size>()
  for index, raw_line in text.trim_prefix("\u{feff}").lines() {
    content = raw_line.trim()
    if content.is_empty() or content.starts_with("#") { continue }
    line = index + 1
    action = parse_action(content, recording, edit clips) catch problem {
      fail InvalidEdit { line, problem }
    }

    edits.push(Edit { line, action })
  }

  EditList { edits, clip_names: clips.keys() }
}

fn parse_action(line: Str, recording: Recording, edit clips: Map<Text, Size>) -> Action {
  match line.words().list() {
    ["cut", start, end] => :cut(recording.span(start, end))
    ["move", start, end, "to", to] => :move(recording.span(start, end), recording.position(to))
    ["copy", start, end, "to", to] => :duplicate(recording.span(start, end), recording.position(to))
    ["repeat", start, end, count, "times"] => {
      times = audio.parse_count(count) else fail Problem.bad_repeat
      if times == 0 { fail Problem.bad_repeat }
      :repeat(recording.span(start, end), times)
    }
    ["insert", _, .., "at", at] => {
      // The name is all that's between the keywords, so it may have spaces.
      name = line.trim_prefix("insert").trim_suffix(at).trim().trim_suffix("at").trim()
      next_clip = clips.size
      :insert(clips.get_or_insert(name, next_clip), recording.position(at))
    }
    ["cut", ..] => fail Problem.bad_cut
    ["move", ..] => fail Problem.bad_move
    ["copy", ..] => fail Problem.bad_copy
    ["repeat", ..] => fail Problem.bad_repeat
    ["insert", ..] => fail Problem.bad_insert
    else => fail Problem.unknown_edit
  }
}

fn Recording.position(self, word: Str) -> Size {
  if word == "end" { return @length }
  position = audio.parse_position(word, @rate) else fail Problem.bad_position
  if position > @length { fail Problem.past_the_end }
  position
}

fn Recording.span(self, start_word: Str, end_word: Str) -> Span {
  start = @position(start_word)
  end = @position(end_word)
  if end < start { fail Problem.backward }
  Span { start, end }
}
