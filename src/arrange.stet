// Works out what the finished file holds, from the edits. README.md says how edits combine.
import ./audio { FrameSize }
import ./edit_list { Edit }
import ./spans { Span }
import ./timeline { Timeline, TooLong }

// Each case has the lines of two moves.
pub type Conflict = overlap(line: Int, other: Int) | lands_inside(line: Int, other: Int)

data Move { line: Int, span: Span, to: Size }

type Content = moved(Span) | copies(Span, count: Size) | clip(Size)

// Something that's added in the gap before the frame `at`. A repeat clings to the frame before that
// gap, so it comes before whatever else is added there, and goes along if that frame is moved.
data Addition { at: Size, clings: Bool, content: Content }

// Numbers the places where things can be added, in playing order.
fn place(at: Size, clings: Bool) -> Int { 2 * at + Int(not clings) }

type Arrangement {
  cuts: List<Span>,           // In order, and apart from each other.
  additions: List<Addition>,  // In playing order.
  clip_lengths: [Size],
}

// The recording's length and the clips' are in frames.
pub fn arrange(
  edits: [Edit],
  length: Size,
  clip_lengths: [Size],
  frame_size: FrameSize,
) -> Timeline {
  claim if succeeds {
    result.frame_size == frame_size and result.size % frame_size == 0
  }

  var cuts = List<Span>(), moves = List<Move>(), additions = List<Addition>()
  for Edit { line, action } in edits {
    match action {
      :cut(span) => cuts.push(span)
      :move(span, to) => if span.start < span.end {
        moves.push(Move { line, span, to })
        additions.push(Addition { at: to, clings: false, content: :moved(span) })
      }
      :duplicate(span, to) =>
        additions.push(Addition { at: to, clings: false, content: :copies(span, 1) })
      :repeat(span, times) =>
        additions.push(Addition { at: span.end, clings: true, content: :copies(span, times - 1) })
      :insert(clip, at) => additions.push(Addition { at, clings: false, content: :clip(clip) })
    }
  }

  moves.sort_by_int(move => move.span.start)
  check_moves(moves)
  additions.sort_by_int(addition => place(addition.at, addition.clings))
  arrangement = Arrangement { cuts: spans.joined(cuts), additions, clip_lengths }

  // Play what lies between the moved spans. The gaps at a moved span's two edges stay behind.
  var result = Timeline(frame_size), start: Size = 0
  for move in moves {
    arrangement.play(Span { start, end: move.span.start }, has_edges: true, edit result)
    start = move.span.end
  }

  arrangement.play(Span { start, end: length }, has_edges: true, edit result)
  result
}

// The moves have to be in order of their starts.
fn check_moves(moves: [Move]) {
  for i in 1..moves.size {
    if moves[i].span.start < moves[i - 1].span.end {
      fail Conflict.overlap(moves[i].line, moves[i - 1].line)
    }
  }

  for move in moves {
    first_reaching = moves.partition_point(other => other.span.end <= move.to)
    if moves.get(first_reaching) is some(other) and other.span.start < move.to {
      fail Conflict.lands_inside(move.line, other.line)
    }
  }
}

// Adds a span, and all that's added inside it. No move lands inside a moved span, so this recurses
// just once.
fn Arrangement.play(self, span: Span, has_edges: Bool, edit into: Timeline) {
  claim into.frame_size == old into.frame_size
  claim into.tail_size() == old into.tail_size()

  first = if has_edges {
    place(span.start, clings: false)
  } else {
    place(span.start + 1, clings: true)
  }

  last = place(span.end, clings: not has_edges)
  from = @additions.partition_point(addition => place(addition.at, addition.clings) < first)
  to = @additions.partition_point(addition => place(addition.at, addition.clings) <= last)

  var start = span.start
  for addition in @additions[from..to] {
    @add_copies(Span { start, end: addition.at }, 1, edit into)
    start = addition.at
    match addition.content {
      :moved(moved) => @play(moved, has_edges: false, edit into)
      :copies(copied, count) => @add_copies(copied, count, edit into)
      :clip(clip) => into.add(:clip(clip), 0, @clip_lengths[clip])
    }
  }

  @add_copies(Span { start, end: span.end }, 1, edit into)
}

fn Arrangement.add_copies(self, span: Span, count: Size, edit into: Timeline) {
  parts = @uncut_parts(span)
  if parts.is_empty() { return }

  // A wild count fails at once, and not after its pieces have filled the memory.
  size = parts.sum(part => part.end - part.start) * into.frame_size
  if count > timeline.max_size / size { fail TooLong {} }
  into.reserve(count * parts.size)

  for _ in 0..count {
    for part in parts { into.add(:recording, part.start, part.end - part.start) }
  }
}

fn Arrangement.uncut_parts(self, span: Span) -> List<Span> {
  var parts = List<Span>(), start = span.start
  for cut in @cuts[@cuts.partition_point(cut => cut.end <= span.start)..] {
    if cut.start >= span.end { break }
    if start < cut.start { parts.push(Span { start, end: cut.start }) }
    start = cut.end
  }

  if start < span.end { parts.push(Span { start, end: span.end }) }
  parts
}
