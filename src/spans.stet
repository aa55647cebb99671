// Ranges of frames, bytes or slots.

// The end isn't included.
pub data Span { start: Size, end: Size } where start <= end

// Joins the span to the last one if it starts in it, or just after it.
pub fn add(edit spans: List<Span>, next: Span) {
  if spans.last() is some(last) and last.start <= next.start <= last.end {
    spans[spans.size - 1] = Span { start: last.start, end: max(last.end, next.end) }
  } else {
    spans.push(next)
  }
}

// Returns the fewest spans that cover the same numbers, in order.
pub fn joined(take spans: List<Span>) -> List<Span> {
  spans.sort_by_int(span => span.start)
  var result = List<Span>()
  for span in spans { add(edit result, span) }
  result
}
