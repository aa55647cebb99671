// The finished file, described as a series of pieces of the old recording, of clips and of fades.
import ./audio { FrameSize }
import ./fades { Fade }

pub const max_size = 1 << 56

pub type Source = recording | clip(Size) | fade(Size)

// The bytes at offset `from` in the source, which belong at offset `at` in the finished file.
pub data Piece { source: Source, from: Size, at: Size, size: Size }

// Whether any of its bytes belongs from start up to end.
pub spec fn Piece.meets(self, start: Int, end: Int) -> Bool {
  max(@at, start) < min(@at + @size, end)
}

pub spec fn Piece.has(self, at: Int) -> Bool { @at <= at < @at + @size }

// The offset in the source of the byte that belongs at `at`.
pub spec fn Piece.origin(self, at: Int) -> Int { @from + at - @at }

pub fn Piece.end(self) -> Int { @at + @size }

// Whether these bytes are already where they belong.
pub fn Piece.is_in_place(self) -> Bool { @source is :recording and @from == @at }

// Returns the part of the piece that belongs from start up to end.
pub fn Piece.part(self, start: Int, end: Int) -> Piece {
  require max(@at, start) <= min(@end(), end)

  at = max(@at, start)
  Piece { source: @source, from: @from + (at - @at), at, size: min(@end(), end) - at }
}

pub type Timeline {
  pub readonly frame_size: FrameSize,
  pub readonly pieces: List<Piece> = [],
  pub readonly size: Size = 0,
  pub readonly fades: List<Fade> = [],
}
  // Every piece is taken from between two frames, and lands between two frames.
  claim every piece in @pieces {
    piece.from % @frame_size == 0 and piece.at % @frame_size == 0
  }

  // It's whole frames too, unless it's from the recording and ends the file.
  claim every piece in @pieces {
    piece.size % @frame_size == 0 or (piece.source is :recording and piece.at + piece.size == @size)
  }

  // The pieces fill the file from end to end, with no gap and no overlap.
  claim fills(@pieces, 0, @size)
  claim every at in 0..@size {
    any piece in @pieces { piece.has(at) }
  }
  claim every j in 0..@pieces.size {
    @pieces[j].size > 0
      and @pieces[j].at + @pieces[j].size <= @size
      and every i in 0..j { @pieces[i].at + @pieces[i].size <= @pieces[j].at }
  }

pub spec fn fills(pieces: [Piece], start: Int, end: Int) -> Bool {
  if pieces.is_empty() { return start == end }
  pieces[0].at == start
    and (every i in 1..pieces.size { pieces[i].at == pieces[i - 1].at + pieces[i - 1].size })
    and pieces[pieces.size - 1].at + pieces[pieces.size - 1].size == end
}

// Whether this is all or some of one of the timeline's pieces.
pub spec fn Timeline.has_part(self, part: Piece) -> Bool {
  any piece in @pieces {
    piece.source == part.source
      and piece.at <= part.at
      and part.at + part.size <= piece.at + piece.size
      and part.from - piece.from == part.at - piece.at
  }
}

// Whether the file ends as a recording of this size does, with its last whole frame and any tail.
pub spec fn Timeline.ends_like(self, old_size: Int) -> Bool {
  @pieces.last() is some(piece)
    and piece.source is :recording
    and piece.from + piece.size == old_size
    and piece.size >= @frame_size
}

// Whether the file is whole frames, but for the recording's own tail after its last whole frame.
pub spec fn Timeline.splits_no_frame(self, old_size: Int) -> Bool {
  @size % @frame_size == 0 or @ends_like(old_size)
}

// The finished file would be larger than max_size.
pub data TooLong {}

pub fn Timeline.new(frame_size: FrameSize) -> Timeline { Timeline { frame_size } }

// Returns how many bytes come after the last whole frame.
pub fn Timeline.tail_size(self) -> Size { @size % @frame_size }

pub fn Timeline.add(edit self, source: Source, first_frame: Size, frames: Size) {
  @add_bytes(source, first_frame * @frame_size, frames * @frame_size)
}

// Ends the file with the tail of a recording of this size, if it has one.
pub fn Timeline.add_tail(edit self, old_size: Size) {
  size = old_size % @frame_size
  @add_bytes(:recording, old_size - size, size)
}

// Adds bytes to the end. If they carry on from the last piece, they become part of it.
fn Timeline.add_bytes(edit self, source: Source, from: Size, size: Size) {
  require @tail_size() == 0
  proved require from % @frame_size == 0 and (size % @frame_size == 0 or source is :recording)

  if size == 0 { return }
  if size > max_size - @size { fail TooLong {} }

  if @pieces.last() is some(last) and last.source == source and last.from + last.size == from {
    @pieces[@pieces.size - 1].size += size
  } else {
    @pieces.push(Piece { source, from, at: @size, size })
  }

  @size += size
}

pub fn Timeline.add_fade(edit self, fade: Fade) {
  @fades.push(fade)
  @add(:fade(@fades.size - 1), 0, fade.frames)
}

pub fn Timeline.reserve(edit self, more_pieces: Size) { @pieces.reserve(more_pieces) }

// Returns the pieces that have any of the bytes from start up to end, in order.
pub fn Timeline.pieces_in(self, start: Size, end: Size) -> [Piece] {
  claim every piece in result { @pieces.has(piece) and piece.meets(start, end) }
  claim every piece in @pieces {
    if piece.meets(start, end) { result.has(piece) }
  }

  if start >= end { return [] }
  first = @pieces.partition_point(piece => piece.end() <= start)
  var last = first
  while last < @pieces.size and @pieces[last].at < end { last += 1 }
  @pieces[first..last]
}
