// The finished file, described as a series of pieces of the old recording and of clips.
import ./audio { FrameSize }

pub const max_size = 1 << 56

pub type Source = recording | clip(Size)

// The bytes at offset `from` in the source, which belong at offset `at` in the finished file.
pub data Piece { source: Source, from: Size, at: Size, size: Size }

pub fn Piece.end(self) -> Int { @at + @size }

// Whether these bytes are already where they belong.
pub fn Piece.is_in_place(self) -> Bool { @source is :recording and @from == @at }

// Returns the part of the piece that belongs from start up to end.
pub fn Piece.part(self, start: Int, end: Int) -> Piece {
  require @at <= start <= end <= @end()

  Piece { source: @source, from: @from + (start - @at), at: start, size: end - start }
}

pub type Timeline {
  pub readonly frame_size: FrameSize,
  pub readonly pieces: List<Piece> = [],
  pub readonly size: Size = 0,
}
  // Every piece is taken from between two frames, lands between two frames, and is whole frames.
  claim @size % @frame_size == 0
  claim every piece in @pieces {
    piece.from % @frame_size == 0 and piece.at % @frame_size == 0 and piece.size % @frame_size == 0
  }

  // The pieces fill the file from end to end, with no gap and no overlap.
  claim fills(@pieces, 0, @size)

pub spec fn fills(pieces: [Piece], start: Int, end: Int) -> Bool {
  if pieces.is_empty() { return start == end }
  pieces[0].at == start
    and (every i in 1..pieces.size { pieces[i].at == pieces[i - 1].at + pieces[i - 1].size })
    and pieces[pieces.size - 1].at + pieces[pieces.size - 1].size == end
}

// Whether this is all or some of one of the timeline's pieces.
pub spec fn Timeline.has_part(self, part: Piece) -> Bool {
  any piece in @pieces {
    piece.source == part.source
      and piece.at <= part.at
      and part.at + part.size <= piece.at + piece.size
      and part.from - piece.from == part.at - piece.at
  }
}

// The finished file would be larger than max_size.
pub data TooLong {}

pub fn Timeline.new(frame_size: FrameSize) -> Timeline { Timeline { frame_size } }

// Adds frames to the end. If they carry on from the last piece, they become part of it.
pub fn Timeline.add(edit self, source: Source, first_frame: Size, frames: Size) {
  if frames == 0 { return }
  from = first_frame * @frame_size
  size = frames * @frame_size
  if size > max_size - @size { fail TooLong {} }

  if @pieces.last() is some(last) and last.source == source and last.from + last.size == from {
    @pieces[@pieces.size - 1].size += size
  } else {
    @pieces.push(Piece { source, from, at: @size, size })
  }

  @size += size
}

pub fn Timeline.reserve(edit self, more_pieces: Size) { @pieces.reserve(more_pieces) }

// Visits the pieces that belong from start up to end, in order, and trimmed to fit.
pub fn Timeline.each_piece(self, start: Size, end: Size, visit: fn(Piece)) {
  require start <= end <= @size

  var index = @pieces.partition_point(piece => piece.end() <= start), at = start
  while at < end {
    piece = @pieces[index]
    stop = min(piece.end(), end)
    visit(piece.part(at, stop))
    at = stop
    index += 1
  }
}
