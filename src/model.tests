// A slow and obvious renderer, written from README.md. It calls none of the program's code.

// Generated edits are for a recording of this many frames, so that they often meet.
pub const length = 24

pub type Point = Int where 0 <= it <= length
pub type Times = Int where 1 <= it <= 3

// Either of an edit's first two points may be its start.
pub type Sketch =
  | cut(Point, Point)
  | move(Point, Point, to: Point)
  | duplicate(Point, Point, to: Point)
  | repeat(Point, Point, Times)
  | insert(is_long: Bool, at: Point)

// A frame is known by a label. The recording's are 0, 1, 2 and so on.
pub fn clip_labels(name: Str) -> List<Int> {
  if name == "long" { [200, 201, 202, 203, 204, 205, 206] } else { [100] }
}

fn clip_name(is_long: Bool) -> Str {
  if is_long { "long" } else { "short" }
}

pub fn edit_list_text(sketches: [Sketch]) -> Text {
  lines = sketches.map(sketch => match sketch {
    :cut(a, b) => "cut {min(a, b)}f {max(a, b)}f"
    :move(a, b, to) => "move {min(a, b)}f {max(a, b)}f to {to}f"
    :duplicate(a, b, to) => "copy {min(a, b)}f {max(a, b)}f to {to}f"
    :repeat(a, b, times) => "repeat {min(a, b)}f {max(a, b)}f {times} times"
    :insert(is_long, at) => "insert {clip_name(is_long)} at {at}f"
  })

  lines.join("\n")
}

fn has_frame(a: Int, b: Int, frame: Int) -> Bool { min(a, b) <= frame < max(a, b) }
fn has_gap(a: Int, b: Int, gap: Int) -> Bool { min(a, b) < gap < max(a, b) }

pub fn has_conflict(sketches: [Sketch]) -> Bool {
  for i, first in sketches {
    for j, second in sketches {
      if first is :move(a, b, to) and second is :move(c, d, _) {
        if a != b and has_gap(c, d, to) { return true }
        for frame in 0..length {
          if i != j and has_frame(a, b, frame) and has_frame(c, d, frame) { return true }
        }
      }
    }
  }

  false
}

// Keeps each edit that doesn't conflict with those before it.
pub fn without_conflicts(sketches: [Sketch]) -> List<Sketch> {
  var kept = List<Sketch>()
  for sketch in sketches {
    kept.push(sketch)
    if has_conflict(kept) { _ = kept.pop() }
  }

  kept
}

// Returns the labels of the finished file's frames.
pub fn render(sketches: [Sketch]) -> List<Int> {
  var labels = List<Int>()
  for at in 0..=length {
    if not sketches.any(sketch => sketch is :move(a, b, _) and has_gap(a, b, at)) {
      labels += in_gap(sketches, at)
    }

    if at < length
        and not sketches.any(sketch => sketch is :move(a, b, _) and has_frame(a, b, at)) {
      labels += frame_and_repeats(sketches, at)
    }
  }

  labels
}

// What becomes of the bytes after the recording's last whole frame.
pub type TailFate = kept | cut | refused

// They're kept straight after that frame, where no other frame may follow them.
pub fn tail_fate(sketches: [Sketch]) -> TailFate {
  if uncut(sketches, length - 1, length).is_empty() { return :cut }
  if render(sketches).last() == length - 1 { :kept } else { :refused }
}

fn uncut(sketches: [Sketch], a: Int, b: Int) -> List<Int> {
  frames = List.filled_by((a - b).abs(), i => min(a, b) + i)
  frames.filter(
    frame => not sketches.any(sketch => sketch is :cut(c, d) and has_frame(c, d, frame))
  )
}

fn frame_and_repeats(sketches: [Sketch], frame: Int) -> List<Int> {
  var labels = uncut(sketches, frame, frame + 1)
  for sketch in sketches {
    if sketch is :repeat(a, b, times) and max(a, b) == frame + 1 {
      for _ in 1..times { labels += uncut(sketches, a, b) }
    }
  }

  labels
}

fn in_gap(sketches: [Sketch], gap: Int) -> List<Int> {
  var labels = List<Int>()
  for sketch in sketches {
    match sketch {
      :insert(is_long, at) if at == gap => labels += clip_labels(clip_name(is_long))
      :duplicate(a, b, to) if to == gap => labels += uncut(sketches, a, b)
      :move(a, b, to) if to == gap => for frame in min(a, b)..max(a, b) {
        if has_gap(a, b, frame) { labels += in_gap(sketches, frame) }
        labels += frame_and_repeats(sketches, frame)
      }
      else => {}
    }
  }

  labels
}

// A frame of the finished file. One that's faded is frame k, from 1 to n, of its fade.
pub type Frame = plain(Int) | faded(outgoing: Int, incoming: Int, k: Int, n: Int)

// Returns the finished file's frames, with fades of up to this many.
pub fn render_faded(sketches: [Sketch], fade_length: Int) -> List<Frame> {
  labels = render(sketches)
  var frames = labels.map(label => Frame.plain(label)), edges: List<Int> = [0]
  for at in 1..labels.size {
    if labels[at] != labels[at - 1] + 1 { edges.push(at) }
  }

  edges.push(labels.size)
  for i in 1..edges.size - 1 {
    join = edges[i]
    n = min(fade_length, min(join - edges[i - 1], edges[i + 1] - join)) / 2 * 2
    for k in 1..=n {
      at = join - n / 2 + k - 1
      frames[at] =
        :faded(neighbor(labels[join - 1], at - (join - 1)), neighbor(labels[join], at - join), k, n)
    }
  }

  frames
}

// Returns the frame that's so far from this one in its own file, or the one at that file's edge.
fn neighbor(label: Int, distance: Int) -> Int {
  files = [render([]), clip_labels("short"), clip_labels("long")]
  file = files.first_where(labels => labels.has(label)) else panic("each frame is from a file")
  (label + distance).clamp(file[0], file[file.size - 1])
}

pub type Encoding = signed | unsigned | float

// Returns a sample of a fade's frame k of n. Each sample starts with its most significant byte.
pub fn fade_sample(outgoing: [u8], incoming: [u8], k: Int, n: Int, encoding: Encoding) -> List<u8> {
  if encoding is :float {
    mean = (float_value(outgoing) * F64(n + 1 - k) + float_value(incoming) * F64(k)) / F64(n + 1)
    return copy F32(mean).bits().be_bytes()[..]
  }

  sum = integer_value(outgoing, encoding) * (n + 1 - k) + integer_value(incoming, encoding) * k
  mean = sum.div_round(n + 1, :half_even) else panic("n is positive")
  copy u64.wrap(mean).be_bytes().last_items(outgoing.size)
}

fn float_value(sample: [u8]) -> F64 {
  bits = sample.be32(0) else panic("a float has four bytes")
  if ((bits >> 23) & 0xff) == 0xff { 0.0 } else { F64(F32.from_bits(bits)) }
}

fn integer_value(sample: [u8], encoding: Encoding) -> i128 {
  var value: i128 = if encoding is :signed and sample[0] >= 128 { -1 } else { 0 }
  for byte in sample { value = value * 256 + byte }
  value
}
