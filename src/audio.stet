// The layout of a raw recording, and how times map to its sample frames.

pub type Rate = Int where 1 <= it <= 0xffff_ffff
pub type Channels = Int where 1 <= it <= 0xffff
pub type Bits = Int where 8 <= it <= 64 and it % 8 == 0, "has to be a multiple of 8, up to 64"
pub type FrameSize = Int where 1 <= it <= 0xffff * 8

// A frame is one sample of each channel.
pub data Format { rate: Rate, frame_size: FrameSize }

pub fn Format.new(rate: Rate, channels: Channels, bits: Bits) -> Format {
  Format { rate, frame_size: channels * (bits / 8) }
}

// Returns none if a file of this size would end in the middle of a frame.
pub fn Format.frames_in(self, size: Size) -> Size? {
  claim if result is some(frames) { frames * @frame_size == size } else { size % @frame_size != 0 }

  if size % @frame_size == 0 { size / @frame_size } else { none }
}

// Returns how long this many bytes play for, as in 1:02:03.450, rounded down.
pub fn Format.duration_text(self, size: Size) -> Text {
  frames = size / @frame_size
  clock_text(frames / @rate, frames % @rate * 1000 / @rate)
}

// Returns the times of the bytes from start up to end, rounded outward.
pub fn Format.span_text(self, start: Size, end: Size) -> Text {
  frames = end.ceil_div(@frame_size)
  thousandths = (frames % @rate * 1000).ceil_div(@rate)
  "{@duration_text(start)} to {clock_text(frames / @rate + thousandths / 1000, thousandths % 1000)}"
}

fn clock_text(seconds: Int, thousandths: Int) -> Text {
  minutes = seconds / 60
  "{minutes / 60}:{(minutes % 60).zero_pad(2)}:{(seconds % 60).zero_pad(2)}.{thousandths.zero_pad(3)}"
}

// Reads a time such as 83.5, 1:23.5 or 0:01:23.5, or a count of frames such as 4000f, and returns
// the number of frames that come before it. A time goes to the nearest gap between two frames, and
// to the later one in a tie.
pub fn parse_position(text: Str, rate: Rate) -> Size? {
  if text.strip_suffix("f") is some(digits) { return parse_count(digits) }

  (clock, fraction) = text.cut('.')
  whole = try (try parse_seconds(clock)).checked_mul(rate)
  part = if fraction is some(digits) { try frames_in_fraction(digits, rate) } else { 0 }
  Size.of(try whole.checked_add(part))
}

pub fn parse_count(digits: Str) -> Size? { Size.of(try digits.parse_digits(10)) }

fn parse_seconds(clock: Str) -> Size? {
  var seconds: Size = 0
  for index, field in clock.split(':').list() {
    number = try parse_count(field)
    if index > 2 or (index > 0 and number >= 60) { return none }
    seconds = try Size.of(seconds * 60 + number)
  }

  seconds
}

// This is long multiplication from the last digit, so it's exact however many digits there are.
fn frames_in_fraction(digits: Str, rate: Rate) -> Int? {
  if digits.is_empty() { return none }
  var half_frames = 0
  for digit in reverse digits.bytes {
    half_frames = (Int(try digit.to_digit(10)) * 2 * rate + half_frames) / 10
  }

  (half_frames + 1) / 2
}
