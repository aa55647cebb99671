test "each way to write a position" {
  expect parse_position("2", 48_000) == 96_000
  expect parse_position("0.5", 48_000) == 24_000
  expect parse_position("1:30", 10) == 900
  expect parse_position("90:00", 10) == 54_000
  expect parse_position("1:02:03.4", 10) == 37_234
  expect parse_position("4000f", 48_000) == 4000
}

test "a time goes to the nearest gap between frames" {
  expect parse_position("0.14", 10) == 1
  expect parse_position("0.15", 10) == 2
  expect parse_position("0.1499999999999999999999999999", 10) == 1
  expect parse_position("0.99", 10) == 10
}

test "rounding agrees with plain division" (micros: u32, rate: u16) {
  hertz = Int(rate) + 1
  text = "{micros / 1_000_000}.{Int(micros % 1_000_000).zero_pad(6)}"
  expect parse_position(text, hertz) == (Int(micros) * hertz + 500_000) / 1_000_000
}

test "what isn't a position is refused" {
  text = each("", "f", "-1", "+1", "1.", ".5", "1.5f", "1:60", "1::2", "1:2:3:4", "1e3", "1.2.3")
  expect parse_position(text, 10) is none
}

test "a position that's too large is refused" {
  text =
    each("99999999999999999999", "72057594037927936", "72057594037927937f", "72057594037927936:0")
  expect parse_position(text, 48_000) is none
}

test "sizes and durations" {
  format = Format(48_000, 2, 24)
  expect format.frames_in(12) == 2 and format.frames_in(13) is none
  expect format.duration_text(6 * 48 * 3_723_450) == "1:02:03.450"
}

expect Format(48_000, 2, 16).span_text(192_000, 384_000) == "0:00:01.000 to 0:00:02.000"
expect Format(48_000, 2, 16).span_text(191_999, 384_001) == "0:00:00.999 to 0:00:02.001"
expect Format(48_000, 2, 16).span_text(0, 11_519_996) == "0:00:00.000 to 0:01:00.000"
