// The first frame of a fade of two.
const a_third = Weights { outgoing: 2, incoming: 1 }

// Blends little-endian samples, and expects the same of them when they're big-endian.
fn blended(
  encoding: Encoding,
  outgoing: [u8],
  incoming: [u8],
  weights: Weights = a_third,
) -> List<u8> {
  coding = Coding { encoding, sample_size: outgoing.size, is_big_endian: false }
  var little = List.filled(outgoing.size, u8(0)), big = List.filled(outgoing.size, u8(0))
  coding.blend(outgoing, incoming, weights, edit little)
  Coding { ..coding, is_big_endian: true }.blend(
    outgoing.reversed(),
    incoming.reversed(),
    weights,
    edit big,
  )
  expect big == little.reversed()
  little
}

fn blended_float(outgoing: F32, incoming: F32, weights: Weights = a_third) -> F32 {
  bytes = blended(:float, outgoing.bits().le_bytes(), incoming.bits().le_bytes(), weights)
  F32.from_bits(bytes.le32(0) else panic("a float has four bytes"))
}

test "an integer goes to the nearest value, on either side of zero" {
  expect blended(:unsigned, [0], [1]) == [0] and blended(:unsigned, [0], [2]) == [1]
  expect blended(:signed, [0], [0xff]) == [0] and blended(:signed, [0], [0xfe]) == [0xff]
  expect blended(:unsigned, [0, 0, 0], [0xfd, 0xff, 0xff]) == [0x54, 0x55, 0x55]
  expect blended(:signed, [0, 0, 0], [0xfd, 0xff, 0xff]) == [0xff, 0xff, 0xff]
}

test "the longest fade of the widest samples is exact" {
  weights = Weights { outgoing: 1 << 56, incoming: 1 }
  top = u64.max_value()
  expect blend_integers(top, top, weights) == top
  expect blend_integers(top, 0, weights) == top - 256
}

test "a signed sample of any size lies between the two that it blends" (
  a: Int,
  b: Int,
  size: SampleSize,
  weights: Weights,
) {
  (first, second) = (a >> (64 - 8 * size), b >> (64 - 8 * size))
  bytes = blended(
    :signed,
    u64.wrap(first).le_bytes()[..size],
    u64.wrap(second).le_bytes()[..size],
    weights,
  )
  var value = Int(i8.wrap(bytes[size - 1]))
  for byte in reverse bytes[..size - 1] { value = value * 256 + byte }
  expect min(first, second) <= value <= max(first, second)
}

test "an infinity or NaN counts as 0" {
  odd = each(F32.nan(), F32.infinity(), -F32.infinity())
  expect blended_float(odd, 3.0) == 1.0 and blended_float(3.0, odd) == 2.0
  expect blended_float(odd, odd).bits() == 0
}

test "a float that's blended with itself stays as it is" (weights: Weights) {
  value = each(F32.max_value(), -F32.max_value(), F32.from_bits(1), F32.from_bits(1 << 31), 0.1)
  expect blended_float(value, value, weights).bits() == value.bits()
}

test "a float lies between the two that it blends" (a: u32, b: u32, weights: Weights) {
  (first, second) = (F32.from_bits(a), F32.from_bits(each(b, a, a +% 1)))
  value = F64(blended_float(first, second, weights))
  expect min(level(first), level(second)) <= value <= max(level(first), level(second))
}
