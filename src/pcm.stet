// How a sample is stored, and how two are blended.

pub type Encoding = signed | unsigned | float
pub type SampleSize = Int where 1 <= it <= 8

pub data Coding { encoding: Encoding, sample_size: SampleSize, is_big_endian: Bool }
  where encoding is not :float or sample_size == 4

// How much each of two samples counts.
pub data Weights { outgoing: Size, incoming: Size } where outgoing + incoming > 0

// Each of the three is one sample.
pub fn Coding.blend(self, outgoing: [u8], incoming: [u8], weights: Weights, edit into: [u8]) {
  (first, second) = (@load(outgoing), @load(incoming))
  bits = match @encoding {
    :unsigned => blend_integers(first, second, weights)
    :signed => {
      // Flipping the sign bit adds the same amount to every value, and makes it unsigned.
      sign = u64(1) << (8 * @sample_size - 1)
      blend_integers(first ^ sign, second ^ sign, weights) ^ sign
    }
    :float =>
      u64(blend_floats(F32.from_bits(u32(first)), F32.from_bits(u32(second)), weights).bits())
  }

  for i in 0..@sample_size { into[i] = u8.wrap(bits >> @shift(i)) }
}

fn Coding.load(self, sample: [u8]) -> u64 {
  var bits: u64 = 0
  for i in 0..@sample_size { bits |= u64(sample[i]) << @shift(i) }
  bits
}

// Returns how many of a sample's bits are below those of this byte.
fn Coding.shift(self, byte: Int) -> Int {
  8 * if @is_big_endian { @sample_size - 1 - byte } else { byte }
}

fn blend_integers(outgoing: u64, incoming: u64, weights: Weights) -> u64 {
  // It's the weighted mean, to within a half.
  claim 2
      * (
        result * (weights.outgoing + weights.incoming)
          - outgoing * weights.outgoing
          - incoming * weights.incoming
      ).abs()
    <= weights.outgoing + weights.incoming

  // Fading can't clip.
  claim min(outgoing, incoming) <= result <= max(outgoing, incoming)

  total = weights.outgoing + weights.incoming
  sum = i128(outgoing) * weights.outgoing + i128(incoming) * weights.incoming
  u64((sum + total / 2) / total)
}

fn blend_floats(outgoing: F32, incoming: F32, weights: Weights) -> F32 {
  sum = level(outgoing) * F64(weights.outgoing) + level(incoming) * F64(weights.incoming)
  F32(sum / F64(weights.outgoing + weights.incoming))
}

fn level(sample: F32) -> F64 {
  if sample.is_finite() { F64(sample) } else { 0.0 }
}
