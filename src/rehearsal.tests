import ./rounds { Pace }
import ./samples { SmallSize, Stretch }

// The proof is about rehearsals that return, so this shows that they do.
test "a rehearsal runs to its end" (stretches: List<Stretch>, size: SmallSize, batch: SmallSize) {
  finished = samples.of_stretches(stretches)
  bytes = rehearse(Plan(finished, samples.source_size, size, Pace { narrowest: 1, batch }))
  origins: List<Int?> =
    bytes.map(byte => if byte is :of(:recording, offset) { offset } else { none })
  expect origins == samples.origins(finished) and not bytes.has(:junk)
}

test "a rehearsal with fades runs to its end" (
  stretches: List<Stretch>,
  size: SmallSize,
  batch: SmallSize,
  length: samples.Offset,
) {
  finished = samples.faded(samples.of_stretches(stretches), length)
  bytes = rehearse(Plan(finished, samples.source_size, size, Pace { narrowest: 1, batch }))
  expect bytes.count(byte => byte is :of(:fade(_), _)) == finished.fades.sum(fade => fade.frames)
  expect not bytes.has(:junk)
}
