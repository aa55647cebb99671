import ./rounds { Pace }
import ./samples

test "a plan with no fades has the checksum that earlier releases gave it" {
  finished =
    samples.of_stretches([:kept(0, 3), :kept(4, 9), :clip(0, 1), :kept(30, 41), :kept(20, 29)])
  expect plan_checksum(Plan(finished, 41, 4, Pace { narrowest: 1, batch: 1 })) == 2_681_743_878
}
