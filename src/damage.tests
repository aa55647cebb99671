import ./rounds { Pace }
import ./samples

// The halves change places, and all of the first is parked at once.
fn swap_halves(blocks: Size) -> Plan {
  size = 10 * blocks
  Plan(samples.of_ranges([(size, 2 * size), (0, size)]), 2 * size, 10, Pace {
    narrowest: 1,
    batch: blocks,
  })
}

fn every_other_slot(count: Size) -> List<Span> {
  List.filled_by(count, i => Span { start: 2 * i, end: 2 * i + 1 })
}

test "1,500 separate places are each listed exactly" {
  var damage = Damage {}
  damage.add(2, every_other_slot(1500))
  expect damage.finished_parts(swap_halves(4000))
    == List.filled_by(1500, i => Span { start: 40_000 + 20 * i, end: 40_010 + 20 * i })
}

test "with more places than a record has room for, all the parked audio is listed" {
  var damage = Damage {}
  damage.add(2, every_other_slot(2000))
  expect damage.finished_parts(swap_halves(4000)) == [Span { start: 40_000, end: 80_000 }]
}

test "there's room for 350 separate accidents" {
  var damage = Damage {}
  for round in 1000..1350 { damage.add(u32(round), [Span { start: 0, end: 1000 }]) }
  expect damage.all_from is none
}
