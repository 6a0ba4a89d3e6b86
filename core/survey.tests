const floors: List<F64> = [0.0, 3.6, 6.4, 9.2, 12.0]

// A trip that feels the same in every section, even those that it doesn't go through.
fn trip(from: Size, to: Size, hardest: F64 = 0.1) -> Sway {
  Sway { leg: Leg { from, to }, ride: 0.02, hardest: List.filled(4, hardest) }
}

test "a trip counts in the sections between its floors, the way that it went" {
  found = sections([trip(0, 2, 0.5), trip(3, 1, 0.25), trip(1, 2)], floors)
  expect found.map(section => (section.up.trips, section.up.roughness))
    == [(1, 0.5), (2, 0.5), (0, 0.0), (0, 0.0)]
  expect found.map(section => (section.down.trips, section.down.roughness))
    == [(0, 0.0), (1, 0.25), (1, 0.25), (0, 0.0)]
}

test "a knock on one trip doesn't set the roughness, and a trip with no reading counts as 0" {
  found = sections([trip(0, 1, 9.0), trip(0, 1, 0.0), trip(0, 1, 0.25)], floors)
  expect found[0].up == Traffic { trips: 3, roughness: 0.25 }
}
