const floors: List<F64> = [0.0, 3.6, 6.4, 9.2, 12.0]

// A trip that feels the same in every section, even those that it doesn't go through.
fn trip(from: Size, to: Size, hardest: F64 = 0.1) -> Sway {
  Sway { trip: 0, leg: Leg { from, to }, ride: 0.02, hardest: List.filled(4, hardest) }
}

test "a trip counts in the sections between its floors, the way that it went" {
  found = sections([trip(0, 2, 0.5), trip(3, 1, 0.25), trip(1, 2)], floors, [], 3, 0.3)
  expect found.map(section => (section.up.trips, section.up.roughness))
    == [(1, 0.5), (2, 0.5), (0, 0.0), (0, 0.0)]
  expect found.map(section => (section.down.trips, section.down.roughness))
    == [(0, 0.0), (1, 0.25), (1, 0.25), (0, 0.0)]
}

test "a knock on one trip doesn't set the roughness, and a trip with no reading counts as 0" {
  found = sections([trip(0, 1, 9.0), trip(0, 1, 0.0), trip(0, 1, 0.25)], floors, [], 3, 0.3)
  expect found[0].up == Traffic { trips: 3, roughness: 0.25 }
}

fn spot(low: F64, high: F64) -> RoughSpot {
  RoughSpot { height: low, low, high, trips: [0, 1, 2], passes: 3, strength: 1.0 }
}

fn verdicts(sways: [Sway], spots: [RoughSpot] = []) -> List<Verdict> {
  sections(sways, floors, spots, 3, 0.3).map(section => section.verdict)
}

const test_ride = [trip(0, 4), trip(4, 0)].repeat(3)

test "a section is smooth only with enough trips each way" {
  expect verdicts(test_ride) == [:smooth, :smooth, :smooth, :smooth]
  expect verdicts(test_ride[..5] + [trip(3, 1)]) == [:unsure, :smooth, :smooth, :unsure]
  expect verdicts(test_ride[1..] + [trip(1, 3)]) == [:unsure, :smooth, :smooth, :unsure]
}

test "a roughness at the jolt level, either way, is too much" {
  (up, down) = each((0.3, 0.1), (0.1, 0.3))
  expect verdicts([trip(0, 1, up), trip(1, 0, down)].repeat(3))[0] == :unsure
  expect verdicts([trip(0, 1, 0.299), trip(1, 0, 0.299)].repeat(3))[0] == :smooth
}

test "a spot makes every section that it overlaps rough, even one that no trip went through" {
  expect verdicts(test_ride, [spot(3.7, 6.3)]) == [:smooth, :rough, :smooth, :smooth]
  expect verdicts(test_ride, [spot(3.0, 7.0)]) == [:rough, :rough, :rough, :smooth]
  expect verdicts([], [spot(10.0, 11.0), spot(1.0, 1.0)]) == [:rough, :unsure, :unsure, :rough]
}

test "a spot that ends at a floor makes both of its sections rough, however it's rounded" {
  floor = each(9.2, 92.0 * 0.1, 9.2 - 2e-15)
  touching = each(spot(8.4, floor), spot(floor, 10.0))
  expect verdicts(test_ride, [touching]) == [:smooth, :smooth, :rough, :rough]
}
