// In a report of 20 trips or more, a trip has to be placed from both sides.

import ./car { Car, even_block, lobby_block, six_rounds }

test "a logger that sticks once doesn't place a car that never visits the top" {
  var car = Car.plain(even_block(13)).after(six_rounds([8, 0, 11, 0]))
  at = car.mid_trips[12]
  car.samples = car.samples[..at] + List.filled(280, car.samples[at]) + car.samples[at..]
  found = car.analyze()
  expect found.report.trips.size == 24 and found.report.trips[12].rise.is_near(25.2, 0.05)
  expect found.report.rough_spots.is_empty()
  expect found.report.trips.all(trip => trip.placement is :ambiguous)
}

test "trips are ambiguous until something before them places the car" {
  route = six_rounds([8, 0, 12, 0])
  found = Car.plain(even_block(13)).after(route).analyze()
  found.expect_trips(route, [(1, :ambiguous), (2, :ambiguous)])
  found.expect_spots([19.0], 22)
}

test "one side is enough in a report of 19 trips" {
  route = six_rounds([8, 0, 12, 0])[..20]
  found = Car.plain(even_block(13)).after(route).analyze()
  found.expect_trips(route)
  found.expect_spots([19.0], 19)
}

test "one side isn't enough in a report of 20 trips" {
  route = six_rounds([8, 0, 12, 0])[..21]
  found = Car.plain(even_block(13)).after(route).analyze()
  found.expect_trips(route, [(1, :ambiguous), (2, :ambiguous)])
  found.expect_spots([19.0], 18)
}

test "a trip from a tall lobby is placed from both sides by itself" {
  route = six_rounds([5, 8, 3, 0])
  found = Car.plain(lobby_block(13)).after(route).analyze()
  found.expect_trips(route)
  found.expect_spots([19.0], 12)
}

test "a trip is ambiguous if nothing after it places the car" {
  route = six_rounds([5, 8, 3, 0]) + [5, 8]
  found = Car.plain(lobby_block(13)).after(route).analyze()
  found.expect_trips(route, [(26, :ambiguous)])
  found.expect_spots([19.0], 12)
}
