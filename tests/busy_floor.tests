// A bump right at a floor where most trips stop.

import rides { Report }
import ./car { Car, expect_bump, expect_trips, verdicts }

const hops: List<Size> = List.filled_by(40, at => 1 - at % 2)

fn busy_route(round: List<Size>) -> List<Size> { [0] + round + hops + round + round }

// The trips whose indexes are in `jolted` feel the bump.
fn ride(route: [Size], bump: F64, jolted: [Size]) -> Report {
  var car = Car.humming()
  for at, floor in route[1..] {
    car.bumps = if jolted.has(at) { [bump] } else { [] }
    car.go(car.floors[floor])
  }

  car.analyze().report
}

test "a bump at a busy floor is found from the trips that ride through it" {
  through: List<Size> = [0, 1, 42, 43, 44, 45]
  report = ride(busy_route([12, 0]), 2.8, through)
  expect_trips(report, busy_route([12, 0]))
  expect_bump(report, 6, 2.8)
  expect report.rough_spots[0].trips == through and verdicts(report) == "rrssssssssss"
}

test "it isn't signed off if only the trips down ride through it" {
  through: List<Size> = [2, 45, 48]
  report = ride(busy_route([1, 12, 0]), 2.8, through)
  expect_trips(report, busy_route([1, 12, 0]), [(1, :ambiguous)])
  expect_bump(report, 3, 2.8)
  expect report.rough_spots[0].trips == through and verdicts(report) == "rrssssssssss"
}

test "too few trips that ride through make no spot, and nor do a few that stop there" {
  expect ride(busy_route([12, 0]), 2.8, [0, 1]).rough_spots.is_empty()
  expect ride(busy_route([12, 0]), 2.6, [2, 4, 6]).rough_spots.is_empty()
}
