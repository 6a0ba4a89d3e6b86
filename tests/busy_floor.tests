// A bump right at a floor where most trips stop.

import ./car { Car }

const hops: List<Size> = List.filled_by(40, at => 1 - at % 2)

fn busy_route(round: List<Size>) -> List<Size> { [0] + round + hops + round + round }

fn bumpy_car(bump: F64, take jolted_trips: List<Size>) -> Car {
  Car { ..Car.humming(), bumps: [bump], jolted_trips }
}

test "a bump at a busy floor is found from the trips that ride through it" {
  through: List<Size> = [0, 1, 42, 43, 44, 45]
  found = bumpy_car(2.8, through).after(busy_route([12, 0])).analyze()
  found.expect_trips(busy_route([12, 0]))
  found.expect_spots([2.8], 6)
  expect found.report.rough_spots[0].trips == through and found.verdicts() == "rrssssssssss"
}

test "it isn't signed off if only the trips down ride through it" {
  through: List<Size> = [2, 45, 48]
  found = bumpy_car(2.8, through).after(busy_route([1, 12, 0])).analyze()
  found.expect_trips(busy_route([1, 12, 0]), [(1, :ambiguous)])
  found.expect_spots([2.8], 3)
  expect found.report.rough_spots[0].trips == through and found.verdicts() == "rrssssssssss"
}

test "too few trips that ride through make no spot, and nor do a few that stop there" {
  car = each(bumpy_car(2.8, [0, 1]), bumpy_car(2.6, [2, 4, 6]))
  expect car.after(busy_route([12, 0])).analyze().report.rough_spots.is_empty()
}
