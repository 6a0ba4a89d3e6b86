// A logger that misses a reading writes 0, 0, 0.

import rides { Options, Sample }
import ./car { Car, expect_bump, expect_trips, lobby_block, rate, six_rounds }

const blank = Sample { x: 0.0, y: 0.0, z: 0.0 }
const route = six_rounds([5, 8, 3, 0])

fn car_after_route() -> Car {
  var car = Car.plain(lobby_block(13))
  for floor in route[1..] { car.go(car.floors[floor]) }
  car
}

test "three blank readings in every thousand lose nothing" {
  var car = car_after_route()
  for at in 0..car.samples.size {
    if at % 1000 < 3 { car.samples[at] = blank }
  }

  report = car.analyze().report
  expect_trips(report, route)
  expect_bump(report, 12)
  for at in car.mid_trips {
    expect not report.rests.any(rest => rest.start <= at < rest.end)
  }
}

test "a tenth of a second of blank readings is filled in" {
  var car = car_after_route()
  at = car.mid_trips[1]
  car.samples[at..at + 10].fill(blank)
  report = car.analyze().report
  expect_trips(report, route)
  expect_bump(report, 12)
}

test "a longer run of blank readings isn't filled in" {
  var car = car_after_route()
  at = car.mid_trips[1]
  car.samples[at..at + 11].fill(blank)
  report = car.analyze().report
  expect_trips(report, route, [(2, :too_much_drift), (3, :ambiguous)])
  expect_bump(report, 10)
}

test "a recording that's all blank is refused" {
  samples = List.filled(each(5, 6000), blank)
  var speeds = List.filled(samples.size, 7.0), heights = copy speeds
  floors = lobby_block(13)
  expect rides.analyze(
    samples,
    rate,
    floors,
    Options {},
    edit speeds,
    edit heights,
  ) fails :bad_recording(:no_gravity(_))
  expect speeds.all(speed => speed == 7.0) and heights.all(height => height == 7.0)
}
