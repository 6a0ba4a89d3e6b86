// Short rides in 13 even floors, which are counted from a start floor.

import rides { Options, Placement }
import ./car { Car, expect_bump, expect_trips, rate, the_ride, verdicts }

const from_floor_6 = Options { start_floor: 5 }

test "of two bumps that jolt every pass, the stronger comes first" {
  var car = Car { ..Car.humming(), bumps: [15.4, 21.0] }.after(the_ride)
  for at, height in car.heights {
    if height < 18.0 and car.samples[at].x > 0.0 { car.samples[at].x = 0.5 }
  }

  report = car.analyze(from_floor_6).report
  [strong, mild] = report.rough_spots else panic("there are two bumps")
  expect strong.height.is_near(21.0, 0.2) and mild.height.is_near(15.4, 0.2)
  expect [strong, mild].all(spot => spot.trips.size == 6 and spot.passes == 6)
  expect verdicts(report) == "uuuuursruuuu"
}

test "floors may be below zero" {
  var car = Car.humming().after(the_ride)
  for edit floor in car.floors { floor -= 28.0 }
  report = car.analyze(from_floor_6).report
  expect_trips(report, the_ride)
  expect_bump(report, 6, -9.8)

  // With no trip assigned, the heights begin at the lowest floor.
  found = car.analyze()
  expect found.report.trips.map(trip => trip.placement) == List.filled(6, Placement.ambiguous)
  expect found.report.rough_spots.is_empty()
  expect found.heights[found.report.rests[0].start] == -28.0
  expect found.heights[found.report.rests[1].start].is_near(-19.6, 0.2)
}

test "a longer shortest rest joins the trips on each side of a stand, and keeps the spot" {
  route: List<Size> = [5, 6, 8, 5, 6, 8, 5, 6, 8, 5]
  var car = Car.humming().after([5])
  for floor in route[1..] {
    car.stand_seconds = if floor == 6 { 5.0 } else { 20.0 }
    car.go(car.floors[floor])
  }

  report = car.analyze(from_floor_6).report
  expect_trips(report, route)
  expect_bump(report, 6, 18.2)

  joined = car.analyze(Options { ..from_floor_6, min_rest_seconds: 10.0 }).report
  expect_trips(joined, the_ride)
  expect_bump(joined, 6, 18.2)
}

test "a spot goes by the trips that ride through it only if it's too rare among all that come near" {
  route: List<Size> = the_ride[..4] + List.filled_by(15, stop => 6 - stop % 2)
  car = Car { ..Car.humming(), bumps: [16.8], bump_size: 0.2, jolted_trips: [0, 1, 2] }.after(route)
  report = car.analyze(from_floor_6).report
  expect_trips(report, route)
  expect report.trips.size == 18 and report.rough_spots.is_empty()

  keen = Options { ..from_floor_6, contrast: 6.0, min_jolt: 0.05 }
  expect_bump(car.analyze(keen).report, 3, 16.8)
  [spot] = car.analyze(Options { ..keen, min_share: 0.1 }).report.rough_spots else panic("no spot")
  expect spot.height.is_near(16.8, 0.2) and spot.trips.size == 3 and spot.passes == 18
}

test "of several things that are wrong, the options are refused first, and the rate last" {
  car = Car.humming().after(the_ride)
  var options = Options { min_trips: 0, min_share: 2.0, start_floor: 13 }
  var speeds = List.filled(car.samples.size, 7.0), heights = copy speeds
  (samples, floors) = (car.samples[..], car.floors[..])
  expect rides.analyze(
    samples,
    5.0,
    floors[..1],
    options,
    edit speeds,
    edit heights,
  ) fails :bad_option(:min_trips)
  options.min_trips = 3
  expect rides.analyze(
    samples,
    5.0,
    floors[..1],
    options,
    edit speeds,
    edit heights,
  ) fails :bad_option(:min_share)
  options.min_share = 0.2
  expect rides.analyze(
    samples,
    5.0,
    floors[..1],
    options,
    edit speeds,
    edit heights,
  ) fails :too_few_floors
  expect rides.analyze(
    samples,
    5.0,
    floors,
    options,
    edit speeds,
    edit heights,
  ) fails :bad_start_floor(13)
  options.start_floor = 5
  expect rides.analyze(
    samples,
    5.0,
    floors,
    options,
    edit speeds,
    edit heights,
  ) fails :bad_recording(:bad_rate)
  expect speeds.all(speed => speed == 7.0) and heights == speeds
  expect rides.analyze(samples, rate, floors, options, edit speeds, edit heights) succeeds
}
