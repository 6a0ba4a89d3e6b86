// Short rides in 13 even floors, which are counted from a start floor.

import rides { Options, Placement }
import ./car { Car, rate, the_ride }
import ./runs { refusal }

const from_floor_6 = Options { start_floor: 5 }

test "of two bumps that jolt every pass, the stronger comes first" {
  var car = Car { ..Car.humming(), bumps: [15.4, 21.0] }.after(the_ride)
  for at, height in car.heights {
    if height < 18.0 and car.samples[at].x > 0.0 { car.samples[at].x = 0.5 }
  }

  found = car.analyze(from_floor_6)
  found.expect_spots([15.4, 21.0], 6)
  expect found.report.rough_spots[0].height.is_near(21.0, 0.2)
  expect found.verdicts() == "uuuuursruuuu"
}

test "floors may be below zero" {
  var car = Car.humming().after(the_ride)
  for edit floor in car.floors { floor -= 28.0 }
  found = car.analyze(from_floor_6)
  found.expect_trips(the_ride)
  found.expect_spots([-9.8], 6)

  // With no trip assigned, the heights begin at the lowest floor.
  unaided = car.analyze()
  expect unaided.placements() == List.filled(6, Placement.ambiguous)
  expect unaided.report.rough_spots.is_empty()
  expect unaided.heights[unaided.report.rests[0].start] == -28.0
  expect unaided.heights[unaided.report.rests[1].start].is_near(-19.6, 0.2)
}

test "a longer shortest rest joins the trips on each side of a stand, and keeps the spot" {
  route: List<Size> = [5, 6, 8, 5, 6, 8, 5, 6, 8, 5]
  var car = Car.humming().after([5])
  for floor in route[1..] {
    car.stand_seconds = if floor == 6 { 5.0 } else { 20.0 }
    car.go(car.floors[floor])
  }

  found = car.analyze(from_floor_6)
  found.expect_trips(route)
  found.expect_spots([18.2], 6)

  joined = car.analyze(Options { ..from_floor_6, min_rest_seconds: 10.0 })
  joined.expect_trips(the_ride)
  joined.expect_spots([18.2], 6)
}

test "a spot goes by the trips that ride through it only if it's too rare among all that come near" {
  route: List<Size> = the_ride[..4] + List.filled_by(15, stop => 6 - stop % 2)
  car = Car { ..Car.humming(), bumps: [16.8], bump_size: 0.2, jolted_trips: [0, 1, 2] }.after(route)
  found = car.analyze(from_floor_6)
  found.expect_trips(route)
  expect found.report.rough_spots.is_empty()

  keen = Options { ..from_floor_6, contrast: 6.0, min_jolt: 0.05 }
  car.analyze(keen).expect_spots([16.8], 3)
  car.analyze(Options { ..keen, min_share: 0.1 }).expect_spots([16.8], 3, 18)
}

test "of several things that are wrong, the options are refused first, and the rate last" {
  car = Car.humming().after(the_ride)
  var options = Options { min_trips: 0, min_share: 2.0, start_floor: 13 }
  expect refusal(car.samples, 5.0, [0.0], options) is :bad_option(:min_trips)
  options.min_trips = 3
  expect refusal(car.samples, 5.0, [0.0], options) is :bad_option(:min_share)
  options.min_share = 0.2
  expect refusal(car.samples, 5.0, [0.0], options) is :too_few_floors
  expect refusal(car.samples, 5.0, car.floors, options) is :bad_start_floor(13)
  options.start_floor = 5
  expect refusal(car.samples, 5.0, car.floors, options) is :bad_recording(:bad_rate)
  car.analyze(options).expect_trips(the_ride)
}
