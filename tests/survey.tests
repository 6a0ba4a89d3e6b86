// The jolt level and the survey, as a caller sees them.

import rides { Options, Report, Traffic }
import ./car { Car, even_block, lobby_block, six_rounds, verdicts }

const the_day = six_rounds([5, 8, 3, 0])
const test_ride: List<Size> = [0, 5, 0, 5, 0, 5, 0]
const keen = Options { contrast: 6.0, min_jolt: 0.05 }

fn car_with(take bumps: List<F64>, bump_size: F32 = 0.8) -> Car {
  Car { bumps, bump_size, hum: 0.02 }
}

fn report_of(car: Car, options: Options = Options {}) -> Report { car.analyze(options).report }

fn is_about(found: F64, wanted: F64) -> Bool { found.is_near(wanted, max(0.005, 0.02 * wanted)) }

// Expects a spot at each of the heights, which jolted this many trips out of this many passes.
fn expect_spots(report: Report, heights: [F64], trips: Size, passes: Size) {
  expect report.rough_spots.size == heights.size
  for at, spot in report.rough_spots.sorted_by(spot => spot.height) {
    expect spot.height.is_near(heights[at], 0.2)
    expect spot.trips.size == trips and spot.passes == passes
  }
}

// Expects the lowest `count` sections to have this many trips each way, and the others to have
// none. They're as rough as the hum, but for those in `bumps`, which gives a roughness up and down.
fn expect_traffic(
  report: Report,
  count: Size,
  trips: (Int, Int),
  hum: F64,
  bumps: [(Int, F64, F64)] = [],
) {
  expect report.sections.size == 12
  for at, section in report.sections[..count] {
    (_, up, down) = bumps.first_where(bump => bump.0 == at) else (at, hum, hum)
    expect section.up.trips == trips.0 and is_about(section.up.roughness, up)
    expect section.down.trips == trips.1 and is_about(section.down.roughness, down)
  }

  unused = Traffic { trips: 0, roughness: 0.0 }
  expect report.sections[count..].all(section => section.up == unused and section.down == unused)
}

test "a quiet car with one bump" {
  report = report_of(car_with([19.0]).after(the_day))
  expect is_about(report.usual_ride, 0.02) and report.jolt_level == 0.3
  expect_spots(report, [19.0], 12, 12)
  expect_traffic(report, 8, (6, 6), 0.02, [(6, 0.8, 0.8)])
  expect verdicts(report) == "ssssssrsuuuu"
}

test "a mild bump takes a lower least jolt, as well as a contrast" {
  car = car_with([19.0], 0.2).after(the_day)
  usual = report_of(car)
  expect usual.rough_spots.is_empty()
  expect_traffic(usual, 8, (6, 6), 0.02, [(6, 0.2, 0.2)])
  expect verdicts(usual) == "ssssssssuuuu"
  expect report_of(car, Options { contrast: 6.0 }) == usual

  report = report_of(car, keen)
  expect is_about(report.jolt_level, 0.12)
  expect_spots(report, [19.0], 12, 12)
  expect verdicts(report) == "ssssssrsuuuu"
}

test "a loud car with two hard bumps" {
  car = Car { ..car_with([7.8, 19.0], 3.0), hum: 0.35 }.after(the_day)
  usual = report_of(car)
  expect is_about(usual.usual_ride, 0.35)
  [whole] = usual.rough_spots else panic("the hum makes one spot")
  expect whole.low <= 0.0 and whole.high >= car.floors[8]

  report = report_of(car, keen)
  expect is_about(report.jolt_level, 2.1)
  expect_spots(report, [7.8, 19.0], 12, 12)
  expect_traffic(report, 8, (6, 6), 0.35, [(2, 3.0, 3.0), (6, 3.0, 3.0)])
  expect verdicts(report) == "ssrsssrsuuuu"
}

test "a bump that's felt only going down" {
  car = Car { ..car_with([19.0]), feels_bumps_going_up: false }.after(the_day)
  usual = report_of(car)
  expect_spots(usual, [19.0], 6, 12)
  expect_traffic(usual, 8, (6, 6), 0.02, [(6, 0.02, 0.8)])
  expect verdicts(usual) == "ssssssrsuuuu"

  report = report_of(car, Options { min_share: 0.6 })
  expect report.rough_spots.is_empty()
  expect_traffic(report, 8, (6, 6), 0.02, [(6, 0.02, 0.8)])
  expect verdicts(report) == "ssssssusuuuu"
}

test "a test ride takes three trips each way" {
  report = report_of(car_with([]).after(test_ride))
  expect_traffic(report, 5, (3, 3), 0.02)
  expect verdicts(report) == "sssssuuuuuuu"

  short = report_of(car_with([]).after(test_ride[..6]))
  expect_traffic(short, 5, (3, 2), 0.02)
  expect verdicts(short) == "uuuuuuuuuuuu"
}

test "loud trips that match no spacing count for nothing" {
  var car = Car { ..car_with([7.8], 0.2).after(test_ride), hum: 0.35 }
  for height in [5.0, 0.0].repeat(4) { car.go(height) }
  report = report_of(car, keen)
  expect report.trips.size == 14 and report.trips[6..].all(trip => trip.placement is :no_spacing)
  expect is_about(report.usual_ride, 0.02) and is_about(report.jolt_level, 0.12)
  expect_spots(report, [7.8], 6, 6)
  expect_traffic(report, 5, (3, 3), 0.02, [(2, 0.2, 0.2)])
  expect verdicts(report) == "ssrssuuuuuuu"
}

test "shaking in the rests counts for nothing" {
  var car = car_with([7.8], 0.2).after(test_ride)
  wanted = report_of(car, keen)
  for rest in wanted.rests {
    for at in rest.start..rest.end {
      car.samples[at].y = if at % 2 == 0 { 1.0 } else { -1.0 }
    }
  }

  // The rests help to show which way is up, so the trips' measured rises do change a little.
  report = report_of(car, keen)
  expect report.usual_ride == wanted.usual_ride and report.jolt_level == wanted.jolt_level
  expect report.sections == wanted.sections
}

test "a day of ambiguous trips shows nothing" {
  car = Car { ..car_with([19.0]), floors: even_block(13) }.after(six_rounds([8, 0, 11, 0]))
  report = report_of(car, keen)
  expect report.trips.size == 24 and report.trips.all(trip => trip.placement is :ambiguous)
  expect report.usual_ride == 0.0 and report.jolt_level == 0.05
  expect report.rough_spots.is_empty()
  expect_traffic(report, 0, (0, 0), 0.0)
  expect verdicts(report) == "uuuuuuuuuuuu"
}

test "the contrast may be as low as 2, and as high as 100" {
  car = car_with([19.0]).after(the_day)
  expect_spots(report_of(car, Options { contrast: 2.0 }), [19.0], 12, 12)
  report = report_of(car, Options { contrast: 100.0 })
  expect is_about(report.jolt_level, 2.0) and report.rough_spots.is_empty()
  expect verdicts(report) == "ssssssssuuuu"
}

test "a long trip counts for no more than a short one in the usual ride" {
  var car = Car { ..car_with([]).after([0, 1, 0, 1, 0]), hum: 0.35 }
  for floor in [12, 0, 12] { car.go(car.floors[floor]) }
  expect is_about(report_of(car).usual_ride, 0.02)
  car.go(0.0)
  expect is_about(report_of(car).usual_ride, 0.35)
}

test "a spot whose range begins at a floor keeps the section below from being signed off" {
  report = report_of(car_with([9.65]).after(test_ride))
  expect report.rough_spots[0].low.is_near(9.2, 1e-9)
  expect verdicts(report) == "ssrrsuuuuuuu"
}

test "three rides to the top and back sign off the whole shaft, even with evenly spaced floors" {
  car = Car { ..car_with([]), floors: each(lobby_block(13), even_block(13)) }
  expect verdicts(report_of(car.after([0, 12, 0, 12, 0, 12, 0]), keen)) == "ssssssssssss"
}
