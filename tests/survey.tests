// The jolt level and the survey, as a caller sees them.

import rides { Options, Traffic }
import ./car { Car, even_block, lobby_block, six_rounds }
import ./runs { Run }

const the_day = six_rounds([5, 8, 3, 0])
const test_ride: List<Size> = [0, 5, 0, 5, 0, 5, 0]
const keen = Options { contrast: 6.0, min_jolt: 0.05 }

fn car_with(take bumps: List<F64>, bump_size: F32 = 0.8) -> Car {
  Car { bumps, bump_size, hum: 0.02 }
}

fn is_about(found: F64, wanted: F64) -> Bool { found.is_near(wanted, max(0.005, 0.02 * wanted)) }

// Expects the lowest `count` sections to have this many trips each way, and the others to have
// none. They're as rough as the hum, but for those in `bumps`, which gives a roughness up and down.
fn expect_traffic(
  found: Run,
  count: Size,
  trips: (Int, Int),
  hum: F64,
  bumps: [(Int, F64, F64)] = [],
) {
  expect found.report.sections.size == 12
  for at, section in found.report.sections[..count] {
    (_, up, down) = bumps.first_where(bump => bump.0 == at) else (at, hum, hum)
    expect section.up.trips == trips.0 and is_about(section.up.roughness, up)
    expect section.down.trips == trips.1 and is_about(section.down.roughness, down)
  }

  unused = Traffic { trips: 0, roughness: 0.0 }
  for section in found.report.sections[count..] {
    expect section.up == unused and section.down == unused
  }
}

test "a quiet car with one bump" {
  found = car_with([19.0]).after(the_day).analyze()
  expect is_about(found.report.usual_ride, 0.02) and found.report.jolt_level == 0.3
  found.expect_spots([19.0], 12)
  expect_traffic(found, 8, (6, 6), 0.02, [(6, 0.8, 0.8)])
  expect found.verdicts() == "ssssssrsuuuu"
}

test "a mild bump takes a lower least jolt, as well as a contrast" {
  car = car_with([19.0], 0.2).after(the_day)
  usual = car.analyze()
  expect usual.report.rough_spots.is_empty()
  expect_traffic(usual, 8, (6, 6), 0.02, [(6, 0.2, 0.2)])
  expect usual.verdicts() == "ssssssssuuuu"
  expect car.analyze(Options { contrast: 6.0 }) == usual

  found = car.analyze(keen)
  expect is_about(found.report.jolt_level, 0.12)
  found.expect_spots([19.0], 12)
  expect found.verdicts() == "ssssssrsuuuu"
}

test "a loud car with two hard bumps" {
  car = Car { ..car_with([7.8, 19.0], 3.0), hum: 0.35 }.after(the_day)
  usual = car.analyze()
  expect is_about(usual.report.usual_ride, 0.35)
  [whole] = usual.report.rough_spots else panic("the hum makes one spot")
  expect whole.low <= 0.0 and whole.high >= car.floors[8]

  found = car.analyze(keen)
  expect is_about(found.report.jolt_level, 2.1)
  found.expect_spots([7.8, 19.0], 12)
  expect_traffic(found, 8, (6, 6), 0.35, [(2, 3.0, 3.0), (6, 3.0, 3.0)])
  expect found.verdicts() == "ssrsssrsuuuu"
}

test "a bump that's felt only going down" {
  car = Car { ..car_with([19.0]), feels_bumps_going_up: false }.after(the_day)
  usual = car.analyze()
  usual.expect_spots([19.0], 6, 12)
  expect_traffic(usual, 8, (6, 6), 0.02, [(6, 0.02, 0.8)])
  expect usual.verdicts() == "ssssssrsuuuu"

  found = car.analyze(Options { min_share: 0.6 })
  expect found.report.rough_spots.is_empty()
  expect_traffic(found, 8, (6, 6), 0.02, [(6, 0.02, 0.8)])
  expect found.verdicts() == "ssssssusuuuu"
}

test "a test ride takes three trips each way" {
  found = car_with([]).after(test_ride).analyze()
  expect_traffic(found, 5, (3, 3), 0.02)
  expect found.verdicts() == "sssssuuuuuuu"

  short = car_with([]).after(test_ride[..6]).analyze()
  expect_traffic(short, 5, (3, 2), 0.02)
  expect short.verdicts() == "uuuuuuuuuuuu"
}

test "loud trips that match no spacing count for nothing" {
  var car = Car { ..car_with([7.8], 0.2).after(test_ride), hum: 0.35 }
  for height in [5.0, 0.0].repeat(4) { car.go(height) }
  found = car.analyze(keen)
  expect found.report.trips.size == 14
    and found.report.trips[6..].all(trip => trip.placement is :no_spacing)
  expect is_about(found.report.usual_ride, 0.02) and is_about(found.report.jolt_level, 0.12)
  found.expect_spots([7.8], 6)
  expect_traffic(found, 5, (3, 3), 0.02, [(2, 0.2, 0.2)])
  expect found.verdicts() == "ssrssuuuuuuu"
}

test "shaking in the rests counts for nothing" {
  var car = car_with([7.8], 0.2).after(test_ride)
  wanted = car.analyze(keen)
  for rest in wanted.report.rests {
    for at in rest.start..rest.end {
      car.samples[at].y = if at % 2 == 0 { 1.0 } else { -1.0 }
    }
  }

  // The rests help to show which way is up, so the trips' measured rises do change a little.
  found = car.analyze(keen)
  expect found.report.usual_ride == wanted.report.usual_ride
    and found.report.jolt_level == wanted.report.jolt_level
  expect found.report.sections == wanted.report.sections
}

test "a day of ambiguous trips shows nothing" {
  car = Car { ..car_with([19.0]), floors: even_block(13) }.after(six_rounds([8, 0, 11, 0]))
  found = car.analyze(keen)
  expect found.report.trips.size == 24
    and found.report.trips.all(trip => trip.placement is :ambiguous)
  expect found.report.usual_ride == 0.0 and found.report.jolt_level == 0.05
  expect found.report.rough_spots.is_empty()
  expect_traffic(found, 0, (0, 0), 0.0)
  expect found.verdicts() == "uuuuuuuuuuuu"
}

test "the contrast may be as low as 2, and as high as 100" {
  car = car_with([19.0]).after(the_day)
  car.analyze(Options { contrast: 2.0 }).expect_spots([19.0], 12)
  found = car.analyze(Options { contrast: 100.0 })
  expect is_about(found.report.jolt_level, 2.0) and found.report.rough_spots.is_empty()
  expect found.verdicts() == "ssssssssuuuu"
}

test "a long trip counts for no more than a short one in the usual ride" {
  var car = Car { ..car_with([]).after([0, 1, 0, 1, 0]), hum: 0.35 }
  for floor in [12, 0, 12] { car.go(car.floors[floor]) }
  expect is_about(car.analyze().report.usual_ride, 0.02)
  car.go(0.0)
  expect is_about(car.analyze().report.usual_ride, 0.35)
}

test "a spot whose range begins at a floor keeps the section below from being signed off" {
  found = car_with([9.65]).after(test_ride).analyze()
  expect found.report.rough_spots[0].low.is_near(9.2, 1e-9)
  expect found.verdicts() == "ssrrsuuuuuuu"
}

test "three rides to the top and back sign off the whole shaft, even with evenly spaced floors" {
  car = Car { ..car_with([]), floors: each(lobby_block(13), even_block(13)) }
  expect car.after([0, 12, 0, 12, 0, 12, 0]).analyze(keen).verdicts() == "ssssssssssss"
}
