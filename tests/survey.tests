// The jolt level and the survey, as a caller sees them.

import rides { Options, Report }
import ./car { Car, even_block, lobby_block, six_rounds }

const the_day = six_rounds([5, 8, 3, 0])
const test_ride: List<Size> = [0, 5, 0, 5, 0, 5, 0]

fn car_with(take bumps: List<F64>, bump_size: F32 = 0.8) -> Car {
  Car { ..Car.plain(lobby_block(13)), bumps, bump_size, hum: 0.02 }
}

fn driven(take car: Car, route: [Size]) -> Car {
  for floor in route[1..] { car.go(car.floors[floor]) }
  car
}

fn report_of(car: Car, options: Options = Options {}) -> Report { car.analyze(options).report }

fn is_about(found: F64, wanted: F64) -> Bool { found.is_near(wanted, max(0.005, 0.02 * wanted)) }

test "a quiet car with one bump" {
  report = report_of(driven(car_with([19.0]), the_day))
  expect is_about(report.usual_ride, 0.02)
}

test "a loud car with two hard bumps" {
  car = driven(Car { ..car_with([7.8, 19.0], 3.0), hum: 0.35 }, the_day)
  expect is_about(report_of(car).usual_ride, 0.35)
}

test "loud trips that match no spacing count for nothing" {
  var car = Car { ..driven(car_with([7.8], 0.2), test_ride), hum: 0.35 }
  for height in [5.0, 0.0].repeat(4) { car.go(height) }
  report = report_of(car)
  expect report.trips.size == 14 and report.trips[6..].all(trip => trip.placement is :no_spacing)
  expect is_about(report.usual_ride, 0.02)
}

test "a day of ambiguous trips shows nothing" {
  car = driven(Car { ..car_with([19.0]), floors: even_block(13) }, six_rounds([8, 0, 11, 0]))
  report = report_of(car)
  expect report.trips.size == 24 and report.trips.all(trip => trip.placement is :ambiguous)
  expect report.usual_ride == 0.0
}

test "a long trip counts for no more than a short one in the usual ride" {
  var car = Car { ..driven(car_with([]), [0, 1, 0, 1, 0]), hum: 0.35 }
  expect is_about(report_of(driven(car, [0, 12, 0, 12])).usual_ride, 0.02)
  expect is_about(report_of(driven(car, [0, 12, 0, 12, 0])).usual_ride, 0.35)
}
