// The start floor, as a caller sees it.

import rides { Options, Placement }
import ./car { Car, lobby_block, rate, six_rounds, the_ride, ticks }
import ./runs { Run, leg, refusal }

fn from(start_floor: Int, car: Car) -> Run { car.analyze(Options { start_floor }) }

fn expect_first_rest_at(found: Run, height: F64) {
  rest = found.report.rests[0]
  expect rest.start == 0 and found.heights[..rest.end].all(other => other == height)
}

test "a short ride in even floors shows nothing with no start floor" {
  found = Car.humming().after(the_ride).analyze()
  expect found.placements() == List.filled(6, Placement.ambiguous)
  expect found.report.rough_spots.is_empty()
  expect found.verdicts() == "uuuuuuuuuuuu"
}

test "with a start floor, a short ride finds the bump, and signs off the repair" {
  found = from(5, Car.humming().after(the_ride))
  found.expect_trips(the_ride)
  expect_first_rest_at(found, 14.0)
  found.expect_spots([18.2], 6)
  expect found.verdicts() == "uuuuusrsuuuu"
  expect from(5, Car { ..Car.humming(), bumps: [] }.after(the_ride)).verdicts() == "uuuuusssuuuu"
}

test "a wrong start floor is believed, unless the car would leave the shaft" {
  car = Car.humming().after(the_ride)
  found = from(9, car)
  found.expect_trips([9, 12, 9, 12, 9, 12, 9])
  found.expect_spots([29.4], 6)
  expect from(10, car) == car.analyze()
}

test "a start floor is set aside if the car would stop at no floor" {
  route: List<Size> = [0, 5, 0, 5, 0, 5, 0]
  car = Car { ..Car.humming(), floors: lobby_block(13) }.after(route)
  found = from(3, car)
  expect found == car.analyze()
  found.expect_trips(route)
  expect_first_rest_at(found, 0.0)
}

test "a stop between floors ends the counting" {
  var car = Car.humming().after([5, 8, 5])
  for height in [18.2, 14.0, 22.4, 14.0] { car.go(height) }
  unassigned: List<(Int, Placement)> = [
    (3, :no_spacing),
    (4, :no_spacing),
    (5, :ambiguous),
    (6, :ambiguous),
  ]
  from(5, car).expect_trips(the_ride, unassigned)
}

test "in a long report, a start floor places the trips that only later ones did" {
  whole_shaft: List<Size> = [12, 0]
  route = the_ride[..5] + whole_shaft.repeat(10)
  car = Car.humming().after(route)
  car.analyze().expect_trips(route, List.filled_by(5, at => (at + 1, Placement.ambiguous)))
  from(5, car).expect_trips(route)
}

test "a start floor is set aside if the recording begins during a trip" {
  var car = Car.humming().after(the_ride)
  car.samples.remove_range(0, ticks(61.0))
  found = from(5, car)
  expect found == car.analyze()
  expect found.placements() == [Placement.cut_off] + List.filled(5, Placement.ambiguous)
}

test "a car that never moves stays at the start floor" {
  car = Car.humming().after([5])
  found = from(5, car)
  expect found.report.rests.size == 1 and found.report.trips.is_empty()
  expect found.heights.all(height => height == 14.0)
  expect car.analyze().heights.all(height => height == 0.0)
}

test "the first rest is at the start floor, though the first trip isn't assigned" {
  var car = Car.humming().after(the_ride[..2])
  car.samples.truncate(car.mid_trips[0])
  expect from(5, car).placements() == [:cut_off]
  expect_first_rest_at(from(5, car), 14.0)

  // Working back from the last trip would put the first rest at 14 m, but no trip is counted.
  car = Car.humming().after([5])
  for height in [18.2, 0.0, 33.6] { car.go(height) }
  found = from(4, car)
  found.expect_trips([0, 0, 0, 12], [(1, :no_spacing), (2, :no_spacing)])
  expect_first_rest_at(found, car.floors[4])
}

test "a start floor that isn't one of the floors is refused" {
  car = Car.humming().after(the_ride)
  floor = each(13, -1, -2, Int.min_value(), Int.max_value())
  problem = refusal(car.samples, rate, car.floors, Options { start_floor: floor })
  expect "{problem}"
    == "the start floor, {floor}, isn't one of the floors, which are counted from 0"
}

test "in a long report that never visits the top, a start floor places only the first trip" {
  route = six_rounds([8, 0, 11, 0])
  found = from(0, Car.humming().after(route))
  found.expect_trips(route, List.filled_by(23, at => (at + 2, Placement.ambiguous)))
}

test "with a start floor, a logger that sticks once gives no other trip the wrong floors" {
  route = six_rounds([8, 0, 11, 0])
  var car = Car.humming().after(route)
  at = car.mid_trips[12]
  car.samples = car.samples[..at] + List.filled(280, car.samples[at]) + car.samples[at..]
  found = from(0, car)
  expect found.report.trips[12].rise.is_near(25.2, 0.05)

  // The wrong rise makes the car seem to visit the top, which places the trips before it.
  stuck = leg(0, 9)
  found.expect_trips(route, [(13, stuck)] + List.filled_by(11, i => (i + 14, Placement.ambiguous)))
  expect found.report.rough_spots.size == 1
    and found.report.rough_spots[0].height.is_near(18.2, 0.2)
}

type Floor = Int where 0 <= it <= 12
type Stops = List<Floor> where it.size <= 4

test "a start floor changes no rest, time or rise, and nothing at all if it's set aside" (
  real_start: Floor,
  stops: Stops,
  start_floor: Floor,
  cut_seconds: u8,
) {
  var route: List<Size> = [real_start]
  for floor in stops { route.push(floor) }
  route.dedup()
  var car = Car.humming().after(route)
  car.samples.truncate(max(car.samples.size - ticks(F64(cut_seconds % 20)), ticks(60.0)))
  (found, plain) = (from(start_floor, car), car.analyze())
  expect found.report.rests == plain.report.rests
  expect found.report.trips.map(trip => (trip.span, trip.rise))
    == plain.report.trips.map(trip => (trip.span, trip.rise))

  whole = plain.placements().count(placement => placement is not :cut_off)
  counted = route[..whole + 1].map(floor => floor - real_start + start_floor)
  if counted.all(floor => 0 <= floor <= 12) {
    expect found.placements()[..whole]
      == List.filled_by(whole, at => leg(counted[at], counted[at + 1]))

    expect_first_rest_at(found, car.floors[start_floor])
  } else {
    expect found == plain
  }
}
