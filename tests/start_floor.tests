// The start floor, as a caller sees it.

import rides { Leg, Options, Placement, Report }
import ./car { Car, Run, expect_trips, lobby_block, rate, six_rounds, the_ride, ticks, verdicts }

fn from(start_floor: Int, car: Car) -> Run { car.analyze(Options { start_floor }) }

fn placements(found: Run) -> List<Placement> { found.report.trips.map(trip => trip.placement) }

fn expect_first_rest_at(found: Run, height: F64) {
  rest = found.report.rests[0]
  expect rest.start == 0 and found.heights[..rest.end].all(other => other == height)
}

fn expect_spot(report: Report, height: F64) {
  [spot] = report.rough_spots else panic("there's one bump")
  expect spot.height.is_near(height, 0.2) and spot.trips.size == 6 and spot.passes == 6
}

test "a short ride in even floors shows nothing with no start floor" {
  found = Car.humming().after(the_ride).analyze()
  expect placements(found) == List.filled(6, Placement.ambiguous)
  expect found.report.rough_spots.is_empty()
  expect verdicts(found.report) == "uuuuuuuuuuuu"
}

test "with one, it finds the bump, and signs off the repair" {
  found = from(5, Car.humming().after(the_ride))
  expect_trips(found.report, the_ride)
  expect_first_rest_at(found, 14.0)
  expect_spot(found.report, 18.2)
  expect verdicts(found.report) == "uuuuusrsuuuu"
  expect verdicts(from(5, Car { ..Car.humming(), bumps: [] }.after(the_ride)).report)
    == "uuuuusssuuuu"
}

test "a wrong start floor is believed, unless the car would leave the shaft" {
  car = Car.humming().after(the_ride)
  report = from(9, car).report
  expect_trips(report, [9, 12, 9, 12, 9, 12, 9])
  expect_spot(report, 29.4)
  expect from(10, car) == car.analyze()
}

test "a start floor is set aside if the car would stop at no floor" {
  route: List<Size> = [0, 5, 0, 5, 0, 5, 0]
  car = Car { ..Car.humming(), floors: lobby_block(13) }.after(route)
  found = from(3, car)
  expect found == car.analyze()
  expect_trips(found.report, route)
  expect_first_rest_at(found, 0.0)
}

test "a stop between floors ends the counting" {
  var car = Car.humming().after([5, 8, 5])
  for height in [18.2, 14.0, 22.4, 14.0] { car.go(height) }
  unassigned: List<(Int, Placement)> = [
    (3, :no_spacing),
    (4, :no_spacing),
    (5, :ambiguous),
    (6, :ambiguous),
  ]
  expect_trips(from(5, car).report, the_ride, unassigned)
}

test "in a long report, a start floor places the trips that only later ones did" {
  whole_shaft: List<Size> = [12, 0]
  route = the_ride[..5] + whole_shaft.repeat(10)
  car = Car.humming().after(route)
  expect_trips(car.analyze().report, route, List.filled_by(5, at => (at + 1, Placement.ambiguous)))
  expect_trips(from(5, car).report, route)
}

test "a start floor is set aside if the recording begins during a trip" {
  var car = Car.humming().after(the_ride)
  car.samples.remove_range(0, ticks(61.0))
  found = from(5, car)
  expect found == car.analyze()
  expect placements(found) == [Placement.cut_off] + List.filled(5, Placement.ambiguous)
}

test "a car that never moves stays at the start floor" {
  car = Car.humming().after([5])
  found = from(5, car)
  expect found.report.rests.size == 1 and found.report.trips.is_empty()
  expect found.heights.all(height => height == 14.0)
  expect car.analyze().heights.all(height => height == 0.0)
}

test "the first rest is at the start floor, though the first trip isn't assigned" {
  var car = Car.humming().after(the_ride[..2])
  car.samples.truncate(car.mid_trips[0])
  expect placements(from(5, car)) == [:cut_off]
  expect_first_rest_at(from(5, car), 14.0)

  // Working back from the last trip would put the first rest at 14 m, but no trip is counted.
  car = Car.humming().after([5])
  for height in [18.2, 0.0, 33.6] { car.go(height) }
  found = from(4, car)
  expect_trips(found.report, [0, 0, 0, 12], [(1, :no_spacing), (2, :no_spacing)])
  expect_first_rest_at(found, car.floors[4])
}

test "a start floor that isn't one of the floors is refused" {
  car = Car.humming().after(the_ride)
  floor = each(13, -1, -2, Int.min_value(), Int.max_value())
  options = Options { start_floor: floor }
  var speeds = List.filled(car.samples.size, 7.0), heights = copy speeds
  _ = rides.analyze(
    car.samples,
    rate,
    car.floors,
    options,
    edit speeds,
    edit heights,
  ) catch problem {
    expect "{problem}"
      == "the start floor, {floor}, isn't one of the floors, which are counted from 0"
    expect speeds.all(speed => speed == 7.0) and heights == speeds
    return
  }

  panic("it was accepted")
}

test "in a long report that never visits the top, a start floor places only the first trip" {
  route = six_rounds([8, 0, 11, 0])
  expect_trips(
    from(0, Car.humming().after(route)).report,
    route,
    List.filled_by(23, at => (at + 2, Placement.ambiguous)),
  )
}

test "so a logger that sticks once there gives no other trip the wrong floors" {
  route = six_rounds([8, 0, 11, 0])
  var car = Car.humming().after(route)
  at = car.mid_trips[12]
  car.samples = car.samples[..at] + List.filled(280, car.samples[at]) + car.samples[at..]
  report = from(0, car).report
  expect report.trips[12].rise.is_near(25.2, 0.05)

  // The wrong rise makes the car seem to visit the top, which places the trips before it.
  stuck = Placement.assigned(Leg { from: 0, to: 9 })
  expect_trips(
    report,
    route,
    [(13, stuck)] + List.filled_by(11, i => (i + 14, Placement.ambiguous)),
  )
  expect report.rough_spots.size == 1 and report.rough_spots[0].height.is_near(18.2, 0.2)
}

type Floor = Int where 0 <= it <= 12
type Stops = List<Floor> where it.size <= 4

test "a start floor changes no rest, time or rise, and nothing at all if it's set aside" (
  real_start: Floor,
  stops: Stops,
  start_floor: Floor,
  cut_seconds: u8,
) {
  var route: List<Size> = [real_start]
  for floor in stops { route.push(floor) }
  route.dedup()
  var car = Car.humming().after(route)
  car.samples.truncate(max(car.samples.size - ticks(F64(cut_seconds % 20)), ticks(60.0)))
  (found, plain) = (from(start_floor, car), car.analyze())
  expect found.report.rests == plain.report.rests
  expect found.report.trips.map(trip => (trip.span, trip.rise))
    == plain.report.trips.map(trip => (trip.span, trip.rise))

  whole = placements(plain).count(placement => placement is not :cut_off)
  counted = route[..whole + 1].map(floor => floor - real_start + start_floor)
  if counted.all(floor => 0 <= floor <= 12) {
    expect placements(found)[..whole] == List.filled_by(whole, at => Placement.assigned(Leg {
      from: counted[at],
      to: counted[at + 1],
    }))

    expect_first_rest_at(found, car.floors[start_floor])
  } else {
    expect found == plain
  }
}
