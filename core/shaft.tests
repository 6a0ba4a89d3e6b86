import ./spans { Span }

const even: List<F64> = [0.0, 3.0, 6.0, 9.0, 12.0]
const tower: List<F64> = List.filled_by(50, i => if i == 0 { 0.0 } else { 1.5 + 3.0 * F64(i) })
const usual = Tolerance { meters: 0.3, share: 0.02, max_drift: 0.2 }
const loose = Tolerance { ..usual, meters: 0.6, share: 0.0 }

fn movement(rise: F64, drift: F64? = 0.0) -> Movement {
  Movement { span: Span { start: 1, end: 2 }, seconds: 10.0, rise, drift }
}

fn moved(rises: [F64]) -> List<Movement> { rises.map(rise => movement(rise)) }

fn evidence(
  movements: [Movement],
  floors: [F64] = even,
  tolerance: Tolerance = usual,
  start_floor: Size? = none,
) -> Evidence {
  Evidence { movements, floors, tolerance, start_floor }
}

fn placed(rises: [F64], floors: [F64] = even) -> List<Placement> {
  evidence(moved(rises), floors).place()
}

fn leg(from: Size, to: Size) -> Placement { :assigned(Leg { from, to }) }

test "trips that reach both ends of the shaft are placed, and so are their neighbors" {
  expect placed([3.1, -6.0, 11.8, -2.9]) == [leg(1, 2), leg(2, 0), leg(0, 4), leg(4, 3)]
}

test "a tall lobby places a trip by itself" {
  expect placed([7.0, 3.0], [0.0, 4.0, 7.0, 10.0, 13.0]) == [leg(0, 2), leg(2, 3)]
}

test "trips that could be anywhere aren't placed" {
  expect placed([3.0, 3.0, -6.0]) == [:ambiguous, :ambiguous, :ambiguous]
}

test "a trip that matches no spacing is unassigned, and the car's floor is lost after it" {
  expect placed([12.0, each(-4.5, 0.0, -15.0), -3.0]) == [leg(0, 4), :no_spacing, :ambiguous]
}

test "the tolerance grows with the trip" {
  expect placed([12.5, -11.5, 12.6]) == [leg(0, 4), leg(4, 0), :no_spacing]
  expect placed([12.0, -3.5]) == [leg(0, 4), :no_spacing]
}

test "a trip that's cut off or drifts is unassigned, however well it matches" {
  movements = [movement(12.0, none), movement(-12.0, -0.3), movement(12.0, 0.2)]
  expect evidence(movements).place() == [:cut_off, :too_much_drift, leg(0, 4)]
}

test "a trip that its drift may have put a floor off neither places nor unsettles the others" {
  // This really went down 9 m.
  drifting = Movement { ..movement(-12.0, -0.2), seconds: 30.0 }
  expect evidence([movement(9.0), drifting]).place() == [:ambiguous, :ambiguous]
  expect evidence([movement(12.0), drifting, movement(9.0), movement(-12.0)]).place()
    == [leg(0, 4), :contradicted, leg(1, 4), leg(4, 0)]
}

test "when a trip goes missing, all that it could have misplaced are unassigned" {
  // The car really went from floor 3 to floor 2 after the second trip.
  placements = placed([12.0, -3.0, -3.0, 9.0, -12.0, 3.0])
  expect placements[..4].all(placement => placement is :contradicted)
  expect placements[4..] == [leg(4, 0), leg(0, 1)]
}

test "a tower's long trips are placed, once shorter ones have shown the sensor's gain" {
  rises = [16.5, -16.5, 31.5, -31.5, 19.5, -19.5, 121.5, -121.5].map(rise => rise * 1.015)
  expect placed(rises, tower)[6..] == [leg(0, 40), leg(40, 0)]
  expect placed(rises[4..], tower)[2..] == [:ambiguous, :ambiguous]
}

test "no trip is assigned once ten, and over a fifth, don't fit" {
  round_trip: List<F64> = [12.0, -12.0]
  expect placed(round_trip + List.filled(9, 1.5))[0] == leg(0, 4)
  expect placed(round_trip + List.filled(10, 1.5))[..3] == [:poor_fit, :poor_fit, :no_spacing]
  expect placed(round_trip.repeat(20) + List.filled(10, 1.5))[0] == leg(0, 4)
  expect placed(round_trip.repeat(20) + List.filled(11, 1.5))[0] == :poor_fit
}

type Centimeters = Int where -30 <= it <= 30
type Count = Int where 0 <= it <= 30

test "movements that go nowhere don't change whether the other trips are trusted" (
  round_trips: Count,
  misfits: Count,
  nowhere: Count,
  wobble: Centimeters,
) {
  round_trip: List<F64> = [12.0, -12.0]
  rises = round_trip.repeat(round_trips) + List.filled(misfits, 1.5)
  expect placed(rises + List.filled(nowhere, F64(wobble) / 100.0))[..rises.size] == placed(rises)
}

expect placed([]) == []

type Floor = Int where 0 <= it <= 4
type Route = List<Floor> where it.size <= 12

fn stops_of(route: Route) -> List<Int> {
  var stops: List<Int> = route.map(floor => Int(floor))
  stops.dedup()
  stops
}

fn rises_of(stops: [Int], floors: [F64] = even) -> List<F64> {
  List.filled_by(max(stops.size - 1, 0), at => floors[stops[at + 1]] - floors[stops[at]])
}

test "with even floors, a route is placed exactly when it visits the top and the bottom" (
  route: Route,
) {
  stops = stops_of(route)
  for at, placement in placed(rises_of(stops)) {
    expect placement
      == if stops.has(0) and stops.has(4) { leg(stops[at], stops[at + 1]) } else { :ambiguous }
  }
}

test "one wrong rise between two known floors never puts a trip in the wrong place" (route: Route) {
  stops = stops_of([0, 4] + route.first_items(8) + [0, 4])
  for wrong in 1..stops.size - 2 {
    for error in [-6.0, -3.0, 1.5, 3.0, 6.0] {
      var rises = rises_of(stops)
      rises[wrong] += error
      for at, placement in placed(rises) {
        if placement is :assigned(_) { expect placement == leg(stops[at], stops[at + 1]) }
      }
    }
  }
}

// Floors are 1 to 3 m apart, and rises are in half meters, so a trip may fit two floors from one.
type Spacing = Int where 1 <= it <= 3
type Spacings = List<Spacing> where 1 <= it.size <= 4
type HalfMeters = Int where -12 <= it <= 12
type Rises = List<HalfMeters> where it.size <= 6

// Lists every way to make the rises one after another, as the floors that the car stops at.
fn every_route(rises: [F64], floors: [F64]) -> List<List<Int>> {
  var routes: List<List<Int>> = List.filled_by(floors.size, floor => [floor].list())
  for rise in rises {
    var longer = List<List<Int>>()
    for route in routes {
      for to, height in floors {
        error = height - floors[route[route.size - 1]] - rise
        if rise.abs() > 0.6 and error.abs() <= 0.6 { longer.push(route + [to]) }
      }
    }

    routes = longer
  }

  routes
}

test "a trip is assigned exactly when every route that fits gives it the same floors" (
  spacings: Spacings,
  halves: Rises,
) {
  floors = List.filled_by(spacings.size + 1, floor => F64(spacings[..floor].sum(it => Int(it))))
  rises = halves.map(half => F64(half) / 2.0)
  found = evidence(moved(rises), floors, loose).place()

  var start = 0
  for end in 0..=rises.size {
    if end < rises.size {
      if not every_route([rises[end]], floors).is_empty() { continue }
      expect found[end] == :no_spacing
    }

    routes = every_route(rises[start..end], floors)
    expect found[start..end].has(:contradicted) == routes.is_empty()
    if routes.first() is some(first) {
      for at, placement in found[start..end] {
        is_sure = routes.all(route => route[at..at + 2] == first[at..at + 2])
        expect placement == if is_sure { leg(first[at], first[at + 1]) } else { :ambiguous }
      }
    }

    start = end + 1
  }
}

// Makes the rises a report of `count` trips, by adding some that go nowhere.
fn padded(rises: [F64], count: Int) -> List<F64> { rises + List.filled(count - rises.size, 0.0) }

// Says that the last rise and those before it leave it one pair of floors. The car's floor is lost
// at a rise that no route can make.
fn leaves_one_pair(rises: [F64], floors: [F64]) -> Bool {
  var start = 0
  for end in 1..rises.size {
    if every_route(rises[start..end], floors).is_empty() { start = end }
  }

  Set.of(every_route(rises[start..], floors).map(route => copy route.last_items(2))).size == 1
}

test "from 20 trips, one is ambiguous unless each side leaves it one pair of floors" (
  spacings: Spacings,
  halves: Rises,
) {
  floors = List.filled_by(spacings.size + 1, floor => F64(spacings[..floor].sum(it => Int(it))))
  rises = halves.map(half => F64(half) / 2.0)
  short = evidence(moved(padded(rises, 19)), floors, loose).place()
  long = evidence(moved(padded(rises, 20)), floors, loose).place()
  for at in 0..rises.size {
    rewound = rises[at..].reversed().map(rise => -rise)
    is_placed = leaves_one_pair(rises[..at + 1], floors) and leaves_one_pair(rewound, floors)
    expect long[at]
      == if short[at] is :assigned(_) and not is_placed { :ambiguous } else { short[at] }
  }
}

// Expects no trip but the one at `wrong` to be given floors that it didn't go between.
fn expect_others_right(placements: [Placement], stops: [Int], wrong: Int) {
  for at in 0..stops.size - 1 {
    if at != wrong and placements[at] is :assigned(_) {
      expect placements[at] == leg(stops[at], stops[at + 1])
    }
  }
}

// Puts each rise off by each of the errors in turn, in a report of 20 trips.
fn try_wrong_rises(
  stops: [Int],
  floors: [F64],
  start_floor: Size?,
  errors: [F64],
  gain: F64 = 1.0,
) {
  for wrong in 0..stops.size - 1 {
    for error in errors {
      var rises = rises_of(stops, floors).map(rise => rise * gain)
      rises[wrong] += error
      expect_others_right(placed_from(start_floor, padded(rises, 20), floors), stops, wrong)
    }
  }
}

test "from 20 trips, one wrong rise misplaces no other trip, with the right start floor or none" (
  route: Route,
  lobby: Spacing,
) {
  floors = List.filled_by(5, i => if i == 0 { 0.0 } else { F64(lobby + 3 * (i - 1)) })
  stops = stops_of(route)
  errors = List.filled_by(25, meters => F64(meters - 12))
  try_wrong_rises(stops, floors, none, errors)
  if stops.first() is some(first) { try_wrong_rises(stops, floors, first, errors) }
}

test "trips that aren't placed from both sides don't count toward a poor fit" {
  placements = placed([12.0].list() + [-3.0, 3.0].repeat(15))
  expect placements[0] == leg(0, 4) and placements[1..].all(placement => placement is :ambiguous)
}

type TowerFloor = Int where 1 <= it <= 49
type TowerVisits = List<TowerFloor> where it.size <= 6
type GainError = Int where -19 <= it <= 19  // This is in thousandths.

test "in a tower, any gain that's within the tolerance is measured and taken out" (
  visits: TowerVisits,
  error: GainError,
) {
  var stops: List<Int> = [0, 7, 0, 8, 0, 6, 0]
  for floor in visits { stops.extend([floor, 0]) }
  gain = 1.0 + F64(error) / 1000.0
  rises = List.filled_by(stops.size - 1, at => (tower[stops[at + 1]] - tower[stops[at]]) * gain)
  for at, placement in placed(rises, tower) {
    expect placement is not :assigned(_) or placement == leg(stops[at], stops[at + 1])

    // On a longer trip, half the tolerance's share still can't tell the lobby from the next floor.
    if rises[at].abs() < 115.0 { expect placement is :assigned(_) }
  }
}

test "a wrong rise that's assigned doesn't misplace other trips by passing for the sensor's gain" {
  stops = [0, 1].list() + [0, 46].repeat(8) + [0, 1, 0, 49]
  var rises = List.filled_by(20, at => tower[stops[at + 1]] - tower[stops[at]])
  rises.push(tower[49] + 3.0)
  expect_others_right(placed(rises, tower), stops, 20)
}

type TallFloor = Int where 1 <= it <= 59
type TallVisits = List<TallFloor> where it.size <= 4

test "in a tower, one wrong rise misplaces no other trip, whatever the gain and the start floor" (
  start_floor: TallFloor,
  visits: TallVisits,
  error: GainError,
) {
  floors = List.filled_by(60, i => if i == 0 { 0.0 } else { 1.5 + 3.0 * F64(i) })
  var stops: List<Int> = [0]
  for floor in visits { stops.extend([floor, 0]) }
  stops.extend([1, 0, 59])
  (errors, gain) = ([-6.0, -3.0, -1.5, 1.5, 3.0, 6.0], 1.0 + F64(error) / 1000.0)
  try_wrong_rises([0, 1] + stops, floors, none, errors, gain)
  try_wrong_rises([Int(start_floor)] + stops, floors, start_floor, errors, gain)
}

test "from 20 trips, a tower's long trips are still placed once 100 m has shown the gain" {
  stops = [0, 5, 0, 6].list() + [0, 40].repeat(8) + [0, 6, 0]
  rises = List.filled_by(22, at => (tower[stops[at + 1]] - tower[stops[at]]) * 1.015)
  expect placed(rises, tower) == List.filled_by(22, at => leg(stops[at], stops[at + 1]))
  expect placed(rises[2..], tower)[2..18].all(placement => placement is :ambiguous)
}

test "a trip that's placed by itself stays so, when its neighbor is tried again with the gain" {
  floors = List.filled_by(16, i => if i == 0 { 0.0 } else { 0.8 + 2.8 * F64(i) })

  // The last trip goes from floor 0 to floor 12, but reads more like one between upper floors.
  placements = placed([14.8, -14.8].repeat(10) + [33.7], floors)
  expect placements == [leg(0, 5), leg(5, 0)].repeat(10) + [Placement.ambiguous]
}

fn believed(start_floor: Size?, rises: [F64], floors: [F64] = even) -> Size? {
  evidence(moved(rises), floors, start_floor: start_floor).believed_start()
}

fn placed_from(start_floor: Size?, rises: [F64], floors: [F64] = even) -> List<Placement> {
  evidence(moved(rises), floors, start_floor: believed(start_floor, rises, floors)).place()
}

test "trips are counted from the start floor" {
  expect placed_from(1, [3.0, 3.0, -6.0]) == [leg(1, 2), leg(2, 3), leg(3, 1)]
  expect placed_from(1, []) == []
}

test "the counting ends at a trip that's cut off, drifts or matches no spacing" {
  (lost, why) = each(
    (movement(3.0, none), Placement.cut_off),
    (movement(3.0, 0.3), Placement.too_much_drift),
    (movement(1.5), Placement.no_spacing),
    (movement(0.0), Placement.no_spacing),
  )

  expect evidence([movement(3.0), lost, movement(-3.0)], start_floor: 1).place()
    == [leg(1, 2), why, :ambiguous]
  expect evidence([lost, movement(-3.0)], start_floor: 1).place() == [why, :ambiguous]
}

test "counted trips show the sensor's gain to a longer one" {
  floors = List.filled_by(60, floor => 3.0 * F64(floor))
  rises = [30.0, -30.0, 30.0, -30.0, 150.0].map(rise => rise * 1.015)
  expect placed_from(2, rises, floors)[4] == leg(2, 52)
  expect placed_from(2, rises[2..], floors)[2] == :ambiguous
}

test "from 20 trips, the start floor alone places only the first" {
  rises = [3.0, -3.0].repeat(10)
  expect placed_from(1, rises[..19]).all(placement => placement is :assigned(_))
  expect placed_from(1, rises) == [leg(1, 2)] + List.filled(19, Placement.ambiguous)
}

test "counted trips aren't trusted on a day of poor fit" {
  expect placed_from(1, [3.0].list() + List.filled(9, 1.5))[0] == leg(1, 2)
  expect placed_from(1, [3.0].list() + List.filled(10, 1.5))[0] == :poor_fit
}

test "a wrong start floor doesn't give the trips after the counting a wrong gain" {
  // The car really goes between floors 1 and 31, and then from floor 1 to floor 49.
  rises = [90.0, -90.0, 0.0, 144.0].map(rise => rise * 1.008)
  expect placed_from(0, rises, tower) == [leg(0, 30), leg(30, 0), :no_spacing, :ambiguous]
}

test "the trips after the counting are placed as they are with no start floor" (
  visits: TowerVisits,
  error: GainError,
  start_floor: TowerFloor,
  is_long: Bool,
) {
  var rises: List<F64> = [30.0, -30.0, 30.0, -30.0, 0.0]
  for floor in visits { rises.extend([tower[floor], -tower[floor]]) }
  rises = padded(rises, if is_long { 20 } else { 19 })
  rises = rises.map(rise => rise * (1.0 + F64(error) / 1000.0))
  expect placed_from(start_floor, rises, tower)[5..] == placed(rises, tower)[5..]
}

test "a start floor is set aside if the counting leaves the shaft, or ends between floors" {
  expect believed(2, [3.0, 3.0, -12.0]) == 2
  expect believed(each(1, 3, 4), [3.0, 3.0, -12.0]) is none
  expect believed(1, [4.5], tower) is none
}

test "nothing after the counting rules a start floor out" {
  expect believed(1, [3.0, each(0.0, 1.5, 15.0), 12.0]) == 1
  expect believed(4, []) == 4
}

test "a start floor is set aside if the recording begins during a trip, but not if it ends so" {
  cut_off = movement(3.0, none)
  expect evidence([cut_off], start_floor: 1).believed_start() == 1
  first = Movement { ..cut_off, span: Span { start: 0, end: 1 } }
  expect evidence([first, movement(3.0)], start_floor: 1).believed_start() is none
}

test "a trip whose drift could explain the counting doesn't rule a start floor out" {
  // This really went down 9 m.
  drifting = Movement { ..movement(-12.0, -0.2), seconds: 30.0 }
  movements = [movement(3.0), drifting, movement(12.0)]
  expect evidence(movements, start_floor: 2).believed_start() == 2
  expect evidence(movements, start_floor: 2).place() == [leg(2, 3), :contradicted, leg(0, 4)]
}

test "a start floor is ruled out by the gain that later trips show" {
  rises = [91.5, -91.5, 0.0] + [16.5, -16.5].repeat(4)
  expect believed(1, rises[..3], tower) == 1
  expect believed(1, rises, tower) is none
}

test "a start floor is ruled out by the gain that its own trips show" {
  floors = List.filled_by(60, floor => 3.0 * F64(floor))
  rises = [30.0, -30.0, 30.0, -30.0, 150.0, -150.0, 30.0, -36.0]
  expect believed(2, rises, floors) == 2
  expect believed(1, rises, floors) is none
}

type StartFloor = Int where 0 <= it <= 4

test "a start floor stands exactly when a route from it fits, and then only those routes count" (
  spacings: Spacings,
  halves: Rises,
  start: StartFloor,
) {
  floors = List.filled_by(spacings.size + 1, floor => F64(spacings[..floor].sum(it => Int(it))))
  start_floor = start % floors.size
  rises = halves.map(half => F64(half) / 2.0)
  end = rises.find_where(rise => every_route([rise], floors).is_empty()) else rises.size
  routes = every_route(rises[..end], floors).filter(route => route[0] == start_floor)

  for count in [19, 20] {
    movements = moved(padded(rises, count))
    expect evidence(movements, floors, loose, start_floor: start_floor).believed_start()
      == if routes.is_empty() { none } else { start_floor }
    if routes.is_empty() { continue }

    found = evidence(movements, floors, loose, start_floor: start_floor).place()
    expect found[end..] == evidence(movements, floors, loose).place()[end..]
    for at, placement in found[..end] {
      pair = routes[0][at..at + 2]
      is_sure = routes.all(route => route[at..at + 2] == pair)
      before = every_route(rises[..at + 1], floors).filter(route => route[0] == start_floor)
      has_both_sides = before.all(route => route[at..] == pair)
        and (at == 0 or every_route(rises[at..end], floors).all(route => route[..2] == pair))

      expect placement
        == if is_sure and (count < 20 or has_both_sides) {
          leg(pair[0], pair[1])
        } else {
          :ambiguous
        }
    }
  }
}
