import random
import ./core/lift { Fault, Leveling, Lift }
import ./tests/runs { Run, leg }

fn run(samples: [Sample], options: Options = Options {}) -> Run {
  Run(samples, lift.rate, lift.block, options)
}

fn is_close(found: [F64], truth: [F64], tolerance: F64) -> Bool {
  for at, value in found {
    if not value.is_near(truth[at], tolerance) { return false }
  }

  found.size == truth.size
}

fn lift_at_lobby() -> Lift {
  var car = Lift()
  car.wait(8.0)
  car
}

test "speed and height follow the car, though the sensor drifts" {
  var car = Lift { ..lift_at_lobby(), warming: 0.0001 }
  car.visit([11, 10, 3, 0])
  found = run(car.samples)
  expect is_close(found.speeds, car.speeds, 0.02)
  expect is_close(found.heights, car.heights, 0.05)
  expect found.placements() == [leg(0, 11), leg(11, 10), leg(10, 3), leg(3, 0)]
}

test "speed is exactly zero in a rest, even while people bounce the car" {
  var car = lift_at_lobby()
  car.visit([2])
  car.shake(3.0, 1.0)
  car.wait(3.0)
  car.visit([0])
  found = run(car.samples)
  expect found.report.rests.size == 3
  for rest in found.report.rests {
    expect found.speeds[rest.start..rest.end].all(speed => speed == 0.0)
  }
}

test "a long cruise isn't a rest, though the stands around it are too short to count" {
  var car = lift_at_lobby()
  car.wait(8.0)
  car.visit([11, 0, 11, 0, 11, 0, 11, 0, 11, 0])
  car.wait(8.0)
  rests = run(car.samples, Options { min_rest_seconds: 10.0 }).report.rests
  expect rests.map(rest => car.speeds[rest.start].round_to(1)) == [0.0, 0.0]
}

test "a trip that the recording cuts off gets its speed from the one rest that it has" {
  var car = Lift()
  car.visit([6, 9])
  car.go(0.0)
  (start, end) = (lift.ticks(5.0), car.samples.size - lift.ticks(6.0))
  found = run(car.samples[start..end])
  expect is_close(found.speeds, car.speeds[start..end], 0.03)
  expect found.placements() == [:cut_off, :ambiguous, :cut_off]
}

test "a sensor that reads high still ends each trip exactly at its floor" {
  var car = Lift { ..Lift(), gain: 1.015 }
  car.wait(8.0)
  car.visit([11, 4])
  found = run(car.samples)
  expect found.report.trips[0].rise > lift.block[11] + 0.3
  expect found.report.rests.map(rest => found.heights[rest.start])
    == [0.0, lift.block[11], lift.block[4]]
  expect is_close(found.heights, car.heights, 0.05)
  expect is_close(found.speeds, car.speeds, 0.02)
}

test "a stop between floors is unassigned, and its height is worked out from a known floor" {
  var car = Lift(lift.block[3] + 1.4)
  car.wait(8.0)
  car.visit([0, 5])
  car.go(lift.block[7] + 1.4)
  car.wait(8.0)
  found = run(car.samples)
  expect found.placements() == [:no_spacing, leg(0, 5), :no_spacing]
  expect is_close(found.heights, car.heights, 0.2)
}

test "a trip with a bad reading is unassigned" {
  var car = lift_at_lobby()
  car.visit([5, 0, 2])
  car.samples[lift.ticks(35.0)].z += 30.0
  expect run(car.samples).placements() == [leg(0, 5), :too_much_drift, leg(0, 2)]
}

// The rail is bent a little above the sixth floor.
fn shuddering_lift() -> Lift {
  Lift { ..lift_at_lobby(), faults: [Fault { low: 18.9, high: 19.1, strength: 0.8 }] }
}

test "a bent rail is located, on the way up and on the way down" {
  var car = shuddering_lift()
  car.visit([11, 2, 0, 7, 6, 0])
  spots = run(car.samples).report.rough_spots
  expect spots.size == 1
  expect spots[0].height.is_near(19.0, 0.15) and spots[0].strength.is_near(0.8, 0.05)
  expect spots[0].trips == [0, 1, 3, 4] and spots[0].passes == 4

  expect run(car.samples, Options { min_trips: 4 }).report.rough_spots.size == 1
  expect run(car.samples, Options { min_trips: 5 }).report.rough_spots.is_empty()
  expect run(car.samples, Options { min_jolt: 1.0 }).report.rough_spots.is_empty()
}

// These are in tenths of a m/s², and tenths of a m/s.
type Offset = Int where -8 <= it <= 8
type TopSpeed = Int where 6 <= it <= 30

test "however the sensor is mounted or offset, and the car is driven, only the rail jolts it" (
  offsets: [Offset; 3],
  tilt: u8,
  top_speed: TopSpeed,
  seed: u8,
) {
  var car = Lift {
    ..Lift(seed: seed),
    faults: shuddering_lift().faults,
    tilt: F64(tilt) / 40.0,
    top_speed: F64(top_speed) / 10.0,
  }

  car.wait(8.0)
  car.visit([11, 10, 0])
  [x, y, z] = offsets.map(offset => F32(F64(offset) / 10.0)) else panic("there are three")
  samples = car.samples.map(it => Sample { x: it.x + x, y: it.y + y, z: it.z + z })
  found = run(samples, Options { min_jolt: 0.08, min_trips: 1 })
  spots = found.report.rough_spots
  expect spots.size == 1
  expect spots[0].height.is_near(19.0, 0.2) and spots[0].strength.is_near(0.8, 0.05)

  // Once in a long while, noise puts a slow car's long trip outside the tolerance.
  crossings: List<Size> = [0, 2]
  expect spots[0].trips == crossings.filter(at => found.placements()[at] is not :no_spacing)
}

test "a trip that matches no spacing doesn't make up the count, though it felt the fault" {
  var car = shuddering_lift()
  car.visit([11, 0])
  car.go(lift.block[7] + 1.0)
  car.wait(8.0)
  expect run(car.samples).placements()[2] == :no_spacing
  expect run(car.samples).report.rough_spots.is_empty()
  expect run(car.samples, Options { min_trips: 2 }).report.rough_spots[0].trips == [0, 1]
}

// The car stalls between floors, and on the way there its sensor is knocked sideways for a second.
fn with_stall(take car: Lift, knock: F64) -> Lift {
  start = car.samples.size + lift.ticks(5.0)
  car.go(lift.block[7] + 1.0)
  car.wait(8.0)
  for edit sample in car.samples[start..start + lift.ticks(1.0)] { sample.y += F32(knock) }
  car
}

test "a knock in an unassigned trip doesn't make a rough spot of a smooth shaft" {
  var car = lift_at_lobby()
  car.visit([2, 0, 2, 0])
  found = run(with_stall(car, each(0.0, 40.0, 150.0)).samples, Options { min_jolt: 0.1 })
  expect found.placements()[..4] == [leg(0, 2), leg(2, 0), leg(0, 2), leg(2, 0)]
  expect found.placements()[4..].all(placement => placement is not :assigned(_))
  expect found.report.rough_spots.is_empty()
}

test "whatever an unassigned trip feels, the spots stay as they were" (knock: i8, seed: u8) {
  var car = Lift { ..shuddering_lift(), rng: random.new(seed) }
  car.visit([8, 0, 7, 0])
  before = run(car.samples).report
  [wanted] = before.rough_spots else panic("there's one fault")
  found = run(with_stall(car, F64(knock)).samples)
  [spot] = found.report.rough_spots else panic("there's one fault")

  expect found.placements()[4..].all(placement => placement is not :assigned(_))
  expect RoughSpot { ..spot, strength: wanted.strength } == wanted

  // Gravity is judged from all the samples, so a rest's edge may move by a quarter of a second.
  is_cut_alike =
    before.trips.map(trip => trip.span) == found.report.trips[..4].map(trip => trip.span)
  expect spot.strength.is_near(wanted.strength, if is_cut_alike { 0.0 } else { 0.001 })
}

test "a stall that happens to match a spacing is caught by where the trip began" {
  var car = shuddering_lift()
  car.visit([11, 0, 3, 0])
  car.go(lift.block[9] + 1.4)  // This is nearly as far as from floor 1 to floor 11.
  car.wait(8.0)
  found = run(car.samples)
  expect found.placements()[4] == :contradicted
  expect found.report.rough_spots.is_empty()
}

test "trips that can't be placed in the shaft locate nothing" {
  var car = Lift { ..Lift(lift.block[5]), faults: shuddering_lift().faults }
  car.wait(8.0)
  car.visit([8, 5, 8, 5])
  found = run(car.samples, Options { min_trips: 1 })
  expect found.placements() == [:ambiguous, :ambiguous, :ambiguous, :ambiguous]
  expect found.report.rough_spots.is_empty()
}

type Floor = Int where 0 <= it <= 11
type Route = List<Floor> where it.size <= 5

test "on any route, the report agrees with what the car really did" (route: Route, seed: u8) {
  // One long trip could fit in two places, so the first goes the whole way up.
  var stops: List<Int> = [0, 11]
  for floor in route { stops.push(floor) }
  stops.dedup()
  var car = Lift { ..shuddering_lift(), rng: random.new(seed) }
  car.visit(stops[1..])
  found = run(car.samples, Options { min_trips: 2 })

  expect found.report.trips.size == stops.size - 1
  var crossings = List<Size>()
  for at in 0..stops.size - 1 {
    expect found.report.trips[at].placement == leg(stops[at], stops[at + 1])
    if (stops[at] <= 6) != (stops[at + 1] <= 6) { crossings.push(at) }
  }

  expect is_close(found.heights, car.heights, 0.1)
  spots = found.report.rough_spots
  expect spots.size == Int(crossings.size >= 2)
  expect spots.all(spot => spot.trips == crossings and spot.height.is_near(19.0, 0.15))
}

// This is in tenths.
type Contrast = Int where 20 <= it <= 1000

test "a contrast does just what a least jolt of the reported level would" (
  contrast: Contrast,
  route: Route,
  seed: u8,
) {
  car = tour(Lift { ..shuddering_lift(), rng: random.new(seed) }, route, 1.0)
  options = Options { min_jolt: 0.01, min_trips: 1, contrast: F64(contrast) / 10.0 }
  found = run(car.samples, options)
  expect found.report.jolt_level == options.contrast * found.report.usual_ride
  expect found == run(car.samples, Options { min_jolt: found.report.jolt_level, min_trips: 1 })

  plain = run(car.samples)
  expect found.report.rests == plain.report.rests and found.report.trips == plain.report.trips
  expect found.speeds == plain.speeds and found.heights == plain.heights
}

// The plain survey sorts everything, and goes through all of a trip's readings for each section.
data PlainTrip { leg: Leg, readings: List<(F64, F64)> }

fn plain_middle(values: [F64]) -> F64 { values.sorted().get(values.size / 2) else 0.0 }

fn plain_trips(samples: [Sample], found: Run) -> List<PlainTrip> {
  var assigned = List<PlainTrip>()
  for trip in found.report.trips {
    :assigned(its_leg) = trip.placement else continue
    track = sensor.Track(samples[trip.span.start..trip.span.end])
    var readings = List<(F64, F64)>()
    for at in trip.span.start..trip.span.end {
      if found.speeds[at].abs() < 0.1 { continue }
      readings.push((found.heights[at], track.sideways(samples[at])))
    }

    assigned.push(PlainTrip { leg: its_leg, readings })
  }

  assigned
}

fn plain_traffic(through: [PlainTrip], bottom: F64, top: F64) -> Traffic {
  hardest = through.map(trip => {
    trip.readings.filter(it => bottom <= it.0 < top).map(it => it.1).max() else 0.0
  })

  Traffic { trips: through.size, roughness: plain_middle(hardest) }
}

// This is in tenths of a meter.
type Place = Int where 0 <= it <= 316

test "wherever the fault is, the ride and the survey are what a plain version finds" (
  route: Route,
  place: Place,
  strength: u8,
  crawl: CrawlSpeed,
  is_keen: Bool,
  wants_every_pass: Bool,
  seed: u8,
) {
  low = F64(place) / 10.0
  var car = Lift {
    ..Lift(seed: seed),
    faults: [Fault { low, high: low + 0.2, strength: F64(strength) / 256.0 }],
    leveling: Leveling { speed: F64(crawl) / 100.0, seconds: 2.0 },
  }

  car.wait(8.0)
  car.visit([11, 0])
  car = with_stall(tour(car, route, 1.0), 1.0)
  options = Options {
    min_trips: 2,
    min_jolt: 0.1,
    min_share: if wants_every_pass { 1.0 } else { 0.2 },
    contrast: if is_keen { 20.0 } else { 0.0 },
  }

  found = run(car.samples, options)
  assigned = plain_trips(car.samples, found)
  moving = assigned.filter(trip => not trip.readings.is_empty())
  ride = plain_middle(moving.map(trip => plain_middle(trip.readings.map(it => it.1))))
  level = max(0.1, options.contrast * ride)
  expect found.report.usual_ride == ride and found.report.jolt_level == level

  expect found.report.sections.size == 11
  for at, section in found.report.sections {
    (bottom, top) = (lift.block[at], lift.block[at + 1])
    ups = assigned.filter(
      trip => lift.block[trip.leg.from] <= bottom and lift.block[trip.leg.to] >= top
    )
    downs = assigned.filter(
      trip => lift.block[trip.leg.from] >= top and lift.block[trip.leg.to] <= bottom
    )
    expect section.up == plain_traffic(ups, bottom, top)
    expect section.down == plain_traffic(downs, bottom, top)

    // Floors and ranges are both in whole tenths of a meter.
    is_rough =
      found.report.rough_spots.any(spot => spot.low < top + 0.05 and spot.high > bottom - 0.05)
    is_good = [section.up, section.down].all(way => way.trips >= 2 and way.roughness < level)
    expect section.verdict == if is_rough { :rough } else if is_good { :smooth } else { :unsure }
  }
}

type Seconds = Int where 1 <= it <= 30
type Stands = List<(Floor, Seconds)> where it.size <= 8

test "whatever the shortest rest may be, the rests are the car's stands that last that long" (
  stands: Stands,
  shortest: Seconds,
  top_speed: TopSpeed,
) {
  var car = Lift { ..Lift(), top_speed: F64(top_speed) / 10.0 }
  car.wait(40.0)
  var real = [Span { start: 0, end: car.samples.size }].list()
  for (floor, seconds) in stands {
    if car.height.is_near(lift.block[floor], 0.1) { continue }
    car.go(lift.block[floor])
    start = car.samples.size
    car.wait(4.0 + F64(seconds))
    real.push(Span { start, end: car.samples.size })
  }

  rests = run(car.samples, Options { min_rest_seconds: F64(shortest) }).report.rests
  for rest in rests {
    expect car.speeds[rest.start..rest.end].all(speed => speed.abs() < 0.02)
  }

  // A rest begins a little after the car stops, and ends a little before it starts.
  for stand in real.filter(stand => stand.size() >= lift.ticks(F64(shortest) + 2.0)) {
    middle = (stand.start + stand.end) / 2
    expect rests.any(rest => rest.start <= middle < rest.end)
  }
}

type Percent = Int where 0 <= it <= 99

test "a bad reading, anywhere in a trip, doesn't give it the wrong floors" (
  floor: Floor,
  when: Percent,
  size: i8,
  seed: u8,
) {
  var car = Lift { ..lift_at_lobby(), rng: random.new(seed) }
  car.visit([11, 0])
  start = car.samples.size
  car.go(lift.block[max(floor, 1)])
  car.samples[start + (car.samples.size - start) * when / 100].z += F32(size) / 10.0
  car.wait(20.0)
  for at, placement in run(car.samples).placements() {
    if placement is :assigned(_) {
      expect placement == [leg(0, 11), leg(11, 0), leg(0, max(floor, 1))][at]
    }
  }
}

// These are in hundredths of a m/s, and tenths of a second.
type CrawlSpeed = Int where 3 <= it <= 30
type CrawlTime = Int where 0 <= it <= 50

// People step in and bounce the car at each floor. The first trip goes the whole way up.
fn tour(take car: Lift, route: Route, bounce: F64) -> Lift {
  var stops: List<Int> = [11]
  for floor in route { stops.push(floor) }
  stops.dedup()
  for floor in stops {
    car.go(lift.block[floor])
    car.wait(2.0)
    car.shake(2.0, bounce)
    car.wait(3.0)
  }

  car
}

// A bounce is the only movement in a rest, and is at most 0.012 m.
fn expect_true_motion(found: Run, car: Lift) {
  for rest in found.report.rests {
    height = car.heights[rest.start]
    expect car.speeds[rest.start].abs() < 0.01
    expect car.heights[rest.start..rest.end].all(other => other.is_near(height, 0.015))
  }

  for trip in found.report.trips {
    Span { start, end } = trip.span
    expect is_close(found.speeds[start..end], car.speeds[start..end], 0.02)
  }

  expect is_close(found.heights, car.heights, 0.15)
}

test "however a car levels, it gets the floors and spots of one that brakes straight to a stop" (
  speed: CrawlSpeed,
  time: CrawlTime,
  route: Route,
  bounce: u8,
  seed: u8,
) {
  car = Lift { ..shuddering_lift(), rng: random.new(seed) }
  leveling = Leveling { speed: F64(speed) / 100.0, seconds: F64(time) / 10.0 }
  straight = tour(car, route, F64(bounce) / 128.0)
  leveled = tour(Lift { ..car, leveling }, route, F64(bounce) / 128.0)
  wanted = run(straight.samples, Options { min_trips: 1 })
  found = run(leveled.samples, Options { min_trips: 1 })

  expect_true_motion(wanted, straight)
  expect_true_motion(found, leveled)
  expect found.placements() == wanted.placements()
  expect found.placements().all(placement => placement is :assigned(_))
  [wanted_spot] = wanted.report.rough_spots else panic("there's one fault")
  [spot] = found.report.rough_spots else panic("there's one fault")
  expect spot.trips == wanted_spot.trips and spot.height.is_near(19.0, 0.15)
}

test "a hop that's hardly faster than its crawl is still a trip" {
  (speed, seconds) = each((0.27, 4.5), (0.28, 4.7), (0.3, 4.0))
  var car = Lift { ..lift_at_lobby(), leveling: Leveling { speed, seconds } }
  car.visit([11, 10, 11])
  expect run(car.samples).placements() == [leg(0, 11), leg(11, 10), leg(10, 11)]
}

test "a slow start after a short stand isn't taken for the last trip's stop" {
  var car = lift_at_lobby()
  car.go(lift.block[11])
  car.wait(each(4.0, 5.0, 6.0))
  creep = each(0.03, 0.05, 0.1)
  car.push(-creep, 0.5)
  car.wait(each(0.5, 1.0))
  car.push(creep - 1.0, 2.0)
  car.wait(car.height - lift.block[9] - 1.0)
  car.push(1.0, 2.0)
  car.wait(8.0)
  expect run(car.samples).placements() == [leg(0, 11), leg(11, 9)]
}

type Event = wait(u8) | push(i8) | shake(u8) | glitch(i16)
type Events = List<Event> where it.size <= 12

test "whatever the car does, each sample is in one rest or trip, and gets finite answers" (
  events: Events,
) {
  // This is longer than the events can spend speeding up, as it would be in any day's recording.
  var car = Lift()
  car.wait(40.0)
  for event in events {
    match event {
      :wait(tenths) => car.wait(F64(tenths) / 10.0)
      :push(change) => car.push(F64(change) / 100.0, 2.0)
      :shake(strength) => car.shake(1.0, F64(strength) / 10.0)
      :glitch(size) => car.samples[car.samples.size - 1].x += F32(size) / 200.0
    }
  }

  found = run(car.samples, Options { min_trips: 1 })
  parts = found.report.rests + found.report.trips.map(trip => trip.span)
  var covered = 0
  for span in parts.sorted_by(span => span.start) {
    expect span.start == covered and span.end > covered
    covered = span.end
  }

  expect covered == car.samples.size
  expect found.speeds.all(speed => speed.is_finite())
  expect found.heights.all(height => height.is_finite())
  for rest in found.report.rests {
    expect found.heights[rest.start..rest.end].all(height => height == found.heights[rest.start])
  }
}

type Extreme = least | usual | most
type Glitches = List<(u16, F32)> where it.size <= 3

fn Extreme.of(self, least: F64, usual: F64, most: F64) -> F64 {
  match self {
    :least => least
    :usual => usual
    :most => most
  }
}

test "no readings, rate or options that are accepted give a panic, or answers that aren't finite" (
  glitches: Glitches,
  extremes: [Extreme; 9],
  size: u16,
) {
  var car = shuddering_lift()
  car.visit([8, 0])
  car.samples.truncate(Int(size) + 2)

  // Each glitch is taken back by the next sample, so the mean reading is still gravity's.
  for (at, glitch) in glitches {
    if not glitch.is_finite() { continue }
    first = Int(at) % (car.samples.size - 1)
    car.samples[first].z += glitch
    car.samples[first + 1].z -= glitch
  }

  endless = F64.infinity()
  options = Options {
    min_rest_seconds: extremes[0].of(1.0, 2.0, endless),
    tolerance_meters: extremes[1].of(0.0, 0.3, endless),
    tolerance_share: extremes[2].of(0.0, 0.02, 0.999),
    max_drift: extremes[3].of(0.0, 0.2, endless),
    min_jolt: extremes[4].of(1e-300, 0.3, F64.max_value()),
    min_trips: 1,
    min_share: extremes[5].of(0.0, 0.2, 1.0),
    spot_radius: extremes[6].of(0.1, 0.5, endless),
    contrast: extremes[8].of(0.0, 2.0, 100.0),
  }

  rate = extremes[7].of(10.0, lift.rate, 100_000.0)
  var speeds = List.filled(car.samples.size, F64.nan()), heights = copy speeds
  report = analyze(car.samples, rate, lift.block, options, edit speeds, edit heights) catch _ {
    return
  }

  expect speeds.all(speed => speed.is_finite()) and heights.all(height => height.is_finite())
  expect 0.0 <= report.usual_ride < endless and report.jolt_level >= options.min_jolt
  for spot in report.rough_spots {
    expect spot.trips.size <= spot.passes and report.jolt_level <= spot.strength < endless
  }
}

test "a few seconds that are mostly spent speeding up don't show what rest looks like" {
  var car = lift_at_lobby()
  for change in [-0.37, -0.78, -0.23, -0.72, -0.55, -0.24] { car.push(change, 2.0) }
  expect run(car.samples) fails :no_rest
}

test "floors have to go up" {
  expect check_floors([0.0]) fails :too_few_floors
  expect check_floors([0.0, each(0.0, -3.0, 12_000.0, F64.nan())]) fails :bad_floor(1)
  expect check_floors([F64.nan(), 3.0]) fails :bad_floor(0)
  expect check_floors([-6.0, -3.0, 0.0]) succeeds
}

test "a car that never moves has one rest" {
  car = lift_at_lobby()
  found = run(car.samples)
  expect found.report.rests == [Span { start: 0, end: car.samples.size }]
  expect found.report.trips.is_empty()
}

test "input that's refused leaves the arrays alone" {
  samples = lift_at_lobby().samples[..3]
  var speeds = [7.0; 3], heights = [7.0; 3], short = [7.0; 2]
  expect analyze(samples, 50.0, lift.block, Options {}, edit speeds, edit heights) fails :no_rest
  expect analyze(
    samples,
    0.0,
    lift.block,
    Options {},
    edit speeds,
    edit heights,
  ) fails :bad_recording(_)
  expect analyze(
    samples,
    50.0,
    lift.block,
    Options {},
    edit short,
    edit heights,
  ) fails :wrong_array_size
  expect analyze(
    samples,
    50.0,
    lift.block,
    Options {},
    edit speeds,
    edit short,
  ) fails :wrong_array_size
  expect analyze(samples, 50.0, [], Options {}, edit speeds, edit heights) fails :too_few_floors
  expect speeds == [7.0; 3] and heights == [7.0; 3] and short == [7.0; 2]
}
