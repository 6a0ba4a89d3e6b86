// A car with a flawless sensor, whose speed changes exactly as a test says.
//
// Use it for a worked example that goes through `analyze`, where the answer is known exactly. Use
// `Lift`, in core/lift.tests, to test one step in core/, or where the sensor should be noisy,
// tilted or drifting. For whole days and other ways to drive, use the simulator in
// hosts/go/simulate.

import math { tau }
import rides { Options, Sample }
import ./runs { Run }

pub const rate = 100.0

pub fn floor_height(floor: Int) -> F64 {
  if floor == 0 { 0.0 } else { 0.8 + 2.8 * F64(floor) }
}

pub fn lobby_block(floor_count: Size) -> List<F64> { List.filled_by(floor_count, floor_height) }

pub fn even_block(floor_count: Size) -> List<F64> {
  List.filled_by(floor_count, floor => 2.8 * F64(floor))
}

// Returns a route from floor 0 that makes the same stops six times over.
pub fn six_rounds(stops: List<Size>) -> List<Size> { [0] + stops.repeat(6) }

pub fn ticks(seconds: F64) -> Int { (seconds * rate).round().to_int() else panic("too long") }

// The ride of README.md's "Check a repair". That counts floors from 1, as the command does.
pub const the_ride: List<Size> = [5, 8, 5, 8, 5, 8, 5]

// Braking that fades begins with a kick, and trails off.
pub type Braking = even | fading

// Returns the share of the change in speed that's been made, once `time`'s share is up.
fn Braking.done(self, time: F64) -> F64 {
  match self {
    :even => time
    :fading => (1.0 - (-3.0 * time).exp()) / (1.0 - (-3.0).exp())
  }
}

// The crawl with which a car ends each trip, and the time that it takes to stop from that.
pub data Leveling { speed: F64 = 0.05, seconds: F64 = 2.0, stop_seconds: F64 = 0.5 }

pub data Car {
  floors: List<F64> = lobby_block(13),
  // The heights of the bumps, and what x reads when the car crosses one.
  bumps: List<F64> = [],
  bump_size: F32 = 0.8,
  feels_bumps_going_up: Bool = true,
  // The trips that feel them, counted from 0. With none, all do.
  jolted_trips: List<Size>? = none,
  // While the car moves, y reads plus and minus this on alternate samples.
  hum: F32 = 0.0,
  top_speed: F64 = 1.0,
  start_seconds: F64 = 2.0,
  braking: Braking = :even,
  brake_seconds: F64 = 2.0,
  // With none, it brakes straight to a stop.
  leveling: Leveling? = none,
  stand_seconds: F64 = 10.0,
  height: F64 = 0.0,
  speed: F64 = 0.0,
  finished_trips: Size = 0,
  // A bump is felt until there are this many samples.
  jolted_until: Size = 0,
  samples: List<Sample> = [],
  // The car's true speed and height at each sample.
  speeds: List<F64> = [],
  heights: List<F64> = [],
  // The sample that's halfway through each leveling.
  mid_crawls: List<Size> = [],
  // The sample that's halfway through each trip.
  mid_trips: List<Size> = [],
}

// Returns a car that passes a bump at 19 m.
pub fn Car.plain(take floors: List<F64>) -> Car { Car { floors, bumps: [19.0] } }

// Returns a car that hums, in 13 even floors with a bump at 18.2 m.
pub fn Car.humming() -> Car { Car { floors: even_block(13), bumps: [18.2], hum: 0.02 } }

// Returns the car once it has stood at the route's first floor, and then gone to each of the
// others.
pub fn Car.after(take self, route: [Size], first_stand: F64 = 60.0) -> Car {
  var car = Car { ..self, height: @floors[route[0]] }
  car.push(0.0, first_stand)
  for floor in route[1..] { car.go(car.floors[floor]) }
  car
}

// Makes one more trip, to any height, and stands there.
pub fn Car.go(edit self, target: F64) {
  leveling = @leveling else Leveling { speed: 0.0, seconds: 0.0, stop_seconds: 0.0 }
  way = (target - @height).sign()
  (top, crawl) = (way * @top_speed, way * leveling.speed)
  count = ticks(@brake_seconds)
  slowing =
    List.filled_by(count + 1, at => top + (crawl - top) * @braking.done(F64(at) / F64(count)))
  braking_meters = (slowing.sum() - (top + crawl) / 2.0) / rate
  crawl_meters = crawl * (leveling.seconds + leveling.stop_seconds / 2.0)
  cruise_seconds = (target - @height - braking_meters - crawl_meters) / top - @start_seconds / 2.0
  @push(top, @start_seconds)
  @mid_trips.push(@samples.size + ticks(cruise_seconds / 2.0))
  @push(0.0, cruise_seconds)
  for at in 0..count { @push(slowing[at + 1] - slowing[at], 1.0 / rate) }
  @mid_crawls.push(@samples.size + ticks(leveling.seconds / 2.0))
  @push(0.0, leveling.seconds)
  @push(-crawl, leveling.stop_seconds)
  @push(0.0, @stand_seconds)
  @finished_trips += 1
}

// Changes the speed evenly.
pub fn Car.push(edit self, change: F64, seconds: F64) {
  for _ in 0..ticks(seconds) {
    before = @height
    @speed += change / seconds / rate
    @height += @speed / rate
    has_crossed = @bumps.any(bump => (before < bump) != (@height < bump))
    if has_crossed and @feels_bumps() { @jolted_until = @samples.size + 5 }

    x: F32 = if @samples.size < @jolted_until { @bump_size } else { 0.0 }
    y: F32 = if @speed.abs() < 1e-6 { 0.0 } else if @samples.size % 2 == 0 { @hum } else { -@hum }
    @samples.push(Sample { x, y, z: F32(9.8 + change / seconds) })
    @speeds.push(@speed)
    @heights.push(@height)
  }
}

fn Car.feels_bumps(self) -> Bool {
  (@feels_bumps_going_up or @speed < 0.0) and (@jolted_trips?.has(@finished_trips) else true)
}

// Bounces the car up and down, from the sample `start`.
pub fn Car.bounce(edit self, start: Size, seconds: F64, hertz: F64, strength: F64) {
  for at in 0..ticks(seconds) {
    @samples[start + at].z += F32(strength * (tau * hertz * (F64(at) + 0.5) / rate).cos())
  }
}

pub fn Car.analyze(self, options: Options = Options {}) -> Run {
  Run(@samples, rate, @floors, options)
}
