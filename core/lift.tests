// A simulated elevator, which knows the true speed and height behind each of its samples. It
// moves smoothly, and its sensor is noisy, tilted and drifting. tests/car.tests says when to use
// it, and when to use the flawless `Car`.

import math { tau }
import random
import ./sensor { Sample }

pub const rate = 50.0

// A lobby that's taller than the eleven floors above it.
pub const block: List<F64> = List.filled_by(12, i => if i == 0 { 0.0 } else { 0.8 + 2.8 * F64(i) })

// A stretch of rail that shakes the car sideways.
pub data Fault { low: F64, high: F64, strength: F64 }

// The crawl with which a car ends each trip.
pub data Leveling { speed: F64, seconds: F64 }

pub data Lift {
  rng: random.Rng,
  height: F64,
  speed: F64 = 0.0,
  top_speed: F64 = 1.5,
  leveling: Leveling? = none,
  faults: List<Fault> = [],
  // The sensor's flaws. Its offset grows by `warming` each second, and its tilt is in radians.
  noise: F64 = 0.01,
  offset: F64 = 0.15,
  warming: F64 = 0.00002,
  gain: F64 = 1.0,
  tilt: F64 = 0.1,
  samples: List<Sample> = [],
  speeds: List<F64> = [],
  heights: List<F64> = [],
}

pub fn Lift.new(height: F64 = 0.0, seed: Int = 1) -> Lift { Lift { rng: random.new(seed), height } }

pub fn ticks(seconds: F64) -> Int { (seconds * rate).round().to_int() else panic("too long") }

fn Lift.tick(edit self, upward: F64, sideways: F64) {
  @speed += upward / rate
  @height += @speed / rate
  seconds = F64(@samples.size) / rate

  var across = sideways
  for fault in @faults {
    if @speed.abs() > 0.01 and fault.low <= @height <= fault.high {
      across += if @samples.size % 2 == 0 { fault.strength } else { -fault.strength }
    }
  }

  along = (9.78 + upward) * @gain + @offset + @warming * seconds
  x = across * @tilt.cos() + along * @tilt.sin() + @noise * @rng.normal()
  y = @noise * @rng.normal()
  z = along * @tilt.cos() - across * @tilt.sin() + @noise * @rng.normal()
  @samples.push(Sample { x: F32(x), y: F32(y), z: F32(z) })
  @speeds.push(@speed)
  @heights.push(@height)
}

// Keeps the present speed, which may be zero.
pub fn Lift.wait(edit self, seconds: F64) {
  for _ in 0..ticks(seconds) { @tick(0.0, 0.0) }
}

// Changes speed smoothly.
pub fn Lift.push(edit self, change: F64, seconds: F64) {
  for i in 0..ticks(seconds) {
    @tick(change / seconds * (1.0 - (tau * (F64(i) + 0.5) / (seconds * rate)).cos()), 0.0)
  }
}

// Bounces and rocks the car, as people do when they step in.
pub fn Lift.shake(edit self, seconds: F64, strength: F64) {
  for i in 0..ticks(seconds) {
    wave = strength * (tau * 3.0 * (F64(i) + 0.5) / rate).cos()
    @tick(wave, wave)
  }
}

// Goes to a height and stops there.
pub fn Lift.go(edit self, target: F64) {
  ramp = 3.0
  stop = 0.5
  leveling = @leveling else Leveling { speed: 0.0, seconds: 0.0 }
  crawl = leveling.speed * (target - @height).sign()
  rise = target - @height - crawl * (ramp / 2.0 + leveling.seconds + stop / 2.0)
  cruise = max((rise.abs() / @top_speed - ramp).ceil(), 0.0)
  speed = rise / (ramp + cruise)
  @push(speed, ramp)
  @wait(cruise)
  @push(crawl - speed, ramp)
  if @leveling is none { return }
  @wait(leveling.seconds)
  @push(-crawl, stop)
}

// Goes to each of the block's floors in turn, and waits there.
pub fn Lift.visit(edit self, floors: [Int]) {
  for floor in floors {
    @go(block[floor])
    @wait(8.0)
  }
}
