import math { tau }
import ./lift { Leveling, Lift }
import ./sensor { Sensor }
import ./steady

// The car has only just stopped.
fn arrival(leveling: Leveling?, rise: F64) -> Lift {
  var car = Lift { ..Lift(), leveling }
  car.wait(20.0)
  car.go(rise)
  car
}

// Returns how many seconds after the sample `stop` the last steady stretch begins.
fn delay(car: Lift, stop: Size) -> F64 {
  sensor = Sensor(car.samples, lift.rate)
  outline = steady.outline(sensor, Blocks(sensor, car.samples), 2.0)
  last = outline.stretches.last() else panic("the car ends by standing")
  expect last.span.end == car.samples.size
  sensor.seconds(last.span.start - stop)
}

test "a rest begins soon after the stop from a crawl" {
  leveling = Leveling { speed: each(0.03, 0.075, 0.14), seconds: each(0.3, 1.0, 5.0) }
  var car = arrival(leveling, each(12.0, -12.0))
  stop = car.samples.size
  car.wait(8.0)
  expect 0.0 <= delay(car, stop) <= 1.0
}

test "a stop is found, though it's abrupt" {
  var car = arrival(Leveling { speed: 0.06, seconds: 3.0 }, each(12.0, -12.0))

  // This takes back the half second of stopping, and does it faster.
  car.samples.truncate(car.samples.size - lift.ticks(0.5))
  car.push(-car.speeds[car.samples.size - 1], each(0.04, 0.1))
  stop = car.samples.size
  car.wait(8.0)
  expect 0.0 <= delay(car, stop) <= 1.0
}

test "if people bounce the car as it stops, its rest begins once they've finished" {
  var car =
    arrival(Leveling { speed: each(0.04, 0.06), seconds: each(2.0, 5.0) }, each(12.0, -12.0))
  car.shake(3.0, 1.0)
  stop = car.samples.size
  car.wait(8.0)
  expect 0.0 <= delay(car, stop) <= 1.0
}

test "brief, sharp braking may still be followed by a crawl" {
  var car = Lift()
  car.wait(20.0)
  car.push(0.3, 2.0)
  car.wait(10.0)
  car.push(-0.25, 0.5)
  car.wait(3.0)
  car.push(-0.05, 0.5)
  stop = car.samples.size
  car.wait(8.0)
  expect 0.0 <= delay(car, stop) <= 1.0
}

test "a recording may begin during a crawl" {
  var car = arrival(Leveling { speed: 0.05, seconds: 5.0 }, each(12.0, -12.0))
  car.samples = car.samples.last_items(lift.ticks(4.0))
  car.wait(8.0)
  expect 0.0 <= delay(car, lift.ticks(4.0)) <= 1.0
}

test "a bounce isn't a crawl, even if it swings to one side" {
  var car = arrival(none, 12.0)
  stop = car.samples.size
  car.wait(12.0)
  (hertz, swing) = (each(1.0, 2.0, 4.0), each(0.035, -0.035))
  start = stop + lift.ticks(each(1.0, 3.0))
  for i in 0..lift.ticks(3.0) {
    phase = tau * hertz * (F64(i) + 0.5) / lift.rate
    car.samples[start + i].z += F32(swing * tau * hertz * phase.sin())
  }

  expect delay(car, stop) <= 1.0
}

test "a bad reading isn't a stop" {
  var car = arrival(none, 12.0)
  stop = car.samples.size
  car.wait(12.0)
  car.samples[stop + lift.ticks(3.0)].z += F32(each(3.0, -3.0))
  expect delay(car, stop) <= 1.0
}

test "a car that stops, and then moves a little to meet its floor, wasn't crawling" {
  var car = arrival(none, 12.0)
  stop = car.samples.size
  speed = each(0.04, -0.04)
  car.wait(each(2.0, 4.5))
  car.push(speed, 0.5)
  car.wait(2.0)
  car.push(-speed, 0.5)
  car.wait(8.0)
  expect delay(car, stop) <= 1.0
}
