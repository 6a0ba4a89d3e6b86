import ./lift { Leveling, Lift }

// Returns the rests that are found in part of a recording, having checked that the car is still in
// each of them.
fn checked_rests(car: Lift, start: Size = 0, dropped_at_end: Size = 0) -> List<Span> {
  samples = car.samples[start..car.samples.size - dropped_at_end]
  sensor = Sensor(samples, lift.rate)
  rests = find(sensor, Blocks(sensor, samples), 2.0)
  for rest in rests {
    expect car.speeds[start..][rest.start..rest.end].all(speed => speed.abs() < 0.02)
  }

  rests
}

// A lone bad reading may be left out as a spike, so the tests also spread its error over two.
fn Lift.spoil(edit self, at: Size, error: F64, count: Size) {
  for edit sample in @samples[at..at + count] { sample.z += F32(error / F64(count)) }
}

test "a cruise isn't a rest, even if it's longer than both" {
  var car = Lift { ..Lift(), top_speed: each(0.3, 1.0, 2.5) }
  car.wait(4.0)
  car.go(each(60.0, -60.0))
  car.wait(4.0)
  expect checked_rests(car).size == 2
}

test "a recording may begin at any point in a trip" {
  var car = Lift()
  car.visit([4, 8, 11])
  expect checked_rests(car, start: lift.ticks(each(0.0, 1.5, 3.0, 4.0, 9.0))).size == 3
}

test "a recording may end at any point in a trip" {
  var car = Lift()
  car.wait(8.0)
  car.visit([3, 6])
  car.go(30.0)
  expect checked_rests(car, dropped_at_end: lift.ticks(each(0.0, 1.5, 3.0, 4.0, 9.0))).size == 3
}

test "a car that creeps up to the floor isn't yet at rest" {
  var car = Lift()
  car.wait(8.0)
  car.push(1.0, 2.0)
  car.wait(6.0)
  car.push(-0.85, 2.0)
  car.wait(5.0)
  car.push(-0.15, 0.5)
  car.wait(8.0)
  expect checked_rests(car).size == 2
}

test "drift in a long cruise doesn't make a rest of the crawl after it" {
  leveling = Leveling { speed: 0.1, seconds: 10.0 }
  var car = Lift { ..Lift(), top_speed: 0.6, leveling, warming: each(0.00005, -0.00005) }
  car.wait(each(10.0, 30.0, 50.0, 70.0))
  car.go(60.0)
  car.wait(8.0)
  car.go(0.0)
  car.wait(8.0)
  expect checked_rests(car).size == 3
}

test "a bad reading in one trip doesn't upset the rests around it" {
  var car = Lift()
  car.wait(8.0)
  car.visit([5, 11, 0, 6])
  car.spoil(lift.ticks(each(30.0, 35.0, 60.0)), each(20.0, -20.0, 200.0, -200.0), each(1, 2))
  expect checked_rests(car).size == 5
}

test "a rest between two trips that drift opposite ways isn't a slow cruise" {
  var car = Lift()
  car.wait(8.0)
  car.visit([3])
  (drift, count) = (each(0.12, -0.12, 0.2), each(1, 2))
  for (floor, error) in [(7, drift), (each(0, 11), -drift)] {
    start = car.samples.size
    car.visit([floor])
    car.spoil(start + lift.ticks(1.5), error * lift.rate, count)
  }

  car.visit([3])
  expect checked_rests(car).size == 5
}

test "a car may turn back without a rest, and its cruises still aren't rests" {
  var car = Lift { ..Lift(), top_speed: each(0.4, 1.5) }
  car.wait(8.0)
  for height in [20.0, 5.0, 20.0, 0.0] { car.go(height) }
  car.wait(8.0)
  expect checked_rests(car).size == 2
}

test "a car that's parked for longer than any trip has one long rest" {
  var car = Lift()
  car.visit([5])
  car.wait(700.0)
  car.visit([9])
  expect checked_rests(car).size == 2
}

test "a long wait is a rest, even if a bad reading spoils the first trip" {
  var car = Lift()
  car.wait(700.0)
  car.visit([5, 0])
  car.spoil(lift.ticks(701.0), 30.0, each(1, 2))
  expect checked_rests(car).size == 3
}

test "pauses in a trip that's cut off don't outweigh the long stand before it" {
  var car = Lift()
  car.wait(40.0)
  changes: List<F64> = each([0.07, 0.09, 0.11], [0.31, 0.03, 0.06, 0.12, -0.26, 0.0])
  for change in changes { car.push(change, 2.0) }
  sensor = Sensor(car.samples, lift.rate)
  rests = find(sensor, Blocks(sensor, car.samples), 2.0)
  expect rests.map(rest => rest.start) == [0]
}

test "if every stand is too short to report, there's no rest" {
  var car = Lift()
  car.wait(1.5)
  route: List<F64> = each([30.0], [30.0, 0.0], [10.0, 20.0, 30.0])
  for height in route {
    car.go(height)
    car.wait(1.5)
  }

  expect checked_rests(car).is_empty()
}
