import ./lift { Lift }

fn stretches_of(car: Lift) -> List<Stretch> {
  sensor = Sensor(car.samples, lift.rate)
  outline(sensor, Blocks(sensor, car.samples), 2.0).stretches
}

// These are rounded to a tenth of a m/s.
fn speeds_of(car: Lift) -> List<F64> { stretches_of(car).map(stretch => stretch.speed.round_to(1)) }

test "a long trip has a steady cruise between its two rests" {
  var car = Lift()
  car.wait(10.0)
  car.go(each(30.0, -30.0))
  car.wait(10.0)
  expect speeds_of(car) == [0.0, 1.5 * car.height.sign(), 0.0]
}

test "a hop to the next floor parts two stretches, though it has no cruise" {
  var car = Lift()
  car.wait(10.0)
  car.go(2.8)
  car.wait(10.0)
  expect speeds_of(car) == [0.0, 0.0]
}

test "people who bounce the car don't end a stretch" {
  var car = Lift()
  car.wait(10.0)
  car.shake(3.0, 2.0)
  car.wait(10.0)
  expect stretches_of(car).map(stretch => stretch.span)
    == [Span { start: 0, end: lift.ticks(23.0) }]
}
