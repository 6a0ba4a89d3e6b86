import ./lift { Lift }

test "gravity follows a warming sensor, while the car is busy" {
  var car = Lift { ..Lift(), warming: 0.0002 }
  for _ in 0..15 { car.visit([3, 4, 0]) }
  blocks = Blocks(Sensor(car.samples, lift.rate), car.samples)

  for index in [0, car.samples.size / 2, car.samples.size - 1] {
    expect blocks.gravity_at(index).is_near(9.93 + 0.0002 * F64(index) / lift.rate, 0.025)
  }
}
