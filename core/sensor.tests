import ./lift { Lift }

const still = Sample { x: 0.0, y: 0.0, z: 9.8 }

test "finds which way is up, however the sensor is mounted" {
  var car = Lift { ..Lift(), tilt: each(0.0, 0.4, 1.57, 3.14), noise: 0.0, offset: 0.0 }
  car.wait(5.0)
  car.go(3.0)
  sensor = Sensor(car.samples, lift.rate)

  // Halfway through speeding up, the car gains 2/3 m/s each second.
  fastest = car.samples[lift.ticks(6.5)]
  expect sensor.vertical(car.samples[0]).is_near(9.78, 0.001)
  expect sensor.vertical(fastest).is_near(9.78 + 2.0 / 3.0, 0.001)
  expect Track(car.samples).sideways(fastest) < 0.001
}

test "bad readings don't change which way is up" {
  sensor = Sensor(List.filled(99, still) + [Sample { ..still, x: 400.0 }], 100.0)
  expect sensor.vertical(Sample { x: 1.0, y: 0.0, z: 2.0 }).is_near(2.0, 1e-9)
}

test "if most readings are blank, the rest show which way is up" {
  blank = Sample { x: 0.0, y: 0.0, z: 0.0 }
  sensor = Sensor([blank, blank, Sample { ..blank, z: 30.0 }], 100.0)
  expect sensor.vertical(still).is_near(9.8, 1e-6)
}

test "sideways acceleration is measured in any direction across the shaft" {
  track = Track([Sample { ..still, z: 10.8 }, Sample { ..still, z: 8.8 }])
  expect track.sideways(Sample { x: 0.3, y: -0.4, z: 11.0 }).is_near(0.5, 1e-6)
}

test "refuses a rate that's out of range" {
  expect Sensor([still], each(9.9, 0.0, -50.0, 100_001.0, F64.nan())) fails :bad_rate
}

test "refuses a sample that isn't finite" {
  bad = F32(each(F64.nan(), F64.infinity()))
  sample = each(Sample { ..still, x: bad }, Sample { ..still, y: bad }, Sample { ..still, z: bad })
  expect Sensor([still, sample], 100.0) fails :bad_sample(1)
}

test "refuses readings in g, in ft/s² or without gravity" {
  expect Sensor([Sample { ..still, z: F32(each(1.0, 32.2, 0.0)) }], 100.0) fails :no_gravity(_)
}

expect Sensor([], 100.0) fails :no_samples
