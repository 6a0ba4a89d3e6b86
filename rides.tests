import ./core/lift { Lift }

data Run { report: Report, speeds: List<F64>, heights: List<F64> }

// The arrays start out dirty, so that a sample that's skipped shows up.
fn run(samples: [Sample], options: Options = Options {}) -> Run {
  var speeds = List.filled(samples.size, F64.nan()), heights = List.filled(samples.size, F64.nan())
  report = analyze(samples, lift.rate, lift.block, options, edit speeds, edit heights)
  Run { report, speeds, heights }
}

fn is_close(found: [F64], truth: [F64], tolerance: F64) -> Bool {
  for at, value in found {
    if not value.is_near(truth[at], tolerance) { return false }
  }

  found.size == truth.size
}

fn placements(found: Run) -> List<Placement> { found.report.trips.map(trip => trip.placement) }
fn leg(from: Size, to: Size) -> Placement { :assigned(Leg { from, to }) }

fn lift_at_lobby() -> Lift {
  var car = Lift()
  car.wait(8.0)
  car
}

test "speed and height follow the car, though the sensor drifts" {
  var car = Lift { ..lift_at_lobby(), warming: 0.0001 }
  car.visit([11, 10, 3, 0])
  found = run(car.samples)
  expect is_close(found.speeds, car.speeds, 0.02)
  expect is_close(found.heights, car.heights, 0.05)
  expect placements(found) == [leg(0, 11), leg(11, 10), leg(10, 3), leg(3, 0)]
}

test "speed is exactly zero in a rest, even while people bounce the car" {
  var car = lift_at_lobby()
  car.visit([2])
  car.shake(3.0, 1.0)
  car.wait(3.0)
  car.visit([0])
  found = run(car.samples)
  expect found.report.rests.size == 3
  for rest in found.report.rests {
    expect found.speeds[rest.start..rest.end].all(speed => speed == 0.0)
  }
}

test "a trip that the recording cuts off gets its speed from the one rest that it has" {
  var car = Lift()
  car.visit([6, 9])
  car.go(0.0)
  (start, end) = (lift.ticks(5.0), car.samples.size - lift.ticks(6.0))
  found = run(car.samples[start..end])
  expect is_close(found.speeds, car.speeds[start..end], 0.03)
  expect placements(found) == [:cut_off, :ambiguous, :cut_off]
}

test "a sensor that reads high still ends each trip exactly at its floor" {
  var car = Lift { ..Lift(), gain: 1.015 }
  car.wait(8.0)
  car.visit([11, 4])
  found = run(car.samples)
  expect found.report.trips[0].rise > lift.block[11] + 0.3
  expect found.report.rests.map(rest => found.heights[rest.start])
    == [0.0, lift.block[11], lift.block[4]]
  expect is_close(found.heights, car.heights, 0.05)
  expect is_close(found.speeds, car.speeds, 0.02)
}

test "a stop between floors is unassigned, and its height is worked out from a known floor" {
  var car = Lift(lift.block[3] + 1.4)
  car.wait(8.0)
  car.visit([0, 5])
  car.go(lift.block[7] + 1.4)
  car.wait(8.0)
  found = run(car.samples)
  expect placements(found) == [:no_spacing, leg(0, 5), :no_spacing]
  expect is_close(found.heights, car.heights, 0.2)
}

test "a trip with a bad reading is unassigned" {
  var car = lift_at_lobby()
  car.visit([5, 0, 2])
  car.samples[lift.ticks(35.0)].z += 30.0
  expect placements(run(car.samples)) == [leg(0, 5), :too_much_drift, leg(0, 2)]
}

test "floors have to go up" {
  expect check_floors([0.0]) fails :too_few_floors
  expect check_floors([0.0, each(0.0, -3.0, 12_000.0, F64.nan())]) fails :bad_floor(1)
  expect check_floors([F64.nan(), 3.0]) fails :bad_floor(0)
  expect check_floors([-6.0, -3.0, 0.0]) succeeds
}

test "a car that never moves has one rest" {
  car = lift_at_lobby()
  found = run(car.samples)
  expect found.report.rests == [Span { start: 0, end: car.samples.size }]
  expect found.report.trips.is_empty()
}

test "input that's refused leaves the arrays alone" {
  samples = lift_at_lobby().samples[..3]
  var speeds = [7.0; 3], heights = [7.0; 3], short = [7.0; 2]
  expect analyze(samples, 50.0, lift.block, Options {}, edit speeds, edit heights) fails :no_rest
  expect analyze(
    samples,
    0.0,
    lift.block,
    Options {},
    edit speeds,
    edit heights,
  ) fails :bad_recording(_)
  expect analyze(
    samples,
    50.0,
    lift.block,
    Options {},
    edit short,
    edit heights,
  ) fails :wrong_array_size
  expect analyze(
    samples,
    50.0,
    lift.block,
    Options {},
    edit speeds,
    edit short,
  ) fails :wrong_array_size
  expect analyze(samples, 50.0, [], Options {}, edit speeds, edit heights) fails :too_few_floors
  expect speeds == [7.0; 3] and heights == [7.0; 3] and short == [7.0; 2]
}
