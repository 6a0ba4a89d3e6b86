// A car on a test run stands only briefly, with its doors shut.

import rides { Options }
import ./car { Car, the_ride }

const whole_shaft: List<Size> = List.filled_by(21, stop => stop % 2 * 12)

fn test_run(route: [Size], seconds: F64) -> Car {
  car = Car { ..Car.humming(), stand_seconds: seconds }
  var ridden = car.after(route, first_stand: each(60.0, 60.06, 60.12, 60.19))
  ridden.push(0.0, 10.0)
  ridden
}

test "stands of three and a half seconds are found" {
  found = test_run(whole_shaft, 3.5).analyze()
  found.expect_trips(whole_shaft)
  found.expect_spots([18.2], 20)
}

test "a short ride may have such stands too" {
  found = test_run(the_ride, 3.5).analyze(Options { start_floor: 5 })
  found.expect_trips(the_ride)
  found.expect_spots([18.2], 6)
}

test "shorter stands may join trips, but make no cruise a rest" {
  // Hops there and back run together into one push, which ends just where it began.
  route = each(whole_shaft, [5, 6, 5, 6, 5, 6, 5])
  car = test_run(route, each(3.0, 2.5, 2.0))
  found = car.analyze()
  expect found.report.rests[0].start == 0
  for rest in found.report.rests {
    expect car.speeds[rest.start..rest.end].all(speed => speed.abs() <= 0.1)
  }

  for trip in found.report.trips {
    :assigned(leg) = trip.placement else continue
    expect car.heights[trip.span.start].is_near(car.floors[leg.from], 0.2)
    expect car.heights[trip.span.end].is_near(car.floors[leg.to], 0.2)
  }
}
