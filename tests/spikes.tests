// A spike is a lone reading that's far above or below both its neighbors.

import rides { Options }
import ./car { Car, expect_bump, expect_trips, the_ride, verdicts }

const from_floor_6 = Options { start_floor: 5 }

test "spikes in a standing car don't sign off the faulty section" {
  var car = Car.humming().after(the_ride)
  spikes: List<(Size, F32)> = each([(1000, -0.2), (3800, 19.8)], [(2999, 19.8)])
  for (at, reading) in spikes { car.samples[at].z = reading }
  report = car.analyze(from_floor_6).report
  expect_trips(report, the_ride)
  expect_bump(report, 6, 18.2)
  expect verdicts(report) == "uuuuusrsuuuu"
}
