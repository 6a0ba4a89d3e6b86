// A spike is a lone reading that's far above or below both its neighbors.

import rides { Options }
import ./car { Car, the_ride }

const from_floor_6 = Options { start_floor: 5 }

test "spikes in a standing car don't sign off the faulty section" {
  var car = Car.humming().after(the_ride)
  spikes: List<(Size, F32)> = each([(1000, -0.2), (3800, 19.8)], [(2999, 19.8)])
  for (at, reading) in spikes { car.samples[at].z = reading }
  found = car.analyze(from_floor_6)
  found.expect_trips(the_ride)
  found.expect_spots([18.2], 6)
  expect found.verdicts() == "uuuuusrsuuuu"
}

type Place = (Stand, Moment)
type Stand = Int where 0 <= it <= 2
type Moment = first(u8) | last(u8) | any_time(u16)
type Excess = Int where 1 <= it <= 9500
type Spikes = List<(Place, Excess, Bool)> where it.size <= 4

// A rest leaves out about a second at each end of its stand, so those are tried the most.
test "whenever the car stands, a spike is in a rest, and changes no trip's rise" (spikes: Spikes) {
  var car = Car.humming().after([5, 7, 5], first_stand: 10.0)
  plain = car.analyze(from_floor_6)
  standing = List.filled_by(car.samples.size, at => at).split_where(at => {
    at == 0 or at == car.samples.size - 1 or car.speeds[at - 1..at + 1].any(it => it.abs() > 1e-6)
  })

  stands = standing.filter(stand => not stand.is_empty()).map(stand => copy stand)
  var spiked = List<Int>()
  for ((stand, moment), hundredths, is_up) in spikes {
    samples = stands[stand]
    at = match moment {
      :first(offset) => samples[offset]
      :last(offset) => samples[samples.size - 1 - offset]
      :any_time(offset) => samples[Int(offset) % samples.size]
    }

    if spiked.any(other => (other - at).abs() <= 1) { continue }
    beside = [car.samples[at - 1].z, car.samples[at + 1].z]
    size = F32(5.0 + F64(hundredths) / 100.0)
    car.samples[at].z = if is_up {
      max(beside[0], beside[1]) + size
    } else {
      min(beside[0], beside[1]) - size
    }

    spiked.push(at)
  }

  found = car.analyze(from_floor_6)
  expect spiked.all(at => found.report.rests.any(rest => rest.start <= at < rest.end))
  found.expect_trips([5, 7, 5])
  for at, trip in found.report.trips {
    expect trip.rise.is_near(plain.report.trips[at].rise, 0.001)
  }
}

test "a sideways spike in a trip is still a jolt" {
  var car = Car { ..Car.humming(), bumps: [] }.after(the_ride)
  for at in copy car.mid_trips { car.samples[at].x = 10.0 }
  found = car.analyze(from_floor_6)
  found.expect_trips(the_ride)
  found.expect_spots([18.2], 6)
}

test "a knock that takes itself back is no spike, whether the car stands or moves" {
  var car = Car.humming().after(the_ride)
  rattle: List<F32> = [4.0, -4.0]
  knock: List<F32> = each([16.0, -8.0, -8.0], [-6.0, 12.0, -6.0], rattle.repeat(50))
  starts: List<Size> = [3000]
  for start in starts + car.mid_trips {
    for at, change in knock { car.samples[start + at].z += change }
  }

  car.analyze(from_floor_6).expect_trips(the_ride)
}
