// Cars that level, as a caller sees them.

import rides { Options }
import ./car { Car, Leveling, floor_height, lobby_block, rate, the_ride, ticks }
import ./runs { leg }

test "leveling is part of the trip, at any speed that a car levels at" {
  (crawl_speed, crawl_seconds) =
    each((0.05, 2.0), (0.03, 2.0), (0.04, 3.0), (0.06, 1.0), (0.07, 5.0), (0.1, 2.0), (0.3, 2.0))
  route: List<Size> = [0, 12, 0, 8, 0, 5, 0]
  leveling = Leveling { speed: crawl_speed, seconds: crawl_seconds }
  car = Car { bumps: [19.0], leveling }.after(route)
  found = car.analyze()
  found.expect_trips(route)
  found.expect_spots([19.0], 4)
  expect found.report.rough_spots[0].trips == [0, 1, 2, 3]
  for trip, at in car.mid_crawls {
    expect not found.report.rests.any(rest => rest.start <= at < rest.end)
    expect found.speeds[at].is_near(if trip % 2 == 0 { crawl_speed } else { -crawl_speed }, 0.02)
  }
}

test "leveling doesn't take a floor off a long trip" {
  car = Car { floors: lobby_block(25), bumps: [60.0], leveling: Leveling {} }
  route: List<Size> = [0, 24, 0, 24, 0]
  found = car.after(route).analyze()
  found.expect_trips(route)
  found.expect_spots([60.0], 4)
}

test "leveling doesn't place a trip that fits in more than one place" {
  car = Car { floors: lobby_block(25), bumps: [50.0], leveling: Leveling { speed: 0.07 } }
  found = car.after([0, 20, 0, 20, 0]).analyze()
  expect found.report.trips.size == 4 and found.report.rough_spots.is_empty()
  expect found.report.trips.all(trip => trip.placement is :ambiguous)
  expect found.report.trips.all(trip => trip.rise.abs().is_near(56.8, 0.15))
}

test "a car that levels to a stop between floors matches no spacing" {
  var car = Car { bumps: [10.0], leveling: Leveling {} }.after([0, 12, 0])
  car.go(13.0)
  found = car.analyze()
  expect found.placements() == [leg(0, 12), leg(12, 0), :no_spacing]
  expect found.report.trips[2].rise.is_near(13.0, 0.15)
  expect found.report.rough_spots.is_empty()
}

test "short stands and hops to the next floor survive leveling" {
  car = Car { stand_seconds: 4.0, leveling: Leveling {} }
  route: List<Size> = [0, 12, 11, 10, 11, 0]
  found = car.after(route).analyze()
  found.expect_trips(route)
  expect found.report.rough_spots.is_empty()
}

test "a short stand survives the sharp stop from a fast crawl" {
  car = Car { stand_seconds: 4.0, leveling: Leveling { speed: 0.3 } }
  route: List<Size> = [0, 12, 0]
  car.after(route, first_stand: 60.19).analyze().expect_trips(route)
}

test "a short stand survives a gentle start the other way" {
  var car = Car {
    stand_seconds: each(4.0, 5.0, 6.0),
    leveling: Leveling { speed: each(0.0, 0.05, 0.3) },
  }.after([0, 12])

  car.push(-0.28, 3.5)
  car.push(0.0, 8.0)
  car.push(0.28, 0.5)
  car.push(0.0, 10.0)
  car.analyze().expect_trips([0, 12, 11])
}

// Samples are judged 25 at a time, so this tries each way that a stop can fall among them.
test "a stand of four seconds is a rest, whatever the crawl and whenever it ends" {
  crawl_speed = each(0.0, 0.03, 0.07, 0.1, 0.2, 0.3)
  car = Car {
    floors: lobby_block(3),
    stand_seconds: 4.0,
    leveling: Leveling { speed: crawl_speed, seconds: each(0.2, 1.0, 5.0) },
  }

  route: List<Size> = [0, 2, 0]
  first_stand = 20.0 + F64(each(0..25)) / rate
  car.after(route, first_stand).analyze().expect_trips(route)
}

test "a trip that's still leveling when the recording ends is cut off" {
  leveling = Leveling { speed: 0.07, seconds: 5.0 }
  var car = Car { floors: lobby_block(25), leveling }.after([0, 24, 0, 24])
  car.samples.truncate(car.mid_crawls[2] + ticks(2.0))
  expect car.analyze().report.trips[2].placement is :cut_off
}

test "wherever the recording ends, the last trip doesn't get the wrong floor" {
  leveling = Leveling { speed: each(0.03, 0.04, 0.05, 0.1, 0.15, 0.3), seconds: 5.0 }
  var car = Car { floors: lobby_block(25), leveling }.after([0, 24, 0, 24])
  car.samples.truncate(car.mid_crawls[2] + ticks(F64(each(-6..16)) / 2.0))
  placement = car.analyze().report.trips[2].placement
  expect placement is not :assigned(_) or placement == leg(0, 24)

  // By then it has stood for four seconds.
  if car.samples.size >= car.mid_crawls[2] + ticks(7.0) { expect placement is :assigned(_) }
}

test "a bump is felt by a car that crawls over it" {
  car = Car { bumps: [34.25], leveling: Leveling { seconds: 5.0 } }
  found = car.after([0, 12, 0, 12]).analyze()
  expect found.report.trips.size == 3
  found.expect_spots([34.25], 3)
}

test "near a landing, any leveling finds the spot that braking straight to a stop does" {
  bump = floor_height(5) + each(0.05, 0.1, 0.2, 0.4) * each(1.0, -1.0)
  route: List<Size> = [0, 12, 5, 12, 0, 5, 0, 5]
  leveling = Leveling { speed: each(0.03, 0.07, 0.1, 0.3), seconds: 5.0 }
  straight = Car { bumps: [bump] }.after(route).analyze().report.rough_spots[0]
  found = Car { bumps: [bump], leveling }.after(route).analyze()
  found.expect_spots([bump], straight.trips.size, straight.passes)
  expect found.report.rough_spots[0].trips == straight.trips
}

test "doors that open while the car levels neither make a spot nor move one" {
  bumps: List<F64> = each([], [33.9])
  route: List<Size> = [0, 12, 0, 12, 0, 12, 0]
  var car = Car { bumps, leveling: Leveling { speed: each(0.03, 0.07), seconds: 5.0 } }.after(route)
  for at in car.mid_crawls { car.samples[at].x = 3.0 }
  found = car.analyze()
  found.expect_trips(route)
  found.expect_spots(car.bumps, 6)
}

test "a crawl may end in a sharp stop, after braking that trails off" {
  route: List<Size> = [0, 12, 0, 12, 0, 12, 0]
  car = Car {
    ..Car.humming(),
    braking: :fading,
    brake_seconds: 3.0,
    leveling: Leveling { speed: 0.07, seconds: 3.0, stop_seconds: each(0.1, 0.05, 1.0) },
  }

  found = car.after(route, first_stand: each(60.0, 60.05, 60.1, 60.15, 60.2)).analyze()
  found.expect_trips(route)
  found.expect_spots([18.2], 6)
}

test "a crawl may end in a sharp stop, after a cruise that's hardly faster than a crawl" {
  car = Car {
    ..Car.humming(),
    top_speed: 0.4,
    start_seconds: 1.0,
    brake_seconds: 1.0,
    leveling: Leveling { speed: 0.07, seconds: 3.0, stop_seconds: 0.1 },
  }

  found = car.after(the_ride).analyze(Options { start_floor: 5 })
  found.expect_trips(the_ride)
  found.expect_spots([18.2], 6)
}

test "people may bounce the car as it stops, after braking that trails off" {
  route: List<Size> = [0, 12, 0]
  var car = Car {
    braking: :fading,
    brake_seconds: 3.0,
    leveling: Leveling { stop_seconds: each(0.1, 0.5) },
  }.after(route)

  for at in copy car.mid_crawls { car.bounce(at + ticks(1.0), 2.0, 3.0, 1.0) }
  car.analyze().expect_trips(route)
}
