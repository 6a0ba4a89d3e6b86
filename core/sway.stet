// Measures how much the car swayed in each assigned trip, whether or not it was jolted.

import sorted
import ./sensor { Sample, Track, median }
import ./spans { Span }
import ./shaft { Leg }
import ./sideways { Day, agree_in, assigned_before, min_speed }
import ./trips { Trip }

// What was felt in an assigned trip.
pub data Sway {
  trip: Size,
  leg: Leg,
  // The middle of its readings, if it has any.
  ride: F64?,
  // Its hardest reading in each of the shaft's sections, or 0 where it has none.
  hardest: List<F64>,
}

// Returns the sway of each assigned trip, in order.
pub fn measure(
  samples: [Sample],
  trips: [Trip],
  speeds: [F64],
  heights: [F64],
  floors: [F64],
) -> List<Sway> {
  require speeds.size == samples.size, heights.size == samples.size
  claim every section: Int {
    result.count(sway => sway.leg.from <= section < sway.leg.to)
      == trips.count(trip => trip.placement is :assigned(leg) and leg.from <= section < leg.to)
  }

  claim every section: Int {
    result.count(sway => sway.leg.to <= section < sway.leg.from)
      == trips.count(trip => trip.placement is :assigned(leg) and leg.to <= section < leg.from)
  }

  claim result.map(sway => Int(sway.trip)) == assigned_before(trips, trips.size)
  claim every sway in result {
    sway.trip < trips.size
      and trips[sway.trip].placement is :assigned(leg)
      and trips[sway.trip].span is Span { start, end }
      and end <= samples.size
      and identical(
        sway,
        sway_of(
          sway.trip,
          leg,
          samples[start..end],
          speeds[start..end],
          heights[start..end],
          floors,
        ),
      )
  }

  var found = List<Sway>()
  for index, trip in trips {
    :assigned(leg) = trip.placement else continue
    Span { start, end } = trip.span
    found.push(
      sway_of(index, leg, samples[start..end], speeds[start..end], heights[start..end], floors)
    )
  }

  found
}

spec fn go_up(floors: [F64]) -> Bool {
  every i in 0..floors.size {
    every j in 0..i { floors[j] < floors[i] }
  }
}

spec fn is_read_in(section: Int, speed: F64, height: F64, floors: [F64]) -> Bool {
  speed.abs() >= 0.1
    and 0 <= section < floors.size - 1
    and floors[section] <= height < floors[section + 1]
}

// This is given only the trip's own samples, speeds and heights.
fn sway_of(
  trip: Size,
  leg: Leg,
  samples: [Sample],
  speeds: [F64],
  heights: [F64],
  floors: [F64],
) -> Sway {
  require speeds.size == samples.size, heights.size == samples.size
  claim result.hardest.size == floors.size - 1

  // No reading in a section is harder than its hardest, which is one of them unless it's 0.
  claim if go_up(floors) {
    every section, hardest in result.hardest {
      every at in 0..samples.size {
        if is_read_in(section, speeds[at], heights[at], floors) {
          not (Track(samples).sideways(samples[at]) > hardest)
        }
      }
    }
  }

  claim if go_up(floors) {
    every section, hardest in result.hardest {
      hardest == 0.0 or any at in 0..samples.size {
        is_read_in(section, speeds[at], heights[at], floors)
          and Track(samples).sideways(samples[at]) == hardest
      }
    }
  }

  track = Track(samples)
  var readings = List<F64>(), hardest = List.filled(floors.size - 1, 0.0)
  for at, sample in samples {
    invariant if go_up(floors) {
      every section in 0..hardest.size {
        every done in 0..at {
          if is_read_in(section, speeds[done], heights[done], floors) {
            not (track.sideways(samples[done]) > hardest[section])
          }
        }
      }
    }

    reading = track.sideways(sample)
    if not (speeds[at].abs() >= min_speed) or reading.is_nan() { continue }
    readings.push(reading)
    section = section_at(heights[at], floors) else continue
    if reading > hardest[section] { hardest[section] = reading }
  }

  Sway { trip, leg, ride: ride_of(readings), hardest }
}

// A section runs from one floor's height up to, but not including, the next one's.
fn section_at(height: F64, floors: [F64]) -> Size? {
  claim if go_up(floors) {
    every section in 0..floors.size - 1 {
      (result == section) == (floors[section] <= height < floors[section + 1])
    }
  }

  above = floors.partition_point(floor => floor <= height)
  if 0 < above < floors.size { above - 1 } else { none }
}

// A day has millions of readings, so their middle is found without sorting them.
fn ride_of(take readings: List<F64>) -> F64? {
  if readings.is_empty() { return none }
  half = readings.size / 2
  sorted.select_nth(edit readings, half, (a, b) => a < b)
  readings[half]
}

// The middle of an even number of values is the higher of the two.
pub fn middle(values: [F64]) -> F64 {
  claim if values.is_empty() {
    result == 0.0
  } else {
    any value in values { identical(value, result) }
  }

  claim if values.size > 0 and not values.any(value => value.is_nan()) {
    2 * values.count(value => value <= result) > values.size
      and 2 * values.count(value => value >= result) >= values.size
  }

  if values.is_empty() { 0.0 } else { median(values) }
}

pub fn usual_ride(sways: [Sway]) -> F64 { middle(sways.filter_map(sway => sway.ride)) }

// Two days that differ only in their rests and their unassigned trips have exactly the same sways.
pub proof fn only_assigned_trips_count(a: Day, b: Day, floors: [F64]) {
  require a.trips.size == b.trips.size
  require every at in 0..a.trips.size {
    if a.trips[at].placement is :assigned(_) or b.trips[at].placement is :assigned(_) {
      identical(a.trips[at], b.trips[at]) and agree_in(a.trips[at].span, a, b)
    }
  }

  claim if measure(a.samples, a.trips, a.speeds, a.heights, floors) returns first
      and measure(b.samples, b.trips, b.speeds, b.heights, floors) returns second {
    identical(first, second)
  }
}
