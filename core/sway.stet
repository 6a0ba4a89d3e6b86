// Measures how much the car swayed in each assigned trip, whether or not it was jolted.

import sorted
import ./jolts { min_speed }
import ./sensor { Sample, Span, Track, median }
import ./trips { Trip }

// What was felt in an assigned trip. Its `ride` is the middle of its readings, if it has any.
pub data Sway { ride: F64? }

// Returns the sway of each assigned trip, in order.
pub fn measure(samples: [Sample], trips: [Trip], speeds: [F64]) -> List<Sway> {
  require speeds.size == samples.size

  var found = List<Sway>()
  for trip in trips {
    if trip.placement is not :assigned(_) { continue }
    Span { start, end } = trip.span
    found.push(sway_of(samples[start..end], speeds[start..end]))
  }

  found
}

// This is given only the trip's own samples and speeds.
fn sway_of(samples: [Sample], speeds: [F64]) -> Sway {
  require speeds.size == samples.size

  track = Track(samples)
  var readings = List<F64>()
  for at, sample in samples {
    reading = track.sideways(sample)
    if speeds[at].abs() >= min_speed and not reading.is_nan() { readings.push(reading) }
  }

  Sway { ride: ride_of(readings) }
}

// A day has millions of readings, so their middle is found without sorting them.
fn ride_of(take readings: List<F64>) -> F64? {
  if readings.is_empty() { return none }
  half = readings.size / 2
  sorted.select_nth(edit readings, half, (a, b) => a < b)
  readings[half]
}

// The middle of an even number of values is the higher of the two.
pub fn middle(values: [F64]) -> F64 {
  if values.is_empty() { 0.0 } else { median(values) }
}

pub fn usual_ride(sways: [Sway]) -> F64 { middle(sways.filter_map(sway => sway.ride)) }
