// Measures how much the car swayed in each assigned trip, whether or not it was jolted.

import sorted
import ./jolts { min_speed }
import ./sensor { Sample, Span, Track, median }
import ./shaft { Leg }
import ./trips { Trip }

// What was felt in an assigned trip.
pub data Sway {
  leg: Leg,
  // The middle of its readings, if it has any.
  ride: F64?,
  // Its hardest reading in each of the shaft's sections, or 0 where it has none.
  hardest: List<F64>,
}

// Returns the sway of each assigned trip, in order.
pub fn measure(
  samples: [Sample],
  trips: [Trip],
  speeds: [F64],
  heights: [F64],
  floors: [F64],
) -> List<Sway> {
  require speeds.size == samples.size, heights.size == samples.size

  var found = List<Sway>()
  for trip in trips {
    :assigned(leg) = trip.placement else continue
    Span { start, end } = trip.span
    found.push(sway_of(leg, samples[start..end], speeds[start..end], heights[start..end], floors))
  }

  found
}

// This is given only the trip's own samples, speeds and heights.
fn sway_of(leg: Leg, samples: [Sample], speeds: [F64], heights: [F64], floors: [F64]) -> Sway {
  require speeds.size == samples.size, heights.size == samples.size

  track = Track(samples)
  var readings = List<F64>(), hardest = List.filled(floors.size - 1, 0.0)
  for at, sample in samples {
    reading = track.sideways(sample)
    if not (speeds[at].abs() >= min_speed) or reading.is_nan() { continue }
    readings.push(reading)
    section = section_at(heights[at], floors) else continue
    if reading > hardest[section] { hardest[section] = reading }
  }

  Sway { leg, ride: ride_of(readings), hardest }
}

// A section runs from one floor's height up to, but not including, the next one's.
fn section_at(height: F64, floors: [F64]) -> Size? {
  above = floors.partition_point(floor => floor <= height)
  if 0 < above < floors.size { above - 1 } else { none }
}

// A day has millions of readings, so their middle is found without sorting them.
fn ride_of(take readings: List<F64>) -> F64? {
  if readings.is_empty() { return none }
  half = readings.size / 2
  sorted.select_nth(edit readings, half, (a, b) => a < b)
  readings[half]
}

// The middle of an even number of values is the higher of the two.
pub fn middle(values: [F64]) -> F64 {
  if values.is_empty() { 0.0 } else { median(values) }
}

pub fn usual_ride(sways: [Sway]) -> F64 { middle(sways.filter_map(sway => sway.ride)) }
