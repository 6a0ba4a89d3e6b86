// Finds the sideways jolts in each assigned trip. Nothing else goes into locating a fault.

import ./sensor { Sample, Sensor, mean }
import ./trips { Trip }

// A car that's slower than this is at a landing, where doors and brakes jolt it on every trip.
const min_speed = 0.1

// A shudder lasts for many samples, so only the hardest is kept in this many meters of travel.
const spacing = 0.1

// `strength` is the sideways acceleration, in m/s².
pub data Jolt { height: F64, strength: F64 }

// The heights that an assigned trip went through, and what it felt there.
pub data Pass { trip: Size, lowest: F64, highest: F64, jolts: List<Jolt> }

// Returns a pass for each assigned trip, in order.
pub fn passes(
  sensor: Sensor,
  samples: [Sample],
  trips: [Trip],
  speeds: [F64],
  heights: [F64],
  min_strength: F64,
) -> List<Pass> {
  require speeds.size == samples.size, heights.size == samples.size

  var found = List<Pass>()
  for index, trip in trips {
    if trip.placement is not :assigned(_) { continue }
    (start, end) = (trip.span.start, trip.span.end)
    route = heights[start..end]
    found.push(Pass {
      trip: index,
      lowest: route.min() else panic("a trip has samples"),
      highest: route.max() else panic("a trip has samples"),
      jolts: find(sensor, samples[start..end], speeds[start..end], route, min_strength),
    })
  }

  found
}

fn find(
  sensor: Sensor,
  samples: [Sample],
  speeds: [F64],
  heights: [F64],
  min_strength: F64,
) -> List<Jolt> {
  require speeds.size == samples.size, heights.size == samples.size

  // Each trip has its own usual reading, since a load tilts the car.
  usual = mean(samples)
  var jolts = List<Jolt>(), began_at = 0.0
  for at, sample in samples {
    jolt = Jolt { height: heights[at], strength: sensor.sideways(sample, usual) }
    if jolt.strength < min_strength or speeds[at].abs() < min_speed { continue }

    if edit jolts.last() is some(last) and (jolt.height - began_at).abs() < spacing {
      if jolt.strength > last.strength { last = jolt }
    } else {
      jolts.push(jolt)
      began_at = jolt.height
    }
  }

  jolts
}
