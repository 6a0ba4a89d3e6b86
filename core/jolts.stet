// Finds the sideways jolts in each assigned trip. Nothing else goes into locating a fault.

import ./sensor { Sample, Track }
import ./sideways { Day, agree_in, assigned_before, min_speed }
import ./spans { Span }
import ./trips { Trip }

// A car that's slower than `min_speed`, but between these many meters from where it stops, is still
// crawling along the rail.
const min_crawl_meters = 0.03
const max_crawl_meters = 1.0

// A shudder lasts for many samples, so only the hardest is kept in this many meters of travel.
const spacing = 0.1

// `strength` is the sideways acceleration, in m/s². One that's felt in a slow crawl may be the
// rail, or doors that open early.
pub data Jolt { height: F64, strength: F64, is_crawling: Bool = false } where strength >= 0.0

// The heights that an assigned trip went through, and what it felt there. `from` and `to` are the
// heights of its floors, which it may have gone beyond.
pub data Pass { trip: Size, from: F64, to: F64, lowest: F64, highest: F64, jolts: List<Jolt> }

// Says that two floors are on opposite sides of `height`, each more than `radius` away. A
// micrometer more is only rounding.
pub spec fn straddle(from: F64, to: F64, height: F64, radius: F64) -> Bool {
  (height - from > radius + 1e-6 and to - height > radius + 1e-6)
    or (height - to > radius + 1e-6 and from - height > radius + 1e-6)
}

// Says that a trip is assigned, and rode right through `height`.
pub spec fn rode_through(trip: Trip, floors: [F64], height: F64, radius: F64) -> Bool {
  trip.placement is :assigned(leg)
    and leg.from < floors.size
    and leg.to < floors.size
    and straddle(floors[leg.from], floors[leg.to], height, radius)
}

// Says that some of the heights from `lowest` to `highest` are within `radius` of `height`.
pub spec fn reaches(lowest: F64, highest: F64, height: F64, radius: F64) -> Bool {
  lowest - height <= radius and height - highest <= radius
}

// Says that a trip is assigned, and came within `radius` of `height`.
pub spec fn went_by(trip: Trip, heights: [F64], height: F64, radius: F64) -> Bool {
  trip.placement is :assigned(_)
    and trip.span.end <= heights.size
    and heights[trip.span.start..trip.span.end].min() is some(lowest)
    and heights[trip.span.start..trip.span.end].max() is some(highest)
    and reaches(lowest, highest, height, radius)
}

// The sideways acceleration of the sample `at`, in the trip that takes up `span`.
pub spec fn strength_at(samples: [Sample], span: Span, at: Int) -> F64 {
  if span.end <= samples.size and 0 <= at < samples.size {
    Track(samples[span.start..span.end]).sideways(samples[at])
  } else {
    0.0
  }
}

spec fn was_felt(
  jolt: Jolt,
  samples: [Sample],
  span: Span,
  heights: [F64],
  min_strength: F64,
) -> Bool {
  any at in span.start..span.end {
    at < heights.size
      and identical(heights[at], jolt.height)
      and strength_at(samples, span, at) >= min_strength
  }
}

// Returns a pass for each assigned trip, in order.
pub fn passes(
  samples: [Sample],
  trips: [Trip],
  speeds: [F64],
  heights: [F64],
  floors: [F64],
  min_strength: F64,
) -> List<Pass> {
  require speeds.size == samples.size, heights.size == samples.size
  claim every i in 0..result.size {
    every j in 0..i { result[j].trip < result[i].trip }
  }

  claim every pass in result {
    pass.trip < trips.size
      and trips[pass.trip].placement is :assigned(_)
      and every jolt in pass.jolts {
        was_felt(jolt, samples, trips[pass.trip].span, heights, min_strength)
      }
  }

  claim every height: F64, radius: F64 {
    result.count(pass => reaches(pass.lowest, pass.highest, height, radius))
      == trips.count(trip => went_by(trip, heights, height, radius))
  }

  claim every height: F64, radius: F64 {
    result.count(pass => straddle(pass.from, pass.to, height, radius))
      == trips.count(trip => rode_through(trip, floors, height, radius))
  }

  claim every pass in result {
    pass.trip < trips.size and every height: F64, radius: F64 {
      straddle(pass.from, pass.to, height, radius)
        == rode_through(trips[pass.trip], floors, height, radius)
    }
  }

  // No jolt is beyond its pass's heights, so a trip that was jolted near a height came near it.
  claim every pass in result {
    every jolt in pass.jolts {
      not (jolt.height < pass.lowest or jolt.height > pass.highest)
    }
  }

  claim result.map(pass => Int(pass.trip)) == assigned_before(trips, trips.size)
  claim every pass in result {
    pass.trip < trips.size
      and trips[pass.trip].span is Span { start, end }
      and end <= samples.size
      and trips[pass.trip].placement is :assigned(leg)
      and leg.from < floors.size
      and leg.to < floors.size
      and identical(
        pass,
        pass_of(
          pass.trip,
          floors[leg.from],
          floors[leg.to],
          samples[start..end],
          speeds[start..end],
          heights[start..end],
          min_strength,
        ),
      )
  }

  var found = List<Pass>()
  for index, trip in trips {
    invariant found.map(pass => Int(pass.trip)) == assigned_before(trips, index)

    :assigned(leg) = trip.placement else continue
    Span { start, end } = trip.span
    found.push(
      pass_of(
        index,
        floors[leg.from],
        floors[leg.to],
        samples[start..end],
        speeds[start..end],
        heights[start..end],
        min_strength,
      )
    )
  }

  found
}

// This is given only the trip's own floors, samples, speeds and heights.
fn pass_of(
  trip: Size,
  from: F64,
  to: F64,
  samples: [Sample],
  speeds: [F64],
  heights: [F64],
  min_strength: F64,
) -> Pass {
  Pass {
    trip,
    from,
    to,
    lowest: heights.min() else panic("a trip has samples"),
    highest: heights.max() else panic("a trip has samples"),
    jolts: find(samples, speeds, heights, min_strength),
  }
}

fn find(samples: [Sample], speeds: [F64], heights: [F64], min_strength: F64) -> List<Jolt> {
  require speeds.size == samples.size, heights.size == samples.size
  claim every jolt in result {
    any at in 0..samples.size {
      identical(heights[at], jolt.height) and Track(samples).sideways(samples[at]) >= min_strength
    }
  }

  // Each trip has its own track, since a load tilts the car.
  track = Track(samples)
  var jolts = List<Jolt>(), began_at = 0.0
  for at, sample in samples {
    strength = track.sideways(sample)
    if not (strength >= min_strength) { continue }

    is_crawling = speeds[at].abs() < min_speed
    meters_left = (heights[heights.size - 1] - heights[at]).abs()
    if is_crawling and not min_crawl_meters <= meters_left <= max_crawl_meters { continue }

    jolt = Jolt { height: heights[at], strength, is_crawling }
    is_near = (jolt.height - began_at).abs() < spacing
    if edit jolts.last() is some(last) and is_near and last.is_crawling == is_crawling {
      if jolt.strength > last.strength { last = jolt }
    } else {
      jolts.push(jolt)
      began_at = jolt.height
    }
  }

  jolts
}

// Two days that differ only in their rests and their unassigned trips have exactly the same passes.
pub proof fn only_assigned_trips_count(a: Day, b: Day, floors: [F64], min_strength: F64) {
  require a.trips.size == b.trips.size
  require every at in 0..a.trips.size {
    if a.trips[at].placement is :assigned(_) or b.trips[at].placement is :assigned(_) {
      identical(a.trips[at], b.trips[at]) and agree_in(a.trips[at].span, a, b)
    }
  }

  claim if passes(a.samples, a.trips, a.speeds, a.heights, floors, min_strength) returns first
      and passes(b.samples, b.trips, b.speeds, b.heights, floors, min_strength) returns second {
    identical(first, second)
  }
}
