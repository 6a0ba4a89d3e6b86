// What jolts.stet and sway.stet have in common. Both read how the car shook sideways, and only as
// it moved in an assigned trip.

import ./sensor { Sample }
import ./spans { Span }
import ./trips { Trip }

// A car that's slower than this is at a landing, where doors and brakes jolt it on every trip.
pub const min_speed = 0.1

// The indexes of the assigned trips, among the first `count`.
pub spec fn assigned_before(trips: [Trip], count: Int) -> [Int] {
  if not 0 < count <= trips.size { return [] }
  earlier = assigned_before(trips, count - 1)
  if trips[count - 1].placement is :assigned(_) { earlier + [count - 1] } else { earlier }
}

// All that's known of a day, once its trips are placed.
pub data Day { trips: List<Trip>, samples: List<Sample>, speeds: List<F64>, heights: List<F64> }
  where speeds.size == samples.size, heights.size == samples.size

// Says that two days have the same samples, speeds and heights in `span`.
pub spec fn agree_in(span: Span, a: Day, b: Day) -> Bool {
  Span { start, end } = span
  end <= a.samples.size
    and end <= b.samples.size
    and identical(a.samples[start..end], b.samples[start..end])
    and identical(a.speeds[start..end], b.speeds[start..end])
    and identical(a.heights[start..end], b.heights[start..end])
}
