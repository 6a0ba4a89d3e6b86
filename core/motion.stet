// Integrates acceleration into speed, and speed into height.

import ./blocks { Blocks }
import ./sensor { Sample, Sensor }
import ./spans { Span }

pub data Movement {
  span: Span,
  seconds: F64,
  // Meters gained, which is negative on the way down.
  rise: F64,
  // The speed that was left over at the stop, and has been removed. It's none if the recording
  // begins or ends during the movement.
  drift: F64?,
}

// Returns the meters by which the drift may have put the rise off. It's removed as if it had
// gathered evenly, but it may all have come at the start, or all at the stop.
pub fn Movement.leeway(self) -> F64 { (@drift else 0.0).abs() * @seconds / 2.0 }

// The speed that the readings in `span` add up to, without gravity. It's none at a recording's
// edge.
pub spec fn drift_of(sensor: Sensor, blocks: Blocks, samples: [Sample], span: Span) -> F64? {
  if span.start == 0 or span.end >= samples.size { return none }
  size = span.end - span.start
  gravity = blocks.gravity_of(span.start + size / 2)
  (sensor.mean_vertical(samples[span.start..span.end]) - gravity) * (F64(size) / sensor.rate)
}

// The speed after the first `count` of a trip's samples, if it goes from one rest to another.
pub spec fn speed_after(sensor: Sensor, trip: [Sample], count: Int) -> F64 {
  if not 0 < count <= trip.size { return 0.0 }
  acceleration = sensor.vertical(trip[count - 1]) - sensor.mean_vertical(trip)
  speed_after(sensor, trip, count - 1) + acceleration / sensor.rate
}

pub spec fn rise_after(sensor: Sensor, trip: [Sample], count: Int) -> F64 {
  if count <= 0 { return 0.0 }
  rise_after(sensor, trip, count - 1) + speed_after(sensor, trip, count) / sensor.rate
}

// Says that a movement between two rests has the rise and the speeds that its samples add up to.
pub spec fn is_measured(
  movement: Movement,
  sensor: Sensor,
  samples: [Sample],
  speeds: [F64],
) -> Bool {
  Span { start, end } = movement.span
  if start == 0 or end >= samples.size { return true }
  identical(movement.rise, rise_after(sensor, samples[start..end], end - start))
    and every at in start..end {
      at < speeds.size
        and identical(speeds[at], speed_after(sensor, samples[start..end], at + 1 - start))
    }
}

// Says that each height in `span` is the one before it, or else `start`, plus one sample's travel.
pub spec fn climbs_from(start: F64, span: Span, rate: F64, speeds: [F64], heights: [F64]) -> Bool {
  span.end <= speeds.size and span.end <= heights.size and every at in span.start..span.end {
    identical(
      heights[at],
      (if at == span.start { start } else { heights[at - 1] }) + speeds[at] / rate,
    )
  }
}

// Writes the speeds for `span`, which has a rest on each side that isn't an edge of the recording.
pub fn measure(
  sensor: Sensor,
  blocks: Blocks,
  samples: [Sample],
  span: Span,
  edit speeds: [F64],
) -> Movement {
  require span.start < span.end <= samples.size, speeds.size == samples.size
  claim result.span == span and identical(result.seconds, sensor.seconds(span.size()))
  claim is_measured(result, sensor, samples, speeds)
  claim every at in 0..speeds.size { span.has(at) or identical(speeds[at], (old speeds)[at]) }
  claim identical(result.drift, drift_of(sensor, blocks, samples, span))

  mean = sensor.mean_vertical(samples[span.start..span.end])
  gravity = blocks.gravity_at(span.start + span.size() / 2)
  seconds = sensor.seconds(span.size())
  gained = (mean - gravity) * seconds

  // Between two rests, the true acceleration averages zero. So taking away the mean removes gravity
  // and drift together. With only one rest, all that's known is the speed at that end.
  is_whole = span.start > 0 and span.end < samples.size
  zero = if is_whole { mean } else { gravity }
  var speed = if span.start == 0 { -gained } else { 0.0 }, rise = 0.0
  spec trip = samples[span.start..span.end]
  for at in span.start..span.end {
    invariant if is_whole {
      identical(speed, speed_after(sensor, trip, at - span.start))
        and identical(rise, rise_after(sensor, trip, at - span.start))
        and every done in span.start..at {
          identical(speeds[done], speed_after(sensor, trip, done + 1 - span.start))
        }
    }

    speed += (sensor.vertical(samples[at]) - zero) / sensor.rate
    speeds[at] = speed
    rise += speed / sensor.rate
  }

  Movement { span, seconds, rise, drift: if is_whole { gained } else { none } }
}

pub fn stand_still(rests: [Span], edit speeds: [F64]) {
  claim every rest in rests {
    rest.end <= speeds.size and every at in rest.start..rest.end { speeds[at] == 0.0 }
  }

  claim every at in 0..speeds.size {
    (any rest in rests { rest.has(at) }) or identical(speeds[at], (old speeds)[at])
  }

  for rest in rests { speeds[rest.start..rest.end].fill(0.0) }
}

// Writes the height after each of `speeds`, for a car that begins at `start`.
pub fn climb(sensor: Sensor, start: F64, speeds: [F64], edit heights: [F64]) {
  require heights.size == speeds.size
  claim climbs_from(start, Span { start: 0, end: speeds.size }, sensor.rate, speeds, heights)

  var height = start
  for at, speed in speeds {
    height += speed / sensor.rate
    heights[at] = height
  }
}
