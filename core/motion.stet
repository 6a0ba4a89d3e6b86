// Integrates acceleration into speed, and speed into height.

import ./blocks { Blocks }
import ./sensor { Sample, Sensor, Span }

pub data Movement {
  span: Span,
  // Meters gained, which is negative on the way down.
  rise: F64,
  // The speed that was left over at the stop, and has been removed. It's none if the recording
  // begins or ends during the movement.
  drift: F64?,
}

// The speed that the readings in `span` add up to, without gravity. It's none at a recording's
// edge.
pub spec fn drift_of(sensor: Sensor, blocks: Blocks, samples: [Sample], span: Span) -> F64? {
  if span.start == 0 or span.end >= samples.size { return none }
  size = span.end - span.start
  gravity = blocks.gravity_of(span.start + size / 2)
  (sensor.mean_vertical(samples[span.start..span.end]) - gravity) * (F64(size) / sensor.rate)
}

// Writes the speeds for `span`, which has a rest on each side that isn't an edge of the recording.
pub fn measure(
  sensor: Sensor,
  blocks: Blocks,
  samples: [Sample],
  span: Span,
  edit speeds: [F64],
) -> Movement {
  require span.start < span.end <= samples.size, speeds.size == samples.size
  claim result.span == span
  claim identical(result.drift, drift_of(sensor, blocks, samples, span))

  mean = sensor.mean_vertical(samples[span.start..span.end])
  gravity = blocks.gravity_at(span.start + span.size() / 2)
  gained = (mean - gravity) * sensor.seconds(span.size())

  // Between two rests, the true acceleration averages zero. So taking away the mean removes gravity
  // and drift together. With only one rest, all that's known is the speed at that end.
  is_whole = span.start > 0 and span.end < samples.size
  zero = if is_whole { mean } else { gravity }
  var speed = if span.start == 0 { -gained } else { 0.0 }, rise = 0.0
  for at in span.start..span.end {
    speed += (sensor.vertical(samples[at]) - zero) / sensor.rate
    speeds[at] = speed
    rise += speed / sensor.rate
  }

  Movement { span, rise, drift: if is_whole { gained } else { none } }
}

pub fn stand_still(rests: [Span], edit speeds: [F64]) {
  claim every rest in rests {
    rest.end <= speeds.size and every at in rest.start..rest.end { speeds[at] == 0.0 }
  }

  for rest in rests { speeds[rest.start..rest.end].fill(0.0) }
}

// Writes the height after each of `speeds`, for a car that begins at `start`.
pub fn climb(sensor: Sensor, start: F64, speeds: [F64], edit heights: [F64]) {
  require heights.size == speeds.size

  var height = start
  for at, speed in speeds {
    height += speed / sensor.rate
    heights[at] = height
  }
}
