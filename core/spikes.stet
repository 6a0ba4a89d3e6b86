// Picks out the lone wild readings that mustn't end a rest.

import ./sensor { Sample, Sensor, median }

// A spike is more than this many m/s² above both its neighbors, or below both.
pub const min_spike = 5.0

// Its neighbors read within this of gravity, even if people bounce the car. A real knock rebounds
// by more, and taking out just its peak would leave the car seeming to move.
const max_neighbor = 2.5

// This is a quick test that every spike passes, and hardly any other sample.
pub fn may_be_spike(before: Sample, sample: Sample) -> Bool {
  change = (sample.x - before.x).abs() + (sample.y - before.y).abs() + (sample.z - before.z).abs()
  change >= F32(min_spike)
}

// Says that the sample `at` stands out, either up the shaft or along one of the sensor's axes.
pub fn is_spike(sensor: Sensor, samples: [Sample], at: Size, gravity: F64) -> Bool {
  if not 0 < at < samples.size - 1 { return false }
  (before, sample, after) = (samples[at - 1], samples[at], samples[at + 1])

  (up_before, up_after) = (sensor.vertical(before), sensor.vertical(after))
  is_calm =
    (up_before - gravity).abs() <= max_neighbor and (up_after - gravity).abs() <= max_neighbor
  is_calm
    and (stands_out(up_before, sensor.vertical(sample), up_after)
      or stands_out(before.x, sample.x, after.x)
      or stands_out(before.y, sample.y, after.y)
      or stands_out(before.z, sample.z, after.z))
}

fn stands_out(before: F64, value: F64, after: F64) -> Bool {
  value - max(before, after) > min_spike or min(before, after) - value > min_spike
}

// Returns what the upward reading would have been without the spike. It takes five samples, so that
// a good one between two spikes stays good.
pub fn mended(sensor: Sensor, samples: [Sample], at: Size) -> F64 {
  median(samples[max(at - 2, 0)..].first_items(5).map(sample => sensor.vertical(sample)))
}
