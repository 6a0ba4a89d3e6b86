// Deals with spikes, which are lone wild readings that mustn't end a rest. That takes three steps,
// since each has to wait for more to be known:
//
// 1. `spike_at` finds them as the blocks' speeds are added up, and keeps them out of those.
// 2. `find_stop` picks out any that's really a sharp stop, as the stretches are found.
// 3. `widen_rests` takes in those at the ends of a stand, once the rests are chosen.

import ./blocks { BlockSpan, Blocks }
import ./leveling
import ./sensor { Sample, Sensor, median }
import ./spans { Span, are_in_order }
import ./stretches { Stretch, gained_since_stand }

// A spike is more than this many m/s² above both its neighbors, or below both.
const min_spike = 5.0

// Its neighbors read within this of gravity, even if people bounce the car. A real knock rebounds
// by more, and taking out just its peak would leave the car seeming to move.
const max_neighbor = 2.5

// From this many samples a second, even the sharpest stop takes three readings.
const min_rate_for_stops = 60.0

// Two speeds are the same if they're within this share of a spike's gain. The two that have to be
// told apart are a whole gain apart, so with a quarter, one that's halfway passes for neither.
const same_speed_share = 0.25

// A push takes in at most this many blocks of a stand, in which noise adds no more than this speed.
const margin_blocks = 6
const max_margin_noise = 0.02

// The car had `speed` at the sample `at`, and the spike there would have added `gain` to it.
pub data Spike { at: Size, speed: F64, gain: F64 }

// Returns the sample `at` as a spike, if it is one. The car had `speed` before it, and gains only
// what the neighbors would have given it. A day has millions of samples, so ask `may_be_spike`
// first.
pub fn spike_at(sensor: Sensor, samples: [Sample], at: Size, speed: F64, gravity: F64) -> Spike? {
  if not is_spike(sensor, samples, at, gravity) { return none }
  usual = mended(sensor, samples, at)
  gain = (sensor.vertical(samples[at]) - usual) / sensor.rate
  Spike { at, speed: speed + (usual - gravity) / sensor.rate, gain }
}

// This is a quick test that every spike passes, and hardly any other sample.
pub fn may_be_spike(before: Sample, sample: Sample) -> Bool {
  change = (sample.x - before.x).abs() + (sample.y - before.y).abs() + (sample.z - before.z).abs()
  change >= F32(min_spike)
}

// Says that the sample `at` stands out, either up the shaft or along one of the sensor's axes.
fn is_spike(sensor: Sensor, samples: [Sample], at: Size, gravity: F64) -> Bool {
  if not 0 < at < samples.size - 1 { return false }
  (before, sample, after) = (samples[at - 1], samples[at], samples[at + 1])

  (up_before, up_after) = (sensor.vertical(before), sensor.vertical(after))
  is_calm =
    (up_before - gravity).abs() <= max_neighbor and (up_after - gravity).abs() <= max_neighbor
  is_calm
    and (stands_out(up_before, sensor.vertical(sample), up_after)
      or stands_out(before.x, sample.x, after.x)
      or stands_out(before.y, sample.y, after.y)
      or stands_out(before.z, sample.z, after.z))
}

fn stands_out(before: F64, value: F64, after: F64) -> Bool {
  value - max(before, after) > min_spike or min(before, after) - value > min_spike
}

// Returns what the upward reading would have been without the spike. It takes five samples, so that
// a good one between two spikes stays good.
fn mended(sensor: Sensor, samples: [Sample], at: Size) -> F64 {
  median(samples[max(at - 2, 0)..].first_items(5).map(sample => sensor.vertical(sample)))
}

// At a low sample rate, a sharp stop from a crawl may be a single reading. This returns the first
// spike around the start of `gap` that carries the braking on, is the size of such a stop, and that
// the caller `accepts`. It looks no further back than the block `earliest`.
pub fn find_stop(
  sensor: Sensor,
  blocks: Blocks,
  gap: BlockSpan,
  earliest: Size,
  accepts: fn(Spike) -> Bool,
) -> Spike? {
  if sensor.rate >= min_rate_for_stops { return none }

  braking = leveling.braking_before(blocks, gap.start)
  start = max(gap.start - 2 * leveling.stop_blocks, earliest)
  end = min(gap.start + leveling.crawl_blocks, gap.end)
  between(blocks.spikes, start * blocks.size, end * blocks.size).first_where(spike => {
    min_spike / sensor.rate < -spike.gain * braking.sign() <= leveling.max_crawl and accepts(spike)
  })
}

// Says that a spike brings the car back to the speed of its last stand, and that the car hasn't
// stood since at the speed that it has without it. The spike's speed is `drift` too high.
pub fn Spike.ends_crawl(self, sensor: Sensor, stretches: [Stretch], drift: F64) -> Bool {
  slack = @gain.abs() * same_speed_share
  crawl = gained_since_stand(stretches, @speed - drift, (stretch, gained, earlier) => {
    // A pause as the car set off from a long stand may be as fast as its crawl.
    is_setting_off = stretch.length is :brief(:midway)
      and earlier.last() is some(stand)
      and stand.outlasts_crawl(sensor)
    if is_setting_off { return :passed_over }
    if (gained + @gain).abs() <= slack { return :stand }
    if stretch.eased.abs() >= leveling.min_easing { return :eased }
    if gained.abs() <= slack { :dead_end } else { :passed_over }
  })

  crawl is not none
}

// A rest leaves each end of its stand to the trip, which a spike there would spoil. So this widens
// each rest over any spike that comes while the car is still standing, but never over a stop.
pub fn widen_rests(blocks: Blocks, stop_samples: [Size], edit rests: List<Span>) {
  proved require are_in_order(rests, blocks.sample_count)
  claim are_in_order(rests, blocks.sample_count) and rests.size == (old rests).size
  claim every at in 0..rests.size { rests[at].size() >= (old rests)[at].size() }

  reach = margin_blocks * blocks.size
  for at in 0..rests.size {
    Span { start, end } = rests[at]
    earliest = max(start - reach, if at > 0 { rests[at - 1].end + 1 } else { 0 })
    latest = min(
      end + reach,
      if at + 1 < rests.size { rests[at + 1].start - 1 } else { blocks.sample_count },
    )
    first = between(blocks.spikes, earliest, start).first_where(spike => {
      is_standing(blocks, spike, start) and not stop_samples.any(stop => spike.at <= stop < start)
    })

    last = between(blocks.spikes, end, latest).last_where(spike => is_standing(blocks, spike, end))
    rests[at] = Span { start: first?.at else start, end: last.map(spike => spike.at + 1) else end }
  }
}

fn is_standing(blocks: Blocks, spike: Spike, rest_edge: Size) -> Bool {
  (spike.speed - blocks.speeds[rest_edge / blocks.size]).abs() <= max_margin_noise
}

// Returns the spikes from the sample `start` up to `end`.
fn between(spikes: [Spike], start: Int, end: Int) -> List<Spike> {
  claim every spike in result { start <= spike.at < end }

  later = spikes[spikes.partition_point(spike => spike.at < start)..]
  later[..later.partition_point(spike => spike.at < end)].filter(spike => start <= spike.at < end)
}
