// Gives a rough speed for each quarter of a second, and follows what the sensor reads for gravity,
// which changes slowly through the day. These speeds leave out spikes, though a trip's own don't.

import ./sensor { Sample, Sensor, median }
import ./spans { Span }
import ./spikes { Spike }

const block_seconds = 0.25

// Two minutes is long enough for the car to spend most of it at a steady speed, or to slow down
// about as much as it speeds up. It's too short for the sensor to warm up much.
const window_blocks = 480

// The blocks from `start` up to `end`, which is left out. A `Span` counts samples.
pub data BlockSpan { start: Size, end: Size } where start <= end

pub fn BlockSpan.size(self) -> Size { @end - @start }

// Says that no span is empty or goes past `count`, and that each ends before the later ones begin.
pub spec fn follow_in_order(runs: [BlockSpan], count: Int) -> Bool {
  every i in 0..runs.size {
    runs[i].start < runs[i].end <= count and every j in 0..i { runs[j].end <= runs[i].start }
  }
}

// The lowest and the highest speed over some time.
pub data Range { low: F64, high: F64 }

pub fn Range.width(self) -> F64 { @high - @low }

pub type Blocks {
  // The number of samples in each block. The last one may have fewer.
  pub readonly size: Size,
  // The number of samples in all of them.
  pub readonly sample_count: Size,
  // The speed that the car has gained by the start of each block, and by the end of the last. This
  // drifts, so only the difference between two that are close together means anything.
  pub readonly speeds: List<F64>,
  // How far that speed swings within each block. Unlike `speeds`, this shows a bounce.
  pub readonly ranges: List<Range>,
  pub readonly spikes: List<Spike>,
  // What the sensor reads at a steady speed, in each window.
  gravity: List<F64>,
} where size > 0

pub fn Blocks.new(sensor: Sensor, samples: [Sample]) -> Blocks {
  claim result.sample_count == samples.size

  size = sensor.samples_in(block_seconds)
  means = samples.chunks(size).map(block => sensor.mean_vertical(block))

  // The last window reaches back, so that it's as long as the others.
  gravity = List.filled_by(means.size.ceil_div(window_blocks), window => {
    median(means.first_items((window + 1) * window_blocks).last_items(window_blocks))
  })

  var speed = 0.0, mean_speeds = List<F64>(), ranges = List<Range>(), found = List<Spike>()
  var previous = samples[0]
  for at in 0..means.size {
    block = samples.chunk_up_to(at, size)
    var total = 0.0, low = speed, high = speed
    zero = gravity[at / window_blocks]
    for offset, sample in block {
      if spikes.may_be_spike(previous, sample)
          and spikes.spike_at(sensor, samples, at * size + offset, speed, zero) is some(spike) {
        found.push(spike)
        speed = spike.speed
      } else {
        speed += (sensor.vertical(sample) - zero) / sensor.rate
      }

      previous = sample
      total += speed
      if speed < low { low = speed }
      if speed > high { high = speed }
    }

    mean_speeds.push(total / F64(block.size))
    ranges.push(Range { low, high })
  }

  // The speed at one instant would catch a bouncing car at any point in its swing, so each of these
  // is the mean over the blocks on either side.
  speeds = List.filled_by(means.size + 1, at => {
    (mean_speeds[max(at - 1, 0)] + mean_speeds[min(at, means.size - 1)]) / 2.0
  })

  Blocks { size, sample_count: samples.size, speeds, ranges, spikes: found, gravity }
}

pub fn Blocks.count(self) -> Int { @speeds.size - 1 }

pub fn Blocks.samples_of(self, span: BlockSpan) -> Span {
  require span.start < span.end, span.start * @size < @sample_count

  Span { start: span.start * @size, end: min(span.end * @size, @sample_count) }
}

// Returns the range of speeds in the blocks from `start` up to `end`.
pub fn Blocks.range(self, start: Size, end: Size) -> Range {
  require start < end <= @ranges.size

  var all = @ranges[start]
  for range in @ranges[start..end] {
    all = Range { low: min(all.low, range.low), high: max(all.high, range.high) }
  }

  all
}

// Returns the vertical reading that means no acceleration, around the sample at `index`.
pub fn Blocks.gravity_at(self, index: Size) -> F64 {
  claim identical(result, @gravity_of(index))

  @gravity[index / @size / window_blocks]
}

// This is the same for claims, which need an answer at any index.
pub spec fn Blocks.gravity_of(self, index: Int) -> F64 {
  @gravity.get(index / @size / window_blocks) else 0.0
}
