// Finds the stretches in which the car keeps its speed. An accelerometer reads the same at rest as
// it does at a cruise, so these are of both kinds.

import ./blocks { BlockSpan, Blocks }
import ./leveling
import ./pauses
import ./pushes
import ./sensor { Sensor }
import ./spans { Span, are_in_order }
import ./spikes
import ./stretches { Length, Stretch }

// `stop_samples` has the readings that look like spikes, but are sharp stop_samples.
pub data Outline {
  stretches: List<Stretch>,
  stop_samples: List<Size>,
  final_speed: F64,
  sample_count: Size,
}

// Returns the steady stretches in order. Each lasts about `min_seconds` or more, or is only a pause
// of under a second. A slow crawl up to a floor is part of the push before it, or at most a pause.
pub fn outline(sensor: Sensor, blocks: Blocks, min_seconds: F64) -> Outline {
  proved require min_seconds >= 1.0
  claim result.sample_count == blocks.sample_count
  claim are_in_order(result.stretches.map(stretch => stretch.span), blocks.sample_count)

  between = pushes.gaps_between(sensor, blocks)
  runs = pauses.find(blocks)
  min_blocks =
    (min_seconds * sensor.rate / F64(blocks.size)).ceil().to_int() else panic("the time is short")

  var draft = Draft {}, next_run = 0
  for at in 0..between.size + 1 {
    // A run that has come and gone before this gap, and had no stretch in it, is a pause.
    gap_start = between.get(at)?.start else blocks.count() + 1
    while runs.get(next_run) is some(run) and run.end < gap_start {
      invariant draft.is_in_order(blocks)
      invariant at >= between.size or draft.done <= max(between[at].start - 1, 0)

      next_run += 1
      pause = pauses.steadiest(blocks, run)
      if run.start < draft.done or draft.is_creep(sensor, blocks, pause) { continue }
      draft.add(sensor, blocks, pause, pause.start + 1, :brief(pauses.setting_of(blocks, pause)))
    }

    whole_gap = between.get(at) else break
    (gap, earliest) = draft.pass_sharp_stop(sensor, blocks, whole_gap) else continue
    braking = leveling.braking_before(blocks, whole_gap.start)
    leftover =
      leveling.leftover_speed(draft.stretches, blocks.speeds[gap.start] - draft.drift, braking)
    calm = leveling.after_crawl(blocks, gap, leftover) else continue
    if sensor.seconds(blocks.samples_of(calm).size()) >= min_seconds {
      draft.add(sensor, blocks, calm, calm.start, :long)
    } else if not draft.is_creep(sensor, blocks, calm) {
      // A short stand can't spare the pushes' margins, so it takes back as much as it needs.
      limit = if at + 1 < between.size { between[at + 1].start - 1 } else { blocks.count() }
      wide = pauses.widened(blocks, calm, BlockSpan { start: earliest, end: limit }, min_blocks)
        else continue
      draft.add(sensor, blocks, wide, calm.start, :brief(pauses.setting_of(blocks, wide)))
    }
  }

  Draft { stretches, stop_samples, drift, .. } = take draft
  Outline {
    stretches,
    stop_samples,
    final_speed: blocks.speeds[blocks.count()] - drift,
    sample_count: blocks.sample_count,
  }
}

// An outline as far as the block `done`, where the blocks' speeds are `drift` too high.
type Draft {
  stretches: List<Stretch> = [],
  stop_samples: List<Size> = [],
  drift: F64 = 0.0,
  done: Size = 0,
}

spec fn Draft.is_in_order(self, blocks: Blocks) -> Bool {
  are_in_order(
    @stretches.map(stretch => stretch.span),
    min(@done * blocks.size, blocks.sample_count),
  )
}

// Adds the blocks in `span` as a stretch, whose speed is that at the block `at`.
fn Draft.add(edit self, sensor: Sensor, blocks: Blocks, span: BlockSpan, at: Size, length: Length) {
  speed = blocks.speeds[at] - @drift
  pushed = blocks.speeds[@done..span.start].sum(other => other - @drift)
  @stretches.push(Stretch {
    span: blocks.samples_of(span),
    speed,
    meters: (pushed + speed * F64(span.size())) * sensor.seconds(blocks.size),
    eased: if length is :long { leveling.easing(blocks, span) } else { 0.0 },
    length,
  })

  // Speed that's gained in a long stretch is nearly always drift, so it's left out.
  if length is :long {
    @drift += blocks.speeds[span.end] - blocks.speeds[span.start]
  }

  @done = span.end
}

// Says that the car has only crept off from a long stretch by the end of `brief`. Such a creep is
// left in the push, or it could be mistaken for the stand.
fn Draft.is_creep(self, sensor: Sensor, blocks: Blocks, brief: BlockSpan) -> Bool {
  speeds = blocks.speeds[@done..brief.end]
  @stretches.last() is some(last)
    and last.outlasts_crawl(sensor)
    and speeds.all(speed => (speed - speeds[0]).abs() <= leveling.max_slow_crawl)
}

// If a spike around the start of `gap` is really a stop, this gives the car back its change of
// speed. It returns what's left of the gap, and the first block that a stand there could have.
fn Draft.pass_sharp_stop(
  edit self,
  sensor: Sensor,
  blocks: Blocks,
  gap: BlockSpan,
) -> (BlockSpan, Size)? {
  stop = spikes.find_stop(sensor, blocks, gap, @done, spike => {
    @stop_samples.last() != spike.at and spike.ends_crawl(sensor, @stretches, @drift)
  }) else return (gap, @done)

  @stop_samples.push(stop.at)
  @drift -= stop.gain
  earliest = max(@done, stop.at / blocks.size + 1)
  if earliest + 1 >= gap.end { return none }
  (BlockSpan { ..gap, start: max(gap.start, earliest + 1) }, earliest)
}
