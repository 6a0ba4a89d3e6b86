// Outlines a recording as the stretches in which the car keeps its speed.

import ./blocks { BlockSpan, Blocks }
import ./leveling
import ./pauses
import ./pushes
import ./sensor { Sensor }
import ./spans { Span, are_in_order }
import ./spikes
import ./stretches { Length, Stretch }

// `stop_samples` has the readings that look like spikes, but are sharp stop_samples.
pub data Outline {
  stretches: List<Stretch>,
  stop_samples: List<Size>,
  final_speed: F64,
  sample_count: Size,
}

// Returns the steady stretches in order. Each lasts about `min_seconds` or more, or is only a pause
// of under a second. A slow crawl up to a floor is part of the push before it, or at most a pause.
pub fn outline(sensor: Sensor, blocks: Blocks, min_seconds: F64) -> Outline {
  proved require min_seconds >= 1.0
  claim result.sample_count == blocks.sample_count
  claim are_in_order(result.stretches.map(stretch => stretch.span), blocks.sample_count)

  gaps = pushes.gaps_between(sensor, blocks)
  var draft = Draft { sensor, blocks, min_seconds, runs: pauses.find(blocks) }
  for at, gap in gaps {
    invariant identical(draft.blocks, blocks)

    draft.add_pauses_before(gap.start)
    draft.add_gap(gap, if at + 1 < gaps.size { gaps[at + 1].start - 1 } else { blocks.count() })
  }

  draft.add_pauses_before(blocks.count() + 1)
  Draft { stretches, stop_samples, drift, .. } = take draft
  final_speed = blocks.speeds[blocks.count()] - drift
  Outline { stretches, stop_samples, final_speed, sample_count: blocks.sample_count }
}

// An outline as far as the block `done`, where the blocks' speeds are `drift` too high.
type Draft {
  sensor: Sensor,
  blocks: read Blocks,
  min_seconds: F64,
  // The runs in which the speed holds, of which those from `next_run` on may yet give a pause.
  runs: List<BlockSpan>,
  next_run: Size = 0,
  stretches: List<Stretch> = [],
  stop_samples: List<Size> = [],
  drift: F64 = 0.0,
  done: Size = 0,
}
  claim every run in @runs { run.size() >= pauses.pause_blocks }
  claim are_in_order(
    @stretches.map(stretch => stretch.span),
    min(@done * @blocks.size, @blocks.sample_count),
  )

// A run that has come and gone before the block `end`, and had no stretch in it, is a pause.
fn Draft.add_pauses_before(edit self, end: Int) {
  claim identical(@blocks, old @blocks) and @done <= max(old @done, end - 1)

  while @runs.get(@next_run) is some(run) and run.end < end {
    @next_run += 1
    pause = pauses.steadiest(@blocks, run)
    if run.start < @done or @is_creep(pause) { continue }
    @add(pause, pause.start + 1, :brief(pauses.setting_of(@blocks, pause)))
  }
}

// Adds what's left of a gap between pushes once the car has finished leveling, if that's enough for
// a stretch. It may go on into the next push, as far as the block `limit`.
fn Draft.add_gap(edit self, whole_gap: BlockSpan, limit: Size) {
  proved require @done <= max(whole_gap.start - 1, 0), whole_gap.end <= limit
  claim identical(@blocks, old @blocks) and @done <= limit

  (gap, earliest) = @pass_sharp_stop(whole_gap) else return
  braking = leveling.braking_before(@blocks, whole_gap.start)
  leftover = leveling.leftover_speed(@stretches, @blocks.speeds[gap.start] - @drift, braking)
  calm = leveling.after_crawl(@blocks, gap, leftover) else return
  if @sensor.seconds(@blocks.samples_of(calm).size()) >= @min_seconds {
    @add(calm, calm.start, :long)
  } else {
    @add_short_stand(calm, BlockSpan { start: earliest, end: limit })
  }
}

// If a spike around the start of `gap` is really a stop, this gives the car back its change of
// speed. It returns what's left of the gap, and the first block that a stand there could have.
fn Draft.pass_sharp_stop(edit self, gap: BlockSpan) -> (BlockSpan, Size)? {
  found = spikes.find_stop(@sensor, @blocks, gap, @done, spike => {
    @stop_samples.last() != spike.at and spike.ends_crawl(@sensor, @stretches, @drift)
  })

  stop = found else return (gap, @done)
  @stop_samples.push(stop.at)
  @drift -= stop.gain
  earliest = max(@done, stop.at / @blocks.size + 1)
  if earliest + 1 >= gap.end { return none }
  (BlockSpan { ..gap, start: max(gap.start, earliest + 1) }, earliest)
}

// A short stand can't spare the pushes' margins, so it takes back as much of `room` as it needs.
fn Draft.add_short_stand(edit self, calm: BlockSpan, room: BlockSpan) {
  proved require @done <= room.start <= calm.start, calm.end <= room.end

  if @is_creep(calm) { return }
  needed = (@min_seconds * @sensor.rate / F64(@blocks.size)).ceil().to_int()
    else panic("the time is short")
  wide = pauses.widened(@blocks, calm, room, needed) else return
  @add(wide, calm.start, :brief(pauses.setting_of(@blocks, wide)))
}

// Says that the car has only crept off from a long stretch by the end of `brief`. Such a creep is
// left in the push, or it could be mistaken for the stand.
fn Draft.is_creep(self, brief: BlockSpan) -> Bool {
  speeds = @blocks.speeds[@done..brief.end]
  @stretches.last() is some(last)
    and last.outlasts_crawl(@sensor)
    and speeds.all(speed => (speed - speeds[0]).abs() <= leveling.max_slow_crawl)
}

// Adds the blocks in `span` as a stretch, whose speed is that at the block `at`.
fn Draft.add(edit self, span: BlockSpan, at: Size, length: Length) {
  proved require @done <= span.start

  speed = @blocks.speeds[at] - @drift
  pushed = @blocks.speeds[@done..span.start].sum(other => other - @drift)
  @stretches.push(Stretch {
    span: @blocks.samples_of(span),
    length,
    speed,
    meters: (pushed + speed * F64(span.size())) * @sensor.seconds(@blocks.size),
    eased: if length is :long { leveling.easing(@blocks, span) } else { 0.0 },
  })

  // Speed that's gained in a long stretch is nearly always drift, so it's left out.
  if length is :long {
    @drift += @blocks.speeds[span.end] - @blocks.speeds[span.start]
  }

  @done = span.end
}
