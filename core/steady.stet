// Finds the stretches in which the car keeps its speed. An accelerometer reads the same at rest as
// it does at a cruise, so these are of both kinds.

import ./blocks { Blocks }
import ./leveling
import ./pauses
import ./sensor { Sensor, Span, are_in_order }

// A block is unsteady if the speed changes by `min_change` m/s within `reach` blocks of it.
const reach = 2
const min_change = 0.075

// A drive starts and ends more gently than that, so a push takes in this many more blocks.
const margin = 2

// A bounce or a shudder changes neither the speed by `min_change`, nor the height by this.
const min_meters = 0.3

// A crawl's speed is never this far on the wrong side of its last stand's, even with noise.
const max_undershoot = 0.02

// These are a rest, a creep, a cruise with a pause on each side, and a crawl.
const max_trip_stretches = 6

// The longest crawl makes a shorter stretch than this, since the pushes take in both its ends.
const max_crawl_seconds = 4.5

// `speed` is what the pushes since the start of the recording add up to. `eased` is a change of
// speed near the stretch's end that was too gentle for a push, but may be real. `brief` is none if
// the stretch lasts long enough without the pushes' margins.
pub data Stretch { span: Span, speed: F64, eased: F64, brief: pauses.Setting? }

pub fn Stretch.outlasts_crawl(self, sensor: Sensor) -> Bool {
  sensor.seconds(@span.size()) >= max_crawl_seconds
}

pub data Outline { stretches: List<Stretch>, final_speed: F64, sample_count: Size }

// Returns the steady stretches in order. Each lasts about `min_seconds` or more, or is only a pause
// of under a second. A slow crawl up to a floor is part of the push before it, or at most a pause.
pub fn outline(sensor: Sensor, blocks: Blocks, sample_count: Size, min_seconds: F64) -> Outline {
  proved require min_seconds >= 1.0
  claim result.sample_count == sample_count
  claim are_in_order(result.stretches.map(stretch => stretch.span), sample_count)

  pushes = unsteady_runs(blocks).filter(run => is_push(sensor, blocks, run))
  between = gaps(pushes, blocks.count())
  runs = pauses.find(blocks)
  min_blocks =
    (min_seconds * sensor.rate / F64(blocks.size)).ceil().to_int() else panic("the time is short")

  // Speed that's gained in a long stretch is nearly always drift, so it's left out. The stretches
  // that have been found end at the block `done`.
  var stretches = List<Stretch>(), drift = 0.0, done = 0, next_run = 0
  for at in 0..between.size + 1 {
    invariant every stretch in stretches { stretch.span.end <= done * blocks.size }
    invariant at >= between.size or done <= max(between[at].start - 1, 0)

    // A run that has come and gone before this gap, and had no stretch in it, is a pause.
    gap_start = between.get(at)?.start else blocks.count() + 1
    while runs.get(next_run) is some(run) and run.end < gap_start {
      invariant every stretch in stretches { stretch.span.end <= done * blocks.size }
      invariant at >= between.size or done <= max(between[at].start - 1, 0)

      next_run += 1
      pause = pauses.steadiest(blocks, run)
      if run.start < done or is_creep(sensor, blocks, stretches, done, pause) { continue }
      stretches.push(Stretch {
        span: blocks.samples_of(pause, sample_count),
        speed: blocks.speeds[pause.start + 1] - drift,
        eased: 0.0,
        brief: pauses.setting_of(blocks, pause),
      })

      done = pause.end
    }

    gap = between.get(at) else break
    braking = leveling.braking_before(blocks, gap.start)
    leftover = leftover_speed(stretches, blocks.speeds[gap.start] - drift, braking)
    calm = leveling.after_crawl(blocks, gap, leftover) else continue
    is_brief = sensor.seconds(blocks.samples_of(calm, sample_count).size()) < min_seconds
    if is_brief and is_creep(sensor, blocks, stretches, done, calm) { continue }

    // A short stand can't spare the pushes' margins, so it takes back as much of them as it needs.
    limit = if at + 1 < between.size { between[at + 1].start - 1 } else { blocks.count() }
    wide = pauses.widened(blocks, calm, Span { start: done, end: limit }, min_blocks) else continue
    stretches.push(Stretch {
      span: blocks.samples_of(wide, sample_count),
      speed: blocks.speeds[calm.start] - drift,
      eased: if is_brief { 0.0 } else { leveling.easing(blocks, calm) },
      brief: if is_brief { pauses.setting_of(blocks, wide) } else { none },
    })

    if not is_brief { drift += blocks.speeds[calm.end] - blocks.speeds[calm.start] }
    done = wide.end
  }

  Outline { stretches, final_speed: blocks.speeds[blocks.count()] - drift, sample_count }
}

// Says that the car has only crept off from a long stretch, which ended at the block `done`. Such a
// creep is left in the push, or it could be mistaken for the stand.
fn is_creep(sensor: Sensor, blocks: Blocks, stretches: [Stretch], done: Size, brief: Span) -> Bool {
  stretches.last() is some(last)
    and last.outlasts_crawl(sensor)
    and blocks.speeds[done..brief.end].all(
      speed => (speed - blocks.speeds[done]).abs() <= leveling.max_slow_crawl
    )
}

// Returns how much faster `speed` is than the car's last rest, if it's slow enough to be a crawl.
// The rests aren't known yet, but a trip has few cruises. One is either much faster than a crawl,
// or the car has just braked from it. The same goes for a brief creep as the car set off.
fn leftover_speed(stretches: [Stretch], speed: F64, braking: F64) -> F64 {
  var eased = 0.0
  for stretch in reverse stretches.last_items(max_trip_stretches) {
    change = speed + eased - stretch.speed
    if change.abs() > leveling.max_crawl { continue }
    slack = if stretch.brief is none { leveling.max_slow_crawl } else { max_undershoot }
    if change * braking.sign() >= -slack { return change }
    eased += stretch.eased
  }

  0.0
}

// Returns the parts of `0..size` that `spans` leave out. They have to be in order.
pub fn gaps(spans: [Span], size: Size) -> List<Span> {
  proved require are_in_order(spans, size)
  claim are_in_order(result, size)
  claim every i in 0..result.size {
    every j in 0..i { result[j].end < result[i].start }
  }

  claim every gap in result {
    every span in spans { span.end <= gap.start or gap.end <= span.start }
  }

  claim every at in 0..size {
    (any gap in result { gap.has(at) }) or any span in spans { span.has(at) }
  }

  claim if spans.size > 0 and spans[0].start > 0 { result.size > 0 and result[0].start == 0 }

  var found = List<Span>(), start = 0
  for span in spans {
    if start < span.start { found.push(Span { start, end: span.start }) }
    start = span.end
  }

  if start < size { found.push(Span { start, end: size }) }
  found
}

// These spans count blocks, and not samples.
fn unsteady_runs(blocks: Blocks) -> List<Span> {
  claim are_in_order(result, blocks.count())

  count = blocks.count()
  var runs = List<Span>()
  for at in 0..count {
    change = blocks.speeds[min(at + 1 + reach, count)] - blocks.speeds[max(at - reach, 0)]
    if change.abs() < min_change { continue }

    run = Span { start: max(at - margin, 0), end: min(at + 1 + margin, count) }
    if edit runs.last() is some(last) and last.end >= run.start {
      last.end = run.end
    } else {
      runs.push(run)
    }
  }

  runs
}

// A single run may hold a hop to the next floor, or a trip there and back, and so end at the speed
// that it began with. So this also looks at how far the car gets at any point.
fn is_push(sensor: Sensor, blocks: Blocks, run: Span) -> Bool {
  before = blocks.speeds[run.start]
  var meters = 0.0
  for speed in blocks.speeds[run.start..run.end] {
    meters += (speed - before) * sensor.seconds(blocks.size)
    if meters.abs() >= min_meters { return true }
  }

  (blocks.speeds[run.end] - before).abs() >= min_change
}
