// Finds the stretches in which the car keeps its speed. An accelerometer reads the same at rest as
// it does at a cruise, so these are of both kinds.

import ./blocks { Blocks }
import ./leveling
import ./sensor { Sensor, Span, are_in_order }

// A block is unsteady if the speed changes by `min_change` m/s within `reach` blocks of it.
const reach = 2
const min_change = 0.075

// A drive starts and ends more gently than that, so a push takes in this many more blocks.
const margin = 2

// A bounce or a shudder changes neither the speed by `min_change`, nor the height by this.
const min_meters = 0.3

// `speed` is what the pushes since the start of the recording add up to. `eased` is a change of
// speed near the stretch's end that was too gentle for a push, but may be real.
pub data Stretch { span: Span, speed: F64, eased: F64 }

pub data Outline { stretches: List<Stretch>, final_speed: F64, sample_count: Size }

// Returns the steady stretches that last at least `min_seconds`, in order. A slow crawl up to a
// floor is part of the push before it.
pub fn outline(sensor: Sensor, blocks: Blocks, sample_count: Size, min_seconds: F64) -> Outline {
  proved require min_seconds >= 1.0
  claim result.sample_count == sample_count
  claim are_in_order(result.stretches.map(stretch => stretch.span), sample_count)

  pushes = unsteady_runs(blocks).filter(run => is_push(sensor, blocks, run))

  // Speed that's gained in a steady stretch is nearly always drift, so it's left out.
  var stretches = List<Stretch>(), drift = 0.0
  between = gaps(pushes, blocks.count())
  for at, gap in between {
    invariant every stretch in stretches {
      at > 0 and stretch.span.end <= between[at - 1].end * blocks.size
    }

    braking = leveling.braking_before(blocks, gap.start)
    leftover = leftover_speed(stretches, blocks.speeds[gap.start] - drift, braking)
    calm = leveling.after_crawl(blocks, gap, leftover) else continue
    span = Span { start: calm.start * blocks.size, end: min(calm.end * blocks.size, sample_count) }
    if sensor.seconds(span.size()) < min_seconds { continue }
    prove span.size() > 0
    eased = leveling.easing(blocks, calm)
    stretches.push(Stretch { span, speed: blocks.speeds[calm.start] - drift, eased })
    drift += blocks.speeds[calm.end] - blocks.speeds[calm.start]
  }

  Outline { stretches, final_speed: blocks.speeds[blocks.count()] - drift, sample_count }
}

// Returns how much faster `speed` is than the car's last rest, if it's slow enough to be a crawl.
// The rests aren't known yet, but a trip has few cruises. One is either much faster than a crawl,
// or the car has just braked from it.
fn leftover_speed(stretches: [Stretch], speed: F64, braking: F64) -> F64 {
  var eased = 0.0
  for stretch in reverse stretches.last_items(3) {
    change = speed + eased - stretch.speed
    if change.abs() > leveling.max_crawl { continue }
    if change * braking.sign() >= -leveling.max_slow_crawl { return change }
    eased += stretch.eased
  }

  0.0
}

// Returns the parts of `0..size` that `spans` leave out. They have to be in order.
pub fn gaps(spans: [Span], size: Size) -> List<Span> {
  proved require are_in_order(spans, size)
  claim are_in_order(result, size)
  claim every i in 0..result.size {
    every j in 0..i { result[j].end < result[i].start }
  }

  claim every gap in result {
    every span in spans { span.end <= gap.start or gap.end <= span.start }
  }

  claim every at in 0..size {
    (any gap in result { gap.has(at) }) or any span in spans { span.has(at) }
  }

  claim if spans.size > 0 and spans[0].start > 0 { result.size > 0 and result[0].start == 0 }

  var found = List<Span>(), start = 0
  for span in spans {
    if start < span.start { found.push(Span { start, end: span.start }) }
    start = span.end
  }

  if start < size { found.push(Span { start, end: size }) }
  found
}

// These spans count blocks, and not samples.
fn unsteady_runs(blocks: Blocks) -> List<Span> {
  claim are_in_order(result, blocks.count())

  count = blocks.count()
  var runs = List<Span>()
  for at in 0..count {
    change = blocks.speeds[min(at + 1 + reach, count)] - blocks.speeds[max(at - reach, 0)]
    if change.abs() < min_change { continue }

    run = Span { start: max(at - margin, 0), end: min(at + 1 + margin, count) }
    if edit runs.last() is some(last) and last.end >= run.start {
      last.end = run.end
    } else {
      runs.push(run)
    }
  }

  runs
}

// A hop to the next floor may be a single run that ends at the speed it began with, so this looks
// at the distance too.
fn is_push(sensor: Sensor, blocks: Blocks, run: Span) -> Bool {
  before = blocks.speeds[run.start]
  speeds = blocks.speeds[run.start..run.end]
  meters = speeds.sum(speed => speed - before) * sensor.seconds(blocks.size)
  (blocks.speeds[run.end] - before).abs() >= min_change or meters.abs() >= min_meters
}
