// Finds the pushes, in which the car speeds up or slows down.

import ./blocks { BlockSpan, Blocks, follow_in_order }
import ./sensor { Sensor }

// A block is unsteady if the speed changes by `min_change` m/s within `reach` blocks of it.
const reach = 2
const min_change = 0.075

// A drive starts and ends more gently than that, so a push takes in this many more blocks.
const margin = 2

// A bounce or a shudder changes neither the speed by `min_change`, nor the height by this.
const min_meters = 0.3

// Returns the blocks that are in no push.
pub fn gaps_between(sensor: Sensor, blocks: Blocks) -> List<BlockSpan> {
  claim follow_in_order(result, blocks.count())
  claim every i in 0..result.size {
    every j in 0..i { result[j].end < result[i].start }
  }

  var gaps = List<BlockSpan>(), start = 0
  for push in unsteady_runs(blocks).filter(run => is_push(sensor, blocks, run)) {
    if start < push.start { gaps.push(BlockSpan { start, end: push.start }) }
    start = push.end
  }

  if start < blocks.count() { gaps.push(BlockSpan { start, end: blocks.count() }) }
  gaps
}

fn unsteady_runs(blocks: Blocks) -> List<BlockSpan> {
  claim follow_in_order(result, blocks.count())

  count = blocks.count()
  var runs = List<BlockSpan>()
  for at in 0..count {
    change = blocks.speeds[min(at + 1 + reach, count)] - blocks.speeds[max(at - reach, 0)]
    if change.abs() < min_change { continue }

    run = BlockSpan { start: max(at - margin, 0), end: min(at + 1 + margin, count) }
    if edit runs.last() is some(last) and last.end >= run.start {
      last.end = run.end
    } else {
      runs.push(run)
    }
  }

  runs
}

// A single run may hold a hop to the next floor, or a trip there and back, and so end at the speed
// that it began with. So this also looks at how far the car gets at any point.
fn is_push(sensor: Sensor, blocks: Blocks, run: BlockSpan) -> Bool {
  before = blocks.speeds[run.start]
  var meters = 0.0
  for speed in blocks.speeds[run.start..run.end] {
    meters += (speed - before) * sensor.seconds(blocks.size)
    if meters.abs() >= min_meters { return true }
  }

  (blocks.speeds[run.end] - before).abs() >= min_change
}
