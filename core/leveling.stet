// Finds where a car that levels really stops. The stop from a slow crawl is no bigger than a
// bounce, and may be too small to be a push. So it's looked for only just after the car has braked.
//
// Times here count blocks, of which there are four a second.

import ./blocks { BlockSpan, Blocks }
import ./stretches { Stretch, gained_since_stand }

// A crawl that's slower than this is lost in the noise. Seconds of shaking gather more of it.
const min_crawl = 0.018
const min_hidden_crawl = 0.024

// With no stop to see, there's only the speed that's left over, which is rougher still.
const min_cut_off_crawl = 0.04

// From any faster, the stop is a push, and choosing the rests tells the crawl from them.
pub const max_slow_crawl = 0.14

// This is the fastest that a car levels, and some more for noise.
pub const max_crawl = 0.35

// The speed of a car that nobody is shaking stays within this for half a second.
const max_wobble = 0.01

// These are how long braking, a crawl and its stop may take.
const braking_blocks = 12
pub const crawl_blocks = 22
pub const stop_blocks = 4

// A car may creep for this long as it sets off.
const start_blocks = 14

// A speed has to last this long before a stop, and this long after it.
const moving_blocks = 4
const still_blocks = 2

// A bad reading changes the speed within one block, and so may a stop. Such a change is believed
// if it's smaller than this, or leaves the car this close to the speed of its last rest.
const min_jump = 0.035

// It's within one block if that block has this share of it. That isn't quite all, since noise in
// the blocks beside it may add a little to the step.
const sharp_share = 0.9

// A stop is sharper than the braking before it if it changes the speed this many times as fast.
// Even braking changes it by the same in every block, and noise mustn't make up the difference.
const sharper_factor = 1.5

// The speed that braking left over is only rough, so a stop's may be off from it by this factor.
const leftover_factor = 2.0

// A sensor doesn't drift by this much while a car slows to a crawl and levels.
pub const min_easing = 0.05

// A crawl's speed is never this far on the wrong side of its last stand's, even with noise.
const max_undershoot = 0.02

// A lasting change of speed, which is over by the block `at`.
data Step { at: Size, lost: F64 }

// Moves the start of a gap between pushes to where the car has finished leveling, and returns none
// if that leaves nothing. The gap begins `leftover` faster than the car's last rest.
pub fn after_crawl(blocks: Blocks, gap: BlockSpan, leftover: F64) -> BlockSpan? {
  claim if result is some(calm) { calm.start >= gap.start - 1 and calm.end == gap.end }

  braking = braking_before(blocks, gap.start)

  // A recording may begin too late to show the braking.
  if braking.abs() > max_slow_crawl or gap.start == 0 {
    slow = slow_span(blocks, gap.start)
    crawl = if leftover * braking > 0.0 { leftover } else { 0.0 }

    // The step may only be the end of braking that trails off, so a stop can hide after it too.
    step = find_stop(blocks, slow, braking, crawl)
    stop = find_hidden_stop(blocks, slow, step else slow.start, crawl) else step
    if stop is some(start) {
      return if start < gap.end { BlockSpan { ..gap, start } } else { none }
    }

    if is_cut_off(blocks, gap, crawl) { return none }
  }

  if follows_sharp_stop(blocks, gap) { BlockSpan { ..gap, start: gap.start - 1 } } else { gap }
}

// Returns how much faster `speed` is than the car's last stand, if it's slow enough to be a crawl.
// A trip has few cruises. One is either much faster than a crawl, or the car has just braked from
// it. The same goes for a brief creep as the car set off.
pub fn leftover_speed(stretches: [Stretch], speed: F64, braking: F64) -> F64 {
  leftover = gained_since_stand(stretches, speed, (stretch, gained, _) => {
    if gained.abs() > max_crawl { return :passed_over }
    slack = if stretch.length is :long { max_slow_crawl } else { max_undershoot }
    if gained * braking.sign() >= -slack { :stand } else { :eased }
  })

  leftover else 0.0
}

// Returns how much faster the car was going a few seconds before the block `at`.
pub fn braking_before(blocks: Blocks, at: Size) -> F64 {
  blocks.speeds[max(at - braking_blocks, 0)] - blocks.speeds[at]
}

// Returns the speed that was gained at the end of a steady stretch, where a car may slow to a crawl
// too gently for a push.
pub fn easing(blocks: Blocks, calm: BlockSpan) -> F64 {
  start = max(calm.start, calm.end - crawl_blocks - braking_blocks)
  blocks.speeds[calm.end] - blocks.speeds[start]
}

// The stop from a fast crawl is a push. But it's sharper than what came before it, and has no
// gentle ending for the push's margin to cover. A short stand can't spare that time.
fn follows_sharp_stop(blocks: Blocks, gap: BlockSpan) -> Bool {
  if gap.start < 2 * stop_blocks { return false }
  recent = blocks.ranges[gap.start - 2 * stop_blocks..gap.start]
  crawl = blocks.speeds[gap.start - stop_blocks - still_blocks] - blocks.speeds[gap.start]
  max_slow_crawl < crawl.abs() <= max_crawl
    and recent.any(range => range.width() > sharper_factor * recent[0].width())
    and blocks.range(gap.start - still_blocks, gap.start).width() <= max_wobble
}

// Returns the blocks from `start` in which the car stays near that speed. They may run on past the
// next push, which could be the stop. They're enough for a crawl, and for a second one after it.
fn slow_span(blocks: Blocks, start: Size) -> BlockSpan {
  speeds = blocks.speeds[start..blocks.count()].first_items(2 * crawl_blocks)
  size = speeds.find_where(speed => (speed - speeds[0]).abs() > max_slow_crawl) else speeds.size
  BlockSpan { start, end: start + size }
}

// A stop is a step that carries the braking on. If there's a step the other way too, the car only
// moved a little after it had stopped.
fn find_stop(blocks: Blocks, slow: BlockSpan, braking: F64, crawl: F64) -> Size? {
  claim if result is some(stop) { stop > slow.start }

  // A short crawl's stop begins inside the push's margin. Any earlier, it would be the braking.
  first = max(slow.start + stop_blocks / 2, stop_blocks + 1)
  rest_speed = blocks.speeds[slow.start] - crawl
  var steps = List<Step>()
  for at in first..=slow.end - still_blocks {
    invariant every step in steps { step.at > slow.start }

    if step_before(blocks, at, rest_speed) is some(step) { steps.push(step) }
  }

  // A step that may begin the next trip is believed only if the braking left that speed over.
  timely = steps.filter(step => step.at <= slow.start + crawl_blocks + stop_blocks)
  stop = try (timely.last_where(step => not may_be_start(blocks, slow, step))
    else timely.last_where(step => crawl / step.lost >= 1.0 / leftover_factor))
  is_stop = stop.lost * braking >= 0.0 and steps.all(step => step.lost * stop.lost > 0.0)
  if is_stop { stop.at } else { none }
}

// Says that the car soon speeds up the way that `step` went, as it would if it had set off gently.
fn may_be_start(blocks: Blocks, slow: BlockSpan, step: Step) -> Bool {
  gained = blocks.speeds[slow.end] - blocks.speeds[slow.start]
  slow.end - step.at < start_blocks and gained.abs() > max_slow_crawl and gained * step.lost < 0.0
}

// A stop that people shake shows no step. It's believed if the speed that's lost from one quiet
// moment to the next is about what's left of the crawl at the block `from`.
fn find_hidden_stop(blocks: Blocks, slow: BlockSpan, from: Size, crawl: F64) -> Size? {
  claim if result is some(stop) { stop > from }

  left = crawl + blocks.speeds[from] - blocks.speeds[slow.start]
  if left.abs() < min_crawl or left * crawl <= 0.0 { return none }

  var quiet = from
  for at in from + 1..slow.end {
    if blocks.range(at - 1, at + 1).width() > max_wobble { continue }
    lost = blocks.speeds[quiet] - blocks.speeds[at]
    is_about_left = 1.0 / leftover_factor <= lost / left <= leftover_factor
    if lost.abs() >= min_hidden_crawl and is_about_left { return at }
    if at > slow.start + crawl_blocks { break }
    quiet = at
  }

  none
}

// A bouncing car keeps passing through the speed that it had. So this compares the nearest edges of
// the speeds on each side, where their means would be fooled.
fn step_before(blocks: Blocks, at: Size, rest_speed: F64) -> Step? {
  claim if result is some(step) { step.at == at }

  start = at - stop_blocks
  before = blocks.range(max(start - moving_blocks, 0), start)
  after = blocks.range(at, at + still_blocks)
  size = max(before.low - after.high, after.low - before.high)
  if size < min_crawl or after.width() > size / 2.0 { return none }
  is_sharp =
    blocks.ranges[start..at].any(range => range.width() > max(sharp_share * size, min_jump))
  if is_sharp and (blocks.speeds[at + 1] - rest_speed).abs() >= min_jump { return none }

  Step { at, lost: if before.low > after.high { size } else { -size } }
}

// Says that the recording ends before the stop from a crawl can show.
fn is_cut_off(blocks: Blocks, gap: BlockSpan, crawl: F64) -> Bool {
  blocks.count() - gap.start <= crawl_blocks + stop_blocks + still_blocks
    and crawl.abs() >= min_cut_off_crawl
}
