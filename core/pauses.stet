// Finds the stands that are so short that the pushes on each side take in most or all of them. A
// brief cruise or crawl looks the same, so those are found too.

import ./blocks { BlockSpan, Blocks }
import ./leveling { max_crawl, max_slow_crawl }

// A car whose speed is this close to that of its stand has hardly begun to move.
const max_offset = 0.012

// A stand of two seconds has this many steady blocks, at any sample rate. They last under a second,
// so they're never reported as a rest.
pub const pause_blocks = 3

// The speed stays within this in a pause, even if people bounce the car.
const max_spread = 0.03

// A pause may begin with a slow crawl, so it's taken from among this many of its last blocks.
const last_blocks = 5

// This is long enough to see past a crawl, to the push beyond it.
const reach = 40

// What lies on each side of a brief stretch.
pub type Setting =
  // The car is soon steady again, at a speed that's only a slow crawl away.
  | crawl
  // It's faster on both sides, or slower on both, and has no other pause close by in speed.
  | extreme
  // It's faster on one side and slower on the other, or the recording doesn't show both.
  | midway

// Widens `calm` to `size` blocks within `room`, always on its steadier side. It returns none if the
// car doesn't keep its speed for that long.
pub fn widened(blocks: Blocks, calm: BlockSpan, room: BlockSpan, size: Int) -> BlockSpan? {
  proved require room.start <= calm.start, calm.end <= room.end
  claim if result is some(wide) { room.start <= wide.start and wide.end <= room.end }

  speed = blocks.speeds[calm.start..calm.end + 1].sum() / F64(calm.size() + 1)
  var wide = calm
  while wide.size() < size {
    before = if wide.start > room.start { blocks.speeds[wide.start - 1] } else { F64.infinity() }
    after = if wide.end < room.end { blocks.speeds[wide.end + 1] } else { F64.infinity() }
    if (before - speed).abs() <= min((after - speed).abs(), max_offset) {
      wide.start -= 1
    } else if (after - speed).abs() <= max_offset {
      wide.end += 1
    } else {
      return none
    }
  }

  wide
}

// Returns every run of blocks in which the speed holds, if only for a moment.
pub fn find(blocks: Blocks) -> List<BlockSpan> {
  claim every run in result { run.size() >= pause_blocks }

  var runs = List<BlockSpan>()
  for start in 0..blocks.count() - pause_blocks + 1 {
    if not holds_speed(blocks, start) { continue }
    end = start + pause_blocks
    if edit runs.last() is some(last) and last.end > start {
      if last.end == end - 1 { last.end = end }
    } else {
      runs.push(BlockSpan { start, end })
    }
  }

  runs
}

// Returns the blocks that best show the speed at the end of one of those runs.
pub fn steadiest(blocks: Blocks, run: BlockSpan) -> BlockSpan {
  proved require run.size() >= pause_blocks
  claim run.start <= result.start < result.end <= run.end

  var best = run.end - pause_blocks
  for start in max(run.start, best + 1 - last_blocks)..best {
    if spread(blocks, start) < spread(blocks, best) { best = start }
  }

  BlockSpan { start: best, end: best + pause_blocks }
}

pub fn setting_of(blocks: Blocks, span: BlockSpan) -> Setting {
  speed = blocks.speeds[span.start + 1]
  earlier = blocks.speeds[..span.start].last_items(reach)
  later = blocks.speeds[span.end..].first_items(reach)
  near_count = later.find_where(other => (other - speed).abs() > max_crawl) else later.size
  var has_changed = false
  for start in span.end - pause_blocks..span.end + near_count - pause_blocks {
    if not holds_speed(blocks, start) {
      has_changed = true
    } else if has_changed and start >= span.end {
      return if (blocks.speeds[start + 1] - speed).abs() <= max_slow_crawl {
        :crawl
      } else {
        :midway
      }
    }
  }

  before = earlier.last_where(other => (other - speed).abs() > max_slow_crawl) else speed
  after = later.first_where(other => (other - speed).abs() > max_slow_crawl) else speed
  if (speed - before) * (after - speed) < 0.0 { :extreme } else { :midway }
}

fn holds_speed(blocks: Blocks, start: Int) -> Bool { spread(blocks, start) < max_spread }

fn spread(blocks: Blocks, start: Int) -> F64 {
  var low = blocks.speeds[start], high = low
  for speed in blocks.speeds[start..start + pause_blocks + 1] {
    (low, high) = (min(low, speed), max(high, speed))
  }

  high - low
}
