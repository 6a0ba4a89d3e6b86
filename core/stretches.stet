// A stretch is a time in which the car keeps its speed. An accelerometer reads the same at rest as
// it does at a cruise, so it may be either.

import ./pauses { Setting }
import ./sensor { Sensor }
import ./spans { Span }

// These are a rest, a creep, a cruise with a pause on each side, and a crawl.
const max_trip_stretches = 6

// The longest crawl makes a shorter stretch than this, since the pushes take in both its ends.
const max_crawl_seconds = 4.5

pub type Length =
  // It lasts long enough to be a rest, even without the pushes' margins.
  | long
  // It's a pause, or lasts long enough only with some of those margins.
  | brief(Setting)

pub data Stretch {
  span: Span,
  length: Length,
  // What the pushes since the start of the recording add up to.
  speed: F64,
  // How far the car has risen from the end of the stretch before, up to the end of this one.
  meters: F64,
  // A change of speed near a long stretch's end that was too gentle for a push, but may be real.
  eased: F64,
}

pub fn Stretch.outlasts_crawl(self, sensor: Sensor) -> Bool {
  sensor.seconds(@span.size()) >= max_crawl_seconds
}

// What a stretch is taken for, on the way back to the car's last stand.
pub type Clue =
  | stand
  // It isn't the stand, and its easing was a real change of speed.
  | eased
  // It isn't the stand, and any easing was drift.
  | passed_over
  // The stand that's looked for can't be any further back.
  | dead_end

// Returns how much faster `speed` is than the car's last stand, if that's among the last trip's
// stretches. The rests aren't known yet, so `judge` has to tell the stand. It's given a stretch,
// how much faster `speed` is than that, and the trip's stretches before it.
pub fn gained_since_stand(
  stretches: [Stretch],
  speed: F64,
  judge: fn(Stretch, F64, [Stretch]) -> Clue,
) -> F64? {
  recent = stretches.last_items(max_trip_stretches)
  var eased = 0.0
  for at, stretch in reverse recent {
    gained = speed + eased - stretch.speed
    match judge(stretch, gained, recent[..at]) {
      :stand => return gained
      :eased => eased += stretch.eased
      :passed_over => {}
      :dead_end => break
    }
  }

  none
}
