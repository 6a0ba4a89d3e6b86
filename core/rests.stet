// Finds the rests. These words mean the same wherever they're used:
//
// - A stand is a time in which the real car doesn't move. The library never sees one directly.
// - A rest is the part of a stand that the library reports, which usually leaves out both ends.
// - A stop is the change of speed that ends a trip, and so begins a stand.
// - A push is any change of speed that's too big for a bounce (pushes.stet).
// - A stretch is a time at one speed, which may be a stand or a cruise (stretches.stet).
// - A pause is a stretch of under a second. It may be a stand, but is never reported (pauses.stet).
// - A crawl is the slow travel just before a stop, as the car levels (leveling.stet).
// - A creep is slow travel as the car sets off.
//
// steady.stet outlines the recording as stretches, and this module decides which of them are
// stands. The pushes between two stands add up to nothing. So of all the ways to choose, this takes
// the one that leaves the least speed unexplained. Choosing over the whole recording lets it begin
// in the middle of a trip, and lets one bad reading spoil only the trip that it's in.

import ./blocks { Blocks }
import ./leveling
import ./sensor { Sensor }
import ./spans { Span, are_in_order }
import ./spikes
import ./steady { Outline }
import ./stretches { Stretch }

// Costs are in m/s. With this reward for each rest, a stretch that's slower than about half of it
// counts as one, and the crawl of a car that's leveling doesn't.
const rest_reward = 0.15

// A brief stretch that's the fastest or slowest around may be a stand between two trips that go the
// same way. Those pull the mean speed toward their cruises, so it may be this many times further
// from the mean.
const extreme_leeway = 3.0

// But it may also be the top speed of a short trip. So it earns just enough less that a stretch
// nearer to the mean wins, when the two would explain the recording equally well.
const extreme_reward = 0.9 * rest_reward

// Noise doesn't put a stand's speed further than this from that of the rest before it.
const max_drift_between_stands = 0.05

// This is long enough for a car to go up and down several times, and too short for much drift.
const mean_seconds = 600.0

// A car that ends that time 80 m from where it began has about this mean speed.
const max_mean_error = 0.14

// One bad reading costs no more than this, however large it is. Otherwise it would pay to spread it
// over several trips, by calling their cruises rests.
const max_unexplained = 3.0 * rest_reward

// A car doesn't crawl in the middle of a trip. Without this cost, if two trips in a row drifted
// opposite ways, it would pay to call the rest between them a slow cruise.
const lull_cost = 2.0 * rest_reward

// A recording may well begin or end while the car is moving, so that costs less. Doing both has to
// be cheaper than one bad reading.
const cut_off_weight = 0.25

// Such a piece of a trip has at most a cruise and a creep, besides those that are brief.
const max_cut_off_stretches = 2

// This is only enough to settle a close choice, in favor of less travel.
const cost_per_meter = 0.0005

// No trip takes longer than this, even at an inspector's speed.
const max_trip_seconds = 600.0

// Few cruises last this long.
const long_wait_seconds = 30.0

// Stretches are looked for as if rests could be this short, whatever is long enough to report.
const telling_seconds = 2.0

// The cheapest way to explain the recording up to a stretch, if that stretch is a rest.
data Choice { cost: F64, previous_rest: Size? }

// Returns the rests that last at least `min_seconds`, in order.
pub fn find(sensor: Sensor, blocks: Blocks, min_seconds: F64) -> List<Span> {
  proved require min_seconds >= 1.0
  claim are_in_order(result, blocks.sample_count)
  claim every rest in result { sensor.seconds(rest.size()) >= min_seconds }

  shortest = min(min_seconds, telling_seconds)
  outline = steady.outline(sensor, blocks, shortest)
  var rests = choose(sensor, outline)

  // Pauses alone can't show that a long wait at an edge of the recording is a cruise.
  if rests.all(rest => sensor.seconds(rest.size()) < shortest) and has_long_edge(sensor, outline) {
    longer = outline.stretches.filter(stretch => sensor.seconds(stretch.span.size()) >= shortest)
    rests = choose(sensor, Outline { ..outline, stretches: longer })
  }

  rests.retain(rest => sensor.seconds(rest.size()) >= min_seconds)
  spikes.widen_rests(blocks, outline.stop_samples, edit rests)
  rests
}

fn has_long_edge(sensor: Sensor, outline: Outline) -> Bool {
  outline.stretches.any(stretch => {
    is_at_edge = stretch.span.start == 0 or stretch.span.end == outline.sample_count
    is_at_edge and sensor.seconds(stretch.span.size()) >= long_wait_seconds
  })
}

// Returns the stretches that are rests, in order. There's at least one, if there's any stretch.
fn choose(sensor: Sensor, outline: Outline) -> List<Span> {
  proved require are_in_order(outline.stretches.map(stretch => stretch.span), outline.sample_count)
  claim are_in_order(result, outline.sample_count)

  stretches = outline.stretches
  var choices = List<Choice>()
  for at, stretch in stretches {
    invariant every i in 0..choices.size {
      if choices[i].previous_rest is some(from) { from < i }
    }

    head_cost = cut_off_cost(sensor, stretch, stretches[..at], 0.0)
    var best = Choice { cost: head_cost, previous_rest: none }
    for from in reverse 0..at {
      rest = stretches[from]

      // No trip costs less than nothing, so most needn't be worked out.
      if choices[from].cost < best.cost {
        cost = choices[from].cost + trip_cost(sensor, rest, stretches[from + 1..at], stretch.speed)
        if cost < best.cost { best = Choice { cost, previous_rest: from } }
      }

      if sensor.seconds(stretch.span.start - rest.span.start) > max_trip_seconds { break }
    }

    choices.push(Choice { ..best, cost: best.cost - reward(sensor, stretches, at) })
  }

  totals = List.filled_by(choices.size, at => {
    choices[at].cost + cut_off_cost(sensor, stretches[at], stretches[at + 1..], outline.final_speed)
  })

  var rests = List<Span>(), next: Size? = totals.find_min_by(total => total)
  while next is some(at) {
    // The rests are found from the last to the first.
    invariant every i in 0..rests.size {
      every j in 0..i { rests[i].end <= rests[j].start }
    }

    invariant if next is some(index) {
      index < stretches.size and every rest in rests { stretches[index].span.end <= rest.start }
    }

    rests.push(stretches[at].span)
    next = choices[at].previous_rest
  }

  rests.reversed()
}

// A car may pause twice in every trip, as it changes speed in steps or creeps and levels, and those
// pauses mustn't outweigh its one rest. So a brief stretch earns the reward only if it looks more
// like a stand than the stretches beside it do.
fn reward(sensor: Sensor, stretches: [Stretch], at: Size) -> F64 {
  stretch = stretches[at]
  :brief(setting) = stretch.length else return rest_reward
  if setting is :crawl { return 0.0 }

  // The mean is rough, so a rival that's too long to be a crawl gets the benefit of the doubt.
  mean = mean_speed(sensor, stretches, at)
  rivals = [stretches[..at].last_where(is_rival), stretches[at + 1..].first_where(is_rival)]
  offsets = rivals.filter_map(rival => rival).map(rival => {
    (rival.speed - mean).abs() - if rival.outlasts_crawl(sensor) { max_mean_error } else { 0.0 }
  })

  (offset, nearest) = ((stretch.speed - mean).abs(), offsets.min() else F64.infinity())
  if offset <= nearest { return rest_reward }
  is_in_reach = offset <= max(extreme_leeway * nearest, leveling.max_crawl)
  if setting is :extreme and is_in_reach { extreme_reward } else { 0.0 }
}

fn is_rival(stretch: Stretch) -> Bool { stretch.length is not :brief(:crawl) }

// Returns the mean speed for some minutes around a stretch. The car can't leave its shaft, so
// that's roughly the speed of its rests.
fn mean_speed(sensor: Sensor, stretches: [Stretch], at: Size) -> F64 {
  (now, reach) = (stretches[at].span.start, sensor.samples_in(mean_seconds / 2.0))
  first = stretches.partition_point(stretch => stretch.span.end <= now - reach)
  end = stretches.partition_point(stretch => stretch.span.start < now + reach)
  start = stretches.get(first - 1)?.span.end else 0
  stretches[first..end].sum(stretch => stretch.meters)
    / sensor.seconds(stretches[end - 1].span.end - start)
}

// The cost of going from `rest`, through `cruises`, to another rest whose speed is `end_speed`.
fn trip_cost(sensor: Sensor, rest: Stretch, cruises: [Stretch], end_speed: F64) -> F64 {
  meters =
    cruises.sum(cruise => (cruise.speed - rest.speed).abs() * sensor.seconds(cruise.span.size()))

  lull = if has_lull(rest, cruises) { lull_cost } else { 0.0 }
  skipped = if has_short_stand(rest, cruises) { rest_reward } else { 0.0 }
  min(unexplained(rest, cruises, end_speed) + lull + skipped, max_unexplained)
    + meters * cost_per_meter
}

// A car may ease from its last cruise into a crawl so gently that it's taken for drift.
fn unexplained(rest: Stretch, cruises: [Stretch], end_speed: F64) -> F64 {
  change = end_speed - rest.speed
  eased = cruises.last_where(cruise => cruise.length is :long)?.eased else 0.0
  if eased.abs() < leveling.min_easing { return change.abs() }
  min(change.abs(), (change + eased).abs())
}

// Says that the car would be no faster than a crawl for a while, between two real cruises.
fn has_lull(rest: Stretch, cruises: [Stretch]) -> Bool {
  first = cruises.find_where(cruise => not is_slow(rest, cruise)) else return false
  last = cruises.find_last_where(cruise => not is_slow(rest, cruise)) else return false
  cruises[first..last].any(cruise => is_slow(rest, cruise))
}

// A brief stretch that earns no reward is still a stand if the car is back at its rest's speed.
fn has_short_stand(rest: Stretch, cruises: [Stretch]) -> Bool {
  for at, cruise in cruises {
    if cruise.length is not :brief(:extreme | :midway) { continue }
    if unexplained(rest, cruises[..at], cruise.speed) < max_drift_between_stands { return true }
  }

  false
}

fn is_slow(rest: Stretch, cruise: Stretch) -> Bool {
  (cruise.speed - rest.speed).abs() <= leveling.max_crawl
}

// The cost of the piece of a trip between `rest` and one edge of the recording.
fn cut_off_cost(sensor: Sensor, rest: Stretch, cruises: [Stretch], edge_speed: F64) -> F64 {
  var seconds = 0.0, count = 0
  for cruise in cruises {
    seconds += sensor.seconds(cruise.span.size())
    if cruise.length is :long { count += 1 }
    if count > max_cut_off_stretches or seconds > max_trip_seconds { return F64.infinity() }
  }

  cut_off_weight * trip_cost(sensor, rest, cruises, edge_speed)
}
