// Decides which steady stretches are rests, and which are cruises.
//
// The pushes between two rests add up to nothing. So of all the ways to choose rests, this takes
// the one that leaves the least speed unexplained. Choosing over the whole recording lets it begin
// in the middle of a trip, and lets one bad reading spoil only the trip that it's in.

import ./blocks { Blocks }
import ./leveling
import ./sensor { Sensor, Span, are_in_order }
import ./steady { Outline, Stretch }

// Costs are in m/s. With this reward for each rest, a stretch that's slower than about half of it
// counts as one, and the creep of a car that's leveling doesn't.
const rest_reward = 0.15

// One bad reading costs no more than this, however large it is. Otherwise it would pay to spread it
// over several trips, by calling their cruises rests.
const max_unexplained = 3.0 * rest_reward

// A car doesn't crawl in the middle of a trip. Without this cost, if two trips in a row drifted
// opposite ways, it would pay to call the rest between them a slow cruise.
const lull_cost = 2.0 * rest_reward

// A recording may well begin or end while the car is moving, so that costs less. Doing both has to
// be cheaper than one bad reading.
const cut_off_weight = 0.25

// Such a piece of a trip has at most a cruise and a creep.
const max_cut_off_stretches = 2

// This is only enough to settle a close choice, in favor of less travel.
const cost_per_meter = 0.0005

// No trip takes longer than this, even at an inspector's speed.
const max_trip_seconds = 600.0

// A stand of this long helps to tell the cruises from the rests, even if it's too short to report.
const telling_seconds = 2.0

// The cheapest way to explain the recording up to a stretch, if that stretch is a rest.
data Choice { cost: F64, previous_rest: Size? }

// Returns the rests that last at least `min_seconds`, in order.
pub fn find(sensor: Sensor, blocks: Blocks, sample_count: Size, min_seconds: F64) -> List<Span> {
  proved require min_seconds >= 1.0
  claim are_in_order(result, sample_count)
  claim every rest in result { sensor.seconds(rest.size()) >= min_seconds }

  outline = steady.outline(sensor, blocks, sample_count, min(min_seconds, telling_seconds))
  choose(sensor, outline).filter(rest => sensor.seconds(rest.size()) >= min_seconds)
}

// Returns the stretches that are rests, in order. There's at least one, if there's any stretch.
fn choose(sensor: Sensor, outline: Outline) -> List<Span> {
  proved require are_in_order(outline.stretches.map(stretch => stretch.span), outline.sample_count)
  claim are_in_order(result, outline.sample_count)

  stretches = outline.stretches
  var choices = List<Choice>()
  for at, stretch in stretches {
    invariant every i in 0..choices.size {
      if choices[i].previous_rest is some(from) { from < i }
    }

    head_cost = cut_off_cost(sensor, stretch, stretches[..at], 0.0)
    var best = Choice { cost: head_cost, previous_rest: none }
    for from in reverse 0..at {
      rest = stretches[from]
      cost = choices[from].cost + trip_cost(sensor, rest, stretches[from + 1..at], stretch.speed)
      if cost < best.cost { best = Choice { cost, previous_rest: from } }
      if sensor.seconds(stretch.span.start - rest.span.start) > max_trip_seconds { break }
    }

    choices.push(Choice { ..best, cost: best.cost - rest_reward })
  }

  totals = List.filled_by(choices.size, at => {
    choices[at].cost + cut_off_cost(sensor, stretches[at], stretches[at + 1..], outline.final_speed)
  })

  var rests = List<Span>(), next: Size? = totals.find_min_by(total => total)
  while next is some(at) {
    // The rests are found from the last to the first.
    invariant every i in 0..rests.size {
      every j in 0..i { rests[i].end <= rests[j].start }
    }

    invariant if next is some(index) {
      index < stretches.size and every rest in rests { stretches[index].span.end <= rest.start }
    }

    rests.push(stretches[at].span)
    next = choices[at].previous_rest
  }

  rests.reversed()
}

// The cost of going from `rest`, through `cruises`, to another rest whose speed is `end_speed`.
fn trip_cost(sensor: Sensor, rest: Stretch, cruises: [Stretch], end_speed: F64) -> F64 {
  meters =
    cruises.sum(cruise => (cruise.speed - rest.speed).abs() * sensor.seconds(cruise.span.size()))

  // A car may ease from its last cruise into a crawl so gently that it's taken for drift.
  change = end_speed - rest.speed
  eased = cruises.last()?.eased else 0.0
  unexplained = min(change.abs(), (change + eased).abs())
  lull = if has_lull(rest, cruises) { lull_cost } else { 0.0 }
  min(unexplained + lull, max_unexplained) + meters * cost_per_meter
}

// Says that the car would be no faster than a crawl for a while, between two real cruises.
fn has_lull(rest: Stretch, cruises: [Stretch]) -> Bool {
  first = cruises.find_where(cruise => not is_slow(rest, cruise)) else return false
  last = cruises.find_last_where(cruise => not is_slow(rest, cruise)) else return false
  cruises[first..last].any(cruise => is_slow(rest, cruise))
}

fn is_slow(rest: Stretch, cruise: Stretch) -> Bool {
  (cruise.speed - rest.speed).abs() <= leveling.max_crawl
}

// The cost of the piece of a trip between `rest` and one edge of the recording.
fn cut_off_cost(sensor: Sensor, rest: Stretch, cruises: [Stretch], edge_speed: F64) -> F64 {
  seconds = cruises.sum(cruise => sensor.seconds(cruise.span.size()))
  if cruises.size > max_cut_off_stretches or seconds > max_trip_seconds { return F64.infinity() }
  cut_off_weight * trip_cost(sensor, rest, cruises, edge_speed)
}
