// Ranks the heights at which jolts keep recurring.

import ./jolts { Jolt, Pass, reaches, straddle }

// The shaft is examined at heights that are this far apart.
const step = 0.1

pub data Criteria { radius: F64, min_trips: Int, min_share: F64 }

pub data RoughSpot {
  // Where the jolts are centered.
  height: F64,
  // Jolts recur within the radius of every height from `low` to `high`.
  low: F64,
  high: F64,
  // The trips that were jolted within the radius of `height`, as indexes, in order.
  trips: List<Size>,
  // How many assigned trips came that close, whether or not they were jolted.
  passes: Size,
  // The mean of each of those trips' hardest jolt there, in m/s².
  strength: F64,
}

pub spec fn is_increasing(trips: [Size]) -> Bool {
  every i in 0..trips.size {
    every j in 0..i { trips[j] < trips[i] }
  }
}

spec fn is_in_order(passes: [Pass]) -> Bool {
  every i in 0..passes.size {
    every j in 0..i { passes[j].trip < passes[i].trip }
  }
}

// Says that the trips are separate ones, and that each has a jolt within `radius` of `height`.
spec fn all_jolted(trips: [Size], passes: [Pass], height: F64, radius: F64) -> Bool {
  (not is_in_order(passes) or is_increasing(trips)) and every trip in trips {
    any pass in passes {
      pass.trip == trip and any jolt in pass.jolts { (jolt.height - height).abs() <= radius }
    }
  }
}

spec fn was_jolted(pass: Pass, height: F64, radius: F64) -> Bool {
  any jolt in pass.jolts { (jolt.height - height).abs() <= radius }
}

spec fn was_jolted_at_speed(pass: Pass, height: F64, radius: F64) -> Bool {
  any jolt in pass.jolts {
    (jolt.height - height).abs() <= radius and not jolt.is_crawling
  }
}

// Says that enough trips were jolted near `height`. They have to make up their share of those that
// came near, both with and without the ones that were jolted only in a crawl.
spec fn is_rough_for_all(passes: [Pass], height: F64, criteria: Criteria) -> Bool {
  near = passes.count(pass => reaches(pass.lowest, pass.highest, height, criteria.radius))
  jolted = passes.count(pass => was_jolted(pass, height, criteria.radius))
  at_speed = passes.count(pass => was_jolted_at_speed(pass, height, criteria.radius))
  are_enough(jolted, at_speed, near, criteria)
}

// Says the same of just the trips that rode right through `height`.
spec fn is_rough_in_passing(passes: [Pass], height: F64, criteria: Criteria) -> Bool {
  radius = criteria.radius
  through = passes.count(pass => straddle(pass.from, pass.to, height, radius))
  jolted = passes.count(
    pass => straddle(pass.from, pass.to, height, radius) and was_jolted(pass, height, radius)
  )
  at_speed = passes.count(
    pass => straddle(pass.from, pass.to, height, radius)
      and was_jolted_at_speed(pass, height, radius)
  )
  are_enough(jolted, at_speed, through, criteria)
}

spec fn are_enough(jolted: Int, at_speed: Int, passes: Int, criteria: Criteria) -> Bool {
  jolted >= criteria.min_trips
    and F64(jolted) / F64(passes) >= criteria.min_share
    and at_speed > 0
    and F64(at_speed) / F64(at_speed + passes - jolted) >= criteria.min_share
}

// However many trips stop near a height, they can't hide what's felt by those that ride through it.
spec fn is_rough_at(passes: [Pass], height: F64, criteria: Criteria) -> Bool {
  is_rough_for_all(passes, height, criteria) or is_rough_in_passing(passes, height, criteria)
}

// Says that a height is rough only if it's in a spot, for the first `count` that are examined.
spec fn miss_nothing(
  spots: [RoughSpot],
  passes: [Pass],
  bottom: F64,
  count: Int,
  criteria: Criteria,
) -> Bool {
  every at in 0..count {
    if is_rough_at(passes, examined(bottom, at), criteria) {
      any spot in spots { spot.low <= examined(bottom, at) <= spot.high }
    }
  }
}

spec fn examined(bottom: F64, at: Int) -> F64 { bottom + F64(at) * 0.1 }

// Says that no spot comes after one that jolted fewer trips, or as many but less hard.
pub spec fn are_ranked(spots: [RoughSpot]) -> Bool {
  every i in 0..spots.size {
    every j in 0..i {
      spots[j].trips.size >= spots[i].trips.size
        and not (spots[j].trips.size == spots[i].trips.size
          and spots[j].strength < spots[i].strength)
    }
  }
}

// Returns the spots from `bottom` to `top`. Those that jolted the most trips come first, and then
// the strongest. Neighboring heights that are all rough make one spot.
pub fn find(passes: [Pass], bottom: F64, top: F64, criteria: Criteria) -> List<RoughSpot> {
  proved require bottom.abs() <= 10_000.0, top.abs() <= 10_000.0
  claim every spot in result {
    spot.trips.size >= criteria.min_trips
      and all_jolted(spot.trips, passes, spot.height, criteria.radius)
  }

  claim every spot in result {
    spot.passes
        == passes.count(pass => reaches(pass.lowest, pass.highest, spot.height, criteria.radius))
      and F64(spot.trips.size) / F64(spot.passes) >= criteria.min_share
  }

  claim every spot in result {
    is_rough_at(passes, spot.height, criteria) and spot.low <= spot.height <= spot.high
  }

  claim if ((top - bottom) / 0.1).ceil().to_int() is some(steps) {
    miss_nothing(result, passes, bottom, steps + 1, criteria)
  }

  claim are_ranked(result)

  steps = ((top - bottom) / step).ceil().to_int() else panic("the floors' heights were checked")
  prove steps <= 300_000
  var spots = List<RoughSpot>(), is_in_spot = false
  for at in 0..steps + 1 {
    invariant every spot in spots { spot.strength >= 0.0 }
    invariant every spot in spots { is_rough_at(passes, spot.height, criteria) }
    invariant every spot in spots { spot.low <= spot.height <= spot.high <= examined(bottom, at) }
    invariant miss_nothing(spots, passes, bottom, at, criteria)

    here = examine(passes, bottom + F64(at) * step, criteria.radius)
    is_rough = criteria.is_met_by(here) and is_felt_at_speed(passes, here, criteria)
    prove is_rough == is_rough_at(passes, here.height, criteria)
    prove examined(bottom, at) <= examined(bottom, at + 1)
    if is_rough and is_in_spot {
      spots[spots.size - 1] = joined(passes, spots[spots.size - 1], here, criteria.radius)
    } else if is_rough {
      spots.push(here)
    }

    is_in_spot = is_rough
  }

  spots.sort_by(spot => (-spot.trips.size, -spot.strength))
  spots
}

fn Criteria.is_met_by(self, spot: RoughSpot) -> Bool {
  spot.trips.size >= @min_trips and F64(spot.trips.size) / F64(spot.passes) >= @min_share
}

// Doors may jolt a crawling car at every landing, but the rail also jolts one that leaves or goes
// by. So the share has to be met without the trips that were jolted only in a crawl.
fn is_felt_at_speed(passes: [Pass], spot: RoughSpot, criteria: Criteria) -> Bool {
  felt = passes.count(pass => {
    pass.jolts.any(
      jolt => (jolt.height - spot.height).abs() <= criteria.radius and not jolt.is_crawling
    )
  })

  missed = spot.passes - spot.trips.size
  felt > 0 and F64(felt) / F64(felt + missed) >= criteria.min_share
}

// Gathers the evidence at one height. A trip counts once, however often it was jolted.
fn examine(passes: [Pass], height: F64, radius: F64) -> RoughSpot {
  claim identical(result.height, height)
    and identical(result.low, height)
    and identical(result.high, height)
  claim result.trips.size == passes.count(pass => was_jolted(pass, height, radius))
  claim result.strength >= 0.0  // A sort would put a NaN last, however many trips it had.
  claim all_jolted(result.trips, passes, result.height, radius)
  claim result.passes == passes.count(pass => reaches(pass.lowest, pass.highest, height, radius))

  var trips = List<Size>(), total = 0.0
  for pass in passes {
    invariant total >= 0.0

    if hardest_jolt(pass, height, radius) is some(strength) {
      trips.push(pass.trip)
      total += strength
    }
  }

  RoughSpot {
    height,
    low: height,
    high: height,
    passes: passes.count(
      pass => pass.lowest - height <= radius and height - pass.highest <= radius
    ),
    strength: if trips.is_empty() { 0.0 } else { total / F64(trips.size) },
    trips,
  }
}

fn hardest_jolt(pass: Pass, height: F64, radius: F64) -> F64? {
  claim (result is not none) == was_jolted(pass, height, radius)
  claim if result is some(strength) { strength >= 0.0 }

  var hardest: F64? = none
  for jolt in pass.jolts {
    if (jolt.height - height).abs() <= radius { hardest = max(hardest else 0.0, jolt.strength) }
  }

  hardest
}

// Extends a spot upward, and centers it on the better of the two heights.
fn joined(passes: [Pass], below: RoughSpot, above: RoughSpot, radius: F64) -> RoughSpot {
  is_better = focus(passes, above.height, radius) > focus(passes, below.height, radius)
  RoughSpot { ..if is_better { above } else { below }, low: below.low, high: above.high }
}

// This is greatest where hard jolts are close on every side. A crawl's are left out, or doors could
// pull a spot toward their landing.
fn focus(passes: [Pass], height: F64, radius: F64) -> F64 {
  passes.sum(pass => {
    pass.jolts.sum(jolt => {
      closeness = max(radius - (jolt.height - height).abs(), 0.0)
      if jolt.is_crawling { 0.0 } else { jolt.strength * closeness }
    })
  })
}
