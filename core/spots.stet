// Ranks the heights at which jolts keep recurring.

import ./jolts { Jolt, Pass, reaches, straddle }

// The shaft is examined at heights that are this far apart.
const step = 0.1

// A floor that's exactly the radius away may seem this much further, as the heights are counted
// out.
const rounding = 1e-6

pub data Criteria { radius: F64, min_trips: Int, min_share: F64 }

// Which trips have a say at a height: all that came near it, or those that rode right through it.
type Voters = near | through

pub data RoughSpot {
  // Where the jolts are centered.
  height: F64,
  // Jolts recur within the radius of every height from `low` to `high`.
  low: F64,
  high: F64,
  // The trips that were jolted within the radius of `height`, as indexes, in order.
  trips: List<Size>,
  // How many assigned trips came that close, whether or not they were jolted. If it's rough only
  // for those that rode right through it, this and `trips` have just those.
  passes: Size,
  // The mean of each of those trips' hardest jolt there, in m/s².
  strength: F64,
}

pub spec fn is_increasing(trips: [Size]) -> Bool {
  every i in 0..trips.size {
    every j in 0..i { trips[j] < trips[i] }
  }
}

spec fn is_in_order(passes: [Pass]) -> Bool {
  every i in 0..passes.size {
    every j in 0..i { passes[j].trip < passes[i].trip }
  }
}

// Says that the trips are separate ones, and that each has a jolt within `radius` of `height`.
spec fn all_jolted(trips: [Size], passes: [Pass], height: F64, radius: F64) -> Bool {
  (not is_in_order(passes) or is_increasing(trips)) and every trip in trips {
    any pass in passes {
      pass.trip == trip and any jolt in pass.jolts { (jolt.height - height).abs() <= radius }
    }
  }
}

spec fn was_jolted(pass: Pass, height: F64, radius: F64) -> Bool {
  any jolt in pass.jolts { (jolt.height - height).abs() <= radius }
}

spec fn was_jolted_at_speed(pass: Pass, height: F64, radius: F64) -> Bool {
  any jolt in pass.jolts {
    (jolt.height - height).abs() <= radius and not jolt.is_crawling
  }
}

spec fn has_say(pass: Pass, height: F64, radius: F64, voters: Voters) -> Bool {
  match voters {
    :near => reaches(pass.lowest, pass.highest, height, radius)
    :through => straddle(pass.from, pass.to, height, radius)
  }
}

spec fn pass_count(passes: [Pass], height: F64, radius: F64, voters: Voters) -> Int {
  match voters {
    :near => passes.count(pass => reaches(pass.lowest, pass.highest, height, radius))
    :through => passes.count(pass => straddle(pass.from, pass.to, height, radius))
  }
}

spec fn jolted_count(passes: [Pass], height: F64, radius: F64, voters: Voters) -> Int {
  passes.count(pass => has_say(pass, height, radius, voters) and was_jolted(pass, height, radius))
}

spec fn at_speed_count(passes: [Pass], height: F64, radius: F64, voters: Voters) -> Int {
  passes.count(
    pass => has_say(pass, height, radius, voters) and was_jolted_at_speed(pass, height, radius)
  )
}

// Says that enough of the voters were jolted near `height`. They have to make up their share, both
// with and without the ones that were jolted only in a crawl.
spec fn is_rough_for(voters: Voters, passes: [Pass], height: F64, criteria: Criteria) -> Bool {
  total = pass_count(passes, height, criteria.radius, voters)
  jolted = jolted_count(passes, height, criteria.radius, voters)
  at_speed = at_speed_count(passes, height, criteria.radius, voters)
  jolted >= criteria.min_trips
    and F64(jolted) / F64(total) >= criteria.min_share
    and at_speed > 0
    and F64(at_speed) / F64(at_speed + total - jolted) >= criteria.min_share
}

// However many trips stop near a height, they can't hide what's felt by those that ride through it.
spec fn is_rough_at(passes: [Pass], height: F64, criteria: Criteria) -> Bool {
  is_rough_for(:near, passes, height, criteria) or is_rough_for(:through, passes, height, criteria)
}

pub spec fn all_rode_through(trips: [Size], passes: [Pass], height: F64, radius: F64) -> Bool {
  every trip in trips {
    any pass in passes {
      pass.trip == trip and straddle(pass.from, pass.to, height, radius)
    }
  }
}

// Says that a spot's trips were jolted there, and meet the number and the share. Only if the height
// isn't rough for all that came near does it go by those that rode through, and then it lists no
// others.
spec fn is_supported(spot: RoughSpot, passes: [Pass], criteria: Criteria) -> Bool {
  (height, radius) = (spot.height, criteria.radius)
  spot.trips.size >= criteria.min_trips
    and F64(spot.trips.size) / F64(spot.passes) >= criteria.min_share
    and all_jolted(spot.trips, passes, height, radius)
    and if is_rough_for(:near, passes, height, criteria) {
      spot.passes == pass_count(passes, height, radius, :near)
    } else {
      spot.passes == pass_count(passes, height, radius, :through)
        and all_rode_through(spot.trips, passes, height, radius)
    }
}

// Says that a height is rough only if it's in a spot, for the first `count` that are examined.
spec fn miss_nothing(
  spots: [RoughSpot],
  passes: [Pass],
  bottom: F64,
  count: Int,
  criteria: Criteria,
) -> Bool {
  every at in 0..count {
    if is_rough_at(passes, examined(bottom, at), criteria) {
      any spot in spots { spot.low <= examined(bottom, at) <= spot.high }
    }
  }
}

spec fn examined(bottom: F64, at: Int) -> F64 { bottom + F64(at) * 0.1 }

// Says that no spot comes after one that jolted fewer trips, or as many but less hard.
pub spec fn are_ranked(spots: [RoughSpot]) -> Bool {
  every i in 0..spots.size {
    every j in 0..i {
      spots[j].trips.size >= spots[i].trips.size
        and not (spots[j].trips.size == spots[i].trips.size
          and spots[j].strength < spots[i].strength)
    }
  }
}

// Returns the spots from `bottom` to `top`. Those that jolted the most trips come first, and then
// the strongest. Neighboring heights that are all rough make one spot.
pub fn find(passes: [Pass], bottom: F64, top: F64, criteria: Criteria) -> List<RoughSpot> {
  proved require bottom.abs() <= 10_000.0, top.abs() <= 10_000.0
  claim every spot in result { is_supported(spot, passes, criteria) }
  claim every spot in result {
    is_rough_at(passes, spot.height, criteria) and spot.low <= spot.height <= spot.high
  }

  claim if ((top - bottom) / 0.1).ceil().to_int() is some(steps) {
    miss_nothing(result, passes, bottom, steps + 1, criteria)
  }

  claim are_ranked(result)

  steps = ((top - bottom) / step).ceil().to_int() else panic("the floors' heights were checked")
  prove steps <= 300_000
  var spots = List<RoughSpot>(), is_in_spot = false
  for at in 0..steps + 1 {
    invariant every spot in spots { spot.strength >= 0.0 }
    invariant every spot in spots { is_supported(spot, passes, criteria) }
    invariant every spot in spots { is_rough_at(passes, spot.height, criteria) }
    invariant every spot in spots { spot.low <= spot.height <= spot.high <= examined(bottom, at) }
    invariant miss_nothing(spots, passes, bottom, at, criteria)

    found = spot_at(passes, bottom + F64(at) * step, criteria)
    prove examined(bottom, at) <= examined(bottom, at + 1)
    if found is some(here) {
      if is_in_spot {
        spots[spots.size - 1] = joined(passes, spots[spots.size - 1], here, criteria.radius)
      } else {
        spots.push(here)
      }
    }

    is_in_spot = found is not none
  }

  spots.sort_by(spot => (-spot.trips.size, -spot.strength))
  spots
}

// Returns what's reported at a height, if it's rough. Trips that stop at a floor may never reach a
// bump that's right at it, so those that ride through have a say by themselves too.
fn spot_at(passes: [Pass], height: F64, criteria: Criteria) -> RoughSpot? {
  claim (result is not none) == is_rough_at(passes, height, criteria)
  claim if result is some(spot) {
    identical(spot.height, height) and identical(spot.low, height) and identical(spot.high, height)
  }

  claim if result is some(spot) {
    spot.strength >= 0.0 and is_supported(spot, passes, criteria)
  }

  spot_by_vote(:near, passes, height, criteria)
    else spot_by_vote(:through, passes, height, criteria)
}

// Returns what's reported at a height, if enough of the voters were jolted there. A trip counts
// once, however often it was jolted.
fn spot_by_vote(voters: Voters, passes: [Pass], height: F64, criteria: Criteria) -> RoughSpot? {
  claim (result is not none) == is_rough_for(voters, passes, height, criteria)

  votes = count_votes(voters, passes, height, criteria.radius)
  if not criteria.is_met_by(votes) { return none }
  strength = votes.total_strength / F64(votes.jolted.size)
  RoughSpot {
    height,
    low: height,
    high: height,
    trips: votes.jolted,
    passes: votes.count,
    strength,
  }
}

// What the voters felt near one height.
data Votes {
  count: Size = 0,
  // The trips that were jolted, and the sum of each one's hardest jolt.
  jolted: List<Size> = [],
  total_strength: F64 = 0.0,
  // How many of those were jolted while they weren't crawling.
  at_speed: Size = 0,
}

// Doors may jolt a crawling car at every landing, but the rail also jolts one that leaves or goes
// by. So the share also has to be met without the trips that were jolted only in a crawl.
fn Criteria.is_met_by(self, votes: Votes) -> Bool {
  missed = votes.count - votes.jolted.size
  votes.jolted.size >= @min_trips
    and F64(votes.jolted.size) / F64(votes.count) >= @min_share
    and votes.at_speed > 0
    and F64(votes.at_speed) / F64(votes.at_speed + missed) >= @min_share
}

fn count_votes(voters: Voters, passes: [Pass], height: F64, radius: F64) -> Votes {
  claim result.count == pass_count(passes, height, radius, voters)
  claim result.jolted.size == jolted_count(passes, height, radius, voters)
  claim result.at_speed == at_speed_count(passes, height, radius, voters)
  claim result.at_speed <= result.jolted.size
  claim result.total_strength >= 0.0  // A sort would put a NaN last, however many trips it had.
  claim all_jolted(result.jolted, passes, height, radius)
  claim voters is :near or all_rode_through(result.jolted, passes, height, radius)

  var votes = Votes {}
  for pass in passes {
    invariant votes.total_strength >= 0.0

    if not voters.include(pass, height, radius) { continue }
    votes.count += 1
    hardest = hardest_jolt(pass, height, radius) else continue
    votes.jolted.push(pass.trip)
    votes.total_strength += hardest
    if pass.jolts.any(jolt => is_near(jolt, height, radius) and not jolt.is_crawling) {
      votes.at_speed += 1
    }
  }

  votes
}

fn Voters.include(self, pass: Pass, height: F64, radius: F64) -> Bool {
  match self {
    :near => pass.lowest - height <= radius and height - pass.highest <= radius
    :through => {
      reach = radius + rounding
      (height - pass.from > reach and pass.to - height > reach)
        or (height - pass.to > reach and pass.from - height > reach)
    }
  }
}

fn is_near(jolt: Jolt, height: F64, radius: F64) -> Bool { (jolt.height - height).abs() <= radius }

fn hardest_jolt(pass: Pass, height: F64, radius: F64) -> F64? {
  claim (result is not none) == was_jolted(pass, height, radius)
  claim if result is some(strength) { strength >= 0.0 }

  var hardest: F64? = none
  for jolt in pass.jolts {
    if is_near(jolt, height, radius) { hardest = max(hardest else 0.0, jolt.strength) }
  }

  hardest
}

// Extends a spot upward, and centers it on the better of the two heights.
fn joined(passes: [Pass], below: RoughSpot, above: RoughSpot, radius: F64) -> RoughSpot {
  is_better = focus(passes, above.height, radius) > focus(passes, below.height, radius)
  RoughSpot { ..if is_better { above } else { below }, low: below.low, high: above.high }
}

// This is greatest where hard jolts are close on every side. A crawl's are left out, or doors could
// pull a spot toward their landing.
fn focus(passes: [Pass], height: F64, radius: F64) -> F64 {
  passes.sum(pass => {
    pass.jolts.sum(jolt => {
      closeness = max(radius - (jolt.height - height).abs(), 0.0)
      if jolt.is_crawling { 0.0 } else { jolt.strength * closeness }
    })
  })
}
