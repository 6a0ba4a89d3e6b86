// The terms in which the claims about floors are stated. None of this runs.

part of shaft

// Says that `leg` joins two of the floors, and that `rise` is their spacing, within the tolerance.
// A rise that's within the tolerance of zero fits nowhere.
pub spec fn fits(leg: Leg, rise: F64, floors: [F64], tolerance: Tolerance) -> Bool {
  slack = tolerance.meters + tolerance.share * rise.abs()
  leg.from < floors.size
    and leg.to < floors.size
    and (floors[leg.to] - floors[leg.from] - rise).abs() <= slack
    and rise.abs() > slack
}

// Says that a movement was recorded from rest to rest, with little speed left over, and fits `leg`.
pub spec fn Evidence.could_be(self, leg: Leg, movement: Movement) -> Bool {
  movement.drift is some(drift)
    and drift.abs() <= @tolerance.max_drift
    and fits(leg, movement.rise, @floors, @tolerance)
}

// Says that `rise` is the leg's spacing, within the tolerance. Its `meters` allow for ordinary
// drift, so the movement's `leeway` takes their place if that's more.
spec fn is_in_reach(leg: Leg, rise: F64, leeway: F64, floors: [F64], tolerance: Tolerance) -> Bool {
  reach = max(tolerance.meters, leeway) + tolerance.share * rise.abs()
  leg.from < floors.size
    and leg.to < floors.size
    and (floors[leg.to] - floors[leg.from] - rise).abs() <= reach
}

// Says the same of a movement once `gain` is taken out of its rise, with half the tolerance's
// share.
spec fn Evidence.is_in_reach_at_gain(self, leg: Leg, movement: Movement, gain: F64) -> Bool {
  halved = Tolerance { ..@tolerance, share: @tolerance.share / 2.0 }
  is_in_reach(leg, movement.rise / gain, movement.leeway(), @floors, halved)
}

// Says that the movement `at` either isn't tried again, or may have been `leg` at one of the gains.
spec fn Evidence.passes_retry(
  self,
  leg: Leg,
  at: Int,
  first_try: [Placement],
  gains: Gains,
) -> Bool {
  0 <= at < min(first_try.size, @movements.size)
    and (first_try[at] is not :ambiguous
      or @is_in_reach_at_gain(leg, @movements[at], gains.low)
      or @is_in_reach_at_gain(leg, @movements[at], gains.high))
}

// Says that a movement fits somewhere, and that but for its drift it may have been `leg`.
spec fn Evidence.may_have_been(self, leg: Leg, movement: Movement) -> Bool {
  not @fits_nowhere(movement)
    and is_in_reach(leg, movement.rise, movement.leeway(), @floors, @tolerance)
}

spec fn Evidence.fits_nowhere(self, movement: Movement) -> Bool {
  every leg: Leg { not @could_be(leg, movement) }
}

// Says that `leg` begins at the start floor, if there is one and `at` is the first movement.
spec fn Evidence.suits_start(self, leg: Leg, at: Int) -> Bool {
  if at == 0 and @start_floor is some(floor) { leg.from == floor } else { true }
}

// Says that the first movement is either unassigned, or begins at the start floor.
pub spec fn begins_at(start_floor: Size?, placements: [Placement]) -> Bool {
  if placements.first() is some(:assigned(leg)) and start_floor is some(floor) {
    leg.from == floor
  } else {
    true
  }
}

// Says that the car doesn't change floors while it rests between two trips.
pub spec fn joins(before: Placement, after: Placement) -> Bool {
  if before is :assigned(first) and after is :assigned(second) {
    first.to == second.from
  } else {
    true
  }
}

// Says that no movement is assigned to one place, if the car could have made it in another. The
// gain is measured both with the start floor and without it.
pub spec fn Evidence.leaves_no_doubt(self, placements: [Placement]) -> Bool {
  every route: Itinerary {
    if route.is_possible(self)
        and route.survives_retry(Evidence { ..self, start_floor: none })
        and route.survives_retry(self) {
      route.agrees_with(placements)
    }
  }
}

// Says that from 20 movements, an assigned one has no other place on a route that leads up to it,
// nor on one that leads on from it.
pub spec fn Evidence.is_placed_from_both_sides(self, placements: [Placement]) -> Bool {
  @movements.size < 20 or every route: Itinerary {
    if route.is_one_side(self) { route.agrees_with(placements) }
  }
}

// Says that from 20 movements, if the car's real route fits all but the one that's `wrong`, none of
// the others is given the wrong floors.
pub spec fn Evidence.bears_one_wrong_rise(self, placements: [Placement]) -> Bool {
  @movements.size < 20 or every real: Itinerary, wrong: Size {
    if real.is_joined(@movements.size)
        and real.begins_lost(self)
        and real.ends_lost(self)
        and real.start <= wrong < real.end
        and (every at in real.start..real.end { at == wrong or @is_left_open(real.legs[at], at) }) {
      Itinerary { ..real, end: wrong }.agrees_with(placements)
        and Itinerary { ..real, start: wrong + 1 }.agrees_with(placements)
    }
  }
}

// Says that the movement `at` may have been `leg`. If it's tried again once the gain is known, it
// has to fit the lowest or the highest gain too, with half the tolerance's share.
spec fn Evidence.is_left_open(self, leg: Leg, at: Int) -> Bool {
  if not 0 <= at < @movements.size { return false }
  @may_have_been(leg, @movements[at])
    and @suits_start(leg, at)
    and Evidence { ..self, start_floor: none }.survives_gain_range(leg, at)
    and @survives_gain_range(leg, at)
}

spec fn Evidence.survives_gain_range(self, leg: Leg, at: Int) -> Bool {
  if not 0 <= at < @movements.size { return false }
  if @place_from_one_side() returns placements
      and @legs_for_both_sides(placements) returns legs
      and keep_two_sided(placements, legs) returns first_try
      and @gain_range(first_try) returns some(gains) {
    @passes_retry(leg, at, first_try, gains)
  }
}
