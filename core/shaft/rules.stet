// The terms in which the claims about floors are stated. None of this runs.

part of shaft

// Says that `leg` joins two of the floors, and that `rise` is their spacing, within the tolerance.
// A rise that's within the tolerance of zero fits nowhere.
pub spec fn fits(leg: Leg, rise: F64, floors: [F64], meters: F64, share: F64) -> Bool {
  leg.from < floors.size
    and leg.to < floors.size
    and (floors[leg.to] - floors[leg.from] - rise).abs() <= meters + share * rise.abs()
    and rise.abs() > meters + share * rise.abs()
}

// Says that a movement was recorded from rest to rest, with little speed left over, and fits `leg`.
pub spec fn could_be(leg: Leg, movement: Movement, floors: [F64], tolerance: Tolerance) -> Bool {
  movement.drift is some(drift)
    and drift.abs() <= tolerance.max_drift
    and fits(leg, movement.rise, floors, tolerance.meters, tolerance.share)
}

// Says that `rise` is the leg's spacing, within the tolerance. Its `meters` allow for ordinary
// drift, so the movement's `leeway` takes their place if that's more.
spec fn is_in_reach(
  leg: Leg,
  rise: F64,
  leeway: F64,
  floors: [F64],
  meters: F64,
  share: F64,
) -> Bool {
  leg.from < floors.size
    and leg.to < floors.size
    and (floors[leg.to] - floors[leg.from] - rise).abs() <= max(meters, leeway) + share * rise.abs()
}

// Says that a movement fits somewhere, and that but for its drift it may have been `leg`.
spec fn may_have_been(leg: Leg, movement: Movement, floors: [F64], tolerance: Tolerance) -> Bool {
  not fits_nowhere(movement, floors, tolerance)
    and is_in_reach(
      leg,
      movement.rise,
      movement.leeway(),
      floors,
      tolerance.meters,
      tolerance.share,
    )
}

spec fn fits_nowhere(movement: Movement, floors: [F64], tolerance: Tolerance) -> Bool {
  every leg: Leg { not could_be(leg, movement, floors, tolerance) }
}

// Says that `leg` begins at the start floor, if there is one and `at` is the first movement.
pub spec fn suits_start(leg: Leg, at: Int, start_floor: Size?) -> Bool {
  if at == 0 and start_floor is some(floor) { leg.from == floor } else { true }
}

// Says that the first movement is either unassigned, or begins at the start floor.
pub spec fn begins_at(start_floor: Size?, placements: [Placement]) -> Bool {
  if placements.first() is some(:assigned(leg)) { suits_start(leg, 0, start_floor) } else { true }
}

// Says that the car doesn't change floors while it rests between two trips.
pub spec fn joins(before: Placement, after: Placement) -> Bool {
  if before is :assigned(first) and after is :assigned(second) {
    first.to == second.from
  } else {
    true
  }
}

// Says that no movement is assigned to one place, if the car could have made it in another. The
// gain is measured both with the start floor and without it.
pub spec fn leaves_no_doubt(
  placements: [Placement],
  movements: [Movement],
  floors: [F64],
  tolerance: Tolerance,
  start_floor: Size?,
) -> Bool {
  every route: Itinerary {
    if route.is_possible(movements, floors, tolerance, start_floor)
        and route.survives_retry(movements, floors, tolerance, none)
        and route.survives_retry(movements, floors, tolerance, start_floor) {
      route.agrees_with(placements)
    }
  }
}

// Says that from 20 movements, an assigned one has no other place on a route that leads up to it,
// nor on one that leads on from it.
pub spec fn is_placed_from_both_sides(
  placements: [Placement],
  movements: [Movement],
  floors: [F64],
  tolerance: Tolerance,
  start_floor: Size?,
) -> Bool {
  movements.size < 20 or every route: Itinerary {
    if route.is_one_side(movements, floors, tolerance, start_floor) {
      route.agrees_with(placements)
    }
  }
}

// Says that from 20 movements, if the car's real route fits all but the one that's `wrong`, none of
// the others is given the wrong floors.
pub spec fn bears_one_wrong_rise(
  placements: [Placement],
  movements: [Movement],
  floors: [F64],
  tolerance: Tolerance,
  start_floor: Size?,
) -> Bool {
  movements.size < 20 or every real: Itinerary, wrong: Size {
    if real.is_joined(movements.size)
        and real.begins_lost(movements, floors, tolerance)
        and real.ends_lost(movements, floors, tolerance)
        and real.start <= wrong < real.end
        and (every at in real.start..real.end {
          at == wrong or is_left_open(real.legs[at], at, movements, floors, tolerance, start_floor)
        }) {
      Itinerary { ..real, end: wrong }.agrees_with(placements)
        and Itinerary { ..real, start: wrong + 1 }.agrees_with(placements)
    }
  }
}

// Says that the movement `at` may have been `leg`. If it's tried again once the gain is known, it
// has to fit the lowest or the highest gain too, with half the tolerance's share.
spec fn is_left_open(
  leg: Leg,
  at: Int,
  movements: [Movement],
  floors: [F64],
  tolerance: Tolerance,
  start_floor: Size?,
) -> Bool {
  if not 0 <= at < movements.size { return false }
  may_have_been(leg, movements[at], floors, tolerance)
    and suits_start(leg, at, start_floor)
    and survives_gain_range(leg, at, movements, floors, tolerance, none)
    and survives_gain_range(leg, at, movements, floors, tolerance, start_floor)
}

spec fn survives_gain_range(
  leg: Leg,
  at: Int,
  movements: [Movement],
  floors: [F64],
  tolerance: Tolerance,
  start_floor: Size?,
) -> Bool {
  if not 0 <= at < movements.size { return false }
  (rise, leeway) = (movements[at].rise, movements[at].leeway())
  if match_floors(movements, floors, tolerance, start_floor) returns placements
      and legs_to_confirm(movements, placements, floors, tolerance, start_floor) returns legs
      and keep_two_sided(placements, legs) returns first_try
      and gain_range(movements, first_try, floors) returns some((low, high)) {
    first_try[at] is not :ambiguous
      or is_in_reach(leg, rise / low, leeway, floors, tolerance.meters, tolerance.share / 2.0)
      or is_in_reach(leg, rise / high, leeway, floors, tolerance.meters, tolerance.share / 2.0)
  }
}
