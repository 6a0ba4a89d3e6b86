// Leaves a trip its floors only if the trips on each side of it agree.

part of shaft

// Makes each assigned trip ambiguous, unless it's placed from both sides. A wrong rise can only be
// on one side of it, so the other still leaves it its real floors. A start floor is only one side,
// except to the first trip, which has no rise before it to be wrong.
fn confirm(
  movements: [Movement],
  placements: [Placement],
  floors: [F64],
  tolerance: Tolerance,
  start_floor: Size?,
) -> List<Placement> {
  proved require match_floors(movements, floors, tolerance, start_floor) returns _
    and identical(placements, match_floors(movements, floors, tolerance, start_floor))
  claim result.size == placements.size
  claim every at in 0..result.size {
    result[at] == placements[at] or (placements[at] is :assigned(_) and result[at] is :ambiguous)
  }

  claim is_placed_from_both_sides(result, movements, floors, tolerance, start_floor)

  var legs = legs_to_confirm(movements, placements, floors, tolerance, start_floor)
  first_try = keep_two_sided(placements, legs)
  (low, high) = gain_range(movements, first_try, floors) else return first_try
  for at, placement in first_try {
    invariant every route: Itinerary {
      if route.is_one_side(movements, floors, tolerance, start_floor) {
        route.is_open_before(legs) or route.is_open_after(legs)
      }
    }

    if placement is not :ambiguous { continue }

    // A route that's left open keeps its leg here.
    prove every route: Itinerary {
      if route.is_one_side(movements, floors, tolerance, start_floor)
          and route.start <= at < route.end {
        fits_with_gain(route.legs[at], movements[at], low, floors, tolerance)
          or fits_with_gain(route.legs[at], movements[at], high, floors, tolerance)
      }
    }

    legs[at].retain(leg => {
      fits_with_gain(leg, movements[at], low, floors, tolerance)
        or fits_with_gain(leg, movements[at], high, floors, tolerance)
    })
  }

  // The second try only adds to the first, so a neighbor's noise can't unsettle a trip.
  second_try = keep_two_sided(placements, legs)
  List.filled_by(placements.size, at => {
    if first_try[at] is :ambiguous { second_try[at] } else { first_try[at] }
  })
}

// A wrong rise may have misled `match_floors` about the gain, so its narrower legs aren't used. But
// the car's floor is still lost wherever it found no spacing.
fn legs_to_confirm(
  movements: [Movement],
  placements: [Placement],
  floors: [F64],
  tolerance: Tolerance,
  start_floor: Size?,
) -> List<List<Leg>> {
  claim result.size == movements.size
  claim every at in 0..movements.size {
    result[at].size == 0
      or (not fits_nowhere(movements[at], floors, tolerance) and every leg: Leg {
        if may_have_been(leg, movements[at], floors, tolerance)
            and suits_start(leg, at, start_floor) {
          result[at].has(leg)
        }
      })
  }

  var legs = all_legs(movements, floors, tolerance, start_floor)
  for at, placement in placements {
    if placement is :no_spacing { legs[at].clear() }
  }

  legs
}

// A trip keeps its leg if it and the trips before it leave no other, and nor do it and those after.
fn keep_two_sided(placements: [Placement], legs: [List<Leg>]) -> List<Placement> {
  require legs.size == placements.size
  claim result.size == placements.size
  claim every at in 0..result.size {
    result[at] == placements[at] or (placements[at] is :assigned(_) and result[at] is :ambiguous)
  }

  claim every route: Itinerary {
    if route.is_open_before(legs) or route.is_open_after(legs) { route.agrees_with(result) }
  }

  var from_before = copy legs, from_after = copy legs
  follow_forward(edit from_before)
  follow_backward(edit from_after)

  List.filled_by(placements.size, at => {
    :assigned(leg) = placements[at] else return placements[at]
    if from_before[at] == [leg] and from_after[at] == [leg] { placements[at] } else { :ambiguous }
  })
}
