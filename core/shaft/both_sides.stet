// Leaves a trip its floors only if the trips on each side of it agree.

part of shaft

// Makes each assigned trip ambiguous, unless it's placed from both sides. A wrong rise can only be
// on one side of it, so the other still leaves it its real floors. A start floor is only one side,
// except to the first trip, which has no rise before it to be wrong.
fn Evidence.confirm(self, placements: [Placement]) -> List<Placement> {
  proved require @match_floors() returns _ and identical(placements, @match_floors())
  claim result.size == placements.size
  claim every at in 0..result.size {
    result[at] == placements[at] or (placements[at] is :assigned(_) and result[at] is :ambiguous)
  }

  claim @is_placed_from_both_sides(result)

  var legs = @legs_to_confirm(placements)
  first_try = keep_two_sided(placements, legs)
  (low, high) = @gain_range(first_try) else return first_try
  for at, placement in first_try {
    invariant every route: Itinerary {
      if route.is_one_side(self) { route.is_open_before(legs) or route.is_open_after(legs) }
    }

    if placement is not :ambiguous { continue }

    // A route that's left open keeps its leg here.
    prove every route: Itinerary {
      if route.is_one_side(self) and route.start <= at < route.end {
        @fits_with_gain(route.legs[at], @movements[at], low)
          or @fits_with_gain(route.legs[at], @movements[at], high)
      }
    }

    legs[at].retain(leg => {
      @fits_with_gain(leg, @movements[at], low) or @fits_with_gain(leg, @movements[at], high)
    })
  }

  // The second try only adds to the first, so a neighbor's noise can't unsettle a trip.
  second_try = keep_two_sided(placements, legs)
  List.filled_by(placements.size, at => {
    if first_try[at] is :ambiguous { second_try[at] } else { first_try[at] }
  })
}

// A wrong rise may have misled `match_floors` about the gain, so its narrower legs aren't used. But
// the car's floor is still lost wherever it found no spacing.
fn Evidence.legs_to_confirm(self, placements: [Placement]) -> List<List<Leg>> {
  claim result.size == @movements.size
  claim every at in 0..@movements.size {
    result[at].size == 0
      or (not @fits_nowhere(@movements[at]) and every leg: Leg {
        if @may_have_been(leg, @movements[at]) and @suits_start(leg, at) { result[at].has(leg) }
      })
  }

  var legs = @all_legs()
  for at, placement in placements {
    if placement is :no_spacing { legs[at].clear() }
  }

  legs
}

// A trip keeps its leg if it and the trips before it leave no other, and nor do it and those after.
fn keep_two_sided(placements: [Placement], legs: [List<Leg>]) -> List<Placement> {
  require legs.size == placements.size
  claim result.size == placements.size
  claim every at in 0..result.size {
    result[at] == placements[at] or (placements[at] is :assigned(_) and result[at] is :ambiguous)
  }

  claim every route: Itinerary {
    if route.is_open_before(legs) or route.is_open_after(legs) { route.agrees_with(result) }
  }

  var from_before = copy legs, from_after = copy legs
  follow_forward(edit from_before)
  follow_backward(edit from_after)

  List.filled_by(placements.size, at => {
    :assigned(leg) = placements[at] else return placements[at]
    if from_before[at] == [leg] and from_after[at] == [leg] { placements[at] } else { :ambiguous }
  })
}
