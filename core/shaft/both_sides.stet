// Step 4 leaves a trip its floors only if the trips on each side of it agree.

part of shaft

// Makes each assigned trip ambiguous, unless it's placed from both sides. A wrong rise can only be
// on one side of it, so the other still leaves it its real floors. A start floor is only one side,
// except to the first trip, which has no rise before it to be wrong.
fn Evidence.place_from_both_sides(self) -> List<Placement> {
  claim if @place_from_one_side() returns placements { only_unsettles(placements, result) }
  claim @is_placed_from_both_sides(result)

  placements = @place_from_one_side()
  var legs = @legs_for_both_sides(placements)
  first_try = keep_two_sided(placements, legs)
  gains = @gain_range(first_try) else return first_try

  // A route from either side has its legs both before the retry and after it.
  prove every route: Itinerary {
    if route.is_one_side(self) { route.is_open_before(legs) or route.is_open_after(legs) }
  }

  @retry_with_gain(first_try, gains, edit legs)
  prove every route: Itinerary {
    if route.is_one_side(self) { route.is_open_before(legs) or route.is_open_after(legs) }
  }

  // The second try only adds to the first, so a neighbor's noise can't unsettle a trip.
  second_try = keep_two_sided(placements, legs)
  List.filled_by(placements.size, at => {
    if first_try[at] is :ambiguous { second_try[at] } else { first_try[at] }
  })
}

// A wrong rise may have misled step 2 about the gain, so its narrower legs aren't used. But the
// car's floor is still lost wherever step 3 found no spacing.
fn Evidence.legs_for_both_sides(self, placements: [Placement]) -> List<List<Leg>> {
  claim result.size == @movements.size
  claim every at in 0..@movements.size {
    result[at].size == 0
      or (not @fits_nowhere(@movements[at]) and every leg: Leg {
        if @may_have_been(leg, @movements[at]) and @suits_start(leg, at) { result[at].has(leg) }
      })
  }

  var legs = @legs_by_rise()
  for at, placement in placements {
    if placement is :no_spacing { legs[at].clear() }
  }

  legs
}

// A trip keeps its leg if it and the trips before it leave no other, and nor do it and those after.
fn keep_two_sided(placements: [Placement], legs: [List<Leg>]) -> List<Placement> {
  require legs.size == placements.size
  claim only_unsettles(placements, result)
  claim every route: Itinerary {
    if route.is_open_before(legs) or route.is_open_after(legs) { route.agrees_with(result) }
  }

  var from_before = copy legs, from_after = copy legs
  narrow_forward(edit from_before)
  narrow_backward(edit from_after)

  List.filled_by(placements.size, at => {
    :assigned(leg) = placements[at] else return placements[at]
    if from_before[at] == [leg] and from_after[at] == [leg] { placements[at] } else { :ambiguous }
  })
}

// Says that the only changes are from assigned to ambiguous.
spec fn only_unsettles(before: [Placement], after: [Placement]) -> Bool {
  after.size == before.size and every at in 0..after.size {
    after[at] == before[at] or (before[at] is :assigned(_) and after[at] is :ambiguous)
  }
}
