// Step 3 chooses among each movement's legs, by where its neighbors begin and end.

part of shaft

// Chooses among each movement's `legs`, by where its neighbors begin and end.
fn Evidence.choose_by_neighbors(self, legs: [List<Leg>]) -> List<Placement> {
  require legs.size == @movements.size
  claim result.size == @movements.size
  claim every at in 1..result.size { joins(result[at - 1], result[at]) }
  claim every at in 0..@movements.size {
    if result[at] is :assigned(leg) { @could_be(leg, @movements[at]) }
  }

  claim every at in 0..@movements.size {
    if result[at] is :assigned(leg) { legs[at].has(leg) }
  }

  claim every route: Itinerary {
    if route.is_among(legs) { route.agrees_with(result) }
  }

  // A wrong rise may go unnoticed until the car seems to leave the shaft, some trips later. Reading
  // from the start blames a trip that's too late, and reading from the end one that's too early.
  // The two readings disagree about the trips in between, so none of those is assigned.
  var from_start = copy legs, from_end = copy legs
  narrow_forward(edit from_start)
  narrow_backward(edit from_start)
  narrow_backward(edit from_end)
  narrow_forward(edit from_end)

  List.filled_by(@movements.size, at => {
    placement =
      distrust(@movements[at], @tolerance) else decide(legs[at], from_start[at], from_end[at])

    // Its neighbors may leave it a leg that only its drift can explain.
    if placement is :assigned(leg) and not @is_match(leg, @movements[at].rise) {
      Placement.contradicted
    } else {
      placement
    }
  })
}

fn decide(legs: [Leg], from_start: [Leg], from_end: [Leg]) -> Placement {
  if legs.is_empty() { return :no_spacing }
  if not from_start.any(leg => from_end.has(leg)) { return :contradicted }
  if from_start.size == 1 and from_end.size == 1 { :assigned(from_start[0]) } else { :ambiguous }
}

// Keeps the legs that begin where the trip before could have ended. After a trip with no legs, the
// car could be anywhere.
fn narrow_forward(edit legs: [List<Leg>]) {
  claim every at in 0..legs.size {
    every leg in legs[at] { (old legs)[at].has(leg) }
  }

  claim every route: Itinerary {
    if route.is_among(old legs) { route.is_among(legs) }
  }

  claim every route: Itinerary {
    if route.is_open_before(old legs) { route.keeps_its_legs(old legs, legs) }
  }

  for at in 1..legs.size {
    ends = Set.of(legs[at - 1].map(leg => leg.to))
    if not ends.is_empty() { legs[at].retain(leg => ends.has(leg.from)) }
  }
}

// Keeps the legs that end where the next trip could have begun.
fn narrow_backward(edit legs: [List<Leg>]) {
  claim every at in 1..legs.size { leads_to(legs[at - 1], legs[at]) }
  claim every at in 0..legs.size {
    every leg in legs[at] { (old legs)[at].has(leg) }
  }

  claim every route: Itinerary {
    if route.is_among(old legs) { route.is_among(legs) }
  }

  claim every route: Itinerary {
    if route.is_open_after(old legs) { route.keeps_its_legs(old legs, legs) }
  }

  for at in reverse 1..legs.size {
    invariant every done in at..legs.size {
      if done > 0 { leads_to(legs[done - 1], legs[done]) }
    }

    invariant every route: Itinerary {
      if route.is_among(old legs) { route.is_among(legs) }
    }

    starts = Set.of(legs[at].map(leg => leg.from))
    if not starts.is_empty() { legs[at - 1].retain(leg => starts.has(leg.to)) }
  }
}

spec fn leads_to(legs: [Leg], next_legs: [Leg]) -> Bool {
  next_legs.size == 0 or every leg in legs {
    any next in next_legs { next.from == leg.to }
  }
}
