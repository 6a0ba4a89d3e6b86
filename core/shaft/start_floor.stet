// Decides whether to believe the start floor, and how far to count from it.

part of shaft

// Returns the start floor that the caller gave, or none if it has to be set aside.
pub fn Evidence.believed_start(self) -> Size? {
  claim result is none or result == @start_floor
  claim if @movements.size > 0 and @movements[0].span.start == 0 { result is none }

  // Otherwise it's believed, if the car could have taken any route from it.
  claim every route: Itinerary {
    if (@movements.size == 0 or @movements[0].span.start > 0)
        and route.start == 0
        and route.is_possible(self)
        and route.survives_retry(Evidence { ..self, start_floor: none })
        and route.survives_retry(self) {
      result == @start_floor
    }
  }

  floor = try @start_floor
  if @movements.first() is some(first) and first.span.start == 0 { return none }

  // The gain may rule it out, whether that's shown by the counted trips or only by the others.
  is_believed = can_count(floor, @without_start().legs_by_rise_and_gain())
    and can_count(floor, @legs_by_rise_and_gain())

  if is_believed { floor } else { none }
}

// Says that counting from `floor` always leaves the car some floor, until a movement has no legs.
fn can_count(floor: Size, legs: [List<Leg>]) -> Bool {
  claim every route: Itinerary {
    if route.is_counted_from(floor, legs) { result }
  }

  var ends = Set.of([floor])
  for at, choices in legs {
    invariant every route: Itinerary {
      if route.is_counted_from(floor, legs) {
        at <= route.end and ends.has(if at == 0 { floor } else { route.legs[at - 1].to })
      }
    }

    if choices.is_empty() { return true }
    ends = Set.of(choices.filter(leg => ends.has(leg.from)).map(leg => leg.to))
    if ends.is_empty() { return false }
  }

  true
}

fn ends_counting(placement: Placement) -> Bool {
  placement is :cut_off | :too_much_drift | :no_spacing
}

// The start floor has no bearing on any trip after the one that ends the counting.
pub proof fn counting_ends(evidence: Evidence, last: Size, at: Size) {
  require last < at < evidence.movements.size
  claim if evidence.place() returns counted
      and Evidence { ..evidence, start_floor: none }.place() returns unaided
      and ends_counting(counted[last]) {
    counted[at] == unaided[at]
  }
}

// A route that the car could have taken from the start floor, it could have taken with none.
proof fn start_only_rules_routes_out(evidence: Evidence) {
  spec unaided = Evidence { ..evidence, start_floor: none }

  claim every route: Itinerary {
    if route.is_possible(evidence) { route.is_possible(unaided) }
  }

  claim every route: Itinerary {
    if route.is_one_side(evidence) { route.is_one_side(unaided) }
  }
}
