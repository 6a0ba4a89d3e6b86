// The routes that the claims about floors range over. None of this runs.

part of shaft

// A guess at where the car went, in the movements from `start` up to `end`. The legs have the same
// indexes as the movements do.
data Itinerary { start: Size, end: Size, legs: List<Leg> }

// Says that each of a route's legs begins where the one before it ended.
spec fn Itinerary.is_joined(self, movement_count: Int) -> Bool {
  @end <= movement_count
    and @legs.size == movement_count
    and every at in @start + 1..@end { @legs[at - 1].to == @legs[at].from }
}

// Says that the car could have taken a route. It runs between two points where the car's floor is
// lost: an edge of the recording, or a movement that fits nowhere.
spec fn Itinerary.is_possible(self, evidence: Evidence) -> Bool {
  @is_joined(evidence.movements.size)
    and @begins_lost(evidence)
    and @ends_lost(evidence)
    and every at in @start..@end {
      evidence.may_have_been(@legs[at], evidence.movements[at])
        and evidence.suits_start(@legs[at], at)
    }
}

spec fn Itinerary.begins_lost(self, evidence: Evidence) -> Bool {
  @start <= @end <= evidence.movements.size
    and (@start == 0 or evidence.fits_nowhere(evidence.movements[@start - 1]))
}

spec fn Itinerary.ends_lost(self, evidence: Evidence) -> Bool {
  @start <= @end <= evidence.movements.size
    and (@end == evidence.movements.size or evidence.fits_nowhere(evidence.movements[@end]))
}

// Once the sensor's gain is known, the movements that were ambiguous are tried again. This says
// that the route fits those too, with the gain taken out and half the tolerance's share.
spec fn Itinerary.survives_retry(self, evidence: Evidence) -> Bool {
  if evidence.legs_by_rise() returns legs
      and evidence.choose_by_neighbors(legs) returns first_try
      and evidence.mean_gain(first_try) returns some(gains) {
    every at in @start..min(@end, min(@legs.size, evidence.movements.size)) {
      evidence.passes_retry(@legs[at], at, first_try, gains)
    }
  }
}

// Says that the car could have taken a route, which begins or ends where its floor is lost.
spec fn Itinerary.is_one_side(self, evidence: Evidence) -> Bool {
  @is_joined(evidence.movements.size)
    and (@begins_lost(evidence) or @ends_lost(evidence))
    and every at in @start..@end { evidence.is_left_open(@legs[at], at) }
}

// Says that each of the route's movements is either given the route's leg, or left unassigned.
spec fn Itinerary.agrees_with(self, placements: [Placement]) -> Bool {
  every at in @start..@end {
    at < placements.size
      and at < @legs.size
      and if placements[at] is :assigned(leg) { leg == @legs[at] } else { true }
  }
}

// Says that the route can still be chosen from each movement's `legs`.
spec fn Itinerary.is_among(self, legs: [List<Leg>]) -> Bool {
  @is_joined(legs.size)
    and @start <= @end
    and (@start == 0 or legs[@start - 1].size == 0)
    and (@end == legs.size or legs[@end].size == 0)
    and every at in @start..@end { legs[at].has(@legs[at]) }
}

spec fn Itinerary.is_counted_from(self, floor: Size, legs: [List<Leg>]) -> Bool {
  @is_among(legs) and @start == 0 and (@end == 0 or @legs[0].from == floor)
}

// Says that each of the route's movements has its leg among its `legs`, or else has none at all.
spec fn Itinerary.is_allowed_by(self, legs: [List<Leg>]) -> Bool {
  @is_joined(legs.size)
    and @start <= @end
    and every at in @start..@end { legs[at].size == 0 or legs[at].has(@legs[at]) }
}

spec fn Itinerary.is_open_before(self, legs: [List<Leg>]) -> Bool {
  @is_allowed_by(legs) and (@start == 0 or legs[@start - 1].size == 0)
}

spec fn Itinerary.is_open_after(self, legs: [List<Leg>]) -> Bool {
  @is_allowed_by(legs) and (@end == legs.size or legs[@end].size == 0)
}

spec fn Itinerary.keeps_its_legs(self, before: [List<Leg>], after: [List<Leg>]) -> Bool {
  @is_joined(before.size)
    and after.size == before.size
    and every at in @start..@end { before[at].size == 0 or after[at].has(@legs[at]) }
}
