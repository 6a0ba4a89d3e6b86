// Matches trips to floors. A trip's rise seldom says which floors it joined, since most are evenly
// spaced. But each trip begins where the last one ended, and none leaves the shaft.

import ./motion { Movement }

// A trip's two floors, as indexes into the floor heights.
pub data Leg { from: Size, to: Size }

// A trip's floors, or why it's left unassigned.
pub type Placement =
  | assigned(Leg)
  // The recording begins or ends during it.
  | cut_off
  // So much speed was left over at its stop that its rise can't be trusted.
  | too_much_drift
  // No two floors are as far apart as it traveled.
  | no_spacing
  // It fits in more than one place in the shaft, or in a long report isn't placed from both sides.
  | ambiguous
  // It's among trips that can't all be right.
  | contradicted
  // It fits, but so many of the other trips don't that the floors or the sensor must be wrong.
  | poor_fit

// A rise may be off by `meters` plus `share` of itself.
pub data Tolerance { meters: F64, share: F64, max_drift: F64 }

// Says that `leg` joins two of the floors, and that `rise` is their spacing, within the tolerance.
// A rise that's within the tolerance of zero fits nowhere.
pub spec fn fits(leg: Leg, rise: F64, floors: [F64], meters: F64, share: F64) -> Bool {
  leg.from < floors.size
    and leg.to < floors.size
    and (floors[leg.to] - floors[leg.from] - rise).abs() <= meters + share * rise.abs()
    and rise.abs() > meters + share * rise.abs()
}

// Says that a movement was recorded from rest to rest, with little speed left over, and fits `leg`.
pub spec fn could_be(leg: Leg, movement: Movement, floors: [F64], tolerance: Tolerance) -> Bool {
  movement.drift is some(drift)
    and drift.abs() <= tolerance.max_drift
    and fits(leg, movement.rise, floors, tolerance.meters, tolerance.share)
}

// Says that `rise` is the leg's spacing, within the tolerance. Its `meters` allow for ordinary
// drift, so the movement's `leeway` takes their place if that's more.
spec fn is_in_reach(
  leg: Leg,
  rise: F64,
  leeway: F64,
  floors: [F64],
  meters: F64,
  share: F64,
) -> Bool {
  leg.from < floors.size
    and leg.to < floors.size
    and (floors[leg.to] - floors[leg.from] - rise).abs() <= max(meters, leeway) + share * rise.abs()
}

// Says that a movement fits somewhere, and that but for its drift it may have been `leg`.
spec fn may_have_been(leg: Leg, movement: Movement, floors: [F64], tolerance: Tolerance) -> Bool {
  not fits_nowhere(movement, floors, tolerance)
    and is_in_reach(
      leg,
      movement.rise,
      movement.leeway(),
      floors,
      tolerance.meters,
      tolerance.share,
    )
}

// Says that `leg` begins at the start floor, if there is one and `at` is the first movement.
pub spec fn suits_start(leg: Leg, at: Int, start_floor: Size?) -> Bool {
  if at == 0 and start_floor is some(floor) { leg.from == floor } else { true }
}

// Says that the first movement is either unassigned, or begins at the start floor.
pub spec fn begins_at(start_floor: Size?, placements: [Placement]) -> Bool {
  if placements.first() is some(:assigned(leg)) { suits_start(leg, 0, start_floor) } else { true }
}

// Says that the car doesn't change floors while it rests between two trips.
pub spec fn joins(before: Placement, after: Placement) -> Bool {
  if before is :assigned(first) and after is :assigned(second) {
    first.to == second.from
  } else {
    true
  }
}

// A guess at where the car went, in the movements from `start` up to `end`. The legs have the same
// indexes as the movements do.
data Itinerary { start: Size, end: Size, legs: List<Leg> }

// Says that each of a route's legs begins where the one before it ended.
spec fn Itinerary.is_joined(self, movement_count: Int) -> Bool {
  @end <= movement_count
    and @legs.size == movement_count
    and every at in @start + 1..@end { @legs[at - 1].to == @legs[at].from }
}

// Says that the car could have taken a route. It runs between two points where the car's floor is
// lost: an edge of the recording, or a movement that fits nowhere.
spec fn Itinerary.is_possible(
  self,
  movements: [Movement],
  floors: [F64],
  tolerance: Tolerance,
  start_floor: Size?,
) -> Bool {
  @is_joined(movements.size)
    and @begins_lost(movements, floors, tolerance)
    and @ends_lost(movements, floors, tolerance)
    and every at in @start..@end {
      may_have_been(@legs[at], movements[at], floors, tolerance)
        and suits_start(@legs[at], at, start_floor)
    }
}

spec fn Itinerary.begins_lost(
  self,
  movements: [Movement],
  floors: [F64],
  tolerance: Tolerance,
) -> Bool {
  @start <= @end <= movements.size
    and (@start == 0 or fits_nowhere(movements[@start - 1], floors, tolerance))
}

spec fn Itinerary.ends_lost(
  self,
  movements: [Movement],
  floors: [F64],
  tolerance: Tolerance,
) -> Bool {
  @start <= @end <= movements.size
    and (@end == movements.size or fits_nowhere(movements[@end], floors, tolerance))
}

// Once the sensor's gain is known, the movements that were ambiguous are tried again. This says
// that the route fits those too, with the gain taken out and half the tolerance's share.
spec fn Itinerary.survives_retry(
  self,
  movements: [Movement],
  floors: [F64],
  tolerance: Tolerance,
  start_floor: Size?,
) -> Bool {
  if all_legs(movements, floors, tolerance, start_floor) returns legs
      and follow(movements, legs, floors, tolerance) returns first_try
      and measure_gain(movements, first_try, floors) returns some(gain) {
    every at in @start..min(@end, min(@legs.size, movements.size)) {
      first_try[at] is not :ambiguous
        or is_in_reach(
          @legs[at],
          movements[at].rise / gain,
          movements[at].leeway(),
          floors,
          tolerance.meters,
          tolerance.share / 2.0,
        )
    }
  }
}

spec fn fits_nowhere(movement: Movement, floors: [F64], tolerance: Tolerance) -> Bool {
  every leg: Leg { not could_be(leg, movement, floors, tolerance) }
}

// Says that no movement is assigned to one place, if the car could have made it in another. The
// gain is measured both with the start floor and without it.
pub spec fn leaves_no_doubt(
  placements: [Placement],
  movements: [Movement],
  floors: [F64],
  tolerance: Tolerance,
  start_floor: Size?,
) -> Bool {
  every route: Itinerary {
    if route.is_possible(movements, floors, tolerance, start_floor)
        and route.survives_retry(movements, floors, tolerance, none)
        and route.survives_retry(movements, floors, tolerance, start_floor) {
      route.agrees_with(placements)
    }
  }
}

// Says that the movement `at` may have been `leg`. If it's tried again once the gain is known, it
// has to fit the lowest or the highest gain too, with half the tolerance's share.
spec fn is_left_open(
  leg: Leg,
  at: Int,
  movements: [Movement],
  floors: [F64],
  tolerance: Tolerance,
  start_floor: Size?,
) -> Bool {
  if not 0 <= at < movements.size { return false }
  may_have_been(leg, movements[at], floors, tolerance)
    and suits_start(leg, at, start_floor)
    and survives_gain_range(leg, at, movements, floors, tolerance, none)
    and survives_gain_range(leg, at, movements, floors, tolerance, start_floor)
}

spec fn survives_gain_range(
  leg: Leg,
  at: Int,
  movements: [Movement],
  floors: [F64],
  tolerance: Tolerance,
  start_floor: Size?,
) -> Bool {
  if not 0 <= at < movements.size { return false }
  (rise, leeway) = (movements[at].rise, movements[at].leeway())
  if match_floors(movements, floors, tolerance, start_floor) returns placements
      and legs_to_confirm(movements, placements, floors, tolerance, start_floor) returns legs
      and keep_two_sided(placements, legs) returns first_try
      and gain_range(movements, first_try, floors) returns some((low, high)) {
    first_try[at] is not :ambiguous
      or is_in_reach(leg, rise / low, leeway, floors, tolerance.meters, tolerance.share / 2.0)
      or is_in_reach(leg, rise / high, leeway, floors, tolerance.meters, tolerance.share / 2.0)
  }
}

// Says that the car could have taken a route, which begins or ends where its floor is lost.
spec fn Itinerary.is_one_side(
  self,
  movements: [Movement],
  floors: [F64],
  tolerance: Tolerance,
  start_floor: Size?,
) -> Bool {
  @is_joined(movements.size)
    and (@begins_lost(movements, floors, tolerance) or @ends_lost(movements, floors, tolerance))
    and every at in @start..@end {
      is_left_open(@legs[at], at, movements, floors, tolerance, start_floor)
    }
}

// Says that from 20 movements, an assigned one has no other place on a route that leads up to it,
// nor on one that leads on from it.
pub spec fn is_placed_from_both_sides(
  placements: [Placement],
  movements: [Movement],
  floors: [F64],
  tolerance: Tolerance,
  start_floor: Size?,
) -> Bool {
  movements.size < 20 or every route: Itinerary {
    if route.is_one_side(movements, floors, tolerance, start_floor) {
      route.agrees_with(placements)
    }
  }
}

// Says that from 20 movements, if the car's real route fits all but the one that's `wrong`, none of
// the others is given the wrong floors.
pub spec fn bears_one_wrong_rise(
  placements: [Placement],
  movements: [Movement],
  floors: [F64],
  tolerance: Tolerance,
  start_floor: Size?,
) -> Bool {
  movements.size < 20 or every real: Itinerary, wrong: Size {
    if real.is_joined(movements.size)
        and real.begins_lost(movements, floors, tolerance)
        and real.ends_lost(movements, floors, tolerance)
        and real.start <= wrong < real.end
        and (every at in real.start..real.end {
          at == wrong or is_left_open(real.legs[at], at, movements, floors, tolerance, start_floor)
        }) {
      Itinerary { ..real, end: wrong }.agrees_with(placements)
        and Itinerary { ..real, start: wrong + 1 }.agrees_with(placements)
    }
  }
}

// Says that each of the route's movements is either given the route's leg, or left unassigned.
spec fn Itinerary.agrees_with(self, placements: [Placement]) -> Bool {
  every at in @start..@end {
    at < placements.size
      and at < @legs.size
      and if placements[at] is :assigned(leg) { leg == @legs[at] } else { true }
  }
}

// Says that the route can still be chosen from each movement's `legs`.
spec fn Itinerary.is_among(self, legs: [List<Leg>]) -> Bool {
  @is_joined(legs.size)
    and @start <= @end
    and (@start == 0 or legs[@start - 1].size == 0)
    and (@end == legs.size or legs[@end].size == 0)
    and every at in @start..@end { legs[at].has(@legs[at]) }
}

spec fn Itinerary.is_counted_from(self, floor: Size, legs: [List<Leg>]) -> Bool {
  @is_among(legs) and @start == 0 and (@end == 0 or @legs[0].from == floor)
}

// Says that each of the route's movements has its leg among its `legs`, or else has none at all.
spec fn Itinerary.is_allowed_by(self, legs: [List<Leg>]) -> Bool {
  @is_joined(legs.size)
    and @start <= @end
    and every at in @start..@end { legs[at].size == 0 or legs[at].has(@legs[at]) }
}

spec fn Itinerary.is_open_before(self, legs: [List<Leg>]) -> Bool {
  @is_allowed_by(legs) and (@start == 0 or legs[@start - 1].size == 0)
}

spec fn Itinerary.is_open_after(self, legs: [List<Leg>]) -> Bool {
  @is_allowed_by(legs) and (@end == legs.size or legs[@end].size == 0)
}

spec fn Itinerary.keeps_its_legs(self, before: [List<Leg>], after: [List<Leg>]) -> Bool {
  @is_joined(before.size)
    and after.size == before.size
    and every at in @start..@end { before[at].size == 0 or after[at].has(@legs[at]) }
}

// Over less travel than this, noise would hide the sensor's gain.
const min_meters_for_gain = 100.0

// A few trips that don't fit may be stalls, or a mechanic's work. With this many, if they're also
// over a fifth of the trips that were measured well, the rest may fit only by chance.
const many_misfits = 10

// A report of fewer trips, such as a test ride, would lose too many of them to `confirm`.
const min_trips_to_confirm = 20

// Returns the start floor that the caller gave, or none if it has to be set aside.
pub fn believed_start(
  movements: [Movement],
  floors: [F64],
  tolerance: Tolerance,
  start_floor: Size?,
) -> Size? {
  claim result is none or result == start_floor
  claim if movements.size > 0 and movements[0].span.start == 0 { result is none }

  // Otherwise it's believed, if the car could have taken any route from it.
  claim every route: Itinerary {
    if (movements.size == 0 or movements[0].span.start > 0)
        and route.start == 0
        and route.is_possible(movements, floors, tolerance, start_floor)
        and route.survives_retry(movements, floors, tolerance, none)
        and route.survives_retry(movements, floors, tolerance, start_floor) {
      result == start_floor
    }
  }

  floor = try start_floor
  if movements.first() is some(first) and first.span.start == 0 { return none }

  // The gain may rule it out, whether that's shown by the counted trips or only by the others.
  is_believed = can_count(floor, open_legs(movements, floors, tolerance, none))
    and can_count(floor, open_legs(movements, floors, tolerance, floor))

  if is_believed { floor } else { none }
}

// Says that counting from `floor` always leaves the car some floor, until a movement has no legs.
fn can_count(floor: Size, legs: [List<Leg>]) -> Bool {
  claim every route: Itinerary {
    if route.is_counted_from(floor, legs) { result }
  }

  var ends = Set.of([floor])
  for at, choices in legs {
    invariant every route: Itinerary {
      if route.is_counted_from(floor, legs) {
        at <= route.end and ends.has(if at == 0 { floor } else { route.legs[at - 1].to })
      }
    }

    if choices.is_empty() { return true }
    ends = Set.of(choices.filter(leg => ends.has(leg.from)).map(leg => leg.to))
    if ends.is_empty() { return false }
  }

  true
}

// Returns a placement for each movement. They have to be a recording's movements, in order, and
// `start_floor` has to come from `believed_start`.
pub fn place(
  movements: [Movement],
  floors: [F64],
  tolerance: Tolerance,
  start_floor: Size? = none,
) -> List<Placement> {
  claim result.size == movements.size
  claim every at in 1..result.size { joins(result[at - 1], result[at]) }
  claim every at in 0..movements.size {
    if result[at] is :assigned(leg) { could_be(leg, movements[at], floors, tolerance) }
  }

  claim begins_at(start_floor, result)
  claim leaves_no_doubt(result, movements, floors, tolerance, start_floor)
  claim is_placed_from_both_sides(result, movements, floors, tolerance, start_floor)
  claim bears_one_wrong_rise(result, movements, floors, tolerance, start_floor)

  var placements = locate(movements, floors, tolerance, none)
  is_poor = is_poor_fit(movements, placements, tolerance)

  // A wrong start floor could spoil the sensor's gain, so it's kept from the trips that come after
  // the counting.
  if start_floor is not none {
    counted = locate(movements, floors, tolerance, start_floor)
    last = counted.find_where(ends_counting) else counted.size
    placements =
      List.filled_by(counted.size, at => if at <= last { counted[at] } else { placements[at] })
  }

  if not is_poor { return placements }
  placements.map(placement => if placement is :assigned(_) {
    Placement.poor_fit
  } else {
    placement
  })
}

// The start floor has no bearing on any trip after the one that ends the counting.
pub proof fn counting_ends(
  movements: [Movement],
  floors: [F64],
  tolerance: Tolerance,
  start_floor: Size,
  last: Size,
  at: Size,
) {
  require last < at < movements.size
  claim if place(movements, floors, tolerance, start_floor) returns counted
      and place(movements, floors, tolerance) returns unaided
      and ends_counting(counted[last]) {
    counted[at] == unaided[at]
  }
}

fn ends_counting(placement: Placement) -> Bool {
  placement is :cut_off | :too_much_drift | :no_spacing
}

fn locate(
  movements: [Movement],
  floors: [F64],
  tolerance: Tolerance,
  start_floor: Size?,
) -> List<Placement> {
  placements = match_floors(movements, floors, tolerance, start_floor)
  if movements.size < min_trips_to_confirm { return placements }
  confirm(movements, placements, floors, tolerance, start_floor)
}

fn is_poor_fit(movements: [Movement], placements: [Placement], tolerance: Tolerance) -> Bool {
  var measured = 0, misfits = 0
  for at, placement in placements {
    // A knock in a standing car goes nowhere, and so says nothing about the floors.
    if placement is :cut_off | :too_much_drift or tolerance.could_be_zero(movements[at].rise) {
      continue
    }

    measured += 1
    if placement is :no_spacing | :contradicted { misfits += 1 }
  }

  misfits >= many_misfits and misfits * 5 > measured
}

fn match_floors(
  movements: [Movement],
  floors: [F64],
  tolerance: Tolerance,
  start_floor: Size?,
) -> List<Placement> {
  claim result.size == movements.size
  claim every at in 1..result.size { joins(result[at - 1], result[at]) }
  claim every at in 0..movements.size {
    if result[at] is :assigned(leg) { could_be(leg, movements[at], floors, tolerance) }
  }

  claim begins_at(start_floor, result)
  claim leaves_no_doubt(result, movements, floors, tolerance, start_floor)

  follow(movements, open_legs(movements, floors, tolerance, start_floor), floors, tolerance)
}

// Returns the legs that each movement may have been, once the sensor's gain is taken out.
fn open_legs(
  movements: [Movement],
  floors: [F64],
  tolerance: Tolerance,
  start_floor: Size?,
) -> List<List<Leg>> {
  claim result.size == movements.size
  claim every at in 0..result.size {
    every leg in result[at] { suits_start(leg, at, start_floor) }
  }

  claim every route: Itinerary {
    if route.is_possible(movements, floors, tolerance, start_floor)
        and route.survives_retry(movements, floors, tolerance, start_floor) {
      route.is_among(result)
    }
  }

  var legs = all_legs(movements, floors, tolerance, start_floor)
  prove every route: Itinerary {
    if route.is_possible(movements, floors, tolerance, start_floor) { route.is_among(legs) }
  }

  placements = follow(movements, legs, floors, tolerance)

  // In a tower, the tolerance on a long trip is more than a floor. Most of it allows for a sensor
  // that reads high or low, and the trips that were assigned show by how much this one does.
  gain = measure_gain(movements, placements, floors) else return legs
  for at, placement in placements {
    invariant every route: Itinerary {
      if route.is_possible(movements, floors, tolerance, start_floor)
          and route.survives_retry(movements, floors, tolerance, start_floor) {
        route.is_among(legs)
      }
    }

    if placement is not :ambiguous { continue }

    // A route that survives keeps its leg here.
    prove every route: Itinerary {
      if route.is_possible(movements, floors, tolerance, start_floor)
          and route.survives_retry(movements, floors, tolerance, start_floor)
          and route.start <= at < route.end {
        is_in_reach(
          route.legs[at],
          movements[at].rise / gain,
          movements[at].leeway(),
          floors,
          tolerance.meters,
          tolerance.share / 2.0,
        )
      }
    }

    legs[at].retain(leg => fits_with_gain(leg, movements[at], gain, floors, tolerance))
  }

  legs
}

// Makes each assigned trip ambiguous, unless it's placed from both sides. A wrong rise can only be
// on one side of it, so the other still leaves it its real floors. A start floor is only one side,
// except to the first trip, which has no rise before it to be wrong.
fn confirm(
  movements: [Movement],
  placements: [Placement],
  floors: [F64],
  tolerance: Tolerance,
  start_floor: Size?,
) -> List<Placement> {
  proved require match_floors(movements, floors, tolerance, start_floor) returns _
    and identical(placements, match_floors(movements, floors, tolerance, start_floor))
  claim result.size == placements.size
  claim every at in 0..result.size {
    result[at] == placements[at] or (placements[at] is :assigned(_) and result[at] is :ambiguous)
  }

  claim is_placed_from_both_sides(result, movements, floors, tolerance, start_floor)

  var legs = legs_to_confirm(movements, placements, floors, tolerance, start_floor)
  first_try = keep_two_sided(placements, legs)
  (low, high) = gain_range(movements, first_try, floors) else return first_try
  for at, placement in first_try {
    invariant every route: Itinerary {
      if route.is_one_side(movements, floors, tolerance, start_floor) {
        route.is_open_before(legs) or route.is_open_after(legs)
      }
    }

    if placement is not :ambiguous { continue }

    // A route that's left open keeps its leg here.
    prove every route: Itinerary {
      if route.is_one_side(movements, floors, tolerance, start_floor)
          and route.start <= at < route.end {
        fits_with_gain(route.legs[at], movements[at], low, floors, tolerance)
          or fits_with_gain(route.legs[at], movements[at], high, floors, tolerance)
      }
    }

    legs[at].retain(leg => {
      fits_with_gain(leg, movements[at], low, floors, tolerance)
        or fits_with_gain(leg, movements[at], high, floors, tolerance)
    })
  }

  // The second try only adds to the first, so a neighbor's noise can't unsettle a trip.
  second_try = keep_two_sided(placements, legs)
  List.filled_by(placements.size, at => {
    if first_try[at] is :ambiguous { second_try[at] } else { first_try[at] }
  })
}

// A wrong rise may have misled `match_floors` about the gain, so its narrower legs aren't used. But
// the car's floor is still lost wherever it found no spacing.
fn legs_to_confirm(
  movements: [Movement],
  placements: [Placement],
  floors: [F64],
  tolerance: Tolerance,
  start_floor: Size?,
) -> List<List<Leg>> {
  claim result.size == movements.size
  claim every at in 0..movements.size {
    result[at].size == 0
      or (not fits_nowhere(movements[at], floors, tolerance) and every leg: Leg {
        if may_have_been(leg, movements[at], floors, tolerance)
            and suits_start(leg, at, start_floor) {
          result[at].has(leg)
        }
      })
  }

  var legs = all_legs(movements, floors, tolerance, start_floor)
  for at, placement in placements {
    if placement is :no_spacing { legs[at].clear() }
  }

  legs
}

// A trip keeps its leg if it and the trips before it leave no other, and nor do it and those after.
fn keep_two_sided(placements: [Placement], legs: [List<Leg>]) -> List<Placement> {
  require legs.size == placements.size
  claim result.size == placements.size
  claim every at in 0..result.size {
    result[at] == placements[at] or (placements[at] is :assigned(_) and result[at] is :ambiguous)
  }

  claim every route: Itinerary {
    if route.is_open_before(legs) or route.is_open_after(legs) { route.agrees_with(result) }
  }

  var from_before = copy legs, from_after = copy legs
  follow_forward(edit from_before)
  follow_backward(edit from_after)

  List.filled_by(placements.size, at => {
    :assigned(leg) = placements[at] else return placements[at]
    if from_before[at] == [leg] and from_after[at] == [leg] { placements[at] } else { :ambiguous }
  })
}

// With the sensor's gain taken out, a rise gets only half the tolerance's share.
fn fits_with_gain(
  leg: Leg,
  movement: Movement,
  gain: F64,
  floors: [F64],
  tolerance: Tolerance,
) -> Bool {
  rise = movement.rise / gain
  tighter = Tolerance { ..tolerance, share: tolerance.share / 2.0 }
  leg.miss(rise, floors) <= tighter.reach(rise, movement.leeway())
}

// The meters that the sensor reported for some travel, and the meters between its floors.
data Travel { measured: F64, real: F64 }

fn assigned_travel(movements: [Movement], placements: [Placement], floors: [F64]) -> List<Travel> {
  var trips = List<Travel>()
  for at, placement in placements {
    :assigned(leg) = placement else continue
    real = (floors[leg.to] - floors[leg.from]).abs()
    trips.push(Travel { measured: movements[at].rise.abs(), real })
  }

  trips
}

// Returns the trips' total, if it's enough to show the sensor's gain.
fn total_for_gain(trips: [Travel]) -> Travel? {
  total = Travel { measured: trips.sum(trip => trip.measured), real: trips.sum(trip => trip.real) }
  if total.real >= min_meters_for_gain { total } else { none }
}

// Returns the meters that the sensor reports for each real one, if enough trips were assigned.
fn measure_gain(movements: [Movement], placements: [Placement], floors: [F64]) -> F64? {
  total = try total_for_gain(assigned_travel(movements, placements, floors))
  total.measured / total.real
}

// Returns the lowest and the highest gain that the trips show, with any one of them left out. A
// wrong rise can be assigned, and if it pulls the gain one way, the other end is free of it.
fn gain_range(movements: [Movement], placements: [Placement], floors: [F64]) -> (F64, F64)? {
  trips = assigned_travel(movements, placements, floors)
  total = try total_for_gain(trips)
  if trips.size == 1 { return none }
  gains = trips.map(trip => (total.measured - trip.measured) / (total.real - trip.real))
  (try gains.min(), try gains.max())
}

// Chooses among each movement's `legs`, by where its neighbors begin and end.
fn follow(
  movements: [Movement],
  legs: [List<Leg>],
  floors: [F64],
  tolerance: Tolerance,
) -> List<Placement> {
  require legs.size == movements.size
  claim result.size == movements.size
  claim every at in 1..result.size { joins(result[at - 1], result[at]) }
  claim every at in 0..movements.size {
    if result[at] is :assigned(leg) { could_be(leg, movements[at], floors, tolerance) }
  }

  claim every at in 0..movements.size {
    if result[at] is :assigned(leg) { legs[at].has(leg) }
  }

  claim every route: Itinerary {
    if route.is_among(legs) { route.agrees_with(result) }
  }

  // A wrong rise may go unnoticed until the car seems to leave the shaft, some trips later. Reading
  // from the start blames a trip that's too late, and reading from the end one that's too early.
  // The two readings disagree about the trips in between, so none of those is assigned.
  var from_start = copy legs, from_end = copy legs
  follow_forward(edit from_start)
  follow_backward(edit from_start)
  follow_backward(edit from_end)
  follow_forward(edit from_end)

  List.filled_by(movements.size, at => {
    placement =
      distrust(movements[at], tolerance) else decide(legs[at], from_start[at], from_end[at])

    // Its neighbors may leave it a leg that only its drift can explain.
    if placement is :assigned(leg) and not is_match(leg, movements[at].rise, floors, tolerance) {
      Placement.contradicted
    } else {
      placement
    }
  })
}

fn distrust(movement: Movement, tolerance: Tolerance) -> Placement? {
  drift = movement.drift else return Placement.cut_off
  if drift.abs() <= tolerance.max_drift { none } else { Placement.too_much_drift }
}

fn decide(legs: [Leg], from_start: [Leg], from_end: [Leg]) -> Placement {
  if legs.is_empty() { return :no_spacing }
  if not from_start.any(leg => from_end.has(leg)) { return :contradicted }
  if from_start.size == 1 and from_end.size == 1 { :assigned(from_start[0]) } else { :ambiguous }
}

fn all_legs(
  movements: [Movement],
  floors: [F64],
  tolerance: Tolerance,
  start_floor: Size?,
) -> List<List<Leg>> {
  claim result.size == movements.size
  claim every at in 0..movements.size {
    every leg: Leg {
      result[at].has(leg)
        == (may_have_been(leg, movements[at], floors, tolerance)
          and suits_start(leg, at, start_floor))
    }
  }

  var legs = movements.map(movement => matching_legs(movement, floors, tolerance))
  if start_floor is some(floor) and not legs.is_empty() { legs[0].retain(leg => leg.from == floor) }
  legs
}

// Returns no legs unless one matches. Otherwise they include those that the drift could explain.
fn matching_legs(movement: Movement, floors: [F64], tolerance: Tolerance) -> List<Leg> {
  claim every leg in result { may_have_been(leg, movement, floors, tolerance) }
  claim every leg: Leg {
    if may_have_been(leg, movement, floors, tolerance) { result.has(leg) }
  }

  if distrust(movement, tolerance) is not none { return [] }
  rise = movement.rise
  if tolerance.could_be_zero(rise) or legs_within(tolerance.slack(rise), rise, floors).is_empty() {
    return []
  }

  legs_within(tolerance.reach(rise, movement.leeway()), rise, floors)
}

// Returns the legs whose spacing is within `meters` of `rise`.
fn legs_within(meters: F64, rise: F64, floors: [F64]) -> List<Leg> {
  claim every leg in result {
    leg.from < floors.size and leg.to < floors.size and leg.miss(rise, floors) <= meters
  }

  claim every leg: Leg {
    if leg.from < floors.size and leg.to < floors.size and leg.miss(rise, floors) <= meters {
      result.has(leg)
    }
  }

  var legs = List<Leg>()
  for from in 0..floors.size {
    for to in 0..floors.size {
      invariant every leg: Leg {
        if (leg.from < from or (leg.from == from and leg.to < to))
            and leg.to < floors.size
            and leg.miss(rise, floors) <= meters {
          legs.has(leg)
        }
      }

      candidate = Leg { from, to }
      if candidate.miss(rise, floors) <= meters { legs.push(candidate) }
    }
  }

  legs
}

// A rise that could be no movement at all matches nothing.
fn is_match(leg: Leg, rise: F64, floors: [F64], tolerance: Tolerance) -> Bool {
  not tolerance.could_be_zero(rise) and leg.miss(rise, floors) <= tolerance.slack(rise)
}

fn Leg.miss(self, rise: F64, floors: [F64]) -> F64 { (floors[@to] - floors[@from] - rise).abs() }

// Returns the meters by which a rise may miss the spacing that it matches.
fn Tolerance.slack(self, rise: F64) -> F64 { @meters + @share * rise.abs() }

// Returns the meters by which it has to miss a spacing to rule that one out.
fn Tolerance.reach(self, rise: F64, leeway: F64) -> F64 {
  max(@meters, leeway) + @share * rise.abs()
}

fn Tolerance.could_be_zero(self, rise: F64) -> Bool { rise.abs() <= @slack(rise) }

// Keeps the legs that begin where the trip before could have ended. After a trip with no legs, the
// car could be anywhere.
fn follow_forward(edit legs: [List<Leg>]) {
  claim every at in 0..legs.size {
    every leg in legs[at] { (old legs)[at].has(leg) }
  }

  claim every route: Itinerary {
    if route.is_among(old legs) { route.is_among(legs) }
  }

  claim every route: Itinerary {
    if route.is_open_before(old legs) { route.keeps_its_legs(old legs, legs) }
  }

  for at in 1..legs.size {
    ends = Set.of(legs[at - 1].map(leg => leg.to))
    if not ends.is_empty() { legs[at].retain(leg => ends.has(leg.from)) }
  }
}

// Keeps the legs that end where the next trip could have begun.
fn follow_backward(edit legs: [List<Leg>]) {
  claim every at in 1..legs.size { leads_to(legs[at - 1], legs[at]) }
  claim every at in 0..legs.size {
    every leg in legs[at] { (old legs)[at].has(leg) }
  }

  claim every route: Itinerary {
    if route.is_among(old legs) { route.is_among(legs) }
  }

  claim every route: Itinerary {
    if route.is_open_after(old legs) { route.keeps_its_legs(old legs, legs) }
  }

  for at in reverse 1..legs.size {
    invariant every done in at..legs.size {
      if done > 0 { leads_to(legs[done - 1], legs[done]) }
    }

    invariant every route: Itinerary {
      if route.is_among(old legs) { route.is_among(legs) }
    }

    starts = Set.of(legs[at].map(leg => leg.from))
    if not starts.is_empty() { legs[at - 1].retain(leg => starts.has(leg.to)) }
  }
}

spec fn leads_to(legs: [Leg], next_legs: [Leg]) -> Bool {
  next_legs.size == 0 or every leg in legs {
    any next in next_legs { next.from == leg.to }
  }
}
