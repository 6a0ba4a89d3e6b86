// Matches trips to floors. A trip's rise seldom says which floors it joined, since most are evenly
// spaced. But each trip begins where the last one ended, and none leaves the shaft.
//
// `place` takes these steps, each of which has a file in shaft/:
//
// 1. `legs_by_rise` lists the pairs of floors that each movement may have joined.
// 2. `legs_by_rise_and_gain` narrows those, once a first try at step 3 has shown the sensor's gain.
// 3. `choose_by_neighbors` picks among them. That places a trip from one side, or from both.
// 4. `place_from_both_sides` insists on both, in a report of 20 trips or more.
//
// Before all that, `believed_start` may set the start floor aside.

part shaft/legs, shaft/gain, shaft/neighbors, shaft/both_sides, shaft/start_floor
part shaft/rules, shaft/routes

import ./motion { Movement }

// A trip's two floors, as indexes into the floor heights.
pub data Leg { from: Size, to: Size }

// A trip's floors, or why it's left unassigned.
pub type Placement =
  | assigned(Leg)
  // The recording begins or ends during it.
  | cut_off
  // So much speed was left over at its stop that its rise can't be trusted.
  | too_much_drift
  // No two floors are as far apart as it traveled.
  | no_spacing
  // It fits in more than one place in the shaft, or in a long report isn't placed from both sides.
  | ambiguous
  // It's among trips that can't all be right.
  | contradicted
  // It fits, but so many of the other trips don't that the floors or the sensor must be wrong.
  | poor_fit

// A rise may be off by `meters` plus `share` of itself.
pub data Tolerance { meters: F64, share: F64, max_drift: F64 }

// All that trips are placed by. The movements have to be one recording's, in order.
pub data Evidence {
  movements: [Movement],
  floors: [F64],
  tolerance: Tolerance,
  start_floor: Size? = none,
}

// A few trips that don't fit may be stalls, or a mechanic's work. With this many, if they're also
// over a fifth of the trips that were measured well, the rest may fit only by chance.
const many_misfits = 10

// A report of fewer trips, such as a test ride, would lose too many of them in step 4.
const min_trips_for_both_sides = 20

// Returns a placement for each movement. The start floor has to come from `believed_start`.
pub fn Evidence.place(self) -> List<Placement> {
  claim result.size == @movements.size
  claim every at in 1..result.size { joins(result[at - 1], result[at]) }
  claim every at in 0..@movements.size {
    if result[at] is :assigned(leg) { @could_be(leg, @movements[at]) }
  }

  claim begins_at(@start_floor, result)
  claim @leaves_no_doubt(result)
  claim @is_placed_from_both_sides(result)
  claim @bears_one_wrong_rise(result)

  proof start_only_rules_routes_out(self)
  var placements = @without_start().place_from_enough_sides()
  is_poor = @is_poor_fit(placements)

  // A wrong start floor could spoil the sensor's gain, so it's kept from the trips that come after
  // the counting.
  if @start_floor is not none {
    counted = @place_from_enough_sides()
    last = counted.find_where(ends_counting) else counted.size
    placements =
      List.filled_by(counted.size, at => if at <= last { counted[at] } else { placements[at] })
  }

  if not is_poor { return placements }
  placements.map(placement => if placement is :assigned(_) {
    Placement.poor_fit
  } else {
    placement
  })
}

fn Evidence.without_start(self) -> Evidence { Evidence { ..self, start_floor: none } }

fn Evidence.place_from_enough_sides(self) -> List<Placement> {
  if @movements.size < min_trips_for_both_sides {
    @place_from_one_side()
  } else {
    @place_from_both_sides()
  }
}

// These are steps 1 to 3.
fn Evidence.place_from_one_side(self) -> List<Placement> {
  claim result.size == @movements.size
  claim every at in 1..result.size { joins(result[at - 1], result[at]) }
  claim every at in 0..@movements.size {
    if result[at] is :assigned(leg) { @could_be(leg, @movements[at]) }
  }

  claim begins_at(@start_floor, result)
  claim @leaves_no_doubt(result)

  @choose_by_neighbors(@legs_by_rise_and_gain())
}

fn Evidence.is_poor_fit(self, placements: [Placement]) -> Bool {
  var measured = 0, misfits = 0
  for at, placement in placements {
    // A knock in a standing car goes nowhere, and so says nothing about the floors.
    if placement is :cut_off | :too_much_drift or @tolerance.could_be_zero(@movements[at].rise) {
      continue
    }

    measured += 1
    if placement is :no_spacing | :contradicted { misfits += 1 }
  }

  misfits >= many_misfits and misfits * 5 > measured
}
