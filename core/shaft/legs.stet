// Step 1 lists the legs that each movement may have been, going by its rise alone.

part of shaft

fn Evidence.legs_by_rise(self) -> List<List<Leg>> {
  claim result.size == @movements.size
  claim every at in 0..@movements.size {
    every leg: Leg {
      result[at].has(leg) == (@may_have_been(leg, @movements[at]) and @suits_start(leg, at))
    }
  }

  var legs = @movements.map(movement => @matching_legs(movement))
  if @start_floor is some(floor) and not legs.is_empty() {
    legs[0].retain(leg => leg.from == floor)
  }

  legs
}

// Returns no legs unless one matches. Otherwise they include those that the drift could explain.
fn Evidence.matching_legs(self, movement: Movement) -> List<Leg> {
  claim every leg in result { @may_have_been(leg, movement) }
  claim every leg: Leg {
    if @may_have_been(leg, movement) { result.has(leg) }
  }

  if distrust(movement, @tolerance) is not none { return [] }
  rise = movement.rise
  if @tolerance.could_be_zero(rise)
      or legs_within(@tolerance.slack(rise), rise, @floors).is_empty() {
    return []
  }

  legs_within(@tolerance.reach(rise, movement.leeway()), rise, @floors)
}

// Returns the legs whose spacing is within `meters` of `rise`.
fn legs_within(meters: F64, rise: F64, floors: [F64]) -> List<Leg> {
  claim every leg in result {
    leg.from < floors.size and leg.to < floors.size and leg.miss(rise, floors) <= meters
  }

  claim every leg: Leg {
    if leg.from < floors.size and leg.to < floors.size and leg.miss(rise, floors) <= meters {
      result.has(leg)
    }
  }

  var legs = List<Leg>()
  for from in 0..floors.size {
    for to in 0..floors.size {
      invariant every leg: Leg {
        if (leg.from < from or (leg.from == from and leg.to < to))
            and leg.to < floors.size
            and leg.miss(rise, floors) <= meters {
          legs.has(leg)
        }
      }

      candidate = Leg { from, to }
      if candidate.miss(rise, floors) <= meters { legs.push(candidate) }
    }
  }

  legs
}

fn distrust(movement: Movement, tolerance: Tolerance) -> Placement? {
  drift = movement.drift else return Placement.cut_off
  if drift.abs() <= tolerance.max_drift { none } else { Placement.too_much_drift }
}

// A rise that could be no movement at all matches nothing.
fn Evidence.is_match(self, leg: Leg, rise: F64) -> Bool {
  not @tolerance.could_be_zero(rise) and leg.miss(rise, @floors) <= @tolerance.slack(rise)
}

fn Leg.miss(self, rise: F64, floors: [F64]) -> F64 { (floors[@to] - floors[@from] - rise).abs() }

// Returns the meters by which a rise may miss the spacing that it matches.
fn Tolerance.slack(self, rise: F64) -> F64 { @meters + @share * rise.abs() }

// Returns the meters by which it has to miss a spacing to rule that one out.
fn Tolerance.reach(self, rise: F64, leeway: F64) -> F64 {
  max(@meters, leeway) + @share * rise.abs()
}

fn Tolerance.could_be_zero(self, rise: F64) -> Bool { rise.abs() <= @slack(rise) }
