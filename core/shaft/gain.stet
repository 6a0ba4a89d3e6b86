// Step 2 measures the sensor's gain, and rules out the legs that don't fit once it's taken out.

part of shaft

// Over less travel than this, noise would hide the sensor's gain.
const min_meters_for_gain = 100.0

// The lowest and the highest that the gain may be. It's the meters that the sensor reports for each
// real one.
data Gains { low: F64, high: F64 }

// In a tower, the tolerance on a long trip is more than a floor. Most of it allows for a sensor
// that reads high or low, and the trips that a first try assigns show by how much this one does.
// So this returns the legs that each movement may have been, once that gain is taken out.
fn Evidence.legs_by_rise_and_gain(self) -> List<List<Leg>> {
  claim result.size == @movements.size
  claim every at in 0..result.size {
    every leg in result[at] { @suits_start(leg, at) }
  }

  claim every route: Itinerary {
    if route.is_possible(self) and route.survives_retry(self) { route.is_among(result) }
  }

  var legs = @legs_by_rise()
  prove every route: Itinerary {
    if route.is_possible(self) { route.is_among(legs) }
  }

  first_try = @choose_by_neighbors(legs)
  if @mean_gain(first_try) is some(gains) { @retry_with_gain(first_try, gains, edit legs) }
  legs
}

// Leaves each movement that was ambiguous only those of its legs that fit one of the two gains.
fn Evidence.retry_with_gain(self, first_try: [Placement], gains: Gains, edit legs: [List<Leg>]) {
  require first_try.size == legs.size, legs.size == @movements.size
  claim every at in 0..legs.size {
    every leg in legs[at] { (old legs)[at].has(leg) }
  }

  claim every at in 0..legs.size { (old legs)[at].size > 0 or legs[at].size == 0 }
  claim every at in 0..legs.size {
    every leg: Leg {
      if (old legs)[at].has(leg) and @passes_retry(leg, at, first_try, gains) { legs[at].has(leg) }
    }
  }

  for at, movement in @movements {
    if first_try[at] is not :ambiguous { continue }
    legs[at].retain(leg => {
      @fits_with_gain(leg, movement, gains.low) or @fits_with_gain(leg, movement, gains.high)
    })
  }
}

// With the sensor's gain taken out, a rise gets only half the tolerance's share.
fn Evidence.fits_with_gain(self, leg: Leg, movement: Movement, gain: F64) -> Bool {
  rise = movement.rise / gain
  tighter = Tolerance { ..@tolerance, share: @tolerance.share / 2.0 }
  leg.miss(rise, @floors) <= tighter.reach(rise, movement.leeway())
}

// Returns the one gain that the assigned trips show together, if there are enough of them.
fn Evidence.mean_gain(self, placements: [Placement]) -> Gains? {
  total = try total_for_gain(@assigned_travel(placements))
  gain = total.measured / total.real
  Gains { low: gain, high: gain }
}

// Returns the lowest and the highest gain that the trips show, with any one of them left out. A
// wrong rise can be assigned, and if it pulls the gain one way, the other end is free of it.
fn Evidence.gain_range(self, placements: [Placement]) -> Gains? {
  trips = @assigned_travel(placements)
  total = try total_for_gain(trips)
  if trips.size == 1 { return none }
  gains = trips.map(trip => (total.measured - trip.measured) / (total.real - trip.real))
  Gains { low: try gains.min(), high: try gains.max() }
}

// The meters that the sensor reported for some travel, and the meters between its floors.
data Travel { measured: F64, real: F64 }

fn Evidence.assigned_travel(self, placements: [Placement]) -> List<Travel> {
  var trips = List<Travel>()
  for at, placement in placements {
    :assigned(leg) = placement else continue
    real = (@floors[leg.to] - @floors[leg.from]).abs()
    trips.push(Travel { measured: @movements[at].rise.abs(), real })
  }

  trips
}

// Returns the trips' total, if it's enough to show the sensor's gain.
fn total_for_gain(trips: [Travel]) -> Travel? {
  total = Travel { measured: trips.sum(trip => trip.measured), real: trips.sum(trip => trip.real) }
  if total.real >= min_meters_for_gain { total } else { none }
}
