// Measures the sensor's gain, and rules out the legs that don't fit once it's taken out.

part of shaft

// Over less travel than this, noise would hide the sensor's gain.
const min_meters_for_gain = 100.0

// Returns the legs that each movement may have been, once the sensor's gain is taken out.
fn Evidence.open_legs(self) -> List<List<Leg>> {
  claim result.size == @movements.size
  claim every at in 0..result.size {
    every leg in result[at] { @suits_start(leg, at) }
  }

  claim every route: Itinerary {
    if route.is_possible(self) and route.survives_retry(self) { route.is_among(result) }
  }

  var legs = @all_legs()
  prove every route: Itinerary {
    if route.is_possible(self) { route.is_among(legs) }
  }

  placements = @follow(legs)

  // In a tower, the tolerance on a long trip is more than a floor. Most of it allows for a sensor
  // that reads high or low, and the trips that were assigned show by how much this one does.
  gain = @measure_gain(placements) else return legs
  for at, placement in placements {
    invariant every route: Itinerary {
      if route.is_possible(self) and route.survives_retry(self) { route.is_among(legs) }
    }

    if placement is not :ambiguous { continue }

    // A route that survives keeps its leg here.
    prove every route: Itinerary {
      if route.is_possible(self) and route.survives_retry(self) and route.start <= at < route.end {
        @is_in_reach_at_gain(route.legs[at], @movements[at], gain)
      }
    }

    legs[at].retain(leg => @fits_with_gain(leg, @movements[at], gain))
  }

  legs
}

// With the sensor's gain taken out, a rise gets only half the tolerance's share.
fn Evidence.fits_with_gain(self, leg: Leg, movement: Movement, gain: F64) -> Bool {
  rise = movement.rise / gain
  tighter = Tolerance { ..@tolerance, share: @tolerance.share / 2.0 }
  leg.miss(rise, @floors) <= tighter.reach(rise, movement.leeway())
}

// Returns the meters that the sensor reports for each real one, if enough trips were assigned.
fn Evidence.measure_gain(self, placements: [Placement]) -> F64? {
  total = try total_for_gain(@assigned_travel(placements))
  total.measured / total.real
}

// Returns the lowest and the highest gain that the trips show, with any one of them left out. A
// wrong rise can be assigned, and if it pulls the gain one way, the other end is free of it.
fn Evidence.gain_range(self, placements: [Placement]) -> (F64, F64)? {
  trips = @assigned_travel(placements)
  total = try total_for_gain(trips)
  if trips.size == 1 { return none }
  gains = trips.map(trip => (total.measured - trip.measured) / (total.real - trip.real))
  (try gains.min(), try gains.max())
}

// The meters that the sensor reported for some travel, and the meters between its floors.
data Travel { measured: F64, real: F64 }

fn Evidence.assigned_travel(self, placements: [Placement]) -> List<Travel> {
  var trips = List<Travel>()
  for at, placement in placements {
    :assigned(leg) = placement else continue
    real = (@floors[leg.to] - @floors[leg.from]).abs()
    trips.push(Travel { measured: @movements[at].rise.abs(), real })
  }

  trips
}

// Returns the trips' total, if it's enough to show the sensor's gain.
fn total_for_gain(trips: [Travel]) -> Travel? {
  total = Travel { measured: trips.sum(trip => trip.measured), real: trips.sum(trip => trip.real) }
  if total.real >= min_meters_for_gain { total } else { none }
}
