// Calls `analyze`, and checks its answer. The samples may be a `Car`'s or a `Lift`'s.

import rides { Leg, Options, Placement, Problem, Report, Sample }

// All that a call gave back, and the floors that it was given.
pub data Run { floors: List<F64>, report: Report, speeds: List<F64>, heights: List<F64> }

// The arrays start out dirty, so that a sample that's skipped shows up.
pub fn Run.new(samples: [Sample], rate: F64, floors: [F64], options: Options) -> Run {
  var speeds = List.filled(samples.size, F64.nan()), heights = copy speeds
  report = rides.analyze(samples, rate, floors, options, edit speeds, edit heights)
  for rest in report.rests {
    expect speeds[rest.start..rest.end].all(speed => speed == 0.0)
  }

  // The claims say how an assigned trip's heights are added up, but not how much rounding gathers.
  for trip in report.trips {
    :assigned(its_leg) = trip.placement else continue
    expect heights[trip.span.end - 1].is_near(floors[its_leg.to], 1e-9)
  }

  Run { floors, report, speeds, heights }
}

// Expects the input to be refused, with the arrays left as they were, and returns why.
pub fn refusal(samples: [Sample], rate: F64, floors: [F64], options: Options) -> Problem {
  var speeds = List.filled(samples.size, 7.0), heights = copy speeds
  _ = rides.analyze(samples, rate, floors, options, edit speeds, edit heights) catch problem {
    expect speeds.all(speed => speed == 7.0) and heights == speeds
    return problem
  }

  panic("it was accepted")
}

pub fn leg(from: Size, to: Size) -> Placement { :assigned(Leg { from, to }) }

pub fn Run.placements(self) -> List<Placement> { @report.trips.map(trip => trip.placement) }

// Gives the first letter of each section's verdict, from the lowest up.
pub fn Run.verdicts(self) -> Text {
  @report.sections.map(section => "{section.verdict.name.first_bytes(1)}").join("")
}

// Expects a rest at each of the route's floors, and each trip to have its true floors and rise. But
// those in `exceptions`, which counts trips from 1, have the placements that it gives.
pub fn Run.expect_trips(self, route: [Size], exceptions: [(Int, Placement)] = []) {
  var wanted = List.filled_by(route.size - 1, at => leg(route[at], route[at + 1]))
  for (number, placement) in exceptions { wanted[number - 1] = placement }
  expect @placements() == wanted and @report.rests.size == route.size
  for trip in @report.trips {
    :assigned(its_leg) = trip.placement else continue
    expect trip.rise.is_near(@floors[its_leg.to] - @floors[its_leg.from], 0.15)
  }
}

// Expects a spot at each of the heights, from the lowest up, and no other. Each jolted this many
// trips, which is all that passed it unless `passes` is given.
pub fn Run.expect_spots(self, heights: [F64], jolted: Size, passes: Size? = none) {
  expect @report.rough_spots.size == heights.size
  for at, spot in @report.rough_spots.sorted_by(spot => spot.height) {
    expect spot.height.is_near(heights[at], 0.2)
    expect spot.trips.size == jolted and spot.passes == (passes else jolted)
  }
}
