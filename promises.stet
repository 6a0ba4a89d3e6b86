// Spells out what `analyze` claims. None of this runs.

part of rides

// What a call was given, with the samples' blanks filled in.
spec data Input { samples: [Sample], rate: F64, floors: [F64], options: Options }

spec fn Input.is_valid(self) -> Bool {
  sensor.is_usable(@samples, @rate)
    and are_valid(@floors)
    and are_in_range(@options)
    and (if @options.start_floor is some(floor) { 0 <= floor < @floors.size } else { true })
}

spec fn are_valid(floors: [F64]) -> Bool {
  floors.size >= 2
    and (every height in floors { height.abs() <= 10_000.0 })
    and every at in 1..floors.size { floors[at - 1] < floors[at] }
}

// Rests and trips are each in order of time, and every sample is in just one rest or one trip.
spec fn Input.covers_every_sample(self, report: Report) -> Bool {
  spans.are_in_order(report.rests, @samples.size)
    and spans.are_in_order(report.trips.map(trip => trip.span), @samples.size)
    and every at in 0..@samples.size {
      (any rest in report.rests { rest.has(at) }) != any trip in report.trips { trip.span.has(at) }
    }
}

// There's a rest, and none is too short.
spec fn Input.rests_are_long_enough(self, report: Report) -> Bool {
  report.rests.size > 0
    and every rest in report.rests { F64(rest.size()) / @rate >= @options.min_rest_seconds }
}

// The rests and the trips' times come from the samples and the shortest rest alone, and so does a
// rise between two rests. So a start floor never changes them.
spec fn Input.finds_rests_from_samples(self, report: Report) -> Bool {
  (device, blocks) = @sensor_and_blocks() else return false
  @options.min_rest_seconds >= 1.0
    and report.rests == rests.find(device, blocks, @options.min_rest_seconds)
    and report.trips.map(trip => trip.span) == spans.gaps(report.rests, @samples.size)
    and every trip in report.trips {
      Span { start, end } = trip.span
      start == 0
        or end == @samples.size
        or identical(trip.rise, motion.rise_after(device, @samples[start..end], end - start))
    }
}

// A trip is assigned only to two floors that are as far apart as it traveled.
spec fn Input.assigns_only_trips_that_fit(self, report: Report) -> Bool {
  every trip in report.trips {
    if trip.placement is :assigned(leg) { shaft.fits(leg, trip.rise, @floors, @tolerance()) }
  }
}

// A trip isn't assigned if the recording cuts it off, or if it has too much drift.
spec fn Input.assigns_only_whole_trips(self, report: Report) -> Bool {
  (device, blocks) = @sensor_and_blocks() else return false
  every trip in report.trips {
    if trip.placement is :assigned(_) {
      0 < trip.span.start
        and trip.span.end < @samples.size
        and motion.drift_of(device, blocks, @samples, trip.span) is some(drift)
        and drift.abs() <= @options.max_drift
    }
  }
}

// A trip isn't assigned if the car could have made it between two other floors. That leaves out a
// run of trips that can't all be right, where there's no way that it could have made them.
spec fn Input.assigns_no_trip_in_doubt(self, report: Report) -> Bool {
  @evidence(report) is some(evidence) and evidence.leaves_no_doubt(placements_in(report))
}

// From 20 trips, the trips before an assigned one leave it no other floors, and nor do those after
// it. So one wrong rise never gives another trip the wrong floors.
spec fn Input.places_from_both_sides(self, report: Report) -> Bool {
  @evidence(report) is some(evidence)
    and evidence.is_placed_from_both_sides(placements_in(report))
    and evidence.bears_one_wrong_rise(placements_in(report))
}

// An assigned trip begins at the floor where the one before it ended, if that's assigned too.
spec fn trips_join(report: Report) -> Bool {
  every at in 1..report.trips.size {
    shaft.joins(report.trips[at - 1].placement, report.trips[at].placement)
  }
}

// A start floor that's set aside has no bearing on the placements. `shaft.counting_ends` proves
// that one that's believed has none after the counting ends.
spec fn Input.ignores_start_that_is_set_aside(self, report: Report) -> Bool {
  @evidence(report) is some(evidence) and placements_in(report) == evidence.place()
}

// Unless the start floor is set aside, the first rest is at its height, and the first trip is
// assigned to no other.
spec fn Input.begins_at_believed_start(self, report: Report, heights: [F64]) -> Bool {
  evidence = @evidence(report) else return false
  shaft.begins_at(evidence.start_floor, placements_in(report))
    and if evidence.start_floor is some(floor) {
      report.rests[0].start == 0 and trips.stays_at(@floors[floor], 0, report.rests[0].end, heights)
    }
}

// The car is exactly at an assigned trip's floors, throughout the rests on each side of it.
spec fn Input.rests_are_at_floors(self, report: Report, heights: [F64]) -> Bool {
  every trip in report.trips {
    if trip.placement is :assigned(leg) {
      every rest in report.rests {
        (rest.end != trip.span.start
            or trips.stays_at(@floors[leg.from], rest.start, rest.end, heights))
          and (rest.start != trip.span.end
            or trips.stays_at(@floors[leg.to], rest.start, rest.end, heights))
      }
    }
  }
}

// During it, the heights add up its speeds from the first floor. Those speeds come from its own
// samples, and are scaled by the floors' spacing over its rise.
spec fn Input.heights_add_up_speeds(self, report: Report, speeds: [F64], heights: [F64]) -> Bool {
  (device, _) = @sensor_and_blocks() else return false
  every trip in report.trips {
    if trip.placement is :assigned(leg) {
      meters = @floors[leg.to] - @floors[leg.from]
      motion.climbs_from(@floors[leg.from], trip.span, @rate, speeds, heights)
        and trips.follows_samples(trip, meters, device, @samples, speeds)
    }
  }
}

// The spots come from the passes alone. `jolts.only_assigned_trips_count` proves that nothing in a
// rest or an unassigned trip can change those.
spec fn Input.finds_spots_from_assigned_trips(
  self,
  report: Report,
  speeds: [F64],
  heights: [F64],
) -> Bool {
  passes = jolts.passes(@samples, report.trips, speeds, heights, @floors, report.jolt_level)
  criteria = Criteria {
    radius: @options.spot_radius,
    min_trips: @options.min_trips,
    min_share: @options.min_share,
  }

  identical(report.rough_spots, spots.find(passes, @floors[0], @floors[@floors.size - 1], criteria))
}

// A rough spot lists the required number of trips, with none twice, and all of them assigned.
spec fn Input.spots_have_enough_trips(self, report: Report) -> Bool {
  every spot in report.rough_spots {
    spot.trips.size >= @options.min_trips
      and spots.is_increasing(spot.trips)
      and every index in spot.trips {
        index < report.trips.size and report.trips[index].placement is :assigned(_)
      }
  }
}

// Each of those trips was jolted there.
spec fn Input.spots_jolted_their_trips(self, report: Report, heights: [F64]) -> Bool {
  every spot in report.rough_spots {
    every index in spot.trips {
      index < report.trips.size
        and any at in report.trips[index].span.start..report.trips[index].span.end {
          at < @samples.size
            and (heights[at] - spot.height).abs() <= @options.spot_radius
            and jolts.strength_at(@samples, report.trips[index].span, at) >= report.jolt_level
        }
    }
  }
}

// A spot's `passes` counts the assigned trips that came near it, or else those that rode right
// through it, and then it lists no others. Either way it jolted its share of them.
spec fn Input.spots_meet_their_share(self, report: Report, heights: [F64]) -> Bool {
  every spot in report.rough_spots {
    (height, radius) = (spot.height, @options.spot_radius)
    near = report.trips.count(trip => jolts.went_by(trip, heights, height, radius))
    through = report.trips.count(trip => jolts.rode_through(trip, @floors, height, radius))
    F64(spot.trips.size) / F64(spot.passes) >= @options.min_share
      and (spot.passes == near
        or (spot.passes == through and every index in spot.trips {
          index < report.trips.size
            and jolts.rode_through(report.trips[index], @floors, height, radius)
        }))
  }
}

// The jolt level is the greater of the least jolt, and the contrast times the usual ride.
spec fn Input.jolt_level_follows_contrast(self, report: Report) -> Bool {
  raised = @options.contrast * report.usual_ride
  report.jolt_level >= @options.min_jolt
    and not (report.jolt_level < raised)
    and (report.jolt_level == @options.min_jolt or report.jolt_level == raised)
    and (@options.contrast != 0.0 or report.jolt_level == @options.min_jolt)
}

// The usual ride and the survey come from the sways and the spots alone.
// `sway.only_assigned_trips_count` proves that nothing in a rest or an unassigned trip can change
// the sways.
spec fn Input.surveys_from_assigned_trips(
  self,
  report: Report,
  speeds: [F64],
  heights: [F64],
) -> Bool {
  sways = sway.measure(@samples, report.trips, speeds, heights, @floors)
  identical(report.usual_ride, sway.usual_ride(sways))
    and identical(
      report.sections,
      survey.sections(sways, @floors, report.rough_spots, @options.min_trips, report.jolt_level),
    )
}

// There's a section between each two floors, which counts the assigned trips that went through.
spec fn Input.sections_count_their_trips(self, report: Report) -> Bool {
  report.sections.size == @floors.size - 1 and every at, section in report.sections {
    section.up.trips == trips_up(report.trips, at)
      and section.down.trips == trips_down(report.trips, at)
  }
}

// Each section's verdict follows from the spots, and from its trips and roughness.
spec fn Input.sections_are_judged(self, report: Report) -> Bool {
  every at, section in report.sections {
    (bottom, top) = (@floors[at], @floors[at + 1])
    survey.is_judged(
      section, bottom, top, report.rough_spots, @options.min_trips, report.jolt_level,
    )
  }
}

// Nothing is signed off that wasn't ridden through often enough each way, or that a spot touches.
spec fn Input.signs_off_nothing_unchecked(self, report: Report) -> Bool {
  every at, section in report.sections {
    if section.verdict is :smooth {
      trips_up(report.trips, at) >= @options.min_trips
        and trips_down(report.trips, at) >= @options.min_trips
        and every spot in report.rough_spots {
          spot.high < @floors[at] or @floors[at + 1] < spot.low
        }
    }
  }
}

// This is none only for input that's refused.
spec fn Input.sensor_and_blocks(self) -> (Sensor, Blocks)? {
  device = Sensor(@samples, @rate) catch _ { return none }
  (device, Blocks(device, @samples))
}

// What the report's trips had to be placed by. It has the start floor only if that's believed.
spec fn Input.evidence(self, report: Report) -> Evidence? {
  (device, blocks) = try @sensor_and_blocks()
  movements = trips.movements_of(report.trips, device, blocks, @samples)
  start_floor = if @options.start_floor is some(floor) { Size.of(floor) } else { none }
  given = Evidence { movements, floors: @floors, tolerance: @tolerance(), start_floor }
  Evidence { ..given, start_floor: given.believed_start() }
}

// This doesn't use `Options.tolerance`, or a slip there would change the claims too.
spec fn Input.tolerance(self) -> Tolerance {
  Tolerance {
    meters: @options.tolerance_meters,
    share: @options.tolerance_share,
    max_drift: @options.max_drift,
  }
}

spec fn placements_in(report: Report) -> [Placement] { report.trips.map(trip => trip.placement) }

spec fn trips_up(placed: [Trip], section: Int) -> Int {
  placed.count(trip => trip.placement is :assigned(leg) and leg.from <= section < leg.to)
}

spec fn trips_down(placed: [Trip], section: Int) -> Int {
  placed.count(trip => trip.placement is :assigned(leg) and leg.to <= section < leg.from)
}
