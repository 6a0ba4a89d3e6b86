// Works out an elevator's rides from the readings of an accelerometer on its floor. Lengths are in
// meters, times are in seconds, and up is positive.

pub module

part options

import ./core/blanks
import ./core/blocks { Blocks }
import ./core/jolts
import ./core/motion { Movement }
import ./core/rests
import ./core/sensor { Sensor }
import ./core/shaft { Evidence, Tolerance }
import ./core/spans
import ./core/spots { Criteria }
import ./core/survey
import ./core/sway
import ./core/trips

pub type BadRecording = sensor.BadRecording
pub type Sample = sensor.Sample
pub type Span = spans.Span
pub type Leg = shaft.Leg
pub type Placement = shaft.Placement
pub type Trip = trips.Trip
pub type RoughSpot = spots.RoughSpot
pub type Section = survey.Section
pub type Traffic = survey.Traffic
pub type Verdict = survey.Verdict

// This is above any building on any mountain, and refuses most heights that are in millimeters.
const max_floor_height = 10_000.0

// Rests and trips are each in order of time, and together they cover every sample once. The spot
// that jolted the most trips comes first.
pub data Report {
  rests: List<Span>,
  trips: List<Trip>,
  rough_spots: List<RoughSpot>,
  // The sideways acceleration of a usual moment in a usual assigned trip, in m/s², or 0 with none.
  usual_ride: F64,
  // Sideways acceleration of at least this many m/s² was a jolt.
  jolt_level: F64,
  // One for each floor but the highest, from the lowest up.
  sections: List<Section>,
}

pub type Problem =
  | bad_recording(BadRecording)
  | too_few_floors
  // The floor at this index is out of range, or isn't above the one before it.
  | bad_floor(Size)
  // `speeds` or `heights` doesn't have one item for each sample.
  | wrong_array_size
  // The car is never still for long enough, so its speed can't be known.
  | no_rest
  // The start floor, which is this, isn't an index into the floors.
  | bad_start_floor(Int)
  | bad_option(BadOption)

Problem is Shown {
  fn text(self) -> Text {
    match self {
      :bad_recording(reason) => "{reason}"
      :too_few_floors => "there must be at least two floors"
      :bad_floor(index) => "the floor at index {index} must be above the one before, and within {max_floor_height} m of 0"
      :wrong_array_size => "the speed and height arrays must each have one item for each sample"
      :no_rest => "the car is never at rest"
      :bad_start_floor(floor) =>
        "the start floor, {floor}, isn't one of the floors, which are counted from 0"
      :bad_option(option) => "{option.rule}"
    }
  }
}

export fn default_options() -> Options { Options {} }

export fn describe(problem: Problem) -> Text { "{problem}" }

// Analyzes evenly spaced samples, of which there are `rate` a second, and writes the car's speed
// and height at each one. `floors` has the height of each floor, from the lowest up. Up to 0.1 s of
// samples that are all zero count as repeats of the one before them.
export fn analyze(
  samples: [Sample],
  rate: F64,
  floors: [F64],
  options: Options,
  edit speeds: [F64],
  edit heights: [F64],
) -> Report fails Problem {
  // Wherever a claim below speaks of the samples' values, it means these.
  spec filled_in = if blanks.filled(samples, rate) is some(list) { list[..] } else { samples }

  // Rests and trips are each in order of time, and every sample is in just one rest or one trip.
  claim if succeeds {
    spans.are_in_order(result.rests, samples.size)
      and spans.are_in_order(result.trips.map(trip => trip.span), samples.size)
      and every at in 0..samples.size {
        (any rest in result.rests { rest.has(at) })
          != any trip in result.trips { trip.span.has(at) }
      }
  }

  // There's a rest, and none is too short.
  claim if succeeds {
    result.rests.size > 0
      and every rest in result.rests { F64(rest.size()) / rate >= options.min_rest_seconds }
  }

  // Speed is exactly zero during every detected rest.
  claim if succeeds {
    every rest in result.rests {
      rest.end <= speeds.size and every at in rest.start..rest.end { speeds[at] == 0.0 }
    }
  }

  // A trip is assigned only to two floors that are as far apart as it traveled.
  claim if succeeds {
    every trip in result.trips {
      if trip.placement is :assigned(leg) {
        shaft.fits(leg, trip.rise, floors, Tolerance {
          meters: options.tolerance_meters,
          share: options.tolerance_share,
          max_drift: options.max_drift,
        })
      }
    }
  }

  // A trip isn't assigned if the recording cuts it off, or if it has too much drift.
  claim if succeeds {
    every trip in result.trips {
      if trip.placement is :assigned(_) {
        0 < trip.span.start
          and trip.span.end < samples.size
          and motion.drift_of(
            Sensor(filled_in, rate),
            Blocks(Sensor(filled_in, rate), filled_in),
            filled_in,
            trip.span,
          ) is some(drift)
          and drift.abs() <= options.max_drift
      }
    }
  }

  // A trip isn't assigned if the car could have made it between two other floors. That leaves out
  // a run of trips that can't all be right, where there's no way that it could have made them.
  claim if succeeds {
    measured = trips.movements_of(
      result.trips,
      Sensor(filled_in, rate),
      Blocks(Sensor(filled_in, rate), filled_in),
      filled_in,
    )
    tolerance = Tolerance {
      meters: options.tolerance_meters,
      share: options.tolerance_share,
      max_drift: options.max_drift,
    }

    start = start_believed(result.trips, filled_in, rate, floors, options)
    known = Evidence { movements: measured, floors, tolerance, start_floor: start }
    known.leaves_no_doubt(result.trips.map(trip => trip.placement))
  }

  // From 20 trips, the trips before an assigned one leave it no other floors, and nor do those
  // after it. So one wrong rise never gives another trip the wrong floors.
  claim if succeeds {
    placements = result.trips.map(trip => trip.placement)
    measured = trips.movements_of(
      result.trips,
      Sensor(filled_in, rate),
      Blocks(Sensor(filled_in, rate), filled_in),
      filled_in,
    )

    tolerance = Tolerance {
      meters: options.tolerance_meters,
      share: options.tolerance_share,
      max_drift: options.max_drift,
    }

    start = start_believed(result.trips, filled_in, rate, floors, options)
    known = Evidence { movements: measured, floors, tolerance, start_floor: start }
    known.is_placed_from_both_sides(placements) and known.bears_one_wrong_rise(placements)
  }

  // An assigned trip begins at the floor where the one before it ended, if that's assigned too.
  claim if succeeds {
    every at in 1..result.trips.size {
      shaft.joins(result.trips[at - 1].placement, result.trips[at].placement)
    }
  }

  // A start floor that's set aside has no bearing on the placements. `shaft.counting_ends` proves
  // that one that's believed has none after the counting ends.
  claim if succeeds {
    device = Sensor(filled_in, rate)
    result.trips.map(trip => trip.placement)
      == Evidence {
        movements: trips.movements_of(result.trips, device, Blocks(device, filled_in), filled_in),
        floors,
        tolerance: options.tolerance(),
        start_floor: start_believed(result.trips, filled_in, rate, floors, options),
      }.place()
  }

  // Unless the start floor is set aside, the first rest is at its height, and the first trip is
  // assigned to no other.
  claim if succeeds {
    start = start_believed(result.trips, filled_in, rate, floors, options)
    shaft.begins_at(start, result.trips.map(trip => trip.placement))
      and if start is some(floor) {
        result.rests[0].start == 0
          and trips.stays_at(floors[floor], 0, result.rests[0].end, heights)
      }
  }

  // The rests and the trips' times come from the samples and the shortest rest alone, and so does a
  // rise between two rests. So a start floor never changes them.
  claim if succeeds {
    device = Sensor(filled_in, rate)
    result.rests == rests.find(device, Blocks(device, filled_in), options.min_rest_seconds)
      and result.trips.map(trip => trip.span) == spans.gaps(result.rests, samples.size)
      and every trip in result.trips {
        Span { start, end } = trip.span
        start == 0
          or end == samples.size
          or identical(trip.rise, motion.rise_after(device, filled_in[start..end], end - start))
      }
  }

  // The car is exactly at an assigned trip's floors, throughout the rests on each side of it.
  claim if succeeds {
    every trip in result.trips {
      if trip.placement is :assigned(leg) {
        every rest in result.rests {
          (rest.end != trip.span.start
              or trips.stays_at(floors[leg.from], rest.start, rest.end, heights))
            and (rest.start != trip.span.end
              or trips.stays_at(floors[leg.to], rest.start, rest.end, heights))
        }
      }
    }
  }

  // During it, the heights add up its speeds from the first floor. Those speeds come from its own
  // samples, and are scaled by the floors' spacing over its rise.
  claim if succeeds {
    every trip in result.trips {
      if trip.placement is :assigned(leg) {
        motion.climbs_from(floors[leg.from], trip.span, rate, speeds, heights)
          and trips.follows_samples(
            trip,
            floors[leg.to] - floors[leg.from],
            Sensor(filled_in, rate),
            filled_in,
            speeds,
          )
      }
    }
  }

  // A rough spot lists the required number of trips, with none twice, and all of them assigned.
  claim if succeeds {
    every spot in result.rough_spots {
      spot.trips.size >= options.min_trips
        and spots.is_increasing(spot.trips)
        and every index in spot.trips {
          index < result.trips.size and result.trips[index].placement is :assigned(_)
        }
    }
  }

  // Each of those trips was jolted there.
  claim if succeeds {
    every spot in result.rough_spots {
      every index in spot.trips {
        index < result.trips.size
          and any at in result.trips[index].span.start..result.trips[index].span.end {
            at < samples.size
              and (heights[at] - spot.height).abs() <= options.spot_radius
              and jolts.strength_at(filled_in, result.trips[index].span, at) >= result.jolt_level
          }
      }
    }
  }

  // A spot's `passes` counts the assigned trips that came near it, or else those that rode right
  // through it, and then it lists no others. Either way it jolted its share of them.
  claim if succeeds {
    every spot in result.rough_spots {
      (height, radius) = (spot.height, options.spot_radius)
      F64(spot.trips.size) / F64(spot.passes) >= options.min_share
        and (spot.passes == result.trips.count(trip => jolts.went_by(trip, heights, height, radius))
          or (spot.passes
              == result.trips.count(trip => jolts.rode_through(trip, floors, height, radius))
            and every index in spot.trips {
              index < result.trips.size
                and jolts.rode_through(result.trips[index], floors, height, radius)
            }))
    }
  }

  // The spot that jolted the most trips comes first, and the stronger one wins a tie.
  claim if succeeds { spots.are_ranked(result.rough_spots) }

  // The spots come from the passes alone. `jolts.only_assigned_trips_count` proves that nothing in
  // a rest or an unassigned trip can change those.
  claim if succeeds {
    identical(
      result.rough_spots,
      spots.find(
        jolts.passes(filled_in, result.trips, speeds, heights, floors, result.jolt_level),
        floors[0],
        floors[floors.size - 1],
        Criteria {
          radius: options.spot_radius,
          min_trips: options.min_trips,
          min_share: options.min_share,
        },
      ),
    )
  }

  // The jolt level is the greater of the least jolt, and the contrast times the usual ride.
  claim if succeeds {
    raised = options.contrast * result.usual_ride
    result.jolt_level >= options.min_jolt
      and not (result.jolt_level < raised)
      and (result.jolt_level == options.min_jolt or result.jolt_level == raised)
      and (options.contrast != 0.0 or result.jolt_level == options.min_jolt)
  }

  // The usual ride and the survey come from the sways and the spots alone.
  // `sway.only_assigned_trips_count` proves that nothing in a rest or an unassigned trip can change
  // the sways.
  claim if succeeds {
    measured = sway.measure(filled_in, result.trips, speeds, heights, floors)
    identical(result.usual_ride, sway.usual_ride(measured))
      and identical(
        result.sections,
        survey.sections(measured, floors, result.rough_spots, options.min_trips, result.jolt_level),
      )
  }

  // There's a section between each two floors, which counts the assigned trips that went through.
  claim if succeeds {
    result.sections.size == floors.size - 1 and every at, section in result.sections {
      section.up.trips == trips_up(result.trips, at)
        and section.down.trips == trips_down(result.trips, at)
    }
  }

  // Each section's verdict follows from the spots, and from its trips and roughness.
  claim if succeeds {
    every at, section in result.sections {
      survey.is_judged(
        section,
        floors[at],
        floors[at + 1],
        result.rough_spots,
        options.min_trips,
        result.jolt_level,
      )
    }
  }

  // Nothing is signed off that wasn't ridden through often enough each way, or that a spot touches.
  claim if succeeds {
    every at, section in result.sections {
      if section.verdict is :smooth {
        trips_up(result.trips, at) >= options.min_trips
          and trips_down(result.trips, at) >= options.min_trips
          and every spot in result.rough_spots {
            spot.high < floors[at] or floors[at + 1] < spot.low
          }
      }
    }
  }

  // Bad input is always refused. Good input is refused only if no rest is found in it.
  claim (succeeds or fails :no_rest)
    == (sensor.is_usable(filled_in, rate)
      and are_valid(floors)
      and are_in_range(options)
      and (if options.start_floor is some(floor) { 0 <= floor < floors.size } else { true })
      and speeds.size == samples.size
      and heights.size == samples.size)

  // Input that's refused leaves the arrays as they were.
  claim if fails {
    identical(speeds, old speeds) and identical(heights, old heights)
  }

  options.check()
  if speeds.size != samples.size or heights.size != samples.size { fail :wrong_array_size }
  check_floors(floors)
  given_start = options.checked_start(floors)
  filled = blanks.filled(samples, rate)
  readings = if filled is some(list) { list[..] } else { samples }
  device = Sensor(readings, rate) catch reason { fail :bad_recording(reason) }
  blocks = Blocks(device, readings)
  found_rests = rests.find(device, blocks, options.min_rest_seconds)
  if found_rests.is_empty() { fail :no_rest }
  prove every rest in found_rests { F64(rest.size()) / rate >= options.min_rest_seconds }

  var movements = List<Movement>()
  for span in spans.gaps(found_rests, samples.size) {
    movements.push(motion.measure(device, blocks, readings, span, edit speeds))
  }

  given = Evidence { movements, floors, tolerance: options.tolerance(), start_floor: given_start }
  start_floor = given.believed_start()
  placed = trips.place(Evidence { ..given, start_floor })
  prove identical(trips.movements_of(placed, device, blocks, readings), movements)

  // Rests and trips don't overlap, so zeroing the rests' speeds leaves the trips' alone.
  prove every trip in placed {
    every rest in found_rests { rest.end <= trip.span.start or trip.span.end <= rest.start }
  }

  prove if start_floor is not none {
    found_rests[0].start == 0 and (placed.size == 0 or found_rests[0].end <= placed[0].span.start)
  }

  trips.write_heights(device, placed, floors, start_floor, edit speeds, edit heights)
  spec scaled = speeds
  motion.stand_still(found_rests, edit speeds)
  prove every trip in placed {
    trip.span.end <= speeds.size
      and every at in trip.span.start..trip.span.end { identical(speeds[at], scaled[at]) }
  }

  prove every i in 0..placed.size {
    if placed[i].placement is :assigned(leg) {
      motion.climbs_from(floors[leg.from], placed[i].span, rate, speeds, heights)
    }
  }

  sways = sway.measure(readings, placed, speeds, heights, floors)
  usual_ride = sway.usual_ride(sways)
  jolt_level = options.jolt_level(usual_ride)
  passes = jolts.passes(readings, placed, speeds, heights, floors, jolt_level)
  rough_spots = spots.find(passes, floors[0], floors[floors.size - 1], options.criteria())
  prove every spot in rough_spots {
    if spots.all_rode_through(spot.trips, passes, spot.height, options.spot_radius) {
      every index in spot.trips {
        index < placed.size
          and jolts.rode_through(placed[index], floors, spot.height, options.spot_radius)
      }
    }
  }

  sections = survey.sections(sways, floors, rough_spots, options.min_trips, jolt_level)
  prove every floor in floors { floor - 1e-6 <= floor <= floor + 1e-6 }
  prove every spot in rough_spots { spot.low <= spot.high }
  Report { rests: found_rests, trips: placed, rough_spots, usual_ride, jolt_level, sections }
}

// The start floor, unless there's none or it's set aside.
spec fn start_believed(
  placed: [Trip],
  samples: [Sample],
  rate: F64,
  floors: [F64],
  options: Options,
) -> Size? {
  floor = try Size.of(try options.start_floor)
  device = Sensor(samples, rate) catch _ { return none }
  measured = trips.movements_of(placed, device, Blocks(device, samples), samples)
  Evidence {
    movements: measured,
    floors,
    tolerance: options.tolerance(),
    start_floor: floor,
  }.believed_start()
}

spec fn trips_up(placed: [Trip], section: Int) -> Int {
  placed.count(trip => trip.placement is :assigned(leg) and leg.from <= section < leg.to)
}

spec fn trips_down(placed: [Trip], section: Int) -> Int {
  placed.count(trip => trip.placement is :assigned(leg) and leg.to <= section < leg.from)
}

spec fn are_valid(floors: [F64]) -> Bool {
  floors.size >= 2
    and (every height in floors { height.abs() <= 10_000.0 })
    and every at in 1..floors.size { floors[at - 1] < floors[at] }
}

fn check_floors(floors: [F64]) fails Problem {
  claim succeeds == are_valid(floors)
  claim never (fails :no_rest)

  if floors.size < 2 { fail :too_few_floors }
  for at, height in floors {
    is_in_order = at == 0 or floors[at - 1] < height
    if not (is_in_order and height.abs() <= max_floor_height) { fail :bad_floor(at) }
  }
}
