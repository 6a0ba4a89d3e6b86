// Works out an elevator's rides from the readings of an accelerometer on its floor. Lengths are in
// meters, times are in seconds, and up is positive.

pub module

part options, promises

import ./core/blanks
import ./core/blocks { Blocks }
import ./core/jolts
import ./core/motion { Movement }
import ./core/rests
import ./core/sensor { Sensor }
import ./core/shaft { Evidence, Tolerance }
import ./core/spans
import ./core/spots { Criteria }
import ./core/survey
import ./core/sway
import ./core/trips

pub type BadRecording = sensor.BadRecording
pub type Sample = sensor.Sample
pub type Span = spans.Span
pub type Leg = shaft.Leg
pub type Placement = shaft.Placement
pub type Trip = trips.Trip
pub type RoughSpot = spots.RoughSpot
pub type Section = survey.Section
pub type Traffic = survey.Traffic
pub type Verdict = survey.Verdict

// Rests and trips are each in order of time, and together they cover every sample once. The spot
// that jolted the most trips comes first.
pub data Report {
  rests: List<Span>,
  trips: List<Trip>,
  rough_spots: List<RoughSpot>,
  // The sideways acceleration of a usual moment in a usual assigned trip, in m/s², or 0 with none.
  usual_ride: F64,
  // Sideways acceleration of at least this many m/s² was a jolt.
  jolt_level: F64,
  // One for each floor but the highest, from the lowest up.
  sections: List<Section>,
}

// Analyzes evenly spaced samples, of which there are `rate` a second, and writes the car's speed
// and height at each one. `floors` has the height of each floor, from the lowest up. Up to 0.1 s of
// samples that are all zero count as repeats of the one before them.
export fn analyze(
  samples: [Sample],
  rate: F64,
  floors: [F64],
  options: Options,
  edit speeds: [F64],
  edit heights: [F64],
) -> Report fails Problem {
  // The three rules of SPEC.md come first, and promises.stet spells out each claim that has a name.
  // They all speak of the samples as they are once their blanks are filled in.
  spec filled_in = if blanks.filled(samples, rate) is some(list) { list[..] } else { samples }
  spec input = Input { samples: filled_in, rate, floors, options }

  // Speed is exactly zero during every detected rest.
  claim if succeeds {
    every rest in result.rests {
      rest.end <= speeds.size and every at in rest.start..rest.end { speeds[at] == 0.0 }
    }
  }

  // A trip that matches no floor spacing, or can't be placed in the shaft, is left unassigned, and
  // never helps locate a fault.
  claim if succeeds { input.assigns_only_trips_that_fit(result) }
  claim if succeeds { input.assigns_no_trip_in_doubt(result) }
  claim if succeeds {
    input.finds_spots_from_assigned_trips(result, speeds, heights)
  }

  // A rough spot appears on the required number of separate trips.
  claim if succeeds { input.spots_have_enough_trips(result) }
  claim if succeeds { input.spots_jolted_their_trips(result, heights) }

  // Bad input is always refused, and leaves the arrays as they were. Good input is refused only if
  // no rest is found in it.
  claim (succeeds or fails :no_rest)
    == (input.is_valid() and speeds.size == samples.size and heights.size == samples.size)
  claim if fails {
    identical(speeds, old speeds) and identical(heights, old heights)
  }

  // These are the finer promises about rests and trips.
  claim if succeeds { input.covers_every_sample(result) }
  claim if succeeds { input.rests_are_long_enough(result) }
  claim if succeeds { input.finds_rests_from_samples(result) }

  // These are about floors and heights.
  claim if succeeds { input.assigns_only_whole_trips(result) }
  claim if succeeds { input.places_from_both_sides(result) }
  claim if succeeds { trips_join(result) }
  claim if succeeds { input.ignores_start_that_is_set_aside(result) }
  claim if succeeds { input.begins_at_believed_start(result, heights) }
  claim if succeeds { input.rests_are_at_floors(result, heights) }
  claim if succeeds { input.heights_add_up_speeds(result, speeds, heights) }

  // These are about the spots and the survey.
  claim if succeeds { input.spots_meet_their_share(result, heights) }
  claim if succeeds { spots.are_ranked(result.rough_spots) }
  claim if succeeds { input.jolt_level_follows_contrast(result) }
  claim if succeeds { input.surveys_from_assigned_trips(result, speeds, heights) }
  claim if succeeds { input.sections_count_their_trips(result) }
  claim if succeeds { input.sections_are_judged(result) }
  claim if succeeds { input.signs_off_nothing_unchecked(result) }

  // Nothing is written until the input is known to be good.
  options.check()
  if speeds.size != samples.size or heights.size != samples.size { fail :wrong_array_size }
  check_floors(floors)
  given_start = options.checked_start(floors)
  filled = blanks.filled(samples, rate)
  readings = if filled is some(list) { list[..] } else { samples }
  device = Sensor(readings, rate) catch reason { fail :bad_recording(reason) }
  blocks = Blocks(device, readings)
  found_rests = rests.find(device, blocks, options.min_rest_seconds)
  if found_rests.is_empty() { fail :no_rest }

  // Each movement between the rests is measured, and then matched to floors.
  var movements = List<Movement>()
  for span in spans.gaps(found_rests, samples.size) {
    movements.push(motion.measure(device, blocks, readings, span, edit speeds))
  }

  given = Evidence { movements, floors, tolerance: options.tolerance(), start_floor: given_start }
  start_floor = given.believed_start()
  placed = trips.place(Evidence { ..given, start_floor })
  trips.write_heights(device, placed, floors, start_floor, edit speeds, edit heights)
  spec scaled = speeds
  motion.stand_still(found_rests, edit speeds)

  // The assigned trips show the usual ride, the rough spots and the sections.
  sways = sway.measure(readings, placed, speeds, heights, floors)
  usual_ride = sway.usual_ride(sways)
  jolt_level = options.jolt_level(usual_ride)
  passes = jolts.passes(readings, placed, speeds, heights, floors, jolt_level)
  rough_spots = spots.find(passes, floors[0], floors[floors.size - 1], options.criteria())
  sections = survey.sections(sways, floors, rough_spots, options.min_trips, jolt_level)

  // From here to the last line, the steps only guide the prover.
  prove every rest in found_rests { F64(rest.size()) / rate >= options.min_rest_seconds }
  prove identical(trips.movements_of(placed, device, blocks, readings), movements)
  prove if start_floor is not none {
    found_rests[0].start == 0 and (placed.size == 0 or found_rests[0].end <= placed[0].span.start)
  }

  // Rests and trips don't overlap, so zeroing the rests' speeds leaves the trips' alone.
  prove every trip in placed {
    every rest in found_rests { rest.end <= trip.span.start or trip.span.end <= rest.start }
  }

  prove every trip in placed {
    trip.span.end <= speeds.size
      and every at in trip.span.start..trip.span.end { identical(speeds[at], scaled[at]) }
  }

  prove every i in 0..placed.size {
    if placed[i].placement is :assigned(leg) {
      motion.climbs_from(floors[leg.from], placed[i].span, rate, speeds, heights)
    }
  }

  prove every spot in rough_spots {
    if spots.all_rode_through(spot.trips, passes, spot.height, options.spot_radius) {
      every index in spot.trips {
        index < placed.size
          and jolts.rode_through(placed[index], floors, spot.height, options.spot_radius)
      }
    }
  }

  prove every floor in floors { floor - 1e-6 <= floor <= floor + 1e-6 }
  prove every spot in rough_spots { spot.low <= spot.high }
  Report { rests: found_rests, trips: placed, rough_spots, usual_ride, jolt_level, sections }
}

export fn default_options() -> Options { Options {} }

export fn describe(problem: Problem) -> Text { "{problem}" }

pub type Problem =
  | bad_recording(BadRecording)
  | too_few_floors
  // The floor at this index is out of range, or isn't above the one before it.
  | bad_floor(Size)
  // `speeds` or `heights` doesn't have one item for each sample.
  | wrong_array_size
  // The car is never still for long enough, so its speed can't be known.
  | no_rest
  // The start floor, which is this, isn't an index into the floors.
  | bad_start_floor(Int)
  | bad_option(BadOption)

Problem is Shown {
  fn text(self) -> Text {
    match self {
      :bad_recording(reason) => "{reason}"
      :too_few_floors => "there must be at least two floors"
      :bad_floor(index) => "the floor at index {index} must be above the one before, and within {max_floor_height} m of 0"
      :wrong_array_size => "the speed and height arrays must each have one item for each sample"
      :no_rest => "the car is never at rest"
      :bad_start_floor(floor) =>
        "the start floor, {floor}, isn't one of the floors, which are counted from 0"
      :bad_option(option) => "{option.rule}"
    }
  }
}

// This is above any building on any mountain, and refuses most heights that are in millimeters.
const max_floor_height = 10_000.0

fn check_floors(floors: [F64]) fails Problem {
  claim succeeds == are_valid(floors)
  claim never (fails :no_rest)

  if floors.size < 2 { fail :too_few_floors }
  for at, height in floors {
    is_in_order = at == 0 or floors[at - 1] < height
    if not (is_in_order and height.abs() <= max_floor_height) { fail :bad_floor(at) }
  }
}
