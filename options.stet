// The options of `analyze`, and their ranges.

part of rides

pub data Options {
  // A stand that's shorter than this is part of a trip.
  min_rest_seconds: F64 = 2.0,
  // A trip matches two floors if its rise is off by at most these meters, plus this share of
  // itself.
  tolerance_meters: F64 = 0.3,
  tolerance_share: F64 = 0.02,
  // A trip is unassigned if more speed than this was left over at its stop.
  max_drift: F64 = 0.2,
  // Sideways acceleration of less than this many m/s² is never a jolt.
  min_jolt: F64 = 0.3,
  // A height is a rough spot if this many separate trips were jolted within `spot_radius` of it,
  // and they're at least `min_share` of the assigned trips that came that close. It's also one if
  // that holds of just the trips that rode right through it.
  min_trips: Int = 3,
  min_share: F64 = 0.2,
  spot_radius: F64 = 0.5,
  // A jolt also has to be at least this many times the car's usual ride.
  contrast: F64 = 0.0,
  // Where the car stands when the recording begins, as an index into the floors. It's believed,
  // unless the recording begins during a trip or the trips rule it out.
  start_floor: Int? = none,
}

// The option that's out of range, and what it may be.
pub table BadOption | rule: Str {
  min_rest_seconds  | "the shortest rest must be at least 1 s"
  tolerance_meters  | "the tolerance in meters must be at least 0"
  tolerance_share   | "the tolerance's share must be at least 0, and under 1"
  max_drift         | "the most drift must be at least 0 m/s"
  min_jolt          | "the least jolt must be finite, and above 0 m/s²"
  min_trips         | "the number of trips must be at least 1"
  min_share         | "the share of passes must be from 0 to 1"
  spot_radius       | "the spot radius must be at least 0.1 m"
  contrast          | "the contrast must be 0, or from 2 to 100"
}

spec fn are_in_range(options: Options) -> Bool {
  options.min_rest_seconds >= 1.0
    and options.tolerance_meters >= 0.0
    and 0.0 <= options.tolerance_share < 1.0
    and options.max_drift >= 0.0
    and options.min_jolt > 0.0
    and options.min_jolt.is_finite()
    and options.min_trips >= 1
    and 0.0 <= options.min_share <= 1.0
    and options.spot_radius >= 0.1
    and (options.contrast == 0.0 or 2.0 <= options.contrast <= 100.0)
}

// A `where` on Options would refuse a host's call before it began, with a source line for a
// message.
fn Options.check(self) fails Problem {
  claim succeeds == are_in_range(self)
  claim never (fails :no_rest)

  if not @min_rest_seconds >= 1.0 { fail :bad_option(:min_rest_seconds) }
  if not @tolerance_meters >= 0.0 { fail :bad_option(:tolerance_meters) }
  if not 0.0 <= @tolerance_share < 1.0 { fail :bad_option(:tolerance_share) }
  if not @max_drift >= 0.0 { fail :bad_option(:max_drift) }
  if not 0.0 < @min_jolt < F64.infinity() { fail :bad_option(:min_jolt) }
  if @min_trips < 1 { fail :bad_option(:min_trips) }
  if not 0.0 <= @min_share <= 1.0 { fail :bad_option(:min_share) }
  if not @spot_radius >= 0.1 { fail :bad_option(:spot_radius) }
  if not (@contrast == 0.0 or 2.0 <= @contrast <= 100.0) { fail :bad_option(:contrast) }
}

fn Options.checked_start(self, floors: [F64]) -> Size? fails Problem {
  floor = try @start_floor
  if not 0 <= floor < floors.size { fail :bad_start_floor(floor) }
  floor
}

fn Options.tolerance(self) -> Tolerance {
  Tolerance { meters: @tolerance_meters, share: @tolerance_share, max_drift: @max_drift }
}

fn Options.jolt_level(self, usual_ride: F64) -> F64 {
  proved require are_in_range(self)
  claim result >= @min_jolt and not (result < @contrast * usual_ride)
  claim result == @min_jolt or result == @contrast * usual_ride
  claim @contrast != 0.0 or result == @min_jolt

  raised = @contrast * usual_ride
  if raised > @min_jolt { raised } else { @min_jolt }
}

fn Options.criteria(self) -> Criteria {
  Criteria { radius: @spot_radius, min_trips: @min_trips, min_share: @min_share }
}
