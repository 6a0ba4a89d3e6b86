// Works out an elevator's rides from the readings of an accelerometer on its floor. Lengths are in
// meters, times are in seconds, and up is positive.

pub module

import ./core/blocks { Blocks }
import ./core/motion
import ./core/rests
import ./core/sensor { Sensor }
import ./core/steady

pub type BadRecording = sensor.BadRecording
pub type Sample = sensor.Sample
pub type Span = sensor.Span
pub type Trip = motion.Movement

pub data Options {
  // A stop that's shorter than this is part of a trip.
  min_rest_seconds: F64 = 2.0,
} where min_rest_seconds >= 1.0

// Rests and trips are each in order of time, and together they cover every sample once.
pub data Report { rests: List<Span>, trips: List<Trip> }

pub type Problem =
  | bad_recording(BadRecording)
  // `speeds` or `heights` doesn't have one item for each sample.
  | wrong_array_size
  // The car is never still for long enough, so its speed can't be known.
  | no_rest

Problem is Shown {
  fn text(self) -> Text {
    match self {
      :bad_recording(reason) => "{reason}"
      :wrong_array_size => "the speed and height arrays must each have one item for each sample"
      :no_rest => "the car is never at rest"
    }
  }
}

export fn default_options() -> Options { Options {} }

export fn describe(problem: Problem) -> Text { "{problem}" }

// Analyzes evenly spaced samples, of which there are `rate` a second. Writes the car's speed and
// height at each one.
export fn analyze(
  samples: [Sample],
  rate: F64,
  options: Options,
  edit speeds: [F64],
  edit heights: [F64],
) -> Report fails Problem {
  if speeds.size != samples.size or heights.size != samples.size { fail :wrong_array_size }
  device = Sensor(samples, rate) catch reason { fail :bad_recording(reason) }
  blocks = Blocks(device, samples)
  stops = rests.find(device, steady.outline(device, blocks, samples.size, options.min_rest_seconds))
  if stops.is_empty() { fail :no_rest }

  var trips = List<Trip>()
  for span in steady.gaps(stops, samples.size) {
    trips.push(motion.measure(device, blocks, samples, span, edit speeds))
  }

  for stop in stops { speeds[stop.start..stop.end].fill(0.0) }
  motion.climb(device, 0.0, speeds, edit heights)
  Report { rests: stops, trips }
}
