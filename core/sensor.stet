// Checks a sensor's readings, and splits them into vertical and sideways acceleration.

// One reading along the sensor's own axes, in m/s², with gravity included. The sensor may be
// mounted at any angle.
pub data Sample { x: F32, y: F32, z: F32 }

// Why a recording can't be used.
pub type BadRecording =
  // The sample rate is outside 10 to 100,000 a second.
  | bad_rate
  | no_samples
  // The sample at this index is infinite or not a number.
  | bad_sample(Size)
  // The mean reading has this size, which is too far from gravity's.
  | no_gravity(F64)

// Anything slower can't show a jolt, and no accelerometer of this kind is faster.
const min_rate = 10
const max_rate = 100_000

// This allows for a cheap sensor's offset. It refuses readings in g or ft/s², and those with
// gravity taken out, since every height would be wrong.
const min_gravity = 8.0
const max_gravity = 12.0

// This many samples show which way is up, to well within a thousandth of a radian.
const max_picks = 4000

// Cut into this many pieces, a trip still shows its start and its stop, but its hum averages out.
const track_pieces = 32

BadRecording is Shown {
  fn text(self) -> Text {
    match self {
      :bad_rate => "the sample rate must be from {min_rate} to {max_rate} a second"
      :no_samples => "there are no samples"
      :bad_sample(index) => "the sample at index {index} isn't finite"
      :no_gravity(size) => "the mean reading is {size.to_fixed(2)}, but must be gravity in m/s²"
    }
  }
}

data Vector { x: F64, y: F64, z: F64 }

fn Sample.vector(self) -> Vector { Vector { x: @x, y: @y, z: @z } }
fn Sample.is_finite(self) -> Bool { @x.is_finite() and @y.is_finite() and @z.is_finite() }

fn Vector.plus(self, other: Vector) -> Vector {
  Vector { x: @x + other.x, y: @y + other.y, z: @z + other.z }
}

fn Vector.minus(self, other: Vector) -> Vector { @plus(other.times(-1.0)) }

fn Vector.times(self, factor: F64) -> Vector {
  Vector { x: @x * factor, y: @y * factor, z: @z * factor }
}

fn Vector.dot(self, other: Vector) -> F64 { @x * other.x + @y * other.y + @z * other.z }
fn Vector.length(self) -> F64 { @dot(self).sqrt() }
fn Vector.unit(self) -> Vector { @times(1.0 / @length()) }

fn mean(samples: [Sample]) -> Vector {
  var total = Vector { x: 0.0, y: 0.0, z: 0.0 }
  for sample in samples { total = total.plus(sample.vector()) }
  total.times(1.0 / F64(samples.size))
}

pub fn median(values: [F64]) -> F64 { values.sorted()[values.size / 2] }

// What a recording shows about the sensor that made it.
pub type Sensor {
  // Samples a second.
  pub readonly rate: F64,
  // The unit vector that points up the shaft.
  up: Vector,
}
  claim 10.0 <= @rate <= 100_000.0

// Says that the rate is in range, and that the samples are finite and show gravity in m/s².
pub spec fn is_usable(samples: [Sample], rate: F64) -> Bool {
  10.0 <= rate <= 100_000.0
    and samples.size > 0
    and (every sample in samples {
      sample.x.is_finite() and sample.y.is_finite() and sample.z.is_finite()
    })
    and 8.0 <= mean(samples).length() <= 12.0
}

pub fn Sensor.new(samples: [Sample], rate: F64) -> Sensor fails BadRecording {
  claim succeeds == is_usable(samples, rate)
  claim if succeeds { identical(result.rate, rate) }

  if not F64(min_rate) <= rate <= F64(max_rate) { fail :bad_rate }
  if samples.is_empty() { fail :no_samples }
  if samples.find_where(sample => not sample.is_finite()) is some(index) { fail :bad_sample(index) }

  // The car slows down as much as it speeds up, so only gravity is left in the mean.
  gravity = mean(samples)
  size = gravity.length()
  if not min_gravity <= size <= max_gravity { fail :no_gravity(size) }

  // But one trip's bad readings can tilt the mean, and then every other trip would come out short.
  usual = usual_reading(samples)
  Sensor {
    rate,
    up: if min_gravity <= usual.length() <= max_gravity { usual.unit() } else { gravity.unit() },
  }
}

// Returns the median of each axis, over samples from all through the recording.
fn usual_reading(samples: [Sample]) -> Vector {
  picks = samples.chunks(samples.size.ceil_div(max_picks)).map(chunk => chunk[0].vector())
  Vector {
    x: median(picks.map(pick => pick.x)),
    y: median(picks.map(pick => pick.y)),
    z: median(picks.map(pick => pick.z)),
  }
}

pub fn Sensor.seconds(self, sample_count: Int) -> F64 { F64(sample_count) / @rate }

pub fn Sensor.samples_in(self, seconds: F64) -> Int {
  (seconds * @rate).round().to_int() else panic("the rate was checked, and the time is short")
}

// Returns the upward acceleration, which still includes gravity and the sensor's offset.
pub fn Sensor.vertical(self, sample: Sample) -> F64 { sample.vector().dot(@up) }

pub fn Sensor.mean_vertical(self, samples: [Sample]) -> F64 { mean(samples).dot(@up) }

// What the sensor reads in one trip, if the rail is smooth: `steady` at a steady speed, plus some
// multiple of the unit vector `along`. The sensor's offset is in the first but not in the second,
// so they may point different ways.
pub type Track { steady: Vector, along: Vector }

// The samples have to run from one rest to another.
pub fn Track.new(samples: [Sample]) -> Track {
  steady = mean(samples)
  roughly_up = steady.unit()

  // This is the line that best fits the pieces' readings, as the car speeds up and slows down.
  var along = Vector { x: 0.0, y: 0.0, z: 0.0 }
  for piece in samples.chunks(samples.size.ceil_div(track_pieces)) {
    push = mean(piece).minus(steady)
    along = along.plus(push.times(push.dot(roughly_up) * F64(piece.size)))
  }

  Track { steady, along: along.unit() }
}

// Returns the part of a sample that's across the shaft.
pub fn Track.sideways(self, sample: Sample) -> F64 {
  push = sample.vector().minus(@steady)
  push.minus(@along.times(push.dot(@along))).length()
}
