// A logger that misses a reading writes 0, 0, 0.

import rides { Options, Sample }
import ./car { Car, lobby_block, rate, six_rounds }
import ./runs { refusal }

const blank = Sample { x: 0.0, y: 0.0, z: 0.0 }
const route = six_rounds([5, 8, 3, 0])

test "three blank readings in every thousand lose nothing" {
  var car = Car.plain(lobby_block(13)).after(route)
  for at in 0..car.samples.size {
    if at % 1000 < 3 { car.samples[at] = blank }
  }

  found = car.analyze()
  found.expect_trips(route)
  found.expect_spots([19.0], 12)
  for at in car.mid_trips {
    expect not found.report.rests.any(rest => rest.start <= at < rest.end)
  }
}

test "a tenth of a second of blank readings is filled in" {
  var car = Car.plain(lobby_block(13)).after(route)
  at = car.mid_trips[1]
  car.samples[at..at + 10].fill(blank)
  found = car.analyze()
  found.expect_trips(route)
  found.expect_spots([19.0], 12)
}

test "a longer run of blank readings isn't filled in" {
  var car = Car.plain(lobby_block(13)).after(route)
  at = car.mid_trips[1]
  car.samples[at..at + 11].fill(blank)
  found = car.analyze()
  found.expect_trips(route, [(2, :too_much_drift), (3, :ambiguous)])
  found.expect_spots([19.0], 10)
}

test "a recording that's all blank is refused" {
  samples = List.filled(each(5, 6000), blank)
  expect refusal(samples, rate, lobby_block(13), Options {}) is :bad_recording(:no_gravity(_))
}

// Fills in each sample by itself, as README.md words the rule.
fn filled_in(samples: [Sample], samples_a_second: Int) -> List<Sample> {
  List.filled_by(samples.size, at => {
    if samples[at] != blank { return samples[at] }
    before = samples[..at].find_last_where(sample => sample != blank)
    after = samples[at..].find_where(sample => sample != blank).map(index => at + index)
    count = (after else samples.size) - (before else -1) - 1
    if count * 10 > samples_a_second { return blank }
    samples[before else after else at]
  })
}

// All that a caller gets back.
data Answer { outcome: Outcome, speeds: List<F64>, heights: List<F64> }
type Outcome = report(rides.Report) | refused(Text)

fn answer(samples: [Sample], samples_a_second: Int) -> Answer {
  var speeds = List.filled(samples.size, 7.0), heights = copy speeds
  options = Options { min_trips: 1 }
  outcome = Outcome.report(
    rides.analyze(
      samples,
      F64(samples_a_second),
      lobby_block(9),
      options,
      edit speeds,
      edit heights,
    )
  ) catch problem {
    Outcome.refused("{problem}")
  }

  Answer { outcome, speeds, heights }
}

type Place = start | end | inside(u16)
type Count = Int where 1 <= it <= 14
type Gaps = List<(Place, Count)> where it.size <= 6
type Rate = Int where 9 <= it <= 130
type Recording = whole | clip(u8) | not_finite_at(u8)

test "whatever is blank, the answer is exactly that of the filled-in recording" (
  recording: Recording,
  gaps: Gaps,
  samples_a_second: Rate,
) {
  car = Car.plain(lobby_block(9)).after([0, 8], first_stand: 10.0)

  // No two neighbors are alike, so it shows which one was repeated.
  var samples = car.samples
  for at in 0..samples.size { samples[at].z += F32(at % 17) / 1000.0 }
  match recording {
    :whole => {}
    :clip(size) => samples.truncate(Int(size) + 1)
    :not_finite_at(at) => samples[at].y = F32(F64.nan())
  }

  for (place, count) in gaps {
    first = match place {
      :start => 0
      :end => max(samples.size - count, 0)
      :inside(at) => Int(at) % samples.size
    }

    samples[first..min(first + count, samples.size)].fill(blank)
  }

  filled = filled_in(samples, samples_a_second)
  expect answer(samples, samples_a_second) == answer(filled, samples_a_second)
}
