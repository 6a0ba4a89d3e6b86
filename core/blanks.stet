// Fills in the readings that a logger missed, for which it writes 0, 0, 0.

import ./sensor { Sample }
import ./spans { Span, are_in_order }

const max_run_seconds = 0.1

spec fn is_zero(sample: Sample) -> Bool { sample.x == 0.0 and sample.y == 0.0 and sample.z == 0.0 }

// Says that `run` is all blank, has no blank beside it, isn't the whole recording, and is short.
spec fn is_short_run(run: Span, samples: [Sample], rate: F64) -> Bool {
  run.start < run.end <= samples.size
    and run.size() < samples.size
    and (every at in run.start..run.end { is_zero(samples[at]) })
    and (run.start == 0 or not is_zero(samples[run.start - 1]))
    and (run.end == samples.size or not is_zero(samples[run.end]))
    and F64(run.size()) / rate <= 0.1
}

// Says that each short run repeats its neighbor, and that nothing else has changed.
spec fn is_filled_in(readings: [Sample], samples: [Sample], rate: F64) -> Bool {
  readings.size == samples.size
    and (every run: Span {
      if is_short_run(run, samples, rate) { repeats_neighbor(run, readings, samples) }
    })
    and every at in 0..samples.size {
      identical(readings[at], samples[at])
        or any run: Span { is_short_run(run, samples, rate) and run.has(at) }
    }
}

spec fn repeats_neighbor(run: Span, readings: [Sample], samples: [Sample]) -> Bool {
  neighbor = if run.start == 0 { run.end } else { run.start - 1 }
  neighbor < samples.size
    and run.end <= readings.size
    and every at in run.start..run.end { identical(readings[at], samples[neighbor]) }
}

// Returns a copy of the samples in which each short run of blanks repeats the reading before it, or
// at the start the one after it. With no such run it returns none, since a day is a lot to copy.
pub fn filled(samples: [Sample], rate: F64) -> List<Sample>? {
  claim is_filled_in(if result is some(readings) { readings[..] } else { samples }, samples, rate)

  runs = short_runs(samples, rate)
  if runs.is_empty() { return none }

  var readings = copy samples
  for done, run in runs {
    invariant every i in 0..done { repeats_neighbor(runs[i], readings, samples) }

    readings[run.start..run.end].fill(samples[if run.start > 0 { run.start - 1 } else { run.end }])
  }

  readings
}

fn short_runs(samples: [Sample], rate: F64) -> List<Span> {
  claim are_in_order(result, samples.size)
  claim every run in result { is_short_run(run, samples, rate) }
  claim every run: Span {
    if is_short_run(run, samples, rate) { result.has(run) }
  }

  var runs = List<Span>(), start = 0
  for end in 0..samples.size + 1 {
    invariant start <= end and every at in start..end { is_zero(samples[at]) }
    invariant start == 0 or start > samples.size or not is_zero(samples[start - 1])
    invariant every run: Span {
      if is_short_run(run, samples, rate) and run.end < end { runs.has(run) }
    }

    if end < samples.size and is_blank(samples[end]) { continue }

    // A recording that's all blank has no reading to repeat.
    count = end - start
    if 0 < count < samples.size and F64(count) / rate <= max_run_seconds {
      runs.push(Span { start, end })
    }

    start = end + 1
  }

  runs
}

fn is_blank(sample: Sample) -> Bool { sample.x == 0.0 and sample.y == 0.0 and sample.z == 0.0 }
