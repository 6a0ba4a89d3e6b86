// Fills in the readings that a logger missed, for which it writes 0, 0, 0.

import ./sensor { Sample, Span }

const max_run_seconds = 0.1

// Returns a copy of the samples in which each short run of blanks repeats the reading before it, or
// at the start the one after it. With no such run it returns none, since a day is a lot to copy.
pub fn filled(samples: [Sample], rate: F64) -> List<Sample>? {
  runs = short_runs(samples, rate)
  if runs.is_empty() { return none }

  var readings = copy samples
  for run in runs {
    readings[run.start..run.end].fill(samples[if run.start > 0 { run.start - 1 } else { run.end }])
  }

  readings
}

fn short_runs(samples: [Sample], rate: F64) -> List<Span> {
  var runs = List<Span>(), start = 0
  for end in 0..samples.size + 1 {
    if end < samples.size and is_blank(samples[end]) { continue }

    // A recording that's all blank has no reading to repeat.
    count = end - start
    if 0 < count < samples.size and F64(count) / rate <= max_run_seconds {
      runs.push(Span { start, end })
    }

    start = end + 1
  }

  runs
}

fn is_blank(sample: Sample) -> Bool { sample.x == 0.0 and sample.y == 0.0 and sample.z == 0.0 }
