// Runs of samples. A run of blocks is a `blocks.BlockSpan`.

// The samples from `start` up to `end`, which is left out.
pub data Span { start: Size, end: Size } where start <= end

pub fn Span.size(self) -> Size { @end - @start }

pub spec fn Span.has(self, at: Int) -> Bool { @start <= at < @end }

// Says that no span is empty or goes past `size`, and that each ends before the later ones begin.
pub spec fn are_in_order(spans: [Span], size: Int) -> Bool {
  every i in 0..spans.size {
    spans[i].start < spans[i].end <= size and every j in 0..i { spans[j].end <= spans[i].start }
  }
}

// Returns the parts of `0..size` that `spans` leave out. They have to be in order.
pub fn gaps(spans: [Span], size: Size) -> List<Span> {
  proved require are_in_order(spans, size)
  claim are_in_order(result, size)
  claim every i in 0..result.size {
    every j in 0..i { result[j].end < result[i].start }
  }

  claim every gap in result {
    every span in spans { span.end <= gap.start or gap.end <= span.start }
  }

  claim every at in 0..size {
    (any gap in result { gap.has(at) }) or any span in spans { span.has(at) }
  }

  claim if spans.size > 0 and spans[0].start > 0 { result.size > 0 and result[0].start == 0 }

  var found = List<Span>(), start = 0
  for span in spans {
    if start < span.start { found.push(Span { start, end: span.start }) }
    start = span.end
  }

  if start < size { found.push(Span { start, end: size }) }
  found
}
