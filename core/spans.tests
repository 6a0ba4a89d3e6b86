expect gaps([], 4) == [Span { start: 0, end: 4 }]

expect gaps([Span { start: 0, end: 2 }, Span { start: 5, end: 9 }], 9)
  == [Span { start: 2, end: 5 }]
