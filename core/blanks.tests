const blank = Sample { x: 0.0, y: 0.0, z: 0.0 }
const first = Sample { x: 0.1, y: 0.0, z: 9.8 }
const second = Sample { x: 0.2, y: 0.0, z: 9.8 }

test "blanks repeat the reading before them, or at the start the one after" {
  expect filled([blank, blank, first, blank, second, blank], 100.0)
    == [first, first, first, first, second, second].list()
}

test "a run is filled in only if it lasts at most a tenth of a second" {
  (rate, most) = each((10.0, 1), (29.0, 2), (30.0, 3), (100.0, 10), (100_000.0, 10_000))
  expect filled(List.filled(most, blank) + [first], rate) == List.filled(most + 1, first)
  expect filled(List.filled(most + 1, blank) + [first], rate) is none
}

test "a long run stays blank beside a short one" {
  expect filled([blank, blank, first, blank], 10.0) == [blank, blank, first, first].list()
}

test "a reading is blank only if all three values are zero" {
  tiny: F32 = 1e-30
  sample =
    each(Sample { ..blank, x: tiny }, Sample { ..blank, y: tiny }, Sample { ..blank, z: tiny })
  expect filled([first, sample], 100.0) is none
  expect filled([first, Sample { ..blank, y: -0.0 }], 100.0) == [first, first].list()
}

expect filled([blank, blank], 100.0) is none
expect filled([], 100.0) is none
