const criteria = Criteria { radius: 0.5, min_trips: 3, min_share: 0.2 }

// Each trip goes the whole way from 0 to 30 m, and is jolted at the heights in its list.
fn passes_with(heights: [List<F64>], strength: fn(F64) -> F64) -> List<Pass> {
  List.filled_by(heights.size, trip => {
    jolts = heights[trip].map(height => Jolt { height, strength: strength(height) })
    Pass { trip, lowest: 0.0, highest: 30.0, jolts }
  })
}

fn spots_of(heights: [List<F64>], wanted: Criteria = criteria) -> List<RoughSpot> {
  find(passes_with(heights, _ => 1.0), 0.0, 30.0, wanted)
}

fn heights_of(spots: [RoughSpot]) -> List<F64> { spots.map(spot => spot.height.round_to(1)) }

test "jolts that are close together on enough trips make one spot" {
  spots = spots_of([[9.9], [], [10.0, 25.0], [10.1]])
  expect heights_of(spots) == [10.0]
  expect spots[0].trips == [0, 2, 3] and spots[0].passes == 4 and spots[0].strength == 1.0
}

test "many jolts on too few trips make no spot" {
  expect spots_of([[9.8, 9.9, 10.0, 10.1], [9.9, 10.0, 10.1]]).is_empty()
}

test "jolts that are too far apart don't add up" {
  expect spots_of([[9.4], [10.0], [10.6]]).is_empty()
}

test "a spot has to jolt its share of the trips that pass it" {
  jolted: List<List<F64>> = [[10.0], [10.0], [10.0]]
  expect spots_of(jolted + List.filled(12, List<F64>())).size == 1
  crowded = jolted + List.filled(13, List<F64>())
  expect spots_of(crowded).is_empty()
  expect spots_of(crowded, Criteria { ..criteria, min_share: 0.0 }).size == 1
}

test "trips that don't come near a spot don't dilute it" {
  var passes = passes_with([[20.0], [20.0], [20.0]], _ => 1.0)
  for trip in 3..100 {
    passes.push(Pass { trip, lowest: 0.0, highest: 9.0, jolts: [] })
  }

  expect find(passes, 0.0, 30.0, criteria).map(spot => spot.passes) == [3]
}

test "spots are ranked by trips, and then by strength" {
  heights: List<List<F64>> = [[5.0, 15.0, 25.0], [5.0, 15.0, 25.0], [5.0, 15.0, 25.0], [15.0]]
  expect heights_of(find(passes_with(heights, height => height), 0.0, 30.0, criteria))
    == [15.0, 25.0, 5.0]
}

test "a long rough stretch is one spot, centered where it's worst" {
  stretch = List.filled_by(41, i => 10.0 + F64(i) * 0.1)
  passes = passes_with(List.filled(3, stretch), height => 3.0 - (height - 13.0).abs() / 2.0)
  spots = find(passes, 0.0, 30.0, criteria)
  expect heights_of(spots) == [13.0]
  expect spots[0].low.is_near(9.5, 0.11) and spots[0].high.is_near(14.5, 0.11)
}

test "spots are found at both ends of the shaft" {
  expect heights_of(spots_of(List.filled(3, [0.0, 30.0].list()))) == [0.0, 30.0]
}

expect spots_of([]).is_empty()
