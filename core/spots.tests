const criteria = Criteria { radius: 0.5, min_trips: 3, min_share: 0.2 }

// Each trip goes the whole way from 0 to 30 m, and is jolted at the heights in its list.
fn passes_with(heights: [List<F64>], strength: fn(F64) -> F64) -> List<Pass> {
  List.filled_by(heights.size, trip => {
    jolts = heights[trip].map(height => Jolt { height, strength: strength(height) })
    Pass { trip, from: 0.0, to: 30.0, lowest: 0.0, highest: 30.0, jolts }
  })
}

fn spots_of(heights: [List<F64>], wanted: Criteria = criteria) -> List<RoughSpot> {
  find(passes_with(heights, _ => 1.0), 0.0, 30.0, wanted)
}

fn heights_of(spots: [RoughSpot]) -> List<F64> { spots.map(spot => spot.height.round_to(1)) }

test "jolts that are close together on enough trips make one spot" {
  spots = spots_of([[9.9], [], [10.0, 25.0], [10.1]])
  expect heights_of(spots) == [10.0]
  expect spots[0].trips == [0, 2, 3] and spots[0].passes == 4 and spots[0].strength == 1.0
}

test "many jolts on too few trips make no spot" {
  expect spots_of([[9.8, 9.9, 10.0, 10.1], [9.9, 10.0, 10.1]]).is_empty()
}

test "jolts that are too far apart don't add up" {
  expect spots_of([[9.4], [10.0], [10.6]]).is_empty()
}

test "a spot has to jolt its share of the trips that pass it" {
  jolted: List<List<F64>> = [[10.0], [10.0], [10.0]]
  expect spots_of(jolted + List.filled(12, List<F64>())).size == 1
  crowded = jolted + List.filled(13, List<F64>())
  expect spots_of(crowded).is_empty()
  expect spots_of(crowded, Criteria { ..criteria, min_share: 0.0 }).size == 1
}

test "trips that don't come near a spot don't dilute it" {
  var passes = passes_with([[20.0], [20.0], [20.0]], _ => 1.0)
  for trip in 3..100 {
    passes.push(Pass { trip, from: 0.0, to: 9.0, lowest: 0.0, highest: 9.0, jolts: [] })
  }

  expect find(passes, 0.0, 30.0, criteria).map(spot => spot.passes) == [3]
}

test "spots are ranked by trips, and then by strength" {
  heights: List<List<F64>> = [[5.0, 15.0, 25.0], [5.0, 15.0, 25.0], [5.0, 15.0, 25.0], [15.0]]
  expect heights_of(find(passes_with(heights, height => height), 0.0, 30.0, criteria))
    == [15.0, 25.0, 5.0]
}

test "a long rough stretch is one spot, centered where it's worst" {
  stretch = List.filled_by(41, i => 10.0 + F64(i) * 0.1)
  passes = passes_with(List.filled(3, stretch), height => 3.0 - (height - 13.0).abs() / 2.0)
  spots = find(passes, 0.0, 30.0, criteria)
  expect heights_of(spots) == [13.0]
  expect spots[0].low.is_near(9.5, 0.11) and spots[0].high.is_near(14.5, 0.11)
}

test "spots are found at both ends of the shaft" {
  expect heights_of(spots_of(List.filled(3, [0.0, 30.0].list()))) == [0.0, 30.0]
}

expect spots_of([]).is_empty()

// The plain version counts in tenths of a meter, in a shaft of 3 m. Jolts and the ends of trips lie
// halfway between the heights that are examined, so no rounding can move one across the radius.
type Tenth = Int where 0 <= it <= 29
type Hardness = Int where 1 <= it <= 3
data PlainJolt { tenth: Tenth, strength: Hardness, is_crawling: Bool }

// Trips that are joined may go to the top of the shaft, on the way between their floors.
data PlainTrip { from: Tenth, to: Tenth, visits_top: Bool, jolts: List<PlainJolt> }
  where jolts.size <= 5

type PlainTrips = List<PlainTrip> where it.size <= 6

fn meters(tenth: Int) -> F64 { F64(tenth) / 10.0 + 0.05 }

fn PlainTrip.top(self) -> Int {
  if @visits_top { 29 } else { max(@from, @to) }
}

fn PlainTrip.has(self, tenth: Int) -> Bool { min(@from, @to) <= tenth <= @top() }

fn PlainTrip.pass(self, trip: Size) -> Pass {
  jolts = @jolts.filter(jolt => @has(jolt.tenth)).map(jolt => {
    Jolt { height: meters(jolt.tenth), strength: F64(jolt.strength), is_crawling: jolt.is_crawling }
  })

  (from, to) = (meters(@from), meters(@to))
  Pass { trip, from, to, lowest: min(from, to), highest: meters(@top()), jolts }
}

// Returns what's reported at one height, if it's rough. The radius is 0.2 m.
fn plain_spot(trips: [PlainTrip], tenth: Int, wanted: Criteria) -> RoughSpot? {
  plain_spot_among(
    trips,
    tenth,
    wanted,
    trip => [-2, -1, 0, 1].any(offset => trip.has(tenth + offset)),
  )
    else plain_spot_among(trips, tenth, wanted, trip => {
      min(trip.from, trip.to) < tenth - 2 and max(trip.from, trip.to) > tenth + 1
    })
}

fn plain_spot_among(
  trips: [PlainTrip],
  tenth: Int,
  wanted: Criteria,
  counts: fn(PlainTrip) -> Bool,
) -> RoughSpot? {
  var jolted = List<Size>(), smooth = 0, at_speed = 0, total = 0
  for index, trip in trips {
    if not counts(trip) { continue }
    felt = trip.jolts.filter(jolt => trip.has(jolt.tenth) and tenth - 2 <= jolt.tenth <= tenth + 1)
    if felt.is_empty() { smooth += 1 } else { jolted.push(index) }
    if felt.any(jolt => not jolt.is_crawling) { at_speed += 1 }
    total += felt.map(jolt => Int(jolt.strength)).max() else 0
  }

  if jolted.size < wanted.min_trips or at_speed == 0 { return none }
  if F64(at_speed) < wanted.min_share * F64(at_speed + smooth) { return none }
  height = F64(tenth) * 0.1
  strength = F64(total) / F64(jolted.size)
  RoughSpot {
    height,
    low: height,
    high: height,
    passes: jolted.size + smooth,
    trips: jolted,
    strength,
  }
}

test "each run of rough heights is one spot, which reports what a plain version finds there" (
  trips: PlainTrips,
) {
  wanted = Criteria { radius: 0.2, min_trips: each(1, 2), min_share: each(0.0, 0.5) }
  spots = find(List.filled_by(trips.size, index => trips[index].pass(index)), 0.0, 3.0, wanted)
  examined = List.filled_by(31, tenth => plain_spot(trips, tenth, wanted))
  runs = examined.split_where(spot => spot is none).filter(run => not run.is_empty())

  expect spots.size == runs.size
  for at, spot in spots.sorted_by(spot => spot.low) {
    run = runs[at].filter_map(here => here)
    expect run.any(
      here => spot == RoughSpot { ..here, low: run[0].low, high: run[run.size - 1].high }
    )
  }
}
