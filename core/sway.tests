import ./shaft { Placement }

const leg = Leg { from: 0, to: 1 }
const assigned = Placement.assigned(leg)
const floors: List<F64> = [0.0, 3.0, 6.0, 9.0]

expect middle([]) == 0.0
expect middle([3.0, 1.0, 2.0]) == 2.0
expect middle([4.0, 1.0, 3.0, 2.0]) == 3.0

test "a ride is the reading that a sort would put in the middle" (values: List<u8>) {
  readings = values.repeat(each(1, 30)).map(value => F64(value))
  expect ride_of(readings) == readings.sorted().get(readings.size / 2)
}

test "the usual ride leaves out trips that have no readings" {
  rides: List<F64?> = [none, 0.3, none, 0.1, none]
  expect usual_ride(rides.map(ride => Sway { trip: 0, leg, ride, hardest: [] })) == 0.3
  expect usual_ride([Sway { trip: 0, leg, ride: none, hardest: [] }]) == 0.0
}

// Returns four samples for each reading, which add up to no push in any direction.
fn samples_with(readings: [F64]) -> List<Sample> {
  [F32(11.0), 9.0].flat_map(z => {
    readings.flat_map(x => [x, -x].map(side => Sample { x: F32(side), y: 0.0, z }))
  })
}

// Gives each of a reading's samples its speed or its height.
fn spread(values: [F64]) -> List<F64> { values.flat_map(value => [value, value]).repeat(2) }

// Takes the samples as one trip, in which each of the readings is felt at its own speed.
fn rides_of(readings: [F64], speeds: [F64], placements: [Placement] = [assigned]) -> List<F64?> {
  samples = samples_with(readings)
  span = Span { start: 0, end: samples.size }
  trips = placements.map(placement => Trip { span, rise: 3.0, placement })
  measure(samples, trips, spread(speeds), List.filled(samples.size, 1.0), floors)
    .map(sway => sway.ride)
}

test "a reading is taken at 0.1 m/s or more, either way" {
  expect rides_of([0.25, 2.0, 3.0], [each(0.1, -0.1), 0.099, -0.099]) == [0.25]
  expect rides_of([0.25, 2.0, 3.0], [1.0, 1.0, 1.0]) == [2.0]
  expect rides_of([0.25], [0.099]) == [none]
}

test "a reading at a floor is in the section above it, and one outside the shaft is in none" {
  samples = samples_with([5.0, 0.25, 0.5, 1.0, 0.75, 4.0, 6.0, 7.0])
  heights = spread([-0.01, 0.0, 2.99, 3.0, 4.0, 7.0, 9.0, 9.5])
  speeds = spread([1.0, 1.0, 1.0, 1.0, 1.0, 0.05, 1.0, 1.0])
  expect sway_of(0, leg, samples, speeds, heights, floors).hardest == [0.5, 1.0, 0.0]
}

test "only assigned trips have a sway" {
  placements: List<Placement> = [
    :cut_off,
    :too_much_drift,
    assigned,
    :no_spacing,
    :ambiguous,
    :contradicted,
    :poor_fit,
  ]
  expect rides_of([0.25], [1.0], placements) == [0.25]
}
