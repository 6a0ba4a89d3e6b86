import ./lift { Fault, Lift }
import ./spans { Span }
import ./shaft { Leg, Placement }

const assigned = Placement.assigned(Leg { from: 0, to: 1 })

// Takes the whole recording as one trip, once for each placement.
fn passes_of(car: Lift, placements: [Placement] = [assigned]) -> List<Pass> {
  span = Span { start: 0, end: car.samples.size }
  trips = placements.map(placement => Trip { span, rise: car.height, placement })
  passes(car.samples, trips, car.speeds, car.heights, [0.0, car.height], 0.3)
}

test "a rough rail gives a jolt about every tenth of a meter, and a mild one gives none" {
  var car = Lift()
  car.faults = [
    Fault { low: 10.0, high: 11.0, strength: 0.8 },
    Fault { low: 15.0, high: 16.0, strength: 0.2 },
  ]
  car.go(20.0)
  pass = passes_of(car)[0]
  expect pass.lowest.is_near(0.0, 0.01) and pass.highest.is_near(20.0, 0.01)
  expect 8 <= pass.jolts.size <= 10
  expect pass.jolts.all(jolt => 10.0 <= jolt.height <= 11.0 and jolt.strength.is_near(0.8, 0.05))
}

test "shaking at a landing isn't a jolt" {
  var car = Lift()
  car.go(20.0)
  car.shake(1.0, 1.0)
  expect passes_of(car)[0].jolts.is_empty()
}

test "only assigned trips have passes" {
  var car = Lift()
  car.go(3.0)
  placements: List<Placement> = [
    :cut_off,
    :too_much_drift,
    assigned,
    :no_spacing,
    :ambiguous,
    :contradicted,
    :poor_fit,
    assigned,
  ]
  expect passes_of(car, placements).map(pass => pass.trip) == [2, 7]
}
