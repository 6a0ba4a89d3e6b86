package rides_test

// These tests draw cars at random, from all that README.md says the library can read.

import (
	"math"
	"math/rand/v2"
	"slices"
	"testing"

	"elevator/rides"
	"elevator/simulate"
)

// between draws small values as often as large ones, by their ratio.
func between(random *rand.Rand, low, high float64) float64 {
	return low * math.Pow(high/low, random.Float64())
}

func oneOf[T any](random *rand.Rand, choices ...T) T { return choices[random.IntN(len(choices))] }

func drawRamp(random *rand.Rand) simulate.Ramp {
	shape := oneOf[simulate.Shape](random,
		simulate.Smooth, simulate.Even, simulate.Soft, simulate.Fading, simulate.Building, simulate.Stepped)
	return simulate.Ramp{Shape: shape, Acceleration: between(random, 0.3, 1.2)}
}

// drawCar returns a car that levels, in 13 even floors with a bump at 18.2 m.
func drawCar(random *rand.Rand) simulate.Elevator {
	elevator := busyEstate()
	elevator.Floors, elevator.Faults = simulate.Floors(13, 2.8, 2.8), []simulate.Fault{{Height: 18.2, Strength: 0.9}}
	elevator.Start, elevator.Stop = drawRamp(random), drawRamp(random)
	elevator.TopSpeed, elevator.Noise = oneOf(random, 0.4, 0.63, 1, 1.5, 2.5), oneOf(random, 0, 0.01, 0.02)
	elevator.Leveling = simulate.Leveling{Speed: between(random, 0.03, 0.3), Seconds: 5 * random.Float64()}
	elevator.LastStop = between(random, 0.05, 1)
	return elevator
}

// forSeeds stops at the first seed that fails, and says which it was.
func forSeeds(t *testing.T, count uint64, check func(random *rand.Rand)) {
	t.Parallel()
	for seed := range count {
		check(rand.New(rand.NewPCG(seed, 2)))
		if t.Failed() {
			t.Fatalf("that was with the seed %d", seed)
		}
	}
}

// checkRide fails unless each stand is one rest, each trip has its real floors, and all of them felt
// the bump. In so few trips, passengers may by chance make a lesser spot.
func checkRide(t *testing.T, elevator simulate.Elevator, truth simulate.Recording) {
	found := analyze(t, elevator, truth.Samples, startingAt(truth.Trips[0].From))
	checkRests(t, truth, found, slowestCrawl)
	if len(found.Rests) != len(truth.Trips)+1 || len(found.Trips) != len(truth.Trips) ||
		slices.ContainsFunc(found.Trips, func(trip rides.Trip) bool { return !isReal(truth, trip) }) {
		t.Errorf("got %+v for the trips %v", found.Trips, truth.Trips)
	} else if spots := found.RoughSpots; len(spots) == 0 || len(spots[0].Trips) != len(truth.Trips) ||
		math.Abs(spots[0].Height-elevator.Faults[0].Height) > 0.3 {
		t.Errorf("got the spots %+v", spots)
	}
}

func TestAnyLevelingIsPartOfItsTrip(t *testing.T) {
	forSeeds(t, 2000, func(random *rand.Rand) {
		elevator := drawCar(random)
		checkRide(t, elevator, elevator.RecordRide(theRide, random.Uint64()))
	})
}

// drawTestCar returns a car that may not level, and that stands only for these seconds.
func drawTestCar(random *rand.Rand, stand float64) simulate.Elevator {
	elevator := drawCar(random)
	elevator.Leveling, elevator.TestStand = oneOf(random, elevator.Leveling, simulate.Leveling{}), stand
	return elevator
}

// drawStops returns a route that goes to the top, and comes down in equal or unequal steps. Steps
// that all go one way are the hardest to read, since their cruises have one speed, as rests do.
func drawStops(random *rand.Rand, count int) []int {
	stops, least := []int{0}, oneOf(random, 1, 2, 3, 12)
	most := oneOf(random, least, 12)
	for len(stops) <= count {
		next := 12
		if floor := stops[len(stops)-1]; floor > 0 {
			next = max(floor-least-random.IntN(most-least+1), 0)
		}
		stops = append(stops, next)
	}
	return stops
}

func TestAnyStandOfThreeAndAHalfSecondsIsARest(t *testing.T) {
	forSeeds(t, 1000, func(random *rand.Rand) {
		elevator := drawTestCar(random, oneOf(random, 3.5, between(random, 3.5, 5)))
		checkRide(t, elevator, elevator.RecordRide(theRide, random.Uint64()))
	})
}

func TestNoStandOfTwoSecondsMakesACruiseARest(t *testing.T) {
	forSeeds(t, 300, func(random *rand.Rand) {
		elevator := drawTestCar(random, oneOf(random, 2, between(random, 2, 3.5)))
		truth := elevator.RecordRide(drawStops(random, 30), random.Uint64())
		found := analyze(t, elevator, truth.Samples, startingAt(truth.Trips[0].From))
		checkRests(t, truth, found, barelyMoving)
		if len(found.Rests) < 2 || found.Rests[0].Start != 0 || found.Rests[len(found.Rests)-1].End != len(truth.Samples) {
			t.Errorf("the first or the last stand isn't among the rests %v", found.Rests)
		}
	})
}

// A car that changes speed in two steps, or that creeps and levels, is briefly steady twice a trip.
func TestNoPauseInATripPassesForAStand(t *testing.T) {
	forSeeds(t, 60, func(random *rand.Rand) {
		elevator := busyEstate()
		if elevator.Floors = simulate.Floors(13, 2.8, 2.8); random.IntN(2) == 0 {
			elevator.Start = simulate.Ramp{Shape: simulate.Stepped, Acceleration: between(random, 0.2, 0.4)}
			elevator.Stop, elevator.TopSpeed = elevator.Start, 1
		} else {
			elevator.Creep = simulate.Leveling{Speed: between(random, 0.15, 0.3), Seconds: between(random, 1, 3)}
			elevator.Leveling = elevator.Creep
		}
		truth := elevator.RecordRide(drawStops(random, 60), random.Uint64())
		found := analyze(t, elevator, truth.Samples, startingAt(truth.Trips[0].From))
		checkRests(t, truth, found, barelyMoving)
		if len(found.Rests) != len(truth.Trips)+1 {
			t.Errorf("got %d rests for %d trips", len(found.Rests), len(truth.Trips))
		}
	})
}

// At the lower rates a sharp stop is a lone reading too, and mustn't be taken for a spike.
func TestSpikesInAnyStandLoseNothing(t *testing.T) {
	forSeeds(t, 1000, func(random *rand.Rand) {
		elevator := drawCar(random)
		elevator.Rate = oneOf(random, 20.0, 25, 39, 50, 100)
		elevator.Noise *= math.Sqrt(elevator.Rate / 100)
		truth := elevator.RecordRide(theRide, random.Uint64())
		for i := 2; i < len(truth.Samples)-1; i += 2 + random.IntN(int(10*elevator.Rate)) {
			if !movesIn(truth, rides.Span{Start: i - 2, End: i + 2}, 1e-6) {
				sample := &truth.Samples[i]
				*oneOf(random, &sample.X, &sample.Y, &sample.Z) += float32(oneOf(random, -1.0, 1) * between(random, 7, 50))
			}
		}
		checkRide(t, elevator, truth)
	})
}

// Its hops are no faster than a car may level, and they nearly all go the same way.
func TestSlowCarsShortStandsAreFound(t *testing.T) {
	elevator := busyEstate()
	elevator.TopSpeed, elevator.TestStand = 0.4, 3.5
	elevator.Start = simulate.Ramp{Shape: simulate.Even, Acceleration: 1.2}
	elevator.Stop = simulate.Ramp{Shape: simulate.Soft, Acceleration: 0.7}
	elevator.Leveling, elevator.LastStop = simulate.Leveling{Speed: 0.2, Seconds: 1.3}, 0.06
	stops := []int{0}
	for range 10 {
		stops = append(stops, 5, 4, 3, 2, 1, 0)
	}
	truth := elevator.RecordRide(stops, 1)
	found := analyze(t, elevator, truth.Samples, startingAt(truth.Trips[0].From))
	checkRests(t, truth, found, slowestCrawl)
	if len(found.Rests) != len(stops) {
		t.Errorf("got %d rests for %d stands", len(found.Rests), len(stops))
	}
}
