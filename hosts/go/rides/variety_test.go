package rides_test

import (
	"fmt"
	"math"
	"slices"
	"testing"

	"elevator/rides"
	"elevator/simulate"
)

func TestShapesOfStartAndStop(t *testing.T) {
	shapes := map[string]simulate.Shape{
		"even": simulate.Even, "soft": simulate.Soft, "fading": simulate.Fading,
		"building": simulate.Building, "stepped": simulate.Stepped,
	}
	for name, shape := range shapes {
		for _, acceleration := range []float64{0.3, 1.2} {
			for _, leveling := range []simulate.Leveling{{}, {Speed: 0.04, Seconds: 3}, {Speed: 0.2, Seconds: 2}} {
				t.Run(fmt.Sprint(name, " ", acceleration, leveling), func(t *testing.T) {
					t.Parallel()
					elevator := busyEstate()
					ramp := simulate.Ramp{Shape: shape, Acceleration: acceleration}
					elevator.Start, elevator.Stop, elevator.Leveling = ramp, ramp, leveling
					checkAll(t, elevator, elevator.RecordTrips(tripCount, 7))
				})
			}
		}
	}
}

func TestOtherMotions(t *testing.T) {
	for name, change := range map[string]func(*simulate.Elevator){
		"rolls back":    func(e *simulate.Elevator) { e.Rollback = 0.05 },
		"slow start":    func(e *simulate.Elevator) { e.Creep = simulate.Leveling{Speed: 0.2, Seconds: 3} },
		"creeps off":    func(e *simulate.Elevator) { e.Creep = simulate.Leveling{Speed: 0.1, Seconds: 1} },
		"barely creeps": func(e *simulate.Elevator) { e.Creep = simulate.Leveling{Speed: 0.03, Seconds: 0.5} },
		"gentle hops": func(e *simulate.Elevator) {
			e.Start = simulate.Ramp{Shape: simulate.Even, Acceleration: 0.3}
			e.Stop, e.Leveling = e.Start, simulate.Leveling{Speed: 0.3, Seconds: 3}
		},
		"uneven speed": func(e *simulate.Elevator) { e.Droop = 0.2 },
		"springy":      func(e *simulate.Elevator) { e.Spring = 0.05 },
		"springy and leveling": func(e *simulate.Elevator) {
			e.Spring, e.Leveling = 0.05, simulate.Leveling{Speed: 0.05, Seconds: 2}
		},
		"hydraulic": func(e *simulate.Elevator) {
			e.Floors, e.Faults = e.Floors[:5], []simulate.Fault{{Height: 5, Strength: 0.9}}
			e.Start = simulate.Ramp{Shape: simulate.Building, Acceleration: 0.3}
			e.Stop = simulate.Ramp{Shape: simulate.Fading, Acceleration: 0.5}
			e.TopSpeed, e.Leveling = 0.6, simulate.Leveling{Speed: 0.06, Seconds: 4}
		},
	} {
		t.Run(name, func(t *testing.T) {
			t.Parallel()
			elevator := busyEstate()
			change(&elevator)
			checkAll(t, elevator, elevator.RecordTrips(tripCount, 7))
		})
	}
}

// withFlaw runs a check on a car that brakes straight to a stop, and on one that levels.
func withFlaw(t *testing.T, name string, flaw simulate.Flaw, check func(*testing.T, simulate.Elevator, simulate.Recording)) {
	for _, leveling := range []simulate.Leveling{{}, {Speed: 0.05, Seconds: 2}} {
		t.Run(fmt.Sprint(name, leveling), func(t *testing.T) {
			t.Parallel()
			elevator := busyEstate()
			elevator.Leveling = leveling
			truth := elevator.RecordTrips(tripCount, 7)
			truth.Spoil(flaw, elevator.Rate, 1)
			check(t, elevator, truth)
		})
	}
}

func TestMildFlawsChangeNothing(t *testing.T) {
	for name, flaw := range map[string]simulate.Flaw{
		"10 bits":     simulate.Coarse(0.04),
		"bias":        simulate.Biased(1),
		"fan":         simulate.Humming(0.1, 23),
		"aliased hum": simulate.Humming(0.02, 99.7),
		"filter":      simulate.Sluggish(10),
		"brief gaps":  simulate.Sticky(0.1, 30),
	} {
		withFlaw(t, name, flaw, checkAll)
	}
}

// One long trip drifts by enough to put it a floor off, so the trips before it don't place it.
func TestMildlyWanderingBiasLosesOneTrip(t *testing.T) {
	withFlaw(t, "wandering bias", simulate.Wandering(0.003, 100), func(t *testing.T, elevator simulate.Elevator, truth simulate.Recording) {
		found := analyze(t, elevator, truth.Samples, defaults)
		checkTrips(t, truth, found, (tripCount-1.0)/tripCount)
		checkRests(t, truth, found, barelyMoving)
		checkMotion(t, truth, found)
		checkSpots(t, elevator.Faults, found)
	})
}

func TestBiasMakesNoSpotsWhereTheCarSpeedsUp(t *testing.T) {
	elevator := busyEstate()
	ramp := simulate.Ramp{Shape: simulate.Fading, Acceleration: 1.2}
	elevator.Start, elevator.Stop, elevator.TopSpeed = ramp, ramp, 2.4
	truth := elevator.RecordTrips(tripCount, 7)
	truth.Spoil(simulate.Biased(1), elevator.Rate, 1)
	checkAll(t, elevator, truth)
}

// These lose some trips, and can put a few at the wrong floors, but the faults are still found.
func TestBadFlawsDontMoveFaults(t *testing.T) {
	for name, c := range map[string]struct {
		flaw simulate.Flaw
		// A spot on this many trips or fewer may be the flaw's own.
		strayTrips int
	}{
		"flicker":        {flaw: simulate.Wandering(0.005, 10)},
		"wandering bias": {flaw: simulate.Wandering(0.01, 100)},
		"long gaps":      {flaw: simulate.Sticky(0.5, 120)},
		// A sideways spike is a jolt, so by chance a few may make a lesser spot where few trips go.
		"spikes": {flaw: simulate.Spiky(5, 60), strayTrips: 4},
	} {
		withFlaw(t, name, c.flaw, func(t *testing.T, elevator simulate.Elevator, truth simulate.Recording) {
			found := analyze(t, elevator, truth.Samples, defaults)
			found.RoughSpots = slices.DeleteFunc(found.RoughSpots, func(spot rides.RoughSpot) bool { return len(spot.Trips) <= c.strayTrips })
			checkSpots(t, elevator.Faults, found)
			right, wrong := 0, 0
			for _, trip := range found.Trips {
				if isReal(truth, trip) {
					right++
				} else if trip.Placement == rides.Assigned {
					wrong++
				}
			}
			if right < tripCount/2 || right+countOneSided(truth, found.Trips) < tripCount*3/4 || wrong > tripCount/100 {
				t.Errorf("%d trips got the right floors, and %d the wrong ones", right, wrong)
			}
		})
	}
}

func TestSpikesInLongRestsDontHideFaults(t *testing.T) {
	elevator := simulate.Estate()
	elevator.MeanIdle = 100
	truth := elevator.Record(24, 1)
	truth.Spoil(simulate.Spiky(5, 60), elevator.Rate, 1)
	checkSpots(t, elevator.Faults, analyze(t, elevator, truth.Samples, defaults))
}

// A quarter of a second isn't a whole number of samples at most of these rates.
func TestOtherRates(t *testing.T) {
	for _, rate := range []float64{10, 13, 26, 52, 104, 417} {
		t.Run(fmt.Sprint(rate), func(t *testing.T) {
			t.Parallel()
			elevator := busyEstate()
			elevator.Rate, elevator.Noise = rate, 0.002*math.Sqrt(rate)
			checkAll(t, elevator, elevator.RecordTrips(tripCount, 7))
		})
	}
}
