package rides_test

import (
	"cmp"
	"fmt"
	"reflect"
	"slices"
	"sync"
	"testing"

	"elevator/rides"
	"elevator/simulate"
)

func TestWholeDay(t *testing.T) {
	elevator := simulate.Estate()
	truth := elevator.Record(24, 1)
	found := analyze(t, elevator, truth.Samples, defaults)
	checkRests(t, truth, found, barelyMoving)
	checkTrips(t, truth, found, 1)
	checkSpots(t, elevator.Faults, found)
	checkMotion(t, truth, found)
}

func TestLeveling(t *testing.T) {
	for leveling, hours := range map[simulate.Leveling]float64{
		{Speed: 0.05, Seconds: 2}: 24,
		{Speed: 0.03, Seconds: 1}: 8,
		{Speed: 0.03, Seconds: 5}: 8,
		{Speed: 0.08, Seconds: 5}: 8,
		{Speed: 0.14, Seconds: 4}: 8,
		{Speed: 0.3, Seconds: 5}:  8,
	} {
		t.Run(fmt.Sprint(leveling), func(t *testing.T) {
			elevator := simulate.Estate()
			elevator.Leveling = leveling
			truth := elevator.Record(hours, 6)
			found := analyze(t, elevator, truth.Samples, defaults)
			checkTrips(t, truth, found, 1)
			checkSpots(t, elevator.Faults, found)
			checkRests(t, truth, found, barelyMoving)
			checkMotion(t, truth, found)
		})
	}
}

func TestOtherElevators(t *testing.T) {
	for name, change := range map[string]func(*simulate.Elevator){
		"no faults":    func(e *simulate.Elevator) { e.Faults = nil },
		"never idle":   func(e *simulate.Elevator) { e.MeanIdle = 0 },
		"tower":        func(e *simulate.Elevator) { e.Floors, e.TopSpeed = simulate.Floors(50, 5, 2.8), 3.5 },
		"slow car":     func(e *simulate.Elevator) { e.TopSpeed = 0.6 },
		"slow sensor":  func(e *simulate.Elevator) { e.Rate, e.Noise = 25, 0.01 },
		"fast sensor":  func(e *simulate.Elevator) { e.Rate, e.Noise = 1000, 0.04 },
		"noisy sensor": func(e *simulate.Elevator) { e.Noise = 0.05 },
	} {
		t.Run(name, func(t *testing.T) {
			elevator := simulate.Estate()
			change(&elevator)
			truth := elevator.Record(1, 2)
			found := analyze(t, elevator, truth.Samples, defaults)
			checkRests(t, truth, found, barelyMoving)
			checkTrips(t, truth, found, 0.9)
			checkSpots(t, elevator.Faults, found)
		})
	}
}

func TestEvenFloorsNeedBothEndsOnBothSides(t *testing.T) {
	elevator := simulate.Estate()
	elevator.Floors = simulate.Floors(16, 2.8, 2.8)
	truth := elevator.Record(1, 2)
	found := analyze(t, elevator, truth.Samples, defaults)
	checkRests(t, truth, found, barelyMoving)
	checkTrips(t, truth, found, 0)
	checkSpots(t, elevator.Faults, found)

	visit := func(trips []simulate.Trip, floor int) bool {
		return slices.ContainsFunc(trips, func(trip simulate.Trip) bool { return trip.From == floor || trip.To == floor })
	}
	for i := range truth.Trips {
		before, after, want := truth.Trips[:i+1], truth.Trips[i:], rides.Ambiguous
		if visit(before, 0) && visit(before, 15) && visit(after, 0) && visit(after, 15) {
			want = rides.Assigned
		}
		if found.Trips[i].Placement != want {
			t.Errorf("wanted %s, got %+v", want, found.Trips[i])
		}
	}
}

func TestBadReadings(t *testing.T) {
	elevator := simulate.Estate()
	truth := elevator.Record(8, 3)
	for i := 5; i < len(truth.Trips); i += 20 {
		truth.Samples[truth.Trips[i].Middle].Z += []float32{40, -80, 300}[i%3]
	}
	found := analyze(t, elevator, truth.Samples, defaults)
	checkRests(t, truth, found, barelyMoving)
	checkTrips(t, truth, found, 0.9)
	checkSpots(t, elevator.Faults, found)
}

func TestBlankReadings(t *testing.T) {
	elevator := busyEstate()
	truth := elevator.RecordTrips(tripCount, 7)
	for i := 0; i < len(truth.Samples); i += 1000 {
		truth.Samples[i] = rides.Sample{}
	}
	given := slices.Clone(truth.Samples)
	checkAll(t, elevator, truth)
	if !slices.Equal(truth.Samples, given) {
		t.Error("the caller's samples were changed")
	}
}

// The floors are evenly spaced and the car never visits the roof, so no trip can be placed.
func TestOneBadReadingPlacesNothing(t *testing.T) {
	elevator := simulate.Estate()
	floors := simulate.Floors(17, 2.8, 2.8)
	elevator.Floors = floors[:16]
	truth := elevator.Record(8, 3)
	elevator.Floors = floors

	// Early in a trip down the whole shaft, this adds 0.19 m/s, and so about a floor.
	long := slices.IndexFunc(truth.Trips[100:], func(trip simulate.Trip) bool { return trip.From-trip.To == 15 })
	truth.Samples[truth.Trips[100+long].Middle-1450].Z -= 19
	found := analyze(t, elevator, truth.Samples, defaults)
	checkSpots(t, nil, found)
	checkTrips(t, truth, found, 0)
}

// On this day, noise alone puts one long trip a floor off.
func TestNoiseInATallBlockMakesNoFalseSpot(t *testing.T) {
	elevator := simulate.Estate()
	elevator.Floors, elevator.TopSpeed, elevator.Noise = simulate.Floors(40, 2.8, 2.8), 1.75, 0.04
	truth := elevator.Record(8, 16)
	found := analyze(t, elevator, truth.Samples, defaults)
	checkTrips(t, truth, found, 0)

	// The trips that are assigned are near visits to the top, so the upper fault is ranked first.
	slices.SortFunc(found.RoughSpots, func(a, b rides.RoughSpot) int { return cmp.Compare(a.Height, b.Height) })
	checkSpots(t, elevator.Faults, found)
}

func TestWrongFloorsLocateNothing(t *testing.T) {
	elevator := simulate.Estate()
	truth := elevator.Record(8, 5)
	elevator.Floors = simulate.Floors(16, 3.6, 3)
	found := analyze(t, elevator, truth.Samples, defaults)
	checkTrips(t, truth, found, 0)
	checkSpots(t, nil, found)
	if !slices.ContainsFunc(found.Trips, func(trip rides.Trip) bool { return trip.Placement == rides.PoorFit }) {
		t.Error("no trip says why")
	}
}

func TestUncalibratedSensorNeedsMoreTolerance(t *testing.T) {
	elevator := simulate.Estate()
	elevator.Gain = 0.96
	truth := elevator.Record(8, 5)
	found := analyze(t, elevator, truth.Samples, defaults)
	checkTrips(t, truth, found, 0)
	checkSpots(t, nil, found)

	options := defaults
	options.ToleranceShare = 0.05
	found = analyze(t, elevator, truth.Samples, options)
	checkTrips(t, truth, found, 0.9)
	checkSpots(t, elevator.Faults, found)
}

func TestGoroutinesShareSamples(t *testing.T) {
	elevator := simulate.Estate()
	samples := elevator.Record(0.5, 4).Samples
	want := analyze(t, elevator, samples, defaults)
	var group sync.WaitGroup
	for range 8 {
		group.Add(1)
		go func() {
			defer group.Done()
			if _, err := rides.Analyze(nil, 100, nil, rides.Options{}, nil, nil); err == nil {
				t.Error("the zero options were accepted")
			}
			if !reflect.DeepEqual(analyze(t, elevator, samples, defaults), want) {
				t.Error("the answer changed")
			}
		}()
	}
	group.Wait()
}
