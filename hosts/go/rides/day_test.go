package rides_test

import (
	"cmp"
	"fmt"
	"math"
	"reflect"
	"slices"
	"sync"
	"testing"
	"time"

	"elevator/rides"
	"elevator/simulate"
)

type analysis struct {
	rides.Report
	speeds, heights []float64
}

func analyze(t *testing.T, elevator simulate.Elevator, samples []rides.Sample) analysis {
	return analyzeWith(t, elevator, samples, rides.DefaultOptions())
}

func analyzeWith(t *testing.T, elevator simulate.Elevator, samples []rides.Sample, options rides.Options) analysis {
	speeds, heights := dirty(len(samples)), dirty(len(samples))
	start := time.Now()
	report, err := rides.Analyze(samples, elevator.Rate, elevator.Floors, options, speeds, heights)
	if err != nil {
		t.Error(err)
	}
	t.Logf("%d samples took %v", len(samples), time.Since(start))
	return analysis{report, speeds, heights}
}

// checkRests fails unless the speed is zero in each rest, and the car really was still.
func checkRests(t *testing.T, truth simulate.Recording, found analysis) {
	for _, rest := range found.Rests {
		for i := rest.Start; i < rest.End; i++ {
			if found.speeds[i] != 0 || math.Abs(truth.Speeds[i]) > 0.05 {
				t.Fatalf("at %d in the rest %v, speed is %v, and really %v", i, rest, found.speeds[i], truth.Speeds[i])
			}
		}
	}
}

// isReal says that the car went between a trip's floors at that time.
func isReal(truth simulate.Recording, trip rides.Trip) bool {
	return slices.ContainsFunc(truth.Trips, func(real simulate.Trip) bool {
		return trip.Start <= real.Middle && real.Middle < trip.End && real.From == trip.From && real.To == trip.To
	})
}

// isLandmark says that the car made a short trip to or from the lobby, which fits nowhere else if
// the lobby is tall.
func isLandmark(truth simulate.Recording, trip rides.Trip) bool {
	return slices.ContainsFunc(truth.Trips, func(real simulate.Trip) bool {
		return trip.Start <= real.Middle && real.Middle < trip.End && min(real.From, real.To) == 0 && max(real.From, real.To) <= 5
	})
}

// countOneSided counts the ambiguous trips that have no landmark on one side of them, before the
// car's floor is lost. Those needn't be assigned.
func countOneSided(truth simulate.Recording, trips []rides.Trip) int {
	reachesLandmark := func(i, step int) bool {
		for ; 0 <= i && i < len(trips) && (trips[i].Placement == rides.Assigned || trips[i].Placement == rides.Ambiguous); i += step {
			if isLandmark(truth, trips[i]) {
				return true
			}
		}
		return false
	}
	count := 0
	for i, trip := range trips {
		if trip.Placement == rides.Ambiguous && !(reachesLandmark(i, -1) && reachesLandmark(i, 1)) {
			count++
		}
	}
	return count
}

// checkTrips fails if a trip is given the wrong floors, or less than the share are assigned or
// one-sided.
func checkTrips(t *testing.T, truth simulate.Recording, found analysis, share float64) {
	counts := map[rides.Placement]int{}
	for _, trip := range found.Trips {
		counts[trip.Placement]++
		if trip.Placement == rides.Assigned && !isReal(truth, trip) {
			t.Errorf("the car never made the trip %+v", trip)
		}
	}
	t.Logf("%d trips: %v", len(truth.Trips), counts)
	if float64(counts[rides.Assigned]+countOneSided(truth, found.Trips)) < share*float64(len(truth.Trips)) {
		t.Error("too few trips were assigned")
	}
}

// checkSpots fails unless the spots are the faults, in order, and only assigned trips support them.
func checkSpots(t *testing.T, faults []simulate.Fault, found analysis) {
	if len(found.RoughSpots) != len(faults) {
		t.Fatalf("got the spots %+v for the faults %v", found.RoughSpots, faults)
	}
	for i, spot := range found.RoughSpots {
		if math.Abs(spot.Height-faults[i].Height) > 0.3 {
			t.Errorf("the fault at %v m was put at %v m", faults[i].Height, spot.Height)
		}
		for _, index := range spot.Trips {
			if found.Trips[index].Placement != rides.Assigned {
				t.Errorf("the spot at %v m relies on the trip %+v", spot.Height, found.Trips[index])
			}
		}
	}
}

// checkMotion fails if a speed or a height is far from the truth. Heights are only estimates from
// the first ambiguous trip at the recording's end, and up to the last one at its start.
func checkMotion(t *testing.T, truth simulate.Recording, found analysis) {
	start, end, isPlaced := 0, len(truth.Samples), false
	for _, trip := range found.Trips {
		if trip.Placement == rides.Assigned {
			end, isPlaced = len(truth.Samples), true
		} else if trip.Placement == rides.Ambiguous && isPlaced {
			end = min(end, trip.Start)
		} else if trip.Placement == rides.Ambiguous {
			start = trip.End
		}
	}
	for i := range truth.Samples {
		if math.Abs(found.speeds[i]-truth.Speeds[i]) > 0.06 || start <= i && i < end && math.Abs(found.heights[i]-truth.Heights[i]) > 0.25 {
			t.Fatalf("at %d, got %v m/s and %v m for %v m/s and %v m",
				i, found.speeds[i], found.heights[i], truth.Speeds[i], truth.Heights[i])
		}
	}
}

func TestWholeDay(t *testing.T) {
	elevator := simulate.Estate()
	truth := elevator.Record(24, 1)
	found := analyze(t, elevator, truth.Samples)
	checkRests(t, truth, found)
	checkTrips(t, truth, found, 1)
	checkSpots(t, elevator.Faults, found)
	checkMotion(t, truth, found)
}

func TestLeveling(t *testing.T) {
	for leveling, hours := range map[simulate.Leveling]float64{
		{Speed: 0.05, Seconds: 2}: 24,
		{Speed: 0.03, Seconds: 1}: 8,
		{Speed: 0.03, Seconds: 5}: 8,
		{Speed: 0.08, Seconds: 5}: 8,
		{Speed: 0.14, Seconds: 4}: 8,
		{Speed: 0.3, Seconds: 5}:  8,
	} {
		t.Run(fmt.Sprint(leveling), func(t *testing.T) {
			elevator := simulate.Estate()
			elevator.Leveling = leveling
			truth := elevator.Record(hours, 6)
			found := analyze(t, elevator, truth.Samples)
			checkTrips(t, truth, found, 1)
			checkSpots(t, elevator.Faults, found)
			checkRests(t, truth, found)
			checkMotion(t, truth, found)
		})
	}
}

func TestOtherElevators(t *testing.T) {
	for name, change := range map[string]func(*simulate.Elevator){
		"no faults":    func(e *simulate.Elevator) { e.Faults = nil },
		"never idle":   func(e *simulate.Elevator) { e.MeanIdle = 0 },
		"tower":        func(e *simulate.Elevator) { e.Floors, e.TopSpeed = simulate.Floors(50, 5, 2.8), 3.5 },
		"slow car":     func(e *simulate.Elevator) { e.TopSpeed = 0.6 },
		"slow sensor":  func(e *simulate.Elevator) { e.Rate, e.Noise = 25, 0.01 },
		"fast sensor":  func(e *simulate.Elevator) { e.Rate, e.Noise = 1000, 0.04 },
		"noisy sensor": func(e *simulate.Elevator) { e.Noise = 0.05 },
	} {
		t.Run(name, func(t *testing.T) {
			elevator := simulate.Estate()
			change(&elevator)
			truth := elevator.Record(1, 2)
			found := analyze(t, elevator, truth.Samples)
			checkRests(t, truth, found)
			checkTrips(t, truth, found, 0.9)
			checkSpots(t, elevator.Faults, found)
		})
	}
}

func TestEvenFloorsNeedBothEndsOnBothSides(t *testing.T) {
	elevator := simulate.Estate()
	elevator.Floors = simulate.Floors(16, 2.8, 2.8)
	truth := elevator.Record(1, 2)
	found := analyze(t, elevator, truth.Samples)
	checkRests(t, truth, found)
	checkTrips(t, truth, found, 0)
	checkSpots(t, elevator.Faults, found)

	visit := func(trips []simulate.Trip, floor int) bool {
		return slices.ContainsFunc(trips, func(trip simulate.Trip) bool { return trip.From == floor || trip.To == floor })
	}
	for i := range truth.Trips {
		before, after, want := truth.Trips[:i+1], truth.Trips[i:], rides.Ambiguous
		if visit(before, 0) && visit(before, 15) && visit(after, 0) && visit(after, 15) {
			want = rides.Assigned
		}
		if found.Trips[i].Placement != want {
			t.Errorf("wanted %s, got %+v", want, found.Trips[i])
		}
	}
}

func TestBadReadings(t *testing.T) {
	elevator := simulate.Estate()
	truth := elevator.Record(8, 3)
	for i := 5; i < len(truth.Trips); i += 20 {
		truth.Samples[truth.Trips[i].Middle].Z += []float32{40, -80, 300}[i%3]
	}
	found := analyze(t, elevator, truth.Samples)
	checkRests(t, truth, found)
	checkTrips(t, truth, found, 0.9)
	checkSpots(t, elevator.Faults, found)
}

func TestBlankReadings(t *testing.T) {
	elevator := busyEstate()
	truth := elevator.RecordTrips(tripCount, 7)
	for i := 0; i < len(truth.Samples); i += 1000 {
		truth.Samples[i] = rides.Sample{}
	}
	given := slices.Clone(truth.Samples)
	checkAll(t, elevator, truth)
	if !slices.Equal(truth.Samples, given) {
		t.Error("the caller's samples were changed")
	}
}

// The floors are evenly spaced and the car never visits the roof, so no trip can be placed.
func TestOneBadReadingPlacesNothing(t *testing.T) {
	elevator := simulate.Estate()
	floors := simulate.Floors(17, 2.8, 2.8)
	elevator.Floors = floors[:16]
	truth := elevator.Record(8, 3)
	elevator.Floors = floors

	// Early in a trip down the whole shaft, this adds 0.19 m/s, and so about a floor.
	long := slices.IndexFunc(truth.Trips[100:], func(trip simulate.Trip) bool { return trip.From-trip.To == 15 })
	truth.Samples[truth.Trips[100+long].Middle-1450].Z -= 19
	found := analyze(t, elevator, truth.Samples)
	checkSpots(t, nil, found)
	checkTrips(t, truth, found, 0)
}

// On this day, noise alone puts one long trip a floor off.
func TestNoiseInATallBlockMakesNoFalseSpot(t *testing.T) {
	elevator := simulate.Estate()
	elevator.Floors, elevator.TopSpeed, elevator.Noise = simulate.Floors(40, 2.8, 2.8), 1.75, 0.04
	truth := elevator.Record(8, 16)
	found := analyze(t, elevator, truth.Samples)
	checkTrips(t, truth, found, 0)

	// The trips that are assigned are near visits to the top, so the upper fault is ranked first.
	slices.SortFunc(found.RoughSpots, func(a, b rides.RoughSpot) int { return cmp.Compare(a.Height, b.Height) })
	checkSpots(t, elevator.Faults, found)
}

func TestWrongFloorsLocateNothing(t *testing.T) {
	elevator := simulate.Estate()
	truth := elevator.Record(8, 5)
	elevator.Floors = simulate.Floors(16, 3.6, 3)
	found := analyze(t, elevator, truth.Samples)
	checkTrips(t, truth, found, 0)
	checkSpots(t, nil, found)
	if !slices.ContainsFunc(found.Trips, func(trip rides.Trip) bool { return trip.Placement == rides.PoorFit }) {
		t.Error("no trip says why")
	}
}

func TestUncalibratedSensorNeedsMoreTolerance(t *testing.T) {
	elevator := simulate.Estate()
	elevator.Gain = 0.96
	truth := elevator.Record(8, 5)
	found := analyze(t, elevator, truth.Samples)
	checkTrips(t, truth, found, 0)
	checkSpots(t, nil, found)

	options := rides.DefaultOptions()
	options.ToleranceShare = 0.05
	found = analyzeWith(t, elevator, truth.Samples, options)
	checkTrips(t, truth, found, 0.9)
	checkSpots(t, elevator.Faults, found)
}

func TestGoroutinesShareSamples(t *testing.T) {
	elevator := simulate.Estate()
	samples := elevator.Record(0.5, 4).Samples
	want := analyze(t, elevator, samples)
	var group sync.WaitGroup
	for range 8 {
		group.Add(1)
		go func() {
			defer group.Done()
			if _, err := rides.Analyze(nil, 100, nil, rides.Options{}, nil, nil); err == nil {
				t.Error("the zero options were accepted")
			}
			if !reflect.DeepEqual(analyze(t, elevator, samples), want) {
				t.Error("the answer changed")
			}
		}()
	}
	group.Wait()
}
