package rides_test

// This file compares an analysis with what the simulated car really did.

import (
	"math"
	"slices"
	"testing"

	"elevator/rides"
	"elevator/simulate"
)

// These are the speeds that a test may allow the real car in a rest, in m/s.
const (
	slowestCrawl = 0.025 // Any slower crawl counts as rest.
	barelyMoving = 0.05  // This also allows for a bounce, a creep or the very start of a trip.
)

// checkAll fails unless every trip, rest, speed, height and spot is right, but for one-sided trips.
func checkAll(t *testing.T, elevator simulate.Elevator, truth simulate.Recording) {
	found := analyze(t, elevator, truth.Samples, defaults)
	checkTrips(t, truth, found, 1)
	checkRests(t, truth, found, barelyMoving)
	checkMotion(t, truth, found)
	checkSpots(t, elevator.Faults, found)
}

func movesIn(truth simulate.Recording, span rides.Span, limit float64) bool {
	return slices.ContainsFunc(truth.Speeds[span.Start:span.End], func(speed float64) bool { return math.Abs(speed) > limit })
}

// checkRests fails unless the speed is zero in each rest, and the car really kept within the limit.
func checkRests(t *testing.T, truth simulate.Recording, found analysis, limit float64) {
	for _, rest := range found.Rests {
		if slices.ContainsFunc(found.speeds[rest.Start:rest.End], func(speed float64) bool { return speed != 0 }) {
			t.Errorf("the speed isn't zero in the rest %v", rest)
		}
		if movesIn(truth, rest, limit) {
			t.Errorf("the car moves in the rest %v", rest)
		}
	}
}

// isReal says that the car went between a trip's floors at that time.
func isReal(truth simulate.Recording, trip rides.Trip) bool {
	return slices.ContainsFunc(truth.Trips, func(real simulate.Trip) bool {
		return trip.Start <= real.Middle && real.Middle < trip.End && real.From == trip.From && real.To == trip.To
	})
}

// isLandmark says that the car made a short trip to or from the lobby, which fits nowhere else if
// the lobby is tall.
func isLandmark(truth simulate.Recording, trip rides.Trip) bool {
	return slices.ContainsFunc(truth.Trips, func(real simulate.Trip) bool {
		return trip.Start <= real.Middle && real.Middle < trip.End && min(real.From, real.To) == 0 && max(real.From, real.To) <= 5
	})
}

// countOneSided counts the ambiguous trips that have no landmark on one side of them, before the
// car's floor is lost. Those needn't be assigned.
func countOneSided(truth simulate.Recording, trips []rides.Trip) int {
	reachesLandmark := func(i, step int) bool {
		for ; 0 <= i && i < len(trips) && (trips[i].Placement == rides.Assigned || trips[i].Placement == rides.Ambiguous); i += step {
			if isLandmark(truth, trips[i]) {
				return true
			}
		}
		return false
	}
	count := 0
	for i, trip := range trips {
		if trip.Placement == rides.Ambiguous && !(reachesLandmark(i, -1) && reachesLandmark(i, 1)) {
			count++
		}
	}
	return count
}

// checkTrips fails if a trip is given the wrong floors, or less than the share are assigned or
// one-sided.
func checkTrips(t *testing.T, truth simulate.Recording, found analysis, share float64) {
	counts := map[rides.Placement]int{}
	for _, trip := range found.Trips {
		counts[trip.Placement]++
		if trip.Placement == rides.Assigned && !isReal(truth, trip) {
			t.Errorf("the car never made the trip %+v", trip)
		}
	}
	t.Logf("%d trips: %v", len(truth.Trips), counts)
	if float64(counts[rides.Assigned]+countOneSided(truth, found.Trips)) < share*float64(len(truth.Trips)) {
		t.Error("too few trips were assigned")
	}
}

// checkSpots fails unless the spots are the faults, in order, and only assigned trips support them.
func checkSpots(t *testing.T, faults []simulate.Fault, found analysis) {
	if len(found.RoughSpots) != len(faults) {
		t.Fatalf("got the spots %+v for the faults %v", found.RoughSpots, faults)
	}
	for i, spot := range found.RoughSpots {
		if math.Abs(spot.Height-faults[i].Height) > 0.3 {
			t.Errorf("the fault at %v m was put at %v m", faults[i].Height, spot.Height)
		}
		for _, index := range spot.Trips {
			if found.Trips[index].Placement != rides.Assigned {
				t.Errorf("the spot at %v m relies on the trip %+v", spot.Height, found.Trips[index])
			}
		}
	}
}

// checkMotion fails if a speed or a height is far from the truth. Heights are only estimates from
// the first ambiguous trip at the recording's end, and up to the last one at its start.
func checkMotion(t *testing.T, truth simulate.Recording, found analysis) {
	start, end, isPlaced := 0, len(truth.Samples), false
	for _, trip := range found.Trips {
		if trip.Placement == rides.Assigned {
			end, isPlaced = len(truth.Samples), true
		} else if trip.Placement == rides.Ambiguous && isPlaced {
			end = min(end, trip.Start)
		} else if trip.Placement == rides.Ambiguous {
			start = trip.End
		}
	}
	for i := range truth.Samples {
		if math.Abs(found.speeds[i]-truth.Speeds[i]) > 0.06 || start <= i && i < end && math.Abs(found.heights[i]-truth.Heights[i]) > 0.25 {
			t.Fatalf("at %d, got %v m/s and %v m for %v m/s and %v m",
				i, found.speeds[i], found.heights[i], truth.Speeds[i], truth.Heights[i])
		}
	}
}
