package rides_test

import (
	"fmt"
	"testing"

	"elevator/rides"
	"elevator/simulate"
)

func TestShortRideChecksARepair(t *testing.T) {
	options := startingAt(5)
	options.Contrast, options.MinJolt = 6, 0.05
	for want, faults := range map[rides.Verdict][]simulate.Fault{
		rides.Rough:  {{Height: 18.2, Strength: 0.9}},
		rides.Smooth: nil,
	} {
		for seed := range uint64(20) {
			elevator := simulate.Estate()
			elevator.Floors, elevator.Faults = simulate.Floors(13, 2.8, 2.8), faults
			truth := elevator.RecordRide(theRide, seed)
			found := analyze(t, elevator, truth.Samples, options)
			checkTrips(t, truth, found, 1)
			checkMotion(t, truth, found)
			if section := found.Sections[6]; section.Verdict != want {
				t.Errorf("seed %d: wanted %s, got %+v", seed, want, section)
			}
		}
	}
}

// In taller blocks the start floor may cost a trip or two, since its trips change the measured gain.
func TestRightStartFloorKeepsTheseDaysTrips(t *testing.T) {
	for _, floors := range [][]float64{simulate.Floors(16, 2.8, 2.8), simulate.Floors(40, 2.8, 2.8), simulate.Floors(50, 5, 2.8)} {
		t.Run(fmt.Sprint(len(floors), " floors"), func(t *testing.T) {
			t.Parallel()
			elevator := busyEstate()
			elevator.Floors, elevator.TopSpeed = floors, 2.5
			truth := elevator.RecordTrips(tripCount, 7)
			plain, found := analyze(t, elevator, truth.Samples, defaults), analyze(t, elevator, truth.Samples, startingAt(0))
			checkTrips(t, truth, found, 0)
			for i, trip := range plain.Trips {
				if trip.Placement == rides.Assigned && found.Trips[i] != trip {
					t.Errorf("%+v became %+v", trip, found.Trips[i])
				}
			}
		})
	}
}
