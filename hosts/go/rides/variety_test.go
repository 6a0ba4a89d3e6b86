package rides_test

import (
	"fmt"
	"testing"

	"elevator/simulate"
)

// With many fewer trips, passengers may by chance bump a fifth of those that reach the top floors.
const tripCount = 250

// busyEstate has short stands, which are the hardest to find.
func busyEstate() simulate.Elevator {
	elevator := simulate.Estate()
	elevator.MeanIdle = 1
	return elevator
}

// checkAll fails unless every trip, rest, speed, height and spot is right.
func checkAll(t *testing.T, elevator simulate.Elevator, truth simulate.Recording) {
	found := analyze(t, elevator, truth.Samples)
	checkTrips(t, truth, found, 1)
	checkRests(t, truth, found)
	checkMotion(t, truth, found)
	checkSpots(t, elevator.Faults, found)
}

func TestShapesOfStartAndStop(t *testing.T) {
	shapes := map[string]simulate.Shape{
		"even": simulate.Even, "soft": simulate.Soft, "fading": simulate.Fading,
		"building": simulate.Building, "stepped": simulate.Stepped,
	}
	for name, shape := range shapes {
		for _, acceleration := range []float64{0.3, 1.2} {
			for _, leveling := range []simulate.Leveling{{}, {Speed: 0.04, Seconds: 3}, {Speed: 0.2, Seconds: 2}} {
				t.Run(fmt.Sprint(name, " ", acceleration, leveling), func(t *testing.T) {
					t.Parallel()
					elevator := busyEstate()
					ramp := simulate.Ramp{Shape: shape, Acceleration: acceleration}
					elevator.Start, elevator.Stop, elevator.Leveling = ramp, ramp, leveling
					checkAll(t, elevator, elevator.RecordTrips(tripCount, 7))
				})
			}
		}
	}
}

func TestOtherMotions(t *testing.T) {
	for name, change := range map[string]func(*simulate.Elevator){
		"rolls back":   func(e *simulate.Elevator) { e.Rollback = 0.05 },
		"slow start":   func(e *simulate.Elevator) { e.Creep = simulate.Leveling{Speed: 0.2, Seconds: 3} },
		"uneven speed": func(e *simulate.Elevator) { e.Droop = 0.2 },
		"springy":      func(e *simulate.Elevator) { e.Spring = 0.05 },
		"springy and leveling": func(e *simulate.Elevator) {
			e.Spring, e.Leveling = 0.05, simulate.Leveling{Speed: 0.05, Seconds: 2}
		},
		"hydraulic": func(e *simulate.Elevator) {
			e.Floors, e.Faults = e.Floors[:5], []simulate.Fault{{Height: 5, Strength: 0.9}}
			e.Start = simulate.Ramp{Shape: simulate.Building, Acceleration: 0.3}
			e.Stop = simulate.Ramp{Shape: simulate.Fading, Acceleration: 0.5}
			e.TopSpeed, e.Leveling = 0.6, simulate.Leveling{Speed: 0.06, Seconds: 4}
		},
	} {
		t.Run(name, func(t *testing.T) {
			t.Parallel()
			elevator := busyEstate()
			change(&elevator)
			checkAll(t, elevator, elevator.RecordTrips(tripCount, 7))
		})
	}
}
