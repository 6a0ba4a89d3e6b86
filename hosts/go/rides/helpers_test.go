package rides_test

// This file has the inputs that the tests share, and their ways to call the library.

import (
	"slices"
	"testing"

	"elevator/rides"
	"elevator/simulate"
)

var defaults = rides.DefaultOptions()

func startingAt(floor int) rides.Options {
	options := defaults
	options.StartFloor = &floor
	return options
}

// theRide is that of README.md's "Check a repair", with its floors counted from 0.
var theRide = []int{5, 8, 5, 8, 5, 8, 5}

// With many fewer trips, passengers may by chance bump a fifth of those that reach the top floors.
const tripCount = 250

// busyEstate has short stands, which are the hardest to find.
func busyEstate() simulate.Elevator {
	elevator := simulate.Estate()
	elevator.MeanIdle = 1
	return elevator
}

// oneTrip is a rise of 6 m between two rests, at 100 samples a second.
func oneTrip() []rides.Sample {
	var samples []rides.Sample
	for _, upward := range []float32{0, 0, 0, 0, 0, 1, 0, 0, 0, 0, 0, -1, 0, 0, 0, 0, 0} {
		for range 100 {
			samples = append(samples, rides.Sample{Z: 9.8 + upward})
		}
	}
	return samples
}

// shaft returns an elevator that has these floors, and the rate of oneTrip.
func shaft(floors ...float64) simulate.Elevator { return simulate.Elevator{Floors: floors, Rate: 100} }

// dirty returns an array in which a value that was skipped, or wrongly written, shows up.
func dirty(size int) []float64 {
	values := make([]float64, size)
	for i := range values {
		values[i] = 7
	}
	return values
}

// analysis is all that a call gives back.
type analysis struct {
	rides.Report
	speeds, heights []float64
}

// analyze fails if the input is refused. It takes only the elevator's rate and floors.
func analyze(t *testing.T, elevator simulate.Elevator, samples []rides.Sample, options rides.Options) analysis {
	t.Helper()
	speeds, heights := dirty(len(samples)), dirty(len(samples))
	report, err := rides.Analyze(samples, elevator.Rate, elevator.Floors, options, speeds, heights)
	if err != nil {
		t.Error(err)
	}
	return analysis{report, speeds, heights}
}

// call is the arguments of a call that a test may spoil, so that it's refused.
type call struct {
	samples         []rides.Sample
	rate            float64
	floors          []float64
	options         rides.Options
	speeds, heights []float64
}

func goodCall() call {
	samples := oneTrip()
	return call{samples, 100, []float64{0, 6}, defaults, dirty(len(samples)), dirty(len(samples))}
}

// refusal returns the error's words, or "" if there's none. It fails if a refusal changes the arrays.
func (c call) refusal(t *testing.T) string {
	t.Helper()
	_, err := rides.Analyze(c.samples, c.rate, c.floors, c.options, c.speeds, c.heights)
	if err == nil {
		return ""
	}
	if !slices.Equal(c.speeds, dirty(len(c.speeds))) || !slices.Equal(c.heights, dirty(len(c.heights))) {
		t.Errorf("the arrays were changed, though it was refused with %q", err)
	}
	return err.Error()
}
