package rides_test

import (
	"fmt"
	"testing"
	"time"

	"elevator/rides"
	"elevator/simulate"
)

func withContrast(minJolt float64) rides.Options {
	options := defaults
	options.Contrast, options.MinJolt = 6, minJolt
	return options
}

// checkVerdicts fails unless each fault's section is rough, and those well away from one are smooth.
func checkVerdicts(t *testing.T, elevator simulate.Elevator, found analysis) {
	if len(found.Sections) != len(elevator.Floors)-1 {
		t.Fatalf("got %d sections", len(found.Sections))
	}
	for i, section := range found.Sections {
		// A car rings for about a second after a bump, so a spot's range reaches well past it.
		want, isNear := rides.Smooth, false
		for _, fault := range elevator.Faults {
			if outside := max(elevator.Floors[i]-fault.Height, fault.Height-elevator.Floors[i+1]); outside <= 0 {
				want = rides.Rough
			} else if outside < 1.5 {
				isNear = true
			}
		}
		if section.Verdict != want && !(isNear && section.Verdict == rides.Rough) {
			t.Errorf("wanted section %d to be %s, got %+v", i, want, section)
		}
	}
}

func TestOneContrastSuitsQuietAndLoudCars(t *testing.T) {
	for _, car := range []struct{ noise, hum, fault float64 }{
		{0.002, 0, 0.25}, {0.02, 0, 0.4}, {0.05, 0, 0.9}, {0.02, 0.15, 1.5}, {0.02, 0.3, 3},
	} {
		t.Run(fmt.Sprint(car), func(t *testing.T) {
			t.Parallel()
			elevator := busyEstate()
			elevator.Noise = car.noise
			survey := func(faults ...simulate.Fault) {
				elevator.Faults = faults
				truth := elevator.RecordTrips(tripCount, 7)
				truth.Spoil(simulate.Humming(car.hum, 23), elevator.Rate, 1)
				found := analyze(t, elevator, truth.Samples, withContrast(0.05))
				checkSpots(t, faults, found)
				checkVerdicts(t, elevator, found)
			}
			lower, upper := simulate.Fault{Height: 19, Strength: car.fault}, simulate.Fault{Height: 33.2, Strength: car.fault}
			survey(lower, upper)
			survey(upper) // The lower one has been repaired.
		})
	}
}

// If the noise were gathered as jolts, this day would take dozens of times as long. The test compares
// two times, since a limit in seconds would depend on the machine.
func TestContrastKeepsANoisyDayFast(t *testing.T) {
	elevator := simulate.Estate()
	elevator.Floors, elevator.TopSpeed, elevator.Noise = simulate.Floors(50, 5, 2.8), 3.5, 0.05
	samples := elevator.Record(24, 1).Samples
	timed := func(options rides.Options) time.Duration {
		start := time.Now()
		checkSpots(t, elevator.Faults, analyze(t, elevator, samples, options))
		return time.Since(start)
	}
	usual, keen := time.Hour, time.Hour
	for range 3 {
		usual, keen = min(usual, timed(defaults)), min(keen, timed(withContrast(0.01)))
	}
	if keen > 3*usual {
		t.Errorf("it took %v, and %v with the defaults", keen, usual)
	}
}
