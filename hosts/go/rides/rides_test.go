package rides_test

import (
	"fmt"
	"math"
	"slices"
	"strings"
	"testing"

	"elevator/rides"
)

func TestOneTrip(t *testing.T) {
	samples := oneTrip()
	speeds, heights := dirty(len(samples)), dirty(len(samples))
	report, err := rides.Analyze(samples, 100, []float64{-4, 0, 3, 6}, rides.DefaultOptions(), speeds, heights)
	if err != nil {
		t.Fatal(err)
	}
	if len(report.Rests) != 2 || len(report.Trips) != 1 || math.Abs(report.Trips[0].Rise-6) > 0.001 {
		t.Fatalf("got %+v", report)
	}
	if trip := report.Trips[0]; trip.Placement != rides.Assigned || trip.From != 1 || trip.To != 3 {
		t.Errorf("got %+v", trip)
	}
	if speeds[0] != 0 || math.Abs(speeds[800]-1) > 0.001 || math.Abs(heights[1699]-6) > 0.001 {
		t.Errorf("got speeds %v and %v, and height %v", speeds[0], speeds[800], heights[1699])
	}
}

func TestRoughSpot(t *testing.T) {
	samples := oneTrip()
	samples[850].X = 0.8 // The car is 3 m up.
	options := defaults
	options.MinTrips = 1
	report, err := rides.Analyze(samples, 100, []float64{10, 16}, options, dirty(1700), dirty(1700))
	if err != nil || len(report.RoughSpots) != 1 {
		t.Fatalf("got %+v and %v", report, err)
	}
	spot := report.RoughSpots[0]
	near := func(a, b float64) bool { return math.Abs(a-b) < 0.01 }
	if !near(spot.Height, 13) || !near(spot.Low, 12.6) || !near(spot.High, 13.5) ||
		!near(spot.Strength, 0.8) || !slices.Equal(spot.Trips, []int{0}) || spot.Passes != 1 {
		t.Errorf("got %+v", spot)
	}
}

// humming shakes the car sideways, by this much one way and then the other.
func humming(samples []rides.Sample, hum float32) []rides.Sample {
	for i := range samples {
		samples[i].Y = hum * float32(1-i%2*2)
	}
	return samples
}

func TestUsualRideAndJoltLevel(t *testing.T) {
	for contrast, level := range map[float64]float64{0: 0.3, 2: 0.3, 6: 0.6, 100: 10} {
		options := defaults
		options.Contrast = contrast
		report, err := rides.Analyze(humming(oneTrip(), 0.1), 100, []float64{0, 6}, options, dirty(1700), dirty(1700))
		if err != nil || math.Abs(report.UsualRide-0.1) > 0.001 || math.Abs(report.JoltLevel-level) > 0.001 {
			t.Errorf("with a contrast of %v, got %+v and %v", contrast, report, err)
		}
	}
}

func TestSections(t *testing.T) {
	report, err := rides.Analyze(humming(oneTrip(), 0.1), 100, []float64{-4, 0, 3, 6}, rides.DefaultOptions(), dirty(1700), dirty(1700))
	if err != nil || len(report.Sections) != 3 {
		t.Fatalf("got %+v and %v", report, err)
	}
	for i, want := range []rides.Traffic{{}, {Trips: 1, Roughness: 0.1}, {Trips: 1, Roughness: 0.1}} {
		section := report.Sections[i]
		if section.Up.Trips != want.Trips || math.Abs(section.Up.Roughness-want.Roughness) > 0.001 || section.Down != (rides.Traffic{}) {
			t.Errorf("section %d is %+v", i, section)
		}
	}
}

func TestVerdicts(t *testing.T) {
	samples := oneTrip()
	for _, sample := range oneTrip() {
		samples = append(samples, rides.Sample{Z: 2*9.8 - sample.Z}) // The car comes back down.
	}
	samples[1000].X = 0.8 // The car is 4.5 m up.
	options := defaults
	options.MinTrips = 1
	report, err := rides.Analyze(samples, 100, []float64{-4, 0, 3, 6}, options, dirty(3400), dirty(3400))
	var got []rides.Verdict
	for _, section := range report.Sections {
		got = append(got, section.Verdict)
	}
	if err != nil || !slices.Equal(got, []rides.Verdict{rides.Unsure, rides.Smooth, rides.Rough}) {
		t.Errorf("got %+v and %v", report, err)
	}
}

func TestBadContrast(t *testing.T) {
	for _, contrast := range []float64{-1, 1.99, 100.01, math.NaN(), math.Inf(1)} {
		options := defaults
		options.Contrast = contrast
		speeds, heights := dirty(1700), dirty(1700)
		_, err := rides.Analyze(oneTrip(), 100, []float64{0, 6}, options, speeds, heights)
		if err == nil || !strings.Contains(err.Error(), "contrast") {
			t.Errorf("with a contrast of %v, got %v", contrast, err)
		}
		if !slices.Equal(speeds, dirty(1700)) || !slices.Equal(heights, dirty(1700)) {
			t.Errorf("with a contrast of %v, the arrays were changed", contrast)
		}
	}
}

func TestStartFloor(t *testing.T) {
	floors := []float64{0, 3, 6, 9}
	for _, start := range []int{0, 1} {
		heights := dirty(1700)
		report, err := rides.Analyze(oneTrip(), 100, floors, startingAt(start), dirty(1700), heights)
		if err != nil || report.Trips[0].From != start || report.Trips[0].To != start+2 || heights[0] != floors[start] {
			t.Errorf("from floor %d, got %+v and %v", start, report, err)
		}
	}
}

func TestBadStartFloor(t *testing.T) {
	for _, start := range []int{4, -1, -2} {
		speeds, heights := dirty(1700), dirty(1700)
		_, err := rides.Analyze(oneTrip(), 100, []float64{0, 3, 6, 9}, startingAt(start), speeds, heights)
		if err == nil || !strings.Contains(err.Error(), fmt.Sprintf("the start floor, %d, isn't one of the floors", start)) {
			t.Errorf("from floor %d, got %v", start, err)
		}
		if !slices.Equal(speeds, dirty(1700)) || !slices.Equal(heights, dirty(1700)) {
			t.Errorf("from floor %d, the arrays were changed", start)
		}
	}
}

func TestUnassignedTrip(t *testing.T) {
	for want, floors := range map[rides.Placement][]float64{
		rides.NoSpacing: {0, 4, 8},
		rides.Ambiguous: {0, 3, 6, 9},
	} {
		report, err := rides.Analyze(oneTrip(), 100, floors, rides.DefaultOptions(), dirty(1700), dirty(1700))
		if err != nil {
			t.Fatal(err)
		}
		if trip := report.Trips[0]; trip.Placement != want || trip.From != -1 || trip.To != -1 {
			t.Errorf("wanted %s, got %+v", want, trip)
		}
	}
}

func TestOtherReasonsForNoFloors(t *testing.T) {
	// This stands for longer at the end, or its drift would pass for a crawl that's cut off.
	drifting := append(oneTrip(), oneTrip()[:500]...)
	drifting[550].Z += 10 // This leaves 0.1 m/s over.
	options := defaults
	options.MaxDrift = 0.05
	for want, samples := range map[rides.Placement][]rides.Sample{
		rides.CutOff:       oneTrip()[:900],
		rides.TooMuchDrift: drifting,
		rides.Contradicted: append(oneTrip(), oneTrip()...), // It goes up the whole shaft twice.
	} {
		report, err := rides.Analyze(samples, 100, []float64{0, 6}, options, dirty(len(samples)), dirty(len(samples)))
		if err != nil {
			t.Fatal(err)
		}
		if trip := report.Trips[0]; trip.Placement != want || trip.From != -1 || trip.To != -1 {
			t.Errorf("wanted %s, got %+v", want, trip)
		}
	}
}

func TestRefusals(t *testing.T) {
	type call struct {
		samples         []rides.Sample
		rate            float64
		floors          []float64
		options         rides.Options
		speeds, heights []float64
	}
	for message, spoil := range map[string]func(*call){
		"no samples":               func(c *call) { c.samples, c.speeds, c.heights = nil, nil, nil },
		"sample rate":              func(c *call) { c.rate = 0 },
		"index 3 isn't finite":     func(c *call) { c.samples[3].Y = float32(math.NaN()) },
		"one item for each sample": func(c *call) { c.heights = c.heights[1:] },
		"MinRestSeconds: the":      func(c *call) { c.options.MinRestSeconds = 0 },
		"two floors":               func(c *call) { c.floors = nil },
		"floor at index 1":         func(c *call) { c.floors[1] = -1 },
		"MinTrips: the":            func(c *call) { c.options.MinTrips = 0 },
		"ToleranceMeters: the":     func(c *call) { c.options.ToleranceMeters = -1 },
		"ToleranceShare: the":      func(c *call) { c.options.ToleranceShare = 1 },
		"MaxDrift: the":            func(c *call) { c.options.MaxDrift = math.NaN() },
		"MinJolt: the":             func(c *call) { c.options.MinJolt = 0 },
		"MinShare: the":            func(c *call) { c.options.MinShare = 2 },
		"SpotRadius: the":          func(c *call) { c.options.SpotRadius = 0 },
		"never at rest":            func(c *call) { c.options.MinRestSeconds = 60 },
		"must be gravity":          func(c *call) { c.samples[0].Z = 1e6 },
		"overlap":                  func(c *call) { c.heights = c.speeds },
	} {
		c := call{oneTrip(), 100, []float64{0, 6}, rides.DefaultOptions(), dirty(1700), dirty(1700)}
		spoil(&c)
		_, err := rides.Analyze(c.samples, c.rate, c.floors, c.options, c.speeds, c.heights)
		if err == nil || !strings.Contains(err.Error(), message) {
			t.Errorf("wanted %q, got %v", message, err)
		}
		if !slices.Equal(c.speeds, dirty(len(c.speeds))) || !slices.Equal(c.heights, dirty(len(c.heights))) {
			t.Errorf("%s: the arrays were changed", message)
		}
	}
}
