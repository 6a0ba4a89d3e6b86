package rides_test

import (
	"fmt"
	"math"
	"slices"
	"strings"
	"testing"

	"elevator/rides"
)

func TestOneTrip(t *testing.T) {
	found := analyze(t, shaft(-4, 0, 3, 6), oneTrip(), defaults)
	if len(found.Rests) != 2 || len(found.Trips) != 1 || math.Abs(found.Trips[0].Rise-6) > 0.001 {
		t.Fatalf("got %+v", found.Report)
	}
	if trip := found.Trips[0]; trip.Placement != rides.Assigned || trip.From != 1 || trip.To != 3 {
		t.Errorf("got %+v", trip)
	}
	speeds, last := found.speeds, found.heights[len(found.heights)-1]
	if speeds[0] != 0 || math.Abs(speeds[800]-1) > 0.001 || math.Abs(last-6) > 0.001 {
		t.Errorf("got speeds %v and %v, and height %v", speeds[0], speeds[800], last)
	}
}

func TestRoughSpot(t *testing.T) {
	samples := oneTrip()
	samples[850].X = 0.8 // The car is 3 m up.
	options := defaults
	options.MinTrips = 1
	found := analyze(t, shaft(10, 16), samples, options)
	if len(found.RoughSpots) != 1 {
		t.Fatalf("got %+v", found.Report)
	}
	spot := found.RoughSpots[0]
	near := func(a, b float64) bool { return math.Abs(a-b) < 0.01 }
	if !near(spot.Height, 13) || !near(spot.Low, 12.6) || !near(spot.High, 13.5) ||
		!near(spot.Strength, 0.8) || !slices.Equal(spot.Trips, []int{0}) || spot.Passes != 1 {
		t.Errorf("got %+v", spot)
	}
}

// humming shakes the car sideways, by this much one way and then the other.
func humming(samples []rides.Sample, hum float32) []rides.Sample {
	for i := range samples {
		samples[i].Y = hum * float32(1-i%2*2)
	}
	return samples
}

func TestUsualRideAndJoltLevel(t *testing.T) {
	for contrast, level := range map[float64]float64{0: 0.3, 2: 0.3, 6: 0.6, 100: 10} {
		options := defaults
		options.Contrast = contrast
		found := analyze(t, shaft(0, 6), humming(oneTrip(), 0.1), options)
		if math.Abs(found.UsualRide-0.1) > 0.001 || math.Abs(found.JoltLevel-level) > 0.001 {
			t.Errorf("with a contrast of %v, got %+v", contrast, found.Report)
		}
	}
}

func TestSections(t *testing.T) {
	found := analyze(t, shaft(-4, 0, 3, 6), humming(oneTrip(), 0.1), defaults)
	if len(found.Sections) != 3 {
		t.Fatalf("got %+v", found.Report)
	}
	for i, want := range []rides.Traffic{{}, {Trips: 1, Roughness: 0.1}, {Trips: 1, Roughness: 0.1}} {
		section := found.Sections[i]
		if section.Up.Trips != want.Trips || math.Abs(section.Up.Roughness-want.Roughness) > 0.001 || section.Down != (rides.Traffic{}) {
			t.Errorf("section %d is %+v", i, section)
		}
	}
}

func TestVerdicts(t *testing.T) {
	samples := oneTrip()
	for _, sample := range oneTrip() {
		samples = append(samples, rides.Sample{Z: 2*9.8 - sample.Z}) // The car comes back down.
	}
	samples[1000].X = 0.8 // The car is 4.5 m up.
	options := defaults
	options.MinTrips = 1
	found := analyze(t, shaft(-4, 0, 3, 6), samples, options)
	var got []rides.Verdict
	for _, section := range found.Sections {
		got = append(got, section.Verdict)
	}
	if !slices.Equal(got, []rides.Verdict{rides.Unsure, rides.Smooth, rides.Rough}) {
		t.Errorf("got %+v", found.Report)
	}
}

func TestStartFloor(t *testing.T) {
	floors := []float64{0, 3, 6, 9}
	for _, start := range []int{0, 1} {
		found := analyze(t, shaft(floors...), oneTrip(), startingAt(start))
		if found.Trips[0].From != start || found.Trips[0].To != start+2 || found.heights[0] != floors[start] {
			t.Errorf("from floor %d, got %+v", start, found.Report)
		}
	}
}

func TestBadStartFloor(t *testing.T) {
	for _, start := range []int{4, -1, -2} {
		c := goodCall()
		c.floors, c.options = []float64{0, 3, 6, 9}, startingAt(start)
		if got := c.refusal(t); !strings.Contains(got, fmt.Sprintf("the start floor, %d, isn't one of the floors", start)) {
			t.Errorf("from floor %d, got %q", start, got)
		}
	}
}

func TestUnassignedTrip(t *testing.T) {
	for want, floors := range map[rides.Placement][]float64{
		rides.NoSpacing: {0, 4, 8},
		rides.Ambiguous: {0, 3, 6, 9},
	} {
		found := analyze(t, shaft(floors...), oneTrip(), defaults)
		if trip := found.Trips[0]; trip.Placement != want || trip.From != -1 || trip.To != -1 {
			t.Errorf("wanted %s, got %+v", want, trip)
		}
	}
}

func TestOtherReasonsForNoFloors(t *testing.T) {
	// This stands for longer at the end, or its drift would pass for a crawl that's cut off.
	drifting := append(oneTrip(), oneTrip()[:500]...)
	drifting[550].Z += 10 // This leaves 0.1 m/s over.
	options := defaults
	options.MaxDrift = 0.05
	for want, samples := range map[rides.Placement][]rides.Sample{
		rides.CutOff:       oneTrip()[:900],
		rides.TooMuchDrift: drifting,
		rides.Contradicted: append(oneTrip(), oneTrip()...), // It goes up the whole shaft twice.
	} {
		found := analyze(t, shaft(0, 6), samples, options)
		if trip := found.Trips[0]; trip.Placement != want || trip.From != -1 || trip.To != -1 {
			t.Errorf("wanted %s, got %+v", want, trip)
		}
	}
}

// options_test.go has the options that are out of range.
func TestRefusals(t *testing.T) {
	for message, spoil := range map[string]func(*call){
		"no samples":               func(c *call) { c.samples, c.speeds, c.heights = nil, nil, nil },
		"sample rate":              func(c *call) { c.rate = 0 },
		"index 3 isn't finite":     func(c *call) { c.samples[3].Y = float32(math.NaN()) },
		"one item for each sample": func(c *call) { c.heights = c.heights[1:] },
		"two floors":               func(c *call) { c.floors = nil },
		"floor at index 1":         func(c *call) { c.floors[1] = -1 },
		"never at rest":            func(c *call) { c.options.MinRestSeconds = 60 },
		"must be gravity":          func(c *call) { c.samples[0].Z = 1e6 },
		"overlap":                  func(c *call) { c.heights = c.speeds },
	} {
		c := goodCall()
		spoil(&c)
		if got := c.refusal(t); !strings.Contains(got, message) {
			t.Errorf("wanted %q, got %q", message, got)
		}
	}
}

func TestRefusalIsForTheFirstThingThatIsWrong(t *testing.T) {
	c := goodCall()
	c.options = startingAt(2)
	c.options.MinTrips, c.options.MinShare, c.floors, c.rate = 0, 2, []float64{0}, 5
	for _, step := range []struct {
		message string
		mend    func()
	}{
		{"MinTrips:", func() { c.options.MinTrips = 3 }},
		{"MinShare:", func() { c.options.MinShare = 0.2 }},
		{"two floors", func() { c.floors = []float64{0, 6} }},
		{"the start floor", func() { *c.options.StartFloor = 0 }},
		{"sample rate", func() { c.rate = 100 }},
	} {
		if got := c.refusal(t); !strings.Contains(got, step.message) {
			t.Errorf("wanted %q, got %q", step.message, got)
		}
		step.mend()
	}
	if got := c.refusal(t); got != "" {
		t.Errorf("got %q", got)
	}
}
