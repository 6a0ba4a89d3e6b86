package rides_test

import (
	"math"
	"slices"
	"strings"
	"testing"

	"elevator/rides"
)

// oneTrip is a rise of 6 m between two rests, at 100 samples a second.
func oneTrip() []rides.Sample {
	var samples []rides.Sample
	for _, upward := range []float32{0, 0, 0, 0, 0, 1, 0, 0, 0, 0, 0, -1, 0, 0, 0, 0, 0} {
		for range 100 {
			samples = append(samples, rides.Sample{Z: 9.8 + upward})
		}
	}
	return samples
}

func dirty(size int) []float64 {
	values := make([]float64, size)
	for i := range values {
		values[i] = 7
	}
	return values
}

func TestOneTrip(t *testing.T) {
	samples := oneTrip()
	speeds, heights := dirty(len(samples)), dirty(len(samples))
	report, err := rides.Analyze(samples, 100, rides.DefaultOptions(), speeds, heights)
	if err != nil {
		t.Fatal(err)
	}
	if len(report.Rests) != 2 || len(report.Trips) != 1 || math.Abs(report.Trips[0].Rise-6) > 0.001 {
		t.Fatalf("got %+v", report)
	}
	if speeds[0] != 0 || math.Abs(speeds[800]-1) > 0.001 || math.Abs(heights[1699]-6) > 0.001 {
		t.Errorf("got speeds %v and %v, and height %v", speeds[0], speeds[800], heights[1699])
	}
}

func TestRefusals(t *testing.T) {
	type call struct {
		samples         []rides.Sample
		rate            float64
		options         rides.Options
		speeds, heights []float64
	}
	for message, spoil := range map[string]func(*call){
		"no samples":               func(c *call) { c.samples, c.speeds, c.heights = nil, nil, nil },
		"sample rate":              func(c *call) { c.rate = 0 },
		"index 3 isn't finite":     func(c *call) { c.samples[3].Y = float32(math.NaN()) },
		"one item for each sample": func(c *call) { c.heights = c.heights[1:] },
		"min_rest_seconds >= 1":    func(c *call) { c.options.MinRestSeconds = 0 },
		"overlap":                  func(c *call) { c.heights = c.speeds },
	} {
		c := call{oneTrip(), 100, rides.DefaultOptions(), dirty(1700), dirty(1700)}
		spoil(&c)
		_, err := rides.Analyze(c.samples, c.rate, c.options, c.speeds, c.heights)
		if err == nil || !strings.Contains(err.Error(), message) {
			t.Errorf("wanted %q, got %v", message, err)
		}
		if !slices.Equal(c.speeds, dirty(len(c.speeds))) || !slices.Equal(c.heights, dirty(len(c.heights))) {
			t.Errorf("%s: the arrays were changed", message)
		}
	}
}
