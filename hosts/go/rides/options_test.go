package rides_test

import (
	"math"
	"reflect"
	"testing"

	"elevator/rides"
)

// Every option that's a number has to be listed here.
var ranges = map[string]struct {
	allows func(float64) bool
	words  string
}{
	"MinRestSeconds":  {func(x float64) bool { return x >= 1 }, "the shortest rest must be at least 1 s"},
	"ToleranceMeters": {func(x float64) bool { return x >= 0 }, "the tolerance in meters must be at least 0"},
	"ToleranceShare":  {func(x float64) bool { return 0 <= x && x < 1 }, "the tolerance's share must be at least 0, and under 1"},
	"MaxDrift":        {func(x float64) bool { return x >= 0 }, "the most drift must be at least 0 m/s"},
	"MinJolt":         {func(x float64) bool { return 0 < x && x <= math.MaxFloat64 }, "the least jolt must be finite, and above 0 m/s²"},
	"MinTrips":        {func(x float64) bool { return x >= 1 }, "the number of trips must be at least 1"},
	"MinShare":        {func(x float64) bool { return 0 <= x && x <= 1 }, "the share of passes must be from 0 to 1"},
	"SpotRadius":      {func(x float64) bool { return x >= 0.1 }, "the spot radius must be at least 0.1 m"},
	"Contrast":        {func(x float64) bool { return x == 0 || 2 <= x && x <= 100 }, "the contrast must be 0, or from 2 to 100"},
}

func TestEveryOptionIsRefusedInPlainWordsJustOutsideItsRange(t *testing.T) {
	values := []float64{math.NaN(), math.Inf(-1), math.Inf(1), 1.5, 1.99, 100.01}
	for _, edge := range []float64{-1, 0, 0.1, 1, 2, 100} {
		values = append(values, math.Nextafter(edge, -1000), edge, math.Nextafter(edge, 1000))
	}
	for _, field := range reflect.VisibleFields(reflect.TypeFor[rides.Options]()) {
		for _, value := range values {
			c := goodCall()
			if option := reflect.ValueOf(&c.options).Elem().FieldByName(field.Name); option.CanFloat() {
				option.SetFloat(value)
			} else if option.CanInt() && math.Mod(value, 1) == 0 {
				option.SetInt(int64(value))
			} else {
				continue
			}

			got, rule := c.refusal(t), ranges[field.Name]
			if rule.allows(value) {
				// The trip's rests last about 4 s.
				if isTooLong := c.options.MinRestSeconds > 4; got != "" && !(isTooLong && got == "the car is never at rest") {
					t.Errorf("a %s of %v got %q", field.Name, value, got)
				}
			} else if got != field.Name+": "+rule.words {
				t.Errorf("a %s of %v got %q", field.Name, value, got)
			}
		}
	}
}
