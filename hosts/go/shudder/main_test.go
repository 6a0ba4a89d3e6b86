package main

import (
	"fmt"
	"strings"
	"testing"
)

// bumpyRide goes up 6 m and comes back, with a jolt at 4 m each way.
func bumpyRide() string {
	var text strings.Builder
	for second, upward := range []float64{
		0, 0, 0, 0, 0, 1, 0, 0, 0, 0, 0, -1,
		0, 0, 0, 0, 0, -1, 0, 0, 0, 0, 0, 1,
		0, 0, 0, 0, 0,
	} {
		for i := range 100 {
			sideways := 0.0
			if (second == 9 || second == 19) && i == 50 {
				sideways = 0.8
			}
			fmt.Fprintf(&text, "%v,0,%v\n", sideways, 9.8+upward)
		}
	}
	return text.String()
}

func TestReport(t *testing.T) {
	for trips, spots := range map[string]string{
		"2": "Rough spots: 1\n  4.0 m (3.6 to 4.4), 1.0 m above floor 2: 2 of 2 trips, 0.80 m/s²\n",
		"3": "Rough spots: 0\n",
	} {
		var out strings.Builder
		err := run([]string{"-rate", "100", "-floors", "0,3,6", "-trips", trips}, strings.NewReader(bumpyRide()), &out)
		if want := "Trips: 2\n  assigned: 2\n" + spots; err != nil || out.String() != want {
			t.Errorf("got %q and %v, wanted %q", out.String(), err, want)
		}
	}
}

func TestDemo(t *testing.T) {
	const want = `Trips: 1620
  assigned: 1619
  cut off: 1
Rough spots: 2
  19.0 m (18.2 to 19.8), 1.4 m above floor 7: 928 of 928 trips, 0.90 m/s²
  33.2 m (32.6 to 33.8), 1.6 m above floor 12: 506 of 506 trips, 0.50 m/s²
`
	var out strings.Builder
	if err := run([]string{"-demo"}, nil, &out); err != nil || out.String() != want {
		t.Errorf("got %q and %v, wanted %q", out.String(), err, want)
	}
}

func TestBadInput(t *testing.T) {
	for _, c := range []struct{ args, input, message string }{
		{"-rate 100", "", "pass -demo"},
		{"-rate 100 -floors 0,3 day.csv", "", "standard input"},
		{"-rate 100 -floors 0,x", "", `-floors: "x" isn't a number`},
		{"-rate 100 -floors 0,3", "0,0,9.8\n0,oops,9.8\n", `line 2: "oops" isn't a number`},
		{"-rate 100 -floors 0,3", "0,9.8\n", "wrong number of fields"},
		{"-rate 100 -floors 0,3", "0,0,1\n", "must be gravity"},
		{"-floors 0,3", "0,0,9.8\n", "sample rate"},
	} {
		var out strings.Builder
		err := run(strings.Fields(c.args), strings.NewReader(c.input), &out)
		if err == nil || !strings.Contains(err.Error(), c.message) || out.Len() > 0 {
			t.Errorf("%s: got %v, wanted %q", c.args, err, c.message)
		}
	}
}
