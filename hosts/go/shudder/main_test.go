package main

import (
	"fmt"
	"math"
	"os"
	"os/exec"
	"regexp"
	"strings"
	"testing"
)

// TestMain lets runProcess start this same program as the command.
func TestMain(m *testing.M) {
	if os.Getenv("BE_SHUDDER") != "" {
		main()
		return
	}
	os.Exit(m.Run())
}

// outcome is all that a shell sees of the command.
type outcome struct {
	stdout, stderr string
	status         int
}

func runProcess(t *testing.T, args, input string) outcome {
	var stdout, stderr strings.Builder
	command := exec.Command(os.Args[0], strings.Fields(args)...)
	command.Env = append(os.Environ(), "BE_SHUDDER=1")
	command.Stdin, command.Stdout, command.Stderr = strings.NewReader(input), &stdout, &stderr
	if err := command.Run(); command.ProcessState == nil {
		t.Fatal(err)
	}
	return outcome{stdout.String(), stderr.String(), command.ProcessState.ExitCode()}
}

// bumpyRide goes up 6 m and comes back, with a jolt at 4 m each way.
func bumpyRide() string {
	var text strings.Builder
	for second, upward := range []float64{
		0, 0, 0, 0, 0, 1, 0, 0, 0, 0, 0, -1,
		0, 0, 0, 0, 0, -1, 0, 0, 0, 0, 0, 1,
		0, 0, 0, 0, 0,
	} {
		for i := range 100 {
			sideways := 0.0
			if (second == 9 || second == 19) && i == 50 {
				sideways = 0.8
			}
			fmt.Fprintf(&text, "%v,0,%v\n", sideways, 9.8+upward)
		}
	}
	return text.String()
}

func TestReport(t *testing.T) {
	for trips, spots := range map[string]string{
		"2": "Rough spots: 1\n  4.0 m (3.6 to 4.4), 1.0 m above floor 2: 2 of 2 trips, 0.80 m/s²\n",
		"3": "Rough spots: 0\n",
	} {
		var out strings.Builder
		err := run([]string{"-rate", "100", "-floors", "0,3,6", "-trips", trips}, strings.NewReader(bumpyRide()), &out)
		if want := "Trips: 2\n  assigned: 2\n" + spots; err != nil || out.String() != want {
			t.Errorf("got %q and %v, wanted %q", out.String(), err, want)
		}
	}
}

const dayFloors = "0,3.6,6.4,9.2,12,14.8,17.6,20.4,23.2,26,28.8,31.6,34.4"

// humDay goes to floors 5, 8, 3 and 0, six times over, with a hum of 0.02 and a bump at 19 m.
func humDay(bump float64) string {
	return humRide(0, []float64{14.8, 23.2, 9.2, 0}, 6, map[float64]float64{19: bump})
}

// humRide begins at a height, and makes the same stops for several rounds. At each height in bumps,
// x reads that much for five samples.
func humRide(height float64, stops []float64, rounds int, bumps map[float64]float64) string {
	var text strings.Builder
	speed, jolt, count, joltedUntil := 0.0, 0.0, 0, 0
	push := func(upward, seconds, hum float64) {
		for range int(math.Round(seconds * 100)) {
			before := height
			speed += upward / 100
			height += speed / 100
			for bump, size := range bumps {
				if (before < bump) != (height < bump) {
					jolt, joltedUntil = size, count+5
				}
			}
			sideways := 0.0
			if count < joltedUntil {
				sideways = jolt
			}
			fmt.Fprintf(&text, "%v,%v,%v\n", sideways, hum*float64(1-count%2*2), 9.8+upward)
			count++
		}
	}
	push(0, 60, 0)
	for i := range rounds * len(stops) {
		rise := stops[i%len(stops)] - height
		push(math.Copysign(0.5, rise), 2, 0.02)
		push(0, math.Abs(rise)-2, 0.02)
		push(-math.Copysign(0.5, rise), 2, 0.02)
		push(0, 10, 0)
	}
	return text.String()
}

func runOnDay(t *testing.T, bump float64, flags string) string {
	var out strings.Builder
	if err := run(strings.Fields("-rate 100 -floors "+dayFloors+" "+flags), strings.NewReader(humDay(bump)), &out); err != nil {
		t.Fatal(err)
	}
	return out.String()
}

func TestSurvey(t *testing.T) {
	const lines = `Usual ride: 0.02 m/s², jolts from 0.30 m/s²
Sections: 12
  floors 1 to 2: smooth, up 0.02 m/s² (trips: 6), down 0.02 m/s² (trips: 6)
  floors 2 to 3: smooth, up 0.02 m/s² (trips: 6), down 0.02 m/s² (trips: 6)
  floors 3 to 4: smooth, up 0.02 m/s² (trips: 6), down 0.02 m/s² (trips: 6)
  floors 4 to 5: smooth, up 0.02 m/s² (trips: 6), down 0.02 m/s² (trips: 6)
  floors 5 to 6: smooth, up 0.02 m/s² (trips: 6), down 0.02 m/s² (trips: 6)
  floors 6 to 7: smooth, up 0.02 m/s² (trips: 6), down 0.02 m/s² (trips: 6)
  floors 7 to 8: rough, up 0.80 m/s² (trips: 6), down 0.80 m/s² (trips: 6)
  floors 8 to 9: smooth, up 0.02 m/s² (trips: 6), down 0.02 m/s² (trips: 6)
  floors 9 to 10: unsure, up 0.00 m/s² (trips: 0), down 0.00 m/s² (trips: 0)
  floors 10 to 11: unsure, up 0.00 m/s² (trips: 0), down 0.00 m/s² (trips: 0)
  floors 11 to 12: unsure, up 0.00 m/s² (trips: 0), down 0.00 m/s² (trips: 0)
  floors 12 to 13: unsure, up 0.00 m/s² (trips: 0), down 0.00 m/s² (trips: 0)
`
	if got, want := runOnDay(t, 0.8, "-survey"), runOnDay(t, 0.8, "")+lines; got != want {
		t.Errorf("got %q, wanted %q", got, want)
	}
}

func TestContrastAndJolt(t *testing.T) {
	for flags, wants := range map[string][]string{
		"-contrast 6":                    {"Rough spots: 0\n"},
		"-contrast 20 -jolt 0.05":        {"Rough spots: 0\n"},
		"-contrast 6 -jolt 0.05":         {"Rough spots: 1\n", "12 of 12 trips"},
		"-contrast 6 -jolt 0.05 -survey": {"Rough spots: 1\n", "jolts from 0.12 m/s²\n", "floors 7 to 8: rough"},
	} {
		got := runOnDay(t, 0.2, flags)
		for _, want := range wants {
			if !strings.Contains(got, want) || strings.Contains(got, "Usual ride") != strings.Contains(flags, "-survey") {
				t.Errorf("%s: got %q, wanted %q", flags, got, want)
			}
		}
	}
}

const rideFlags = "-rate 100 -floors 0,2.8,5.6,8.4,11.2,14,16.8,19.6,22.4,25.2,28,30.8,33.6 "

var oneBump = map[float64]float64{18.2: 0.8}

// theRide goes from floor 6 to floor 9 and back three times, in the even floors of rideFlags.
func theRide(bumps map[float64]float64) string { return humRide(14, []float64{22.4, 14}, 3, bumps) }

func runOnRide(flags string) (string, error) {
	var out strings.Builder
	err := run(strings.Fields(rideFlags+flags), strings.NewReader(theRide(oneBump)), &out)
	return out.String(), err
}

func TestStrongerSpotIsListedFirst(t *testing.T) {
	want := regexp.MustCompile(`Rough spots: 2
  21\.0 m .*, 1\.4 m above floor 8: 6 of 6 trips, 0\.80 m/s²
  15\.4 m .*, 1\.4 m above floor 6: 6 of 6 trips, 0\.50 m/s²
`)
	got := runProcess(t, rideFlags+"-start 6", theRide(map[float64]float64{15.4: 0.5, 21: 0.8}))
	if !want.MatchString(got.stdout) {
		t.Errorf("got %+v", got)
	}
}

func TestFloorsBelowZero(t *testing.T) {
	const flags = "-rate 100 -floors -28,-25.2,-22.4,-19.6,-16.8,-14,-11.2,-8.4,-5.6,-2.8,0,2.8,5.6 -start 6"
	want := regexp.MustCompile(`assigned: 6\nRough spots: 1\n  -9\.8 m .*, 1\.4 m above floor 7: 6 of 6 trips`)
	if got := runProcess(t, flags, theRide(oneBump)); !want.MatchString(got.stdout) {
		t.Errorf("got %+v", got)
	}
}

func TestFormsOfInput(t *testing.T) {
	ride := theRide(oneBump)
	report, err := runOnRide("-start 6")
	if err != nil {
		t.Fatal(err)
	}
	for _, c := range []struct {
		name, input string
		want        outcome
	}{
		{"spaces and CR LF", strings.NewReplacer(",", ", ", "\n", "\r\n").Replace(ride + "\n"), outcome{report, "", 0}},
		{"a header", "x,y,z\n" + ride, outcome{"", "shudder: line 1: \"x\" isn't a number\n", 1}},
		{"a byte order mark", "\ufeff" + ride, outcome{"", "shudder: line 1: \"\\ufeff0\" isn't a number\n", 1}},
		{"nothing", "", outcome{"", "shudder: there are no samples\n", 1}},
	} {
		if got := runProcess(t, rideFlags+"-start 6", c.input); got != c.want {
			t.Errorf("with %s, got %+v, wanted %+v", c.name, got, c.want)
		}
	}
}

func TestStart(t *testing.T) {
	for flags, wants := range map[string][]string{
		"":                 {"  ambiguous: 6\nRough spots: 0\n"},
		"-start 6":         {"  assigned: 6\nRough spots: 1\n", "above floor 7: 6 of 6 trips"},
		"-start 6 -survey": {"floors 6 to 7: smooth", "floors 7 to 8: rough", "floors 8 to 9: smooth"},
		"-start 1":         {"  assigned: 6\n", "above floor 2:"},
		"-start 13":        {"  ambiguous: 6\nRough spots: 0\n"},
	} {
		got, err := runOnRide(flags)
		for _, want := range wants {
			if err != nil || !strings.Contains(got, want) {
				t.Errorf("%s: got %q and %v, wanted %q", flags, got, err, want)
			}
		}
	}
}

func TestBadStart(t *testing.T) {
	for _, start := range []string{"0", "14", "-1", fmt.Sprint(math.MinInt)} {
		want := "the start floor, " + start + ", isn't one of the floors, which are 1 to 13"
		if got, err := runOnRide("-start " + start); err == nil || err.Error() != want || got != "" {
			t.Errorf("got %q and %v, wanted %q", got, err, want)
		}
	}
}

func TestWholeNumbersAreDecimal(t *testing.T) {
	for _, c := range []struct{ flags, plain, want string }{
		{"-start 010", "-start 10", "above floor 11:"},
		{"-start 08", "-start 8", "above floor 9:"},
		{"-start 6 -trips 08", "-start 6 -trips 8", "Rough spots: 0"},
	} {
		got, err := runOnRide(c.flags)
		if plain, _ := runOnRide(c.plain); err != nil || got != plain || !strings.Contains(got, c.want) {
			t.Errorf("%s: got %q and %v, wanted %q", c.flags, got, err, plain)
		}
	}
}

func TestOtherBasesAreRefused(t *testing.T) {
	for _, text := range []string{"0x8", "0o10", "0b11", "1_0", "8.0", ""} {
		if number := new(decimal); number.Set(text) == nil {
			t.Errorf("%q was taken for %v", text, number)
		}
	}
}

func TestOptionsOutOfRange(t *testing.T) {
	for flags, want := range map[string]string{
		"-trips 0":    "-trips: the number of trips must be at least 1",
		"-contrast 1": "-contrast: the contrast must be 0, or from 2 to 100",
		"-jolt 0":     "-jolt: the least jolt must be finite, and above 0 m/s²",
		"-jolt NaN":   "-jolt: the least jolt must be finite, and above 0 m/s²",
		"-jolt Inf":   "-jolt: the least jolt must be finite, and above 0 m/s²",
	} {
		if got, err := runOnRide("-start 6 -survey " + flags); err == nil || err.Error() != want || got != "" {
			t.Errorf("%s: got %q and %v, wanted %q", flags, got, err, want)
		}
	}
}

func TestDemo(t *testing.T) {
	const want = `Trips: 1620
  assigned: 1619
  cut off: 1
Rough spots: 2
  19.0 m (18.2 to 19.8), 1.4 m above floor 7: 928 of 928 trips, 0.90 m/s²
  33.2 m (32.6 to 33.8), 1.6 m above floor 12: 506 of 506 trips, 0.50 m/s²
`
	var out strings.Builder
	if err := run([]string{"-demo"}, nil, &out); err != nil || out.String() != want {
		t.Errorf("got %q and %v, wanted %q", out.String(), err, want)
	}
}

func TestDemoSurvey(t *testing.T) {
	var out strings.Builder
	err := run(strings.Fields("-demo -contrast 6 -jolt 0.05 -survey"), nil, &out)
	for _, want := range []string{
		"Rough spots: 2\n",
		"Usual ride: 0.03 m/s², jolts from 0.19 m/s²\nSections: 15\n",
		"  floors 1 to 2: smooth, up 0.09 m/s² (trips: 575), down 0.09 m/s² (trips: 575)\n",
		"  floors 7 to 8: rough, up 0.89 m/s² (trips: 464), down 0.90 m/s² (trips: 464)\n",
	} {
		if err != nil || !strings.Contains(out.String(), want) {
			t.Errorf("got %q and %v, wanted %q", out.String(), err, want)
		}
	}
}

func TestBadInput(t *testing.T) {
	for _, c := range []struct{ args, input, message string }{
		{"-rate 100", "", "pass -demo"},
		{"-rate 100 -floors 0,3 day.csv", "", "standard input"},
		{"-rate 100 -floors 0,x", "", `-floors: "x" isn't a number`},
		{"-rate 100 -floors 0,3", "0,0,9.8\n0,oops,9.8\n", `line 2: "oops" isn't a number`},
		{"-rate 100 -floors 0,3", "0,9.8\n", "wrong number of fields"},
		{"-rate 100 -floors 0,3", "0,0,1\n", "must be gravity"},
		{"-floors 0,3", "0,0,9.8\n", "sample rate"},
		{"-rate 100 -floors 0,3 -contrast 1.99", "0,0,9.8\n", "contrast"},
		{"-rate 100 -floors 0,3 -contrast NaN", "0,0,9.8\n", "contrast"},
		{"-rate 100 -floors 0,3 -jolt 0", "0,0,9.8\n", "-jolt: the least jolt"},
	} {
		var out strings.Builder
		err := run(strings.Fields(c.args), strings.NewReader(c.input), &out)
		if err == nil || !strings.Contains(err.Error(), c.message) || out.Len() > 0 {
			t.Errorf("%s: got %v, wanted %q", c.args, err, c.message)
		}
	}
}
