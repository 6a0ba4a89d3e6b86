// Shudder says where in its shaft an elevator shudders.
//
//	shudder -rate 100 -floors 0,3.6,6.4,9.2 < samples.csv
//	shudder -demo
//	shudder -demo -contrast 6 -jolt 0.05 -survey
//	shudder -rate 100 -floors 0,2.8,5.6,8.4 -start 2 -survey < ride.csv
//
// Each line of the input is one sample, as x,y,z in m/s².
package main

import (
	"encoding/csv"
	"errors"
	"flag"
	"fmt"
	"io"
	"os"
	"slices"
	"strconv"
	"strings"

	"elevator/rides"
	"elevator/simulate"
)

func main() {
	if err := run(os.Args[1:], os.Stdin, os.Stdout); err != nil {
		fmt.Fprintln(os.Stderr, "shudder:", err)
		os.Exit(1)
	}
}

// decimal is a whole number that may have leading zeros, as floors here do. The flag package's own
// would read 010 as eight.
type decimal int

func (d *decimal) String() string { return strconv.Itoa(int(*d)) }

func (d *decimal) Set(text string) error {
	number, err := strconv.Atoi(text)
	if err != nil {
		return errors.Unwrap(err)
	}
	*d = decimal(number)
	return nil
}

// flagNames has the flag for each of the library's options that the command sets.
var flagNames = map[string]string{"MinTrips": "-trips", "MinJolt": "-jolt", "Contrast": "-contrast"}

func run(args []string, in io.Reader, out io.Writer) error {
	options := rides.DefaultOptions()
	flags := flag.NewFlagSet("shudder", flag.ExitOnError)
	demo := flags.Bool("demo", false, "analyze a simulated day")
	rate := flags.Float64("rate", 0, "samples a second")
	floorList := flags.String("floors", "", "each floor's height in meters, from the lowest up, with commas between")
	flags.Var((*decimal)(&options.MinTrips), "trips", "the `number` of separate trips that a rough spot must jolt")
	flags.Float64Var(&options.MinJolt, "jolt", options.MinJolt, "the least jolt, in m/s²")
	flags.Float64Var(&options.Contrast, "contrast", options.Contrast, "how many times the car's usual ride a jolt must be: 0, or from 2 to 100")
	var start decimal
	flags.Var(&start, "start", "the `floor` where the car stands when the recording begins, counted from 1")
	survey := flags.Bool("survey", false, "also print the usual ride, and a verdict on each section of the shaft")
	flags.Parse(args)
	flags.Visit(func(given *flag.Flag) {
		if given.Name == "start" {
			index := int(start) - 1
			options.StartFloor = &index
		}
	})
	if flags.NArg() > 0 || !*demo && *floorList == "" {
		return errors.New("pass -demo, or else -rate and -floors with the samples on standard input")
	}

	if *demo {
		elevator := simulate.Estate()
		return analyze(out, elevator.Record(24, 1).Samples, elevator.Rate, elevator.Floors, options, *survey)
	}
	floors, err := parseNumbers(strings.Split(*floorList, ","))
	if err != nil {
		return fmt.Errorf("-floors: %w", err)
	}
	samples, err := readSamples(in)
	if err != nil {
		return err
	}
	return analyze(out, samples, *rate, floors, options, *survey)
}

func parseNumbers(fields []string) ([]float64, error) {
	numbers := make([]float64, len(fields))
	for i, field := range fields {
		number, err := strconv.ParseFloat(strings.TrimSpace(field), 64)
		if err != nil {
			return nil, fmt.Errorf("%q isn't a number", field)
		}
		numbers[i] = number
	}
	return numbers, nil
}

func readSamples(in io.Reader) ([]rides.Sample, error) {
	reader := csv.NewReader(in)
	reader.FieldsPerRecord, reader.ReuseRecord = 3, true
	var samples []rides.Sample
	for {
		fields, err := reader.Read()
		if err == io.EOF {
			return samples, nil
		} else if err != nil {
			return nil, err
		}
		axes, err := parseNumbers(fields)
		if err != nil {
			line, _ := reader.FieldPos(0)
			return nil, fmt.Errorf("line %d: %w", line, err)
		}
		samples = append(samples, rides.Sample{X: float32(axes[0]), Y: float32(axes[1]), Z: float32(axes[2])})
	}
}

func analyze(out io.Writer, samples []rides.Sample, rate float64, floors []float64, options rides.Options, survey bool) error {
	// The library would refuse this too, but it counts floors from 0.
	if start := options.StartFloor; start != nil && (*start < 0 || *start >= len(floors)) {
		return fmt.Errorf("the start floor, %d, isn't one of the floors, which are 1 to %d", *start+1, len(floors))
	}
	speeds, heights := make([]float64, len(samples)), make([]float64, len(samples))
	report, err := rides.Analyze(samples, rate, floors, options, speeds, heights)
	var bad *rides.OptionError
	if errors.As(err, &bad) {
		return fmt.Errorf("%s: %s", flagNames[bad.Option], bad.Rule)
	} else if err != nil {
		return err
	}

	counts := map[rides.Placement]int{}
	var placements []rides.Placement
	for _, trip := range report.Trips {
		if counts[trip.Placement]++; counts[trip.Placement] == 1 {
			placements = append(placements, trip.Placement)
		}
	}
	slices.Sort(placements)
	fmt.Fprintf(out, "Trips: %d\n", len(report.Trips))
	for _, placement := range placements {
		fmt.Fprintf(out, "  %s: %d\n", placement, counts[placement])
	}

	fmt.Fprintf(out, "Rough spots: %d\n", len(report.RoughSpots))
	for _, spot := range report.RoughSpots {
		fmt.Fprintf(out, "  %.1f m (%.1f to %.1f), %s: %d of %d trips, %.2f m/s²\n",
			spot.Height, spot.Low, spot.High, landmark(floors, spot.Height), len(spot.Trips), spot.Passes, spot.Strength)
	}
	if survey {
		printSurvey(out, report)
	}
	return nil
}

func printSurvey(out io.Writer, report rides.Report) {
	fmt.Fprintf(out, "Usual ride: %.2f m/s², jolts from %.2f m/s²\n", report.UsualRide, report.JoltLevel)
	fmt.Fprintf(out, "Sections: %d\n", len(report.Sections))
	for i, section := range report.Sections {
		fmt.Fprintf(out, "  floors %d to %d: %s, up %.2f m/s² (trips: %d), down %.2f m/s² (trips: %d)\n",
			i+1, i+2, section.Verdict, section.Up.Roughness, section.Up.Trips, section.Down.Roughness, section.Down.Trips)
	}
}

// landmark counts floors from 1, as they are in Singapore.
func landmark(floors []float64, height float64) string {
	below := 0
	for below+1 < len(floors) && floors[below+1] <= height {
		below++
	}
	return fmt.Sprintf("%.1f m above floor %d", height-floors[below], below+1)
}
