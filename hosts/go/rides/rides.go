// Package rides works out an elevator's rides from the readings of an accelerometer on its floor.
// Lengths are in meters, times are in seconds, and up is positive.
//
// This file only carries values to and from the Stet library, which has to be built into lib/ first.
package rides

// #cgo LDFLAGS: ${SRCDIR}/lib/librides.a
// #include <stdlib.h>
// #include "lib/rides.h"
import "C"

import (
	_ "embed"
	"errors"
	"runtime"
	"unsafe"
)

// Go's cache doesn't look at an archive in LDFLAGS, so this makes it notice a new build.
//
//go:embed lib/librides.a
var _ string

// Sample is one reading along the sensor's own axes, in m/s², with gravity included.
type Sample struct{ X, Y, Z float32 }

// The library reads samples where they lie, so this fails to compile if the two sizes differ.
var _ [unsafe.Sizeof(Sample{})]byte = [C.sizeof_rides_Sample]byte{}

// Options tunes the analysis. Start from DefaultOptions, since the zero value is refused.
type Options struct {
	MinRestSeconds  float64 // A shorter stand is part of a trip.
	ToleranceMeters float64 // A trip's rise may be off by this much,
	ToleranceShare  float64 // plus this share of itself.
	MaxDrift        float64 // A trip is unassigned if more speed than this was left over at its stop.
	MinJolt         float64 // Sideways acceleration of less than this many m/s² is never a jolt.
	MinTrips        int     // A rough spot has to jolt this many separate trips,
	MinShare        float64 // and this share of the assigned trips that pass it, or of those that ride right through.
	SpotRadius      float64 // Jolts count toward a spot if they're this close to it.
	Contrast        float64 // A jolt also has to be this many times the car's usual ride. It's 0, or from 2 to 100.
	StartFloor      *int    // Where the car stands when the recording begins, as an index into the floors, or nil.
}

// OptionError says that an option is out of range.
type OptionError struct {
	Option string // The field of Options.
	Rule   string // What it may be, in plain words.
}

func (e *OptionError) Error() string { return e.Option + ": " + e.Rule }

var optionNames = map[C.rides_BadOption]string{
	C.rides_BadOption_min_rest_seconds: "MinRestSeconds",
	C.rides_BadOption_tolerance_meters: "ToleranceMeters",
	C.rides_BadOption_tolerance_share:  "ToleranceShare",
	C.rides_BadOption_max_drift:        "MaxDrift",
	C.rides_BadOption_min_jolt:         "MinJolt",
	C.rides_BadOption_min_trips:        "MinTrips",
	C.rides_BadOption_min_share:        "MinShare",
	C.rides_BadOption_spot_radius:      "SpotRadius",
	C.rides_BadOption_contrast:         "Contrast",
}

// Span is the samples from Start up to End, which is left out.
type Span struct{ Start, End int }

// Placement says that a trip was matched to floors, or why it wasn't.
type Placement string

const (
	Assigned     Placement = "assigned"
	CutOff       Placement = "cut off"          // The recording begins or ends during it.
	TooMuchDrift Placement = "too much drift"   // Its rise can't be trusted.
	NoSpacing    Placement = "no floor spacing" // No two floors are as far apart as it traveled.
	Ambiguous    Placement = "ambiguous"        // It fits in more than one place, or in 20 trips or more isn't placed from both sides.
	Contradicted Placement = "contradicted"     // It's among trips that can't all be right.
	PoorFit      Placement = "poor fit"         // So many others don't fit that the floors or the sensor must be wrong.
)

var placements = map[C.uint8_t]Placement{
	C.rides_Placement_assigned:       Assigned,
	C.rides_Placement_cut_off:        CutOff,
	C.rides_Placement_too_much_drift: TooMuchDrift,
	C.rides_Placement_no_spacing:     NoSpacing,
	C.rides_Placement_ambiguous:      Ambiguous,
	C.rides_Placement_contradicted:   Contradicted,
	C.rides_Placement_poor_fit:       PoorFit,
}

// Trip is a movement between two rests, or between a rest and an edge of the recording.
type Trip struct {
	Span
	Rise      float64 // Meters gained, as measured.
	Placement Placement
	From, To  int // Indexes into the floors, or -1 if the trip is unassigned.
}

// RoughSpot is a place in the shaft where jolts keep recurring. If it's rough only for the trips that
// rode right through it, Trips and Passes have just those.
type RoughSpot struct {
	Height    float64 // Where the jolts are centered.
	Low, High float64 // Jolts recur within SpotRadius of every height between these.
	Trips     []int   // The trips that were jolted within SpotRadius of Height, as indexes.
	Passes    int     // How many assigned trips came that close, jolted or not.
	Strength  float64 // The mean of each jolted trip's hardest jolt there, in m/s².
}

// Traffic is what was felt in a section, going one way.
type Traffic struct {
	Trips     int     // How many assigned trips went through all of it.
	Roughness float64 // The middle of each of those trips' hardest reading there, in m/s².
}

// Verdict says whether a section can be signed off.
type Verdict string

const (
	Smooth Verdict = "smooth" // MinTrips trips went through it each way, and their roughness is below the jolt level.
	Rough  Verdict = "rough"  // A spot's range overlaps it, or touches one of its floors.
	Unsure Verdict = "unsure" // It has no spot, but too few trips or too much roughness to be called smooth.
)

var verdicts = map[C.rides_Verdict]Verdict{
	C.rides_Verdict_smooth: Smooth,
	C.rides_Verdict_rough:  Rough,
	C.rides_Verdict_unsure: Unsure,
}

// Section is the shaft from one floor's height up to, but not including, the next one's.
type Section struct {
	Up, Down Traffic
	Verdict  Verdict
}

// Report has the rests and the trips in order of time. Together they cover every sample once.
type Report struct {
	Rests      []Span
	Trips      []Trip
	RoughSpots []RoughSpot // The one that jolted the most trips comes first.
	UsualRide  float64     // The sideways acceleration of a usual moment in a usual assigned trip, in m/s², or 0 with none.
	JoltLevel  float64     // Sideways acceleration of at least this many m/s² was a jolt.
	Sections   []Section   // One for each floor but the highest, from the lowest up.
}

// DefaultOptions suits a passenger elevator.
func DefaultOptions() Options {
	options := C.rides_default_options()
	return Options{
		MinRestSeconds:  float64(options.min_rest_seconds),
		ToleranceMeters: float64(options.tolerance_meters),
		ToleranceShare:  float64(options.tolerance_share),
		MaxDrift:        float64(options.max_drift),
		MinJolt:         float64(options.min_jolt),
		MinTrips:        int(options.min_trips),
		MinShare:        float64(options.min_share),
		SpotRadius:      float64(options.spot_radius),
		Contrast:        float64(options.contrast),
	}
}

func (options Options) toC() C.rides_Options {
	var startFloor C.rides_IntOrNone
	if options.StartFloor != nil {
		startFloor = C.rides_IntOrNone{is_some: true, value: C.int64_t(*options.StartFloor)}
	}
	return C.rides_Options{
		min_rest_seconds: C.double(options.MinRestSeconds),
		tolerance_meters: C.double(options.ToleranceMeters),
		tolerance_share:  C.double(options.ToleranceShare),
		max_drift:        C.double(options.MaxDrift),
		min_jolt:         C.double(options.MinJolt),
		min_trips:        C.int64_t(options.MinTrips),
		min_share:        C.double(options.MinShare),
		spot_radius:      C.double(options.SpotRadius),
		contrast:         C.double(options.Contrast),
		start_floor:      startFloor,
	}
}

// Analyze takes evenly spaced samples, of which there are rate a second, and the height of each
// floor from the lowest up. It writes the car's speed and height at each sample, so those slices
// must be as long as samples. It leaves them alone if it refuses its input. Any number of goroutines
// may call it at once, each with its own two slices.
//
// Up to 0.1 s of samples that are all zero count as repeats of the one before them, or at the start
// the one after. The samples themselves are never changed.
func Analyze(samples []Sample, rate float64, floors []float64, options Options, speeds, heights []float64) (Report, error) {
	// The reason why a call stopped belongs to its thread.
	runtime.LockOSThread()
	defer runtime.UnlockOSThread()

	// The library keeps pointers to its heap, so that lives in C's memory. The result goes with it.
	heap := (*C.rides_Heap)(C.calloc(1, C.sizeof_rides_Heap))
	if heap == nil {
		return Report{}, errors.New("out of memory")
	}
	defer C.free(unsafe.Pointer(heap))
	defer C.rides_free_heap(heap)

	input := C.rides_SampleSlice{
		data: (*C.rides_Sample)(unsafe.Pointer(unsafe.SliceData(samples))),
		size: C.size_t(len(samples)),
	}
	shaft := C.rides_F64Slice{data: (*C.double)(unsafe.SliceData(floors)), size: C.size_t(len(floors))}
	settings := options.toC()
	var result C.rides_ReportOrProblem
	status := C.rides_try_analyze(heap, input, C.double(rate), shaft, &settings, output(speeds), output(heights), &result)
	if status != C.rides_RETURNED {
		return Report{}, whyStopped()
	}
	if result.kind != C.rides_ReportOrProblem_ok {
		return Report{}, describe(heap, (*C.rides_Problem)(unsafe.Pointer(&result.anon0)))
	}

	report := (*C.rides_Report)(unsafe.Pointer(&result.anon0))
	return Report{
		Rests:      convert(report.rests.data, report.rests.size, toSpan),
		Trips:      convert(report.trips.data, report.trips.size, toTrip),
		RoughSpots: convert(report.rough_spots.data, report.rough_spots.size, toRoughSpot),
		UsualRide:  float64(report.usual_ride),
		JoltLevel:  float64(report.jolt_level),
		Sections:   convert(report.sections.data, report.sections.size, toSection),
	}, nil
}

func output(values []float64) C.rides_MutableF64Slice {
	return C.rides_MutableF64Slice{data: (*C.double)(unsafe.SliceData(values)), size: C.size_t(len(values))}
}

func whyStopped() error { return errors.New(C.GoString(C.rides_stopped())) }

func describe(heap *C.rides_Heap, problem *C.rides_Problem) error {
	var text C.rides_Text
	if C.rides_try_describe(heap, problem, &text) != C.rides_RETURNED {
		return whyStopped()
	}
	words := C.GoStringN(text.data, C.int(text.size))
	if problem.kind == C.rides_Problem_bad_option {
		return &OptionError{optionNames[*(*C.rides_BadOption)(unsafe.Pointer(&problem.anon0))], words}
	}
	return errors.New(words)
}

// convert copies one of the library's lists into Go's memory.
func convert[From, To any](data *From, size C.size_t, each func(From) To) []To {
	items := make([]To, size)
	for i, item := range unsafe.Slice(data, size) {
		items[i] = each(item)
	}
	return items
}

func toSpan(span C.rides_Span) Span { return Span{int(span.start), int(span.end)} }

func toTrip(trip C.rides_Trip) Trip {
	from, to := -1, -1
	if trip.placement.kind == C.rides_Placement_assigned {
		leg := (*C.rides_Leg)(unsafe.Pointer(&trip.placement.anon0))
		from, to = int(leg.from), int(leg.to)
	}
	return Trip{toSpan(trip.span), float64(trip.rise), placements[trip.placement.kind], from, to}
}

func toRoughSpot(spot C.rides_RoughSpot) RoughSpot {
	return RoughSpot{
		Height:   float64(spot.height),
		Low:      float64(spot.low),
		High:     float64(spot.high),
		Trips:    convert(spot.trips.data, spot.trips.size, func(index C.int64_t) int { return int(index) }),
		Passes:   int(spot.passes),
		Strength: float64(spot.strength),
	}
}

func toTraffic(traffic C.rides_Traffic) Traffic {
	return Traffic{int(traffic.trips), float64(traffic.roughness)}
}

func toSection(section C.rides_Section) Section {
	return Section{toTraffic(section.up), toTraffic(section.down), verdicts[section.verdict]}
}
