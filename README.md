# Elevator rides from acceleration

A library for Go that finds where in its shaft an elevator shudders. Give it a day of readings from an accelerometer on the car's floor, and the building's floor heights. It finds the rests, removes the drift between them, and writes the car's speed and height at every sample. Then it matches trips to floors, and ranks the heights where sideways jolts keep recurring.

A day at 100 samples a second takes about 0.2 s, and at 1,000 about 2 s.

## Try it
You need Stet, Go 1.22 or later, and a C compiler.

    stet release rides.stet --lib c -o hosts/go/rides/lib
    cd hosts/go
    go run ./shudder -demo

That analyzes a simulated day, with bumps in the rail at 19.0 and 33.2 m:

    Trips: 1620
      assigned: 1619
      cut off: 1
    Rough spots: 2
      19.0 m (18.2 to 19.8), 1.4 m above floor 7: 928 of 928 trips, 0.90 m/s²
      33.2 m (32.6 to 33.8), 1.6 m above floor 12: 506 of 506 trips, 0.50 m/s²

For a recording of your own, with `x,y,z` on each line:

    go run ./shudder -rate 100 -floors 0,3.6,6.4,9.2 < day.csv

## Call it
In your own module, run `go mod edit -require elevator@v0.0.0 -replace elevator=PATH/hosts/go`, and import `elevator/rides`.

```go
func printSpots(samples []rides.Sample, floors []float64) error {
	options := rides.DefaultOptions()
	options.MinTrips = 5
	speeds, heights := make([]float64, len(samples)), make([]float64, len(samples))
	report, err := rides.Analyze(samples, 100, floors, options, speeds, heights)
	if err != nil {
		return err
	}
	for _, spot := range report.RoughSpots {
		fmt.Printf("%.1f m: jolted %d of %d trips\n", spot.Height, len(spot.Trips), spot.Passes)
	}
	return nil
}
```

Samples are evenly spaced, in m/s², with gravity included. The sensor may sit at any angle, but must stay put. Floor heights are in meters, from the lowest up.

| Option | Default | Meaning |
|-|-|-|
| `MinTrips` | 3 | A rough spot has to jolt this many separate trips, |
| `MinShare` | 0.2 | and this share of the assigned trips that pass it. |
| `SpotRadius` | 0.5 m | Jolts count toward a spot if they're this close to it. |
| `MinJolt` | 0.3 m/s² | Sideways acceleration of this much is a jolt. If one spot covers the whole shaft, raise it above the sensor's noise. |
| `ToleranceMeters`, `ToleranceShare` | 0.3 m, 0.02 | A trip's rise may miss a floor spacing by the meters plus the share of itself. The share has to cover the sensor's scale error, so try 0.05 for one that isn't calibrated. |
| `MaxDrift` | 0.2 m/s | The most speed that may be left over at a stop. |
| `MinRestSeconds` | 2 | A shorter stop is part of a trip. |

Each trip is `Assigned`, or says why it isn't. Heights are only estimates outside assigned trips and the rests beside them. **A report with no spots means little if few trips were assigned.**

| Placement | Why the trip is unassigned |
|-|-|
| `NoSpacing` | No two floors are as far apart as it traveled. |
| `Ambiguous` | It fits in more than one place. With evenly spaced floors, the car has to visit both the top and the bottom. |
| `Contradicted` | It's among trips that can't all be right, as when one is missing. |
| `TooMuchDrift` | Its readings don't bring the car back to a stop. |
| `CutOff` | The recording begins or ends during it. |
| `PoorFit` | At least ten trips, and over a fifth of those measured well, are `NoSpacing` or `Contradicted`, so none is trusted. Check the floor heights, and then `ToleranceShare`. |

## Cars that level
Many cars slow to a crawl, level with the landing, and then stop. The crawl is part of the trip: it counts in the rise, it shows in the speeds and heights, and the rest begins after it. A car that levels at **0.03 to 0.3 m/s, for up to 5 seconds,** gets the same floors and rough spots as one that brakes straight to a stop.

A crawl can't be told from drift, and counts as rest, if it's:
- slower than about 0.025 m/s,
- slower than about 0.1 m/s, and longer than about 5.5 seconds, or
- slower than about 0.05 m/s, and takes over a second to stop.

The trip then comes out short, by the crawl's speed times about half the trip's time. It may be left unassigned, or be given the wrong floor. These limits are for noise of up to 0.02 m/s² at 100 samples a second. With 0.05, about one in fourteen crawls at 0.03 m/s is missed.

## What's proved
These hold for every call that returns.
- Speed is exactly zero throughout every reported rest.
- An assigned trip's two floors are as far apart as its reported rise, within the tolerance. It begins at the floor where the trip just before it ended, if that one is assigned too.
- Every rough spot lists at least `MinTrips` trips, with none twice and none unassigned. Each of them has a sample within `SpotRadius` of the spot whose sideways acceleration, as the library computes it, is at least `MinJolt`.
- Input that's refused leaves both arrays as they were.

## What's only tested
The proofs would allow a library that found nothing. So these are tested, against simulated elevators whose true motion is known. Nothing has been tried on a real one.
- Valid input is accepted, rests are found, and cruises aren't taken for them.
- Speeds, heights and sideways accelerations are accurate. Over the demo's day, speeds are within 0.06 m/s and heights within 0.25 m.
- Trips get the right floors, and those that can't be placed are left unassigned.
- Leveling is found, within the limits above, and people who bounce a standing car aren't taken for it.
- Faults are found and ranked, and `MinShare` keeps passengers' bumps from being reported.
- The Go wrapper and the command.

Indexes and arithmetic are checked at run time. If a check fails, `Analyze` returns an error, and the arrays may be partly written.

## Where things are
| Path | What it has |
|-|-|
| rides.stet | The interface, and the claims above |
| core/ | The steps, in order: sensor, blocks, steady (with leveling), rests, motion, shaft, trips, jolts and spots |
| hosts/go/ | The wrapper in rides/, the command in shudder/, and a simulated elevator in simulate/ |
| tests/leveling.tests | Cars that level, with flawless readings |
| test/hosts.sh | Builds the library, and runs the Go tests |
| NOTES.md | Open questions, and the finer rules |
