# Elevator rides from acceleration

This library, which Go programs call, finds where in its shaft an elevator shudders. You give it a day of readings from an accelerometer on the car's floor, and the building's floor heights. It finds the *rests*, in which the car stood still, and removes the drift between them, to give the car's speed and height at every sample. Then it matches the *trips* between those rests to floors, and ranks the *rough spots*, which are the heights where sideways jolts keep recurring. It also surveys the shaft, to say which sections can be signed off. A small command, `shudder`, does all that for a CSV file.

Three rules are proved for every input. Speed is exactly zero in every rest. A trip that matches no floor spacing, or that the other trips leave in more than one place, is left unassigned, and no spot counts it. Every spot was felt on the required number of separate trips. That the rests, floors and spots are the car's real ones is only tested, and only on simulated elevators. [What's proved](#whats-proved) and [What's only tested](#whats-only-tested) say more, and [Limits](#limits) lists what the library gets wrong.

## Try it
You need Stet, Go 1.22 or later, and a C compiler. From the top of this project, build the library and run the demo:

    stet release rides.stet --lib c -o hosts/go/rides/lib
    cd hosts/go
    go run ./shudder -demo

That analyzes a simulated day, with bumps in the rail at 19.0 and 33.2 m, and prints this:

    Trips: 1620
      assigned: 1619
      cut off: 1
    Rough spots: 2
      19.0 m (18.2 to 19.8), 1.4 m above floor 7: 928 of 928 trips, 0.90 m/s²
      33.2 m (32.6 to 33.8), 1.6 m above floor 12: 506 of 506 trips, 0.50 m/s²

An *assigned* trip is one that was matched to its two floors. Each spot's line gives its height, its range, how many of the trips that passed it were jolted, and how hard. The command counts floors from 1.

For a recording of your own, give the samples a second and the floors' heights in meters. Each line of the file is one sample, as `x,y,z` in m/s², and there's no header:

    go run ./shudder -rate 100 -floors 0,3.6,6.4,9.2 < day.csv

## Survey a car
One least jolt doesn't suit both quiet and loud cars. So give a contrast, and a jolt then has to be that many times the car's own usual ride, as well as the least jolt. Start with a contrast of 6 and a least jolt of 0.05:

    go run ./shudder -demo -contrast 6 -jolt 0.05 -survey

After the spots, `-survey` prints a line for each section of the shaft, from one floor up to the next:

    Usual ride: 0.03 m/s², jolts from 0.19 m/s²
    Sections: 15
      floors 1 to 2: smooth, up 0.09 m/s² (trips: 575), down 0.09 m/s² (trips: 575)
      ...
      floors 7 to 8: rough, up 0.89 m/s² (trips: 464), down 0.90 m/s² (trips: 464)
      ...

The usual ride is the middle sideways reading of the middle assigned trip. Each way, a section gives the assigned trips that went through all of it, and its roughness, which is the middle of their hardest readings there.

| Verdict | Meaning |
|-|-|
| `rough` | A spot's range overlaps it, or touches either of its floors. |
| `smooth` | No spot does, and each way it has the required number of trips (`MinTrips`, or `-trips`) and a roughness below the jolt level. Only these can be signed off. |
| `unsure` | No spot does, but too few assigned trips went through it, or its roughness reaches the jolt level. |

## Check a repair
"No rough spots" may only mean that the place was never checked, so go by its section's verdict.

1. Put the sensor down while the car stands at a floor near the place, and write down which floor that is. Start recording, and let the car stand for a minute.
2. Ride past the place and back three times, through every section that was `rough`. Stop only at floors, and stand for ten seconds or so at each stop. For a repair above floor 7, begin at floor 6 and go to 9, 6, 9, 6, 9 and 6. Keep the whole recording under 20 trips.
3. Survey it with the options that found the fault, and give that first floor as `-start`, counting the lowest as 1:

        go run ./shudder -rate 100 -floors 0,2.8,5.6,8.4,11.2,14,16.8,19.6,22.4,25.2,28,30.8,33.6 \
            -start 6 -contrast 6 -jolt 0.05 -survey < ride.csv

4. Sign it off if the sections that were `rough` are now `smooth`, and the jolt level is no higher than before. If it's higher, pass the old level as `-jolt`, with no contrast. If a section is `unsure` for want of trips, see how many were assigned, and ride again.

In 13 even floors, that ride signed off the section on 199 of 200 simulated sound cars, and called it `rough` on all of 200 with a bump.

Before you sign, check that the report has as many trips as you made, and that the sections with trips are the ones that you rode through. [Limits](#counting-from-a-start-floor) says how a ride can be counted wrongly.

If nobody knows where the car began, leave `-start` out, and ride from the lowest floor to the highest and back three times. That covers every section, and places the car even if the floors are evenly spaced.

## Call it from Go
In your own module, run `go mod edit -require elevator@v0.0.0 -replace elevator=PATH/hosts/go`, where PATH is this project's folder. Once the library is built, this program finds the demo's two spots:

```go
package main

import (
	"fmt"
	"log"

	"elevator/rides"
	"elevator/simulate"
)

func main() {
	// Your own samples and floor heights go here.
	elevator := simulate.Estate()
	samples, floors := elevator.Record(24, 1).Samples, elevator.Floors

	options := rides.DefaultOptions()
	options.MinTrips = 5
	speeds, heights := make([]float64, len(samples)), make([]float64, len(samples))
	report, err := rides.Analyze(samples, 100, floors, options, speeds, heights)
	if err != nil {
		log.Fatal(err)
	}
	for _, spot := range report.RoughSpots {
		fmt.Printf("%.1f m: jolted %d of %d trips\n", spot.Height, len(spot.Trips), spot.Passes)
	}
	for i, section := range report.Sections {
		if section.Verdict != rides.Smooth {
			fmt.Printf("floors %d to %d: %s\n", i+1, i+2, section.Verdict)
		}
	}
}
```

### Input
Samples are evenly spaced, in m/s², with gravity included. The sensor may sit at any angle, but must stay put. The rate must be from 10 to 100,000 samples a second, and the mean reading must be from 8 to 12 m/s², which catches the wrong units. There must be at least two floors, from the lowest up, each within 10,000 m of zero. List only the floors that the car serves.

If the logger misses a reading, have it write 0, 0, 0. A run of those blanks that lasts up to 0.1 s counts as repeats of the reading before it, or at the start of the recording the one after. Longer runs are taken as real readings. Your samples are never changed.

A spike is a lone reading that's over 5 m/s² above both its neighbors, or that far below both. While the car stands, one doesn't end the rest. In a moving car it counts as a real reading, and a sideways one is a jolt.

### Options
| Option | Default | Range | Meaning |
|-|-|-|-|
| `MinTrips` | 3 | At least 1 | A rough spot has to jolt this many separate trips, |
| `MinShare` | 0.2 | 0 to 1 | and this share of the assigned trips that pass it. See "A bump at a busy floor", below. |
| `SpotRadius` | 0.5 m | At least 0.1 m | Jolts count toward a spot if they're this close to it. |
| `MinJolt` | 0.3 m/s² | Finite, and above 0 | The least sideways acceleration that can be a jolt. If one spot covers the whole shaft, raise it above the sensor's noise, or set `Contrast`. |
| `Contrast` | 0 | 0, or 2 to 100 | A jolt is anything from the report's `JoltLevel` up, which is the greater of `MinJolt` and this times its `UsualRide`. Under about 4, noise alone may make spots. |
| `ToleranceMeters`, `ToleranceShare` | 0.3 m, 0.02 | At least 0, with the share under 1 | A trip's rise may miss a floor spacing by the meters plus the share of itself. The share has to cover the sensor's scale error, so try 0.05 for one that isn't calibrated. |
| `MaxDrift` | 0.2 m/s | At least 0 | The most speed that may be left over at a stop. |
| `MinRestSeconds` | 2 | At least 1 | A shorter stand is part of a trip. Keep it well under the car's usual stand, since trips that are joined often can't be assigned. |
| `StartFloor` | nil | One of the floors | It points to the index of the floor where the car stands when the recording begins, counted from 0. See "The start floor", below. |

An option that's out of range is refused with an `*OptionError`, which names it and says what it may be. The command's whole numbers are decimal, so `-start 08` is floor 8.

### Trips
Each trip is `Assigned`, or says why it isn't. Heights are only estimates outside assigned trips and the rests beside them. **A report with no spots means little if few trips were assigned.** Its `Sections` say what was checked.

| Placement | Why the trip is unassigned |
|-|-|
| `NoSpacing` | No two floors are as far apart as it traveled, or it went nowhere. |
| `Ambiguous` | It fits in more than one place, or isn't placed from both sides (see below). |
| `Contradicted` | It's among trips that can't all be right, as when one is missing. |
| `TooMuchDrift` | Its readings don't bring the car back to a stop. |
| `CutOff` | The recording begins or ends during it. |
| `PoorFit` | At least ten trips, and over a fifth of those measured well, are `NoSpacing` or `Contradicted`, so none is trusted. Trips that go nowhere aren't counted. Check the floor heights, and then `ToleranceShare`. |

### A bump at a busy floor
Trips that stop at a floor count as its passes, though they may never reach a bump that's right at it. So a height is also rough if the assigned trips that ride right through it meet `MinTrips` and `MinShare` by themselves. Those are the trips whose two floors are on opposite sides of it, each more than `SpotRadius` away. At a height that's rough only in this way, a spot's `Trips` and `Passes` have just those trips.

### The start floor
The first trip begins at the start floor, and each later one begins where the one before it ended. A trip that's assigned this way counts toward spots and the survey like any other. The height in the first rest is the start floor's, even if no trip is assigned.

The counting ends at the first trip that's `CutOff`, `TooMuchDrift` or `NoSpacing`, even one that goes nowhere. The trips after it are placed as they would be with no start floor.

The start floor is set aside if the recording begins during a trip, or if the counting would take the car out of the shaft or to no floor. The whole answer is then that with none, and nothing in it says so.

### Placing a trip from both sides
In a report of 20 trips or more, a trip is assigned only if it and the trips before it leave just one pair of floors, and it and the trips after it leave the same pair. So one wrong rise, as when the logger sticks, can't give another trip the wrong floors. A trip that fits in just one place, as many from a tall lobby do, needs no others. A start floor places the first trip, and for the others it's only the side before them. In a report of fewer trips, such as a test ride, one side is enough.

## Limits
All of these were measured on simulated elevators. Nothing has been tried on a real one, so try the defaults on a real day, and `MinJolt` first.

### Leveling
Many cars slow to a crawl, level with the landing, and then stop. The crawl is part of the trip: it counts in the rise, it shows in the speeds and heights, and the rest begins after it. A car that levels at **0.03 to 0.3 m/s, for up to 5 seconds,** gets the same floors and rough spots as one that brakes straight to a stop. Its last stop may take anything from 0.05 to 1 second. But people who bounce the car as it stops from a crawl of 0.07 m/s or more can lose that trip.

A crawl can't be told from drift, and counts as rest, if it's:
- slower than about 0.025 m/s,
- slower than about 0.1 m/s, and longer than about 5.5 seconds, or
- slower than about 0.05 m/s, and takes over a second to stop.

The trip then comes out short, by the crawl's speed times about half the trip's time. It may be left unassigned, or be given the wrong floor. These limits are for noise of up to 0.02 m/s² at 100 samples a second. With 0.05, about one in fourteen crawls at 0.03 m/s is missed.

### Short stands
On a test run with the doors shut, the car may stand only briefly. With the default options:

| A stand of | What happens |
|-|-|
| 3.5 seconds or more | It's found. |
| 2 to 3.5 seconds | It may join the trips on each side into one, which often can't be assigned. It doesn't make a cruise a rest. |
| Under 2 seconds | It joins trips too. If most stands are this short, **cruises may be taken for rests,** and no fault may be found. |

These limits are for noise of up to 0.02 m/s² at 100 samples a second. They can fail for a car that creeps before each start, and now and then for one that levels and also rolls back, droops or pauses as it changes speed.

### Other cars
This table and the next are for 16 floors with a tall lobby. Faults were still found in the right places, except where they say otherwise. Evenly spaced floors lose more trips, since the car takes longer to place again: three quarters or more, with a wandering offset.

| With | What happens |
|-|-|
| A creep before each start, under 0.08 m/s for a second or more | It counts as rest, and **can lose the whole day.** In 13 floors at 1.5 m/s, a creep of 0.07 m/s for one second left no trip assigned on three days of four, so no fault could be found. One of 4 seconds leaves none assigned either. On other days up to 13% of trips lose their floors, and up to 2% get wrong ones. |
| A creep of 0.1 m/s for 3 seconds before each start | A stand of about 6 seconds may be missed, which joins two trips. |
| A cruise of 0.4 m/s | About a fifth of trips are unassigned. At 0.25 m/s none is assigned, so no fault is found. |
| People who bounce the standing car | It doesn't end the rest, but **a bounce slower than 2 Hz may.** |

### Sensors and loggers
| With | What happens |
|-|-|
| An offset that wanders by 0.005 m/s² in 10 seconds, or by 0.01 in 100 | From a fifth to two fifths of trips are unassigned, and up to 1% get wrong floors. |
| Readings in steps of 0.15 m/s², with less noise than that | Half or more of the trips are lost, and **some cruises are taken for rests.** Steps of 0.04 do no harm. |
| Over 0.1 s of blank readings | They spoil the trip that they're in. If they come every minute or so, **some cruises are taken for rests,** and about three quarters of the trips are lost. |
| A long outage of blank readings | **It's reported as a rest,** whatever the car did. |
| A scale error just over `ToleranceShare` | About a fifth of trips are unassigned, and up to 1% get wrong floors. With a larger one none is assigned, so no fault is found. An offset across the shaft adds to that error: 1% for 1.4 m/s², and 4% for 2.8. |
| Spikes in the readings | A sideways one is a jolt, so they may add lesser spots where few trips go. With one a minute, up to about a sixth of trips are unassigned, and up to 1% get wrong floors. **Frequent ones may make a cruise a rest,** and with one every few seconds hardly any trip is assigned. |
| A wild reading that's too small or too long to be a spike | It can end a rest, and make a false trip. |
| A filter at 5 Hz | It weakens jolts, and the milder fault was missed. Lower `MinJolt`. |

### Wrong floors
- At 10 samples a second, or on a slow car's very long trips, noise alone can give a few trips the wrong floors.
- A stop between floors may match a spacing by chance.
- Two wrong rises can misplace the car between them, and a fault may then be reported twice. So can one along with a wrong start floor, or one in a report of under 20 trips.

### Counting from a start floor
- **A wrong start floor is believed, unless the trips rule it out,** and a short ride in even floors seldom does. Every trip, spot and verdict is then off by as many floors, so a section that was never ridden through can be signed off.
- **A logger that sticks through the whole first trip misleads it,** however many trips there are. That trip isn't seen, so the next one is counted from the start floor, as if that were wrong.
- A false trip ends the counting, or puts it a floor off.
- The counted trips help to measure the sensor's gain, so in a very tall block even the right start floor may cost a trip or two.

### Ambiguous trips
If the floors are evenly spaced and the car never visits the top or the bottom one, every trip is `Ambiguous`, unless wrong rises make it seem to, or it's counted from a start floor. **A start floor doesn't save such a day if it has 20 trips or more,** since one wrong rise could then put the rest of the day a floor off. It does save a day's early trips, if later ones visit both ends: about 60 a day in 25 even floors.

In an even shaft of over about 125 m, even a ride from the lowest floor to the highest is `Ambiguous` unless you lower `ToleranceShare`, so every section is `unsure`.

Placing trips from both sides leaves more of them `Ambiguous`, at the edges of a recording, beside a trip that fits nowhere, and above all in tall, evenly spaced blocks. This is their share over eight simulated days for each block, with floors 2.8 m apart and noise of 0.02 m/s².

| Block | Speed | If one side were enough | From both sides |
|-|-|-|-|
| 16 floors, with a 3.6 m lobby | 1.5 m/s | 0% | 0.1% |
| 40 floors, with a 3.6 m lobby | 1.75 m/s | 0% | 2% |
| 80 floors, with a 5 m lobby | 1.75 m/s | 38% | 80% |
| 16 even floors | 1.5 m/s | 0% | 2% |
| 25 even floors | 1.75 m/s | 0% | 6% |
| 40 even floors | 1.75 m/s | 1% | 37%, with single days from 19% to 67% |
| 60 even floors | 1.75 m/s | 83% | 98% |

Both faults were found on all of those days but one, in 60 floors. Shorter recordings and noisier sensors lose more: in 40 even floors, 62% of the trips from midnight to 8 a.m., or 92% with twice the noise.

### Spots and the survey
**A car that shakes everywhere has a high usual ride, and so may be called smooth.** The contrast only finds places that are worse than the rest of that car's ride. So read the usual ride and the jolt level before you sign anything off, and compare them with the estate's other cars.

Two faults that are less than about 1.5 m apart are reported as one. A fast car merges them from further apart: 2 m at 2.5 m/s, and 3 m at 4 m/s.

### The command
`-demo` ignores `-rate` and `-floors`. Input that begins with a byte order mark, as a spreadsheet may save it, is refused.

### Time and memory
A day at 100 samples a second takes about 0.3 s, or 0.6 s if the car is never idle, and at 1,000 about 2.5 s. If the jolt level is below the sensor's noise it's much slower: about 15 s for 50 floors, and 35 s for 100. A `Contrast` of 6 keeps the level above the noise, however low `MinJolt` is, though not above spikes: with three a second, a busy day in 50 floors takes 2 s.

A start floor adds under a tenth to a day's time in 16 floors, and about 0.15 s in 100. A recording with blanks to fill in is copied, which takes about 100 MB for a day at 100 samples a second.

## What's proved
These hold for every call that returns. They're about the rests, trips and floors that the library reports. **That those are the car's real ones is only tested.**

**Input**
- Each run of blank readings that lasts up to 0.1 s is filled in from its neighbor, unless it's the whole recording, and no other sample is. All that follows is about the recording so filled in.
- A rate, samples, floors or arrays that are outside the limits under "Input", or of the wrong size, are refused, and so is an option that's outside its range. Any others can be refused only as having no rest. That a recording with a rest is accepted is only tested.
- Input that's refused leaves both arrays as they were.

**Rests and trips**
- Rests and trips are each in order of time, and every sample is in just one of them. There's at least one rest, and none is shorter than `MinRestSeconds`.
- Speed is exactly zero throughout every reported rest.
- The rests, the trips' times and each rise between two rests depend only on the samples, the rate and `MinRestSeconds`. So a start floor never changes them.

**Floors**

A *run* is the trips between two points where the car's floor is lost: an edge of the recording, or a trip that fits nowhere. A *route* is one way that the car could have gone from floor to floor. It *fits* a trip if it matches the rise, allowing for the tolerance and for drift. Once 100 m of trips are placed, it has to match the ambiguous ones more closely, with the sensor's measured gain taken out (see NOTES.md).

- An assigned trip isn't cut off, and its drift is at most `MaxDrift`. Its two floors are as far apart as its rise, within the tolerance, and that rise isn't within the tolerance of zero. It begins at the floor where the trip just before it ended, if that one is assigned too.
- A trip isn't assigned if a route that fits its whole run gives it other floors. If no route fits, as when a trip is missing, this promises nothing about that run.
- In a report of 20 trips or more, the same goes for a route that fits just its run up to that trip, or just its run from that trip on. So if the car's real route fits all of a run's trips but one, none of the others gets the wrong floors. That one wrong rise doesn't spoil the measured gain is only tested.
- Throughout the rests on each side of an assigned trip, the height is exactly that floor's. During the trip, the heights add up its speeds from the first floor. Those speeds are its own samples added up, and scaled by the floors' spacing over its rise.

**The start floor**
- It's set aside if the report begins with a trip. Otherwise it's believed if any route from it fits the first run. That it's set aside when none does is only tested.
- If it's set aside, every trip is placed as it is with none.
- If it's believed, the first rest is exactly at its height, and the first trip is never assigned from another floor.
- With one that's believed, the rules about routes count only those that begin there, and that fit the gain as it's measured both with the start floor and without. So they promise the real floors only if the start floor is right.
- Once the counting has ended, later trips are placed as they are with none. Which trip ends it is only tested.

**Rough spots**
- Every spot lists at least `MinTrips` separate assigned trips. Each of them has a sample within `SpotRadius` of the spot whose sideways acceleration, as the library computes it, is at least the jolt level.
- `Passes` is the number of assigned trips whose span of heights comes within `SpotRadius` of the spot. If the height isn't rough for those, it's the number that rode right through it, and no other trip is listed. The listed trips are at least `MinShare` of `Passes`, and the share is also met without those that were jolted only in a crawl.
- Spots are ranked by their trips, and then by their strength.
- If the jolts that were found meet those rules at a height that's examined, for all the trips that came near or for just those that rode through, it's inside some spot's range.
- Spots depend only on the floors, the options, and the assigned trips' own floors, samples, speeds and heights. An unassigned trip can still bear on which other trips are assigned, and its samples go into judging gravity and which way is up.

**The jolt level and the survey**
- The jolt level is the greater of `MinJolt` and the contrast times the usual ride, and with no contrast it's `MinJolt`. For given trips, speeds and heights, those two options bear on the spots only through that level.
- There's a section between each two floors. Each way, it counts just the assigned trips whose floors are on opposite sides of it, each once.
- Its roughness is the middle of those trips' hardest readings in it, as the library computes sideways acceleration, with 0 for a trip that has none there.
- Each verdict is the one that the table under "Survey a car" gives, allowing a micrometer for rounding. So a section is never smooth unless `MinTrips` separate assigned trips went through it each way, and no spot touches it.
- Like the spots, the usual ride, the jolt level and the sections depend only on the floors, the options, and the assigned trips' own samples, speeds and heights.

## What's only tested
The proofs would allow a library that found the wrong rests, assigned no trip or noticed no jolt. So these are tested, against simulated elevators whose true motion is known. They have six shapes of start and stop, and may roll back, creep, level, droop or bounce. Their sensors may be noisy, coarse, biased, wandering, humming, filtered, spiky or stuck. [Limits](#limits) has the exceptions.
- Rests are found, and cruises aren't taken for them, whatever `MinRestSeconds` is. That includes short stands, on drawn cars and routes.
- Gravity, which way is up, the sensor's gain and sideways acceleration are measured well. So is how far drift can put a rise off. The proofs take all five from the code.
- Speeds and heights are accurate. Over the demo's day, speeds are within 0.06 m/s and heights within 0.25 m. An assigned trip's last height is its floor's, but for rounding.
- Trips get the right floors. One that has a single place, from both sides where that's needed, is assigned, and one that has it from only one side is `Ambiguous`. That's checked against a list of every route. In a report of under 20 trips, one wrong rise misplaces none if the car's floor is known both before and after it.
- A start floor that no route fits is set aside, and a trip that the counting leaves one place is assigned, from both sides where that's needed. That's checked against a list of every route. With one that's set aside, the whole answer is that with none. No start floor changes a cut-off trip's rise.
- A recording with short runs of blanks gets exactly the report, speeds, heights or refusal of one that was filled in beforehand.
- Lone spikes in a standing car end no rest and lose no trip.
- A sensor's offset makes no jolts, and knocks in a standing car don't count toward `PoorFit`.
- A hard knock in an unassigned trip neither makes, moves nor hides a spot.
- Leveling is found, and people who bounce a standing car at 2 Hz or more aren't taken for it.
- Jolts are picked out, those in a crawl are told from the rest, faults are found, and `MinShare` keeps passengers' bumps from being reported. A spot's range, trips and strength are checked against a plain version, and its center against examples.
- The usual ride is the middle of the trips' middle readings. It and the survey are checked against a plain version.
- The contrast changes no rest, trip, speed or height. So the whole answer is that of no contrast and a `MinJolt` of the reported jolt level.
- A contrast of 6 finds the faults of quiet and loud cars alike, and keeps a noisy day about as fast as the defaults do.
- Extreme readings and options give finite answers.
- The Go wrapper and the command pass on what the library says, and a refusal names the right option.

Indexes and arithmetic are checked at run time. If a check fails, `Analyze` returns an error, and the arrays may be partly written.

## Where things are
To check a change, run `stet prove --thorough`, and then `stet test --thorough --scripts`.

| Path | What it has |
|-|-|
| rides.stet | It has `analyze`, which lists most of the claims above and then takes the steps. promises.stet spells those claims out, and options.stet has the options. |
| core/ | It has the steps, each with its own claims and tests. In order, they're blanks, sensor, blocks, rests, motion, shaft, trips, sway, jolts, spots and survey. |
| core/rests.stet | It explains the words for finding rests, which is also the job of spikes, pushes, pauses, leveling, stretches and steady. |
| core/shaft.stet | It lists the steps that match trips to floors, which are in core/shaft/. |
| rides.tests, tests/ | They test `analyze` from Stet. tests/car.tests says which simulated car to use. |
| hosts/go/ | It has the wrapper in rides/, the command in shudder/, and a simulated elevator in simulate/. |
| test/hosts.sh | It builds the library, and runs the Go tests. |
| proofs/found/ | It has saved proofs, which `stet prove` keeps up to date. |
| NOTES.md | It has the rules that must always hold, and the finer ones that this page leaves out. |
