# Reviews

## 2027-01-09, at 026ea00
Tried through Go and the command, on a simulator of my own and on the project's:
- 500 recordings of 100 trips, and about 4,500 short rides: 10 to 416 samples a second, 0.5 to 6 m/s, up to 40 floors, and the sensor at four angles.
- About 53,000 right and wrong start floors, in even and uneven shafts, with stalls and on both sides of 20 trips. All agreed with a plain count, and each that was set aside gave exactly the answer with none.
- 4,000 short rides with leveling, none of which lost a trip or moved the spot.
- Recordings cut at each 0.05 s through a trip, short stands, a stuck or blank logger, spikes, odd options, one array passed twice, and a CSV that's cut short or doubled.
- Two weeks of a busy car (46,601 trips), which took 9 s. Nothing panicked or took minutes.

Below, floors count from 1. "The car" is the start floor ticket's: 13 floors 2.8 m apart, 100 samples a second of (0, 0, 9.8 + the upward acceleration), and 60 s standing at first. It speeds up evenly to 1 m/s in 2 s and stops likewise, with y at ±0.02 while it moves. At 18.2 m, x reads 0.8 for five samples. "The ride" is 6, 9, 6, 9, 6, 9, 6, with stands of 10 s and `-start 6`.

### Bug: stands of up to 3.7 s aren't found, and cruises are then reported as rests
**Input.** The car goes from floor 1 to 13 and back, ten times. It stands for 3.5 s after each trip, and 10 s more at the end. The options are the defaults.

**Right answer.** 20 assigned trips and a spot at 18.2 m, which is what stands of 4 s give. `MinRestSeconds` is 2, and NOTES.md takes about half a second off each end of a stand, which leaves 2.5 s. Whatever becomes of the stands, rule 5 says that a cruise isn't taken for a rest. It and README.md except only "stands of only a second".

**What it did.** It reported ten rests, and all of them are cruises at 1 m/s, such as samples 10200 to 13175. The speed there is 0. The first minute, in which the car stands, is part of a trip that rises 133.7 m. There are 11 trips, none assigned, and no spot.

Also seen:
- The ride with stands of 3.5 or 3.7 s is one trip that matches no spacing, with no spot. With 4 s, all six are assigned.
- The ride with a first stand of 2.8 s is taken to begin during a trip, so the start floor is set aside and nothing is assigned.
- The ride's rests begin 1.1 s after a stop and end 1 s before a start. NOTES.md says about half a second.
- It happens with gentle starts too (1 m/s³, 1.5 m/s, 16 floors, noise of 0.01). With every stand 3 s, 82 rests in 200 trips were moving. With half of them 3 s, 22 in 1,000 were, and with a fifth, none.

A car that opens its doors stands for longer, so this is likeliest on a test run with the doors shut.

### Known gaps, for the owner to decide
README.md or NOTES.md allows each of these. The worst is first.
1. **A short ride can sign off the faulty section, even with the right start floor.** On the ride, make z read -0.2 at sample 1000 and 19.8 at sample 3800, while the car stands. That's taken for a trip from floor 6 to 5, and every real trip is then assigned a floor too low. Floors 7 to 8, which have the bump, are `smooth`, and 6 to 7 are `rough`. On the project's simulator with `Spiky(10, 60)` and a bump of 0.5, README.md's check did this on 9 of 3,000 rides, and on none without spikes. Its step 4 doesn't ask whether there was one trip too many, or whether another section has turned rough.
2. **So can a wrong start floor.** The ride with `-start 7` calls floors 7 to 8 `smooth`. A stuck logger can hide the first trip, too: with the ride's readings frozen from 59 to 71 s, the five other trips are assigned three floors too low, and the spot is at 9.8 m.
3. **From 20 trips, a start floor does almost nothing in an even shaft.** The ride carried on for 18 trips has all 18 assigned. For 20 it has one, and no spot. A day that never visits the top had 1 of 1,767. The ticket hoped to save such a day, and this is the open question in NOTES.md.
4. **A long outage is reported as a rest.** An hour of 0, 0, 0, in which the car made 85 trips, is one rest of 59 minutes. Only two trips with too much drift hint at it. The faults were still found.
5. **One knock ends the counting.** The ride with z at 19.8 for just sample 2999 has no trip assigned. That's safe, but the mechanic has to ride again.
6. **A fast car merges faults that are further apart than the 1.5 m in NOTES.md.** Two that are 2 m apart are one spot at 2.5 m/s, and so are two 3 m apart at 4 m/s. The spot's range covers both.
7. **The lowest rates can give wrong floors.** At 10 and 12.5 samples a second, with noise of 0.01, five of my recordings had one or two trips in 100 on the wrong floors. All were cars of up to 1 m/s in 25 or 40 floors. None did at 25 a second or more.

Lesser things: the command reads a leading zero as octal, so it refuses `-start 08` and takes `-start 010` for floor 8. An option that's out of range, such as `-trips 0`, is refused with a source line and every option's rule, without saying which was broken.

## 2027-01-09, second review, at 59fcc8a
This looked where the one above didn't, through Go and the command, on a new simulator and on the project's:
- 20,000 short rides that level, with six shapes of braking, cruises of 0.4 to 4 m/s, and stops from the crawl that take 0.05 to 1 s. The project's simulator always takes 0.5 s.
- People who bounce the car at 0.8 to 3 Hz, faults that also shake it up and down, faults at and beside floors, and frequent spikes.
- 1,500 recordings in odd shafts (two floors, every fifth floor, basements, a half landing, an express zone), at up to 8 m/s, half of them stopping all the way down. `MinRestSeconds` from 1 to 60.
- 6,000 reports of over 20 trips with one wrong or hidden rise, against rule 8. It held, but for gap 2 below.
- 200,000 random clips with odd options, 200 goroutines at once, 100,000 samples a second, and a month of a busy car. Nothing panicked or leaked.

"The car" and "the ride" are as above, with floors counted from 1. The bug above isn't mended yet.

### Bug 1: a crawl that ends in a sharp stop can be taken for rest, which loses the trips
**Input.** The car goes 1, 13, 1, 13, 1, 13, 1, with stands of 10 s, no start floor and the default options. It speeds up as usual, but levels at the end of each trip:
1. It brakes from 1 to 0.07 m/s in 3 s, along the simulator's `Fading`. So after t seconds its speed is 1 - 0.93 (1 - e^-t) / (1 - e^-3).
2. It crawls at 0.07 m/s for 3 s.
3. It stops evenly in 0.1 s, as when the brake drops.

**Right answer.** Six assigned trips, and a spot at 18.2 m on 6 of 6 passes. That's what it gives with no crawl, or if the last stop takes 0.5 s. Rule 7 says that leveling at 0.03 to 0.3 m/s for up to 5 s loses no trip. README.md excepts crawls that are slower or longer, or slow to stop, and this is none of those.

**What it did.** All six trips match no spacing, there's no spot, and every section is `unsure`. Each rise is 32.10 m for 33.6, and each rest begins while the car still moves at 0.07 m/s. The first trip is samples 5900 to 9700.

Also seen:
- It depends on the timing. With a first stand of 60.05, 60.1, 60.15 and 60.2 s, it assigns 4, 6, 6 and 3 trips. A crawl of 0.08 m/s gets all six each time.
- It can lose a whole day. Of 400 random trips, with a 3.6 m lobby, `Fading` at 0.3 m/s², noise of 0.02, and a crawl of 0.06 m/s for 3 s, none was assigned. Most were `PoorFit`, which sends the user to check the floor heights. With a stop of 0.5 s, all 400 were assigned.
- A slow car that brakes evenly has it too. Take the ride at 0.4 m/s, with 1 s to speed up and 1 s to brake, and the same crawl and stop. All six rises are about 7.43 m for 8.4, and none is assigned. With no crawl, all are. On some random rides of such a car, up to 7 of 14 trips got the **wrong floors**.
- Most failures had crawls of 0.05 to 0.07 m/s and stops of up to 0.2 s. Even braking from 1 m/s lost nothing. From 0.63 m/s it lost a few trips, with a crawl of 0.04 m/s for about a second.

### Bug 2: people who bounce the car slowly end its rest
**Input.** The ride, with 0.8 cos(2π × 1.25 t) added to z for the 2.4 s from sample 3000, while the car stands. That's three bounces of 1.3 cm each way, and the car ends where it began.

**Right answer.** Six assigned trips, and the spot at 18.2 m. NOTES.md says of a rest that "people who bounce the car don't end it", with no limit. A bounce of 1 m/s² at 2 or 3 Hz gives that answer.

**What it did.** It reported a seventh trip, samples 3025 to 3225, which rises -0.01 m and matches no spacing. That ends the counting, so the six real trips are ambiguous, and there's no spot. Bounces of 0.5 m/s² at 0.8 Hz, and of 1.5 m/s² at 1.5 Hz, can end a rest too. None at 1.8 Hz or more did.

### Bug 3: with frequent spikes, cruises are reported as rests
**Input.** The project's simulator: `Estate().RecordTrips(500, 1)`, and then `Spoil(Spiky(10, 5), 100, 1)`, which is a spike of about 1 g on each axis every 5 s. The options are the defaults.

**Right answer.** No rest in a cruise, whatever becomes of the trips. Rule 5 lists its limits, and spikes aren't among them. Nor does README.md's row on spikes say so.

**What it did.** Eleven of the 1,101 rests are cruises, such as samples 1961175 to 1962975, where the car goes at 1.49 m/s and its speed is given as 0. No trip is assigned, so no fault is misplaced. With a spike every 10 s, no cruise was a rest. This takes a badly broken sensor, so the owner may just want it named as a limit.

### More known gaps, for the owner to decide
1. **A bump right at a busy floor can be missed, or signed off.** Trips that stop at that floor count as its passes, though they never cross it. With a 3.6 m lobby, the car went 1, 2, 1 two hundred times, and on every tenth it went 1, 2, 13, 1. So 40 of its 420 trips went above floor 2. A bump 5 cm above that floor jolted those, but made no spot, and its section is `unsure`. One exactly at the floor made no spot, and **every section is `smooth`**. One 10 cm above it was put at 4.2 m for 3.7. With ordinary traffic, all three were found.
2. **With the right start floor, a logger that sticks through the whole first trip misplaces the next one, even from 20 trips.** That's gap 2 above, but README.md says of such a report that a stuck logger "can't give another trip the wrong floors". It happened in 9 of the 6,000 reports, to that one trip only.
3. **Noise alone can give wrong floors on very long trips.** At 0.63 m/s, with noise of 0.02 and an express zone of 85 m, four recordings of about 60 trips had one to three wrong. The fault was still found in the right place.
4. **The time grows with the square of the recording's length.** A busy car at 10 samples a second took 0.1 s for a day, 3 s for a week and 52 s for 30 days. The spec asks only for a day.

Lesser things: `-demo` ignores `-rate`, `-floors` and the input without a word. A CSV that begins with a byte order mark, as a spreadsheet may save it, is refused.
