# Reviews

## 2027-01-09, at 026ea00
Tried through Go and the command, on a simulator of my own and on the project's:
- 500 recordings of 100 trips, and about 4,500 short rides: 10 to 416 samples a second, 0.5 to 6 m/s, up to 40 floors, and the sensor at four angles.
- About 53,000 right and wrong start floors, in even and uneven shafts, with stalls and on both sides of 20 trips. All agreed with a plain count, and each that was set aside gave exactly the answer with none.
- 4,000 short rides with leveling, none of which lost a trip or moved the spot.
- Recordings cut at each 0.05 s through a trip, short stands, a stuck or blank logger, spikes, odd options, one array passed twice, and a CSV that's cut short or doubled.
- Two weeks of a busy car (46,601 trips), which took 9 s. Nothing panicked or took minutes.

Below, floors count from 1. "The car" is the start floor ticket's: 13 floors 2.8 m apart, 100 samples a second of (0, 0, 9.8 + the upward acceleration), and 60 s standing at first. It speeds up evenly to 1 m/s in 2 s and stops likewise, with y at ±0.02 while it moves. At 18.2 m, x reads 0.8 for five samples. "The ride" is 6, 9, 6, 9, 6, 9, 6, with stands of 10 s and `-start 6`.

### Bug: stands of up to 3.7 s aren't found, and cruises are then reported as rests
**Input.** The car goes from floor 1 to 13 and back, ten times. It stands for 3.5 s after each trip, and 10 s more at the end. The options are the defaults.

**Right answer.** 20 assigned trips and a spot at 18.2 m, which is what stands of 4 s give. `MinRestSeconds` is 2, and NOTES.md takes about half a second off each end of a stand, which leaves 2.5 s. Whatever becomes of the stands, rule 5 says that a cruise isn't taken for a rest. It and README.md except only "stands of only a second".

**What it did.** It reported ten rests, and all of them are cruises at 1 m/s, such as samples 10200 to 13175. The speed there is 0. The first minute, in which the car stands, is part of a trip that rises 133.7 m. There are 11 trips, none assigned, and no spot.

Also seen:
- The ride with stands of 3.5 or 3.7 s is one trip that matches no spacing, with no spot. With 4 s, all six are assigned.
- The ride with a first stand of 2.8 s is taken to begin during a trip, so the start floor is set aside and nothing is assigned.
- The ride's rests begin 1.1 s after a stop and end 1 s before a start. NOTES.md says about half a second.
- It happens with gentle starts too (1 m/s³, 1.5 m/s, 16 floors, noise of 0.01). With every stand 3 s, 82 rests in 200 trips were moving. With half of them 3 s, 22 in 1,000 were, and with a fifth, none.

A car that opens its doors stands for longer, so this is likeliest on a test run with the doors shut.

### Known gaps, for the owner to decide
README.md or NOTES.md allows each of these. The worst is first.
1. **A short ride can sign off the faulty section, even with the right start floor.** On the ride, make z read -0.2 at sample 1000 and 19.8 at sample 3800, while the car stands. That's taken for a trip from floor 6 to 5, and every real trip is then assigned a floor too low. Floors 7 to 8, which have the bump, are `smooth`, and 6 to 7 are `rough`. On the project's simulator with `Spiky(10, 60)` and a bump of 0.5, README.md's check did this on 9 of 3,000 rides, and on none without spikes. Its step 4 doesn't ask whether there was one trip too many, or whether another section has turned rough.
2. **So can a wrong start floor.** The ride with `-start 7` calls floors 7 to 8 `smooth`. A stuck logger can hide the first trip, too: with the ride's readings frozen from 59 to 71 s, the five other trips are assigned three floors too low, and the spot is at 9.8 m.
3. **From 20 trips, a start floor does almost nothing in an even shaft.** The ride carried on for 18 trips has all 18 assigned. For 20 it has one, and no spot. A day that never visits the top had 1 of 1,767. The ticket hoped to save such a day, and this is the open question in NOTES.md.
4. **A long outage is reported as a rest.** An hour of 0, 0, 0, in which the car made 85 trips, is one rest of 59 minutes. Only two trips with too much drift hint at it. The faults were still found.
5. **One knock ends the counting.** The ride with z at 19.8 for just sample 2999 has no trip assigned. That's safe, but the mechanic has to ride again.
6. **A fast car merges faults that are further apart than the 1.5 m in NOTES.md.** Two that are 2 m apart are one spot at 2.5 m/s, and so are two 3 m apart at 4 m/s. The spot's range covers both.
7. **The lowest rates can give wrong floors.** At 10 and 12.5 samples a second, with noise of 0.01, five of my recordings had one or two trips in 100 on the wrong floors. All were cars of up to 1 m/s in 25 or 40 floors. None did at 25 a second or more.

Lesser things: the command reads a leading zero as octal, so it refuses `-start 08` and takes `-start 010` for floor 8. An option that's out of range, such as `-trips 0`, is refused with a source line and every option's rule, without saying which was broken.
