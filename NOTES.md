# Notes

## Rules that must always hold
README.md gives the limits of rules 5 to 9, under "Limits".

1. Speed is exactly zero during every detected rest.
2. A trip that matches no floor spacing, or can't be placed in the shaft, is left unassigned. Rests and unassigned trips never help locate a fault, and never count toward the usual ride, the jolt level or the survey.
3. A reported rough spot appears on the required number of separate assigned trips, and meets the share of the passes that it reports.
4. A section is never called smooth unless the required number of separate assigned trips went through it each way, and no rough spot touches it.
5. A car that's cruising at a steady speed isn't taken to be at rest, so long as its stands last 2 s or more, and it's within the limits under "Short stands". Those are on noise, on a creep before each start, and on a car that levels and also rolls back, droops or pauses. Frequent spikes, coarse readings and runs of blanks that last over 0.1 s can break this too, and such a day isn't refused.
6. With the default options, a stand of 3.5 s or more is found, within the same limits under "Short stands".
7. Leveling at 0.03 to 0.3 m/s, for up to 5 seconds, neither loses a trip nor moves a rough spot, with a last stop of anything from 0.05 to 1 s. Its limits are under "Leveling".
8. While the car stands, a lone reading that's over 5 m/s² above both its neighbors, or that far below both, doesn't end the rest.
9. In a report of 20 trips or more, one wrong rise never gives any other trip the wrong floors. Its limit is a logger that sticks through the whole first trip, which misleads the start floor.
10. Short runs of blank readings give exactly the answer that the filled-in recording does.
11. The caller's samples are never changed, and input that's refused leaves the caller's arrays as they were.
12. With any contrast, the spots are exactly those found with no contrast and a least jolt equal to the reported jolt level. The contrast never changes rests, trips, speeds or heights.
13. A start floor never changes the rests, or a trip's times or measured rise. One that's set aside gives exactly the answer with none.

## Other rules
Neither SPEC.md nor README.md gives these.

**Input**
- A reading is blank if all three values are exactly zero, of either sign. A run of blanks lasts their number over the rate.
- If several things are wrong, the refusal is for the first of these: an option's range, the arrays' sizes, the floors, the start floor, the rate, the samples, and having no rest.

**Rests**
- A rest begins up to about a second after the car stops, and ends about as long before it starts. A short stand gives up less, as far as it takes to make a rest of 2 s, or of `MinRestSeconds` if that's less.
- If people are bouncing the car as it stops from a slow crawl, the rest begins once they've finished.
- A spike may stand out up the shaft, or along any of the sensor's axes. It's lone if its neighbors' upward readings are within 2.5 m/s² of gravity, so a knock that rebounds isn't one. In the second at either end of a stand, the rest is widened to take it in.
- Below 60 samples a second, a sharp stop from a crawl may be a single reading. So one that comes soon after braking, and brings the car back to the speed of its last stand, is a stop and not a spike.
- Raising `MinRestSeconds` above 2 only drops the shorter rests. The trips on each side of one become a single trip, which matches no spacing if it ends where it began.
- A recording whose stands are all too short to report is refused as having no rest. But if it begins or ends with half a minute at one speed, that's taken for a wait.
- Acceleration under about 0.06 m/s² isn't seen as a start or a stop, unless it ends a crawl. No cruise is taken to last over ten minutes.
- A car that stops, and then moves at under about 0.08 m/s to meet its floor, stays at rest.
- A gentle start, or a creep of up to about 2 seconds before one, isn't taken for the stop from the last trip's crawl, unless that trip's braking left such a speed over.
- If the recording ends while the car is leveling at over about 0.04 m/s, that trip is cut off. A slower crawl there counts as rest.
- If the first or the last trip drifts by 0.2 m/s or more, the rest between it and the recording's edge may be taken for a crawl, and that trip is then cut off.
- Gravity is the median reading over two minutes. So a clip of a few seconds that's mostly spent speeding up one way can't be read: it's refused if no rest shows, and otherwise its rests may be wrong.
- A short clip that begins and ends in a cruise, with every trip going the same way, reads the same as one with its rests and cruises swapped. One long wait or change of direction settles that.

**Floors**
- Drift may put a rise off by the leftover speed times half the trip's time. Where that's more than `ToleranceMeters`, it takes that option's place in ruling out other floors, so the trip may be `Ambiguous`. It's `Contradicted` if its neighbors leave it only floors that its rise doesn't match.
- Once 100 m of travel is assigned, ambiguous trips are tried again, with the sensor's measured gain taken out and half the tolerance's share.
- For the rule of both sides, only trips that are placed from both sides show the gain, and no one of them can set it. It's measured with each left out in turn, and floors that fit the lowest or the highest result aren't ruled out. A trip that is placed from both sides without the gain keeps its floors.
- Every trip in the report counts toward that rule's 20, even one that's cut off or goes nowhere. A trip that loses its floors by it is `Ambiguous`, even on a day of `PoorFit`, and doesn't count toward one.
- Trips rule a start floor out as they do any other floor, allowing for their drift and for the sensor's gain. So a counted trip that reaches a floor only by its drift is `Contradicted`, and the start floor stands.
- Trips that a start floor places show the sensor's gain to the other counted trips, but not to later ones. `PoorFit` is judged as if there were no start floor, and then applies to the counted trips too.

**Heights**
- The car's floor is lost at a trip that fits nowhere, or nowhere that its neighbors allow, until other trips place it. The height during an unassigned trip is carried on from the last known floor, and may jump at the start of the rest before the next assigned trip.
- With no start floor, or one that's set aside, the first height is worked back from the first assigned trip. With no such trip, it's the lowest floor's.

**Spots and the survey**
- Sideways means across the line along which the trip's own readings change as it starts and stops, measured from their mean. For speeds and heights, up is the way that the recording's median reading points.
- Jolts are ignored while the car is slower than 0.1 m/s, since doors and brakes cause those. Those in a crawl, from 1 m to 0.03 m short of the stop, do count toward a spot's trips, but they don't set its height.
- A trip rides right through a height by its two floors alone, however far it went between them.
- A floor that's under a micrometer beyond `SpotRadius` is within it, since that's only rounding.
- The shaft is examined every 0.1 m, from the lowest floor to the highest. Neighboring heights that are all rough make one spot.
- For the usual ride and the survey, a reading is a sample's sideways acceleration at 0.1 m/s or more. So a jolt in a crawl can count toward a spot, but never toward a roughness. A trip that has no readings is left out of the usual ride.
- The middle of an even number of values is the higher of the two, and the middle of none is 0.
- A section runs from one floor's height up to, but not including, the next one's.
