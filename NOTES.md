# Notes

## Open questions
- **What makes one rough spot worse than another?** The spec only says that they're ranked. The spot that jolted the most trips comes first, and the harder jolt breaks a tie. That favors the busy lower floors, so each spot also says how many trips passed it and how hard it jolts.
- **Is a count of trips enough?** In a thousand trips, passengers bump the car three times at nearly every height. So a spot must also jolt a share of the trips that pass it. A caller can set that share to 0.
- **What is the height during an unassigned trip?** It's carried on from the last known floor, and is only an estimate. It's never used to locate a fault.

## Rules that must always hold
1. Speed is exactly zero during every detected rest.
2. A trip that matches no floor spacing, or can't be placed in the shaft, is left unassigned.
3. An unassigned trip never helps locate a fault.
4. A reported rough spot appears on the required number of separate trips.
5. A car that's cruising at a steady speed isn't taken to be at rest.
6. Input that's refused leaves the caller's arrays as they were.
