# Notes

## Open questions
- **What are the zone's limits?** SPEC.md gives no numbers, and they differ between UTM, State Plane
  and national grids. So the controller gives the limits when it loads a corner.
- **How many fixes are "several"?** The controller chooses that too, and fewer than two is refused.
- **Does a gap between fixes break a run?** Fixes carry no time, so the library can't see an outage
  or a repeated fix. "In a row" means in consecutive calls.
- **Can a stated precision of 0 be trusted?** It's taken at its word. If a receiver says 0 for
  "unknown", the controller mustn't pass that on.

## Rules that must always hold
1. I'm never told that I've arrived while my distance plus the fix's precision exceeds the tolerance.
2. I'm told that I've arrived when several fixes in a row are within tolerance, and no sooner.
3. The turn faces me toward the corner the short way: more than -180 degrees, and at most 180.
4. The distance is right anywhere in the zone, with no overflow, and other coordinates are refused.
5. A call for a fix never allocates or frees memory.
6. No number that the controller passes can crash it or hang it.
