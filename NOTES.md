# Notes

## Open questions
- **What are the zone's limits?** SPEC.md gives no numbers, and they differ between UTM, State Plane
  and national grids. So the controller gives the limits when it loads a corner.
- **How many fixes are "several"?** The controller chooses that too, and fewer than two is refused.
- **Does a gap between fixes break a run?** Fixes carry no time, so the library can't see an outage
  or a repeated fix. "In a row" means in consecutive calls.
- **Can a stated precision of 0 be trusted?** It's taken at its word. If a receiver says 0 for
  "unknown", the controller mustn't pass that on.
- **Should a fix with no heading count toward arrival?** It's refused, which breaks the run. So if a
  receiver gives no heading while it stands still, the controller has to pass its last one, or the
  surveyor never arrives. The alternative is to give the distance and the arrival, but no turn.
- **Should `guide` notice a `stakeout_Stakeout` that was never loaded, or was overwritten?** It
  trusts it. A zeroed one refuses real fixes as outside the zone, and a damaged one can report a
  false arrival or abort. The alternative is a checksum, and a new reason to refuse a fix.

## Rules that must always hold
1. I'm never told that I've arrived while my distance plus the fix's precision exceeds the tolerance.
2. I'm told that I've arrived when several fixes in a row are within tolerance, and no sooner.
3. The turn faces me toward the corner the short way: more than -180 degrees, and at most 180.
4. The distance is right anywhere in the zone, with no overflow, and other coordinates are refused.
5. A call for a fix never allocates or frees memory.
6. No number that the controller passes can crash it or hang it.
7. The replay never shows guidance from a line that wasn't written to its end.

## Other rules
- A zone's edges are part of it. Its limits may be negative or equal, and up to a million
  kilometres from the origin.
- A corner is refused if it's outside its zone, or its tolerance is negative. A tolerance of 0 is allowed.
- A corner or a fix that's wrong in several ways gets the first reason that applies. For a corner,
  the order is its zone's limits, its position, its tolerance and its count of fixes. For a fix,
  it's its position, its heading and its precision.
- A refused fix breaks a run, whatever was wrong with it.
- Arrival doesn't latch: one fix that's out of tolerance ends it, and the count starts again.
- Loading a corner, even the same one, starts the count again. Do that after an outage.
- A heading of 3600 is north. Headings have to be from grid north, and not magnetic or true north.
- Exactly on the corner, the bearing is the heading, and the turn is 0.
- The replay program shows a refused fix and goes on. It stops with exit code 1 at a refused corner,
  a failed read or write, or a line that it can't read, such as one with a zero byte. Its lines end
  in LF or CR LF, and a comment that goes on after a CR is refused.
- Anything after a walk's last LF, even a blank, stops the replay with "the line has no ending".
  That comes before any other fault in the line's text, but a failed read keeps its own reason. An
  empty walk succeeds.
