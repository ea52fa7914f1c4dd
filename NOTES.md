# Notes

## Open questions
None.

## Rules that must always hold
1. I'm never told that I've arrived while my distance plus the fix's precision exceeds the tolerance.
2. I'm told that I've arrived when several fixes in a row are within tolerance, and no sooner. If I
   need more than 32, and a narrower tolerance takes a fix out of my run, arrival may be late but
   never early, and the latest 32 good fixes still count.
3. The turn faces me toward the corner the short way: more than -180 degrees, and at most 180.
4. The distance is right anywhere in the zone, with no overflow, and other coordinates are refused.
5. A call for a fix, to change the tolerance, to begin a measurement or to read its record never
   allocates or frees memory.
6. No number that the controller passes can crash it or hang it.
7. The replay never shows guidance from a line that wasn't written to its end.
8. Whether I've arrived never depends on whether my fixes have a heading.
9. I'm never given a turn for a fix that has no heading.
10. A stake never passes while its miss plus the worst precision of its fixes exceeds the tolerance.
11. A result is the mean of exactly as many fixes as I asked for, all sent since I began measuring,
    and within my spread limit.
12. Measuring never changes my guidance, or whether I've arrived.
13. Changing the tolerance never loses a measurement, or a fix that it holds.
14. Giving the tolerance that I already have changes nothing.
15. A result's verdict always agrees with the miss, the precision and the tolerance that it gives.
16. A fix that has stopped counting toward arrival never counts again.
17. A new tolerance that my whole run is within never changes my count, however many fixes I need.

## Other rules
- The controller gives the zone's limits, and the count of fixes, which is 2 or more.
- A zone's edges are part of it. Its limits may be negative or equal, and up to a million
  kilometres from the origin.
- A corner is refused if it's outside its zone, or its tolerance is negative. A tolerance of 0 is allowed.
- A corner or a fix that's wrong in several ways gets the first reason that applies. For a corner,
  the order is its zone's limits, its position, its tolerance and its count of fixes. For a fix,
  it's its position, its heading and its precision.
- A stated precision of 0 is taken at its word. If a receiver says 0 for "unknown", the controller
  mustn't pass that on.
- "In a row" means in consecutive calls. Fixes carry no time, so the library can't see an outage or
  a repeated fix.
- A refused fix breaks a run, whatever was wrong with it.
- Arrival doesn't latch: one fix that's out of tolerance ends it, and the count starts again.
- Loading a corner, even the same one, starts the count again. The controller does that after an
  outage.
- The loaded corner can be given a new tolerance, of 0 or more, at any time. It applies at once,
  until it's changed again or a corner is loaded. A negative one is refused, and changes nothing.
- Rule 2's late arrival only happens if the run has at some point had 34 fixes that were each worse
  than all the later ones, as on a long, steady approach. It can then undo an arrival, even if the
  fix that's taken out is older than all those that I need. Every fix after that change counts.
- A loaded corner that C has zeroed or overwritten isn't checked, and has no checksum.
- A heading of 3600 is north. Headings have to be from grid north, and not magnetic or true north.
- The controller can say that a fix has no heading, but not by a number: -1 and 3601 are out of
  range. Such a fix is refused only for its position, and then its precision.
- A fix with no heading gets the distance, bearing, offsets and arrival that it would with one, and
  no turn. No earlier heading is used in its place. The two kinds of fix mix freely in a run.
- Exactly on the corner, the bearing is the heading, and the turn is 0. With no heading, there's no
  bearing there either.
- A measurement begins at the loaded corner, whether or not I've arrived. It's refused unless its
  count is from 2 to 1,000,000, and then unless its spread limit is 0 or more.
- Beginning again, or loading a corner, discards any measurement. A refusal of either leaves it.
- Each later fix is taken, with or without a heading, however far it is from the corner. One that's
  refused, or whose precision alone exceeds the tolerance in force when it comes, is only counted as
  skipped. A change of tolerance neither drops a fix that was taken nor takes one that was skipped.
- The spread is the larger of the ranges of the taken fixes' eastings and northings. A fix that
  would put it over the limit drops the earlier fixes, and their precisions, and becomes the first.
  That counts a restart, and the counts of skips and restarts carry on.
- Once a measurement holds its count of fixes, later fixes change nothing in it, not even its skips.
- The counts of skips and restarts stop at 2^63 - 1, the most that the controller's integers hold.
- Only a finished measurement has a position or a verdict. Each coordinate of its mean is to the
  nearest millimetre, and an exact half goes away from the corner. The miss and the offsets are
  from that rounded position. It passes exactly when the miss plus the worst precision is at most
  the tolerance in force when the record is read, even if it finished earlier.
- In a walk, `tolerance MM` shows nothing. It's checked for its form, then for a corner before it,
  and then for being negative.
- In a walk, a `measure` or `record` line is checked for its form, then for a corner before it, and
  then for its count and its limit. A line with an unknown keyword gets "expected zone, corner,
  tolerance, fix, measure or record" only if it has four whole numbers.
- In a walk, a lone `-` in place of a fix's heading means none, and anywhere else it's unreadable.
  The replay shows `no heading` in the turn's columns, and `-` for a missing bearing.
- The replay program shows a refused fix and goes on. It stops with exit code 1 at a refused corner,
  tolerance or measurement, a failed read or write, or a line that it can't read, such as one with a
  zero byte. Its lines end in LF or CR LF, and a comment that goes on after a CR is refused.
- Anything after a walk's last LF, even a blank, stops the replay with "the line has no ending".
  That comes before any other fault in the line's text, but a failed read keeps its own reason. An
  empty walk succeeds.
