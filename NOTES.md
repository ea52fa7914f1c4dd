# Notes

## Rules that must always hold
1. I'm never told that I've arrived while my distance plus the fix's precision exceeds the tolerance.
2. I'm told that I've arrived when several fixes in a row are within tolerance, and no sooner. A fix
   that has stopped counting never counts again. If I need more than 32, and a narrower tolerance
   takes a fix out of my run, arrival may be late but never early, and the latest 32 fixes that
   stay in the run still count.
3. The turn faces me toward the corner the short way: more than -180 degrees, and at most 180. I'm
   never given one for a fix that has no heading.
4. The distance is right anywhere in the zone, with no overflow, and other coordinates are refused.
5. Whether I've arrived never depends on whether my fixes have a heading. Measuring changes neither
   that nor my guidance.
6. A stake never passes while its miss plus the worst precision of its fixes exceeds the tolerance.
   Its result gives all three, and the verdict always agrees with them.
7. A result is the mean of exactly as many fixes as I asked for, all sent since I began measuring,
   and within my spread limit.
8. A new tolerance never loses a measurement, or a fix that it holds. One that my whole run is
   within never changes my count, however many fixes I need, and the one that I already have
   changes nothing at all.
9. No call allocates or frees memory, and no number that the controller passes can crash it or hang
   it.
10. The replay never shows guidance from a line that wasn't written to its end.

## Other rules
### The library
- No earlier heading is used in place of a missing one.
- Rule 2's late arrival only happens if the run has at some point had 34 fixes that were each worse
  than all the later ones, as on a long, steady approach. It can then undo an arrival, even if the
  fix that's taken out is older than all those that I need.
- A measurement begins whether or not I've arrived, and takes fixes however far they are from the
  corner.
- A restart drops the earlier fixes' precisions too, but the counts of skips and restarts carry on.
- Once a measurement holds its count of fixes, later fixes change nothing in it, not even its skips.
- Only a finished measurement has a position or a verdict. Its offsets, like its miss, are from the
  rounded position.

### The replay
- A line is checked for its form, then for the zone or the corner that has to come before it, and
  then for its values. A zone's limits aren't checked until a corner uses them.
- A line with an unknown keyword gets "expected zone, corner, tolerance, fix, measure or record" if
  it has four whole numbers, and otherwise "expected a keyword and four whole numbers".
- A number may have a sign, so `-0` is a heading. A lone `-` is unreadable anywhere but in place of
  a fix's heading. A missing bearing is shown as `-`.
- A line can't be read if it has a zero byte, or is a comment that goes on after a CR.
- Anything after a walk's last LF, even a blank, stops the replay with "the line has no ending".
  That comes before any other fault in the line's text, but a failed read keeps its own reason. An
  empty walk succeeds.
