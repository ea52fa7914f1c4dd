# Stakeout

Stakeout is a library that guides a surveyor to a lost property corner. The surveyor carries a
satellite receiver, and a handheld computer, called a field controller, whose program is written in
C. The controller calls the library with each position that the receiver reports. It gets back the
distance, the bearing, the turn to make, the offsets to walk, and whether the surveyor has arrived.
Once the stake is in, the library measures where that stands, and whether it passes. It never
touches the heap.

## The words that it uses

- A **position** is an easting and a northing on a map grid, in whole millimetres.
- A **fix** is one report from the receiver. It has a position, a precision, and usually a heading.
- Its **precision** is how far off the receiver says that position may be. A precision of 0 is taken
  at its word, so if a receiver says 0 for "unknown", the controller mustn't pass that on.
- Its **heading** is the way that the surveyor faces, in tenths of a degree clockwise from grid
  north, and not from magnetic or true north. Both 0 and 3600 are north.
- A **zone** is the rectangle of the grid that the work is in, including its edges. Its limits may
  be negative or equal. A corner or a fix that's outside it is refused.
- A fix is within the **tolerance** if its distance from the corner plus its precision is no more
  than that.
- A **run** is the latest fixes in a row that are within the tolerance. The surveyor has **arrived**
  while it has as many as the controller asked for. One fix that's refused or out of tolerance ends
  the run, and the count starts again.
- A **walk** is a log of a corner and its fixes, as text that can be replayed.

## Try it

These commands build the library, and replay [a short walk](hosts/c/walk.txt) through
[a small C caller](hosts/c/replay.c). Run them in this folder.

    stet release --lib c stakeout.stet -o dist/c
    cc -O2 -iquote dist/c hosts/c/replay.c dist/c/libstakeout.a -pthread -o dist/replay
    dist/replay < hosts/c/walk.txt

The replay prints a line for each fix. This walk needs a run of 3 fixes within 30 mm. Its sixth fix
is close to the corner, but too imprecise to count.

```text sample-output
  5.000 m  bearing 323.1  left  126.9  north  +4.000  east  -3.000  seeking
  2.500 m  bearing 323.1  ahead   0.0  north  +2.000  east  -1.500  seeking
  0.361 m  bearing 326.3  right   6.3  north  +0.300  east  -0.200  seeking
  0.150 m  bearing 180.0  right 180.0  north  -0.150  east  +0.000  seeking
  0.010 m  bearing 216.9  right  36.9  north  -0.008  east  -0.006  settling
  0.005 m  bearing 216.9  right  36.9  north  -0.004  east  -0.003  seeking
refused: the fix is outside the zone
  0.005 m  bearing 216.9  right  36.9  north  -0.004  east  -0.003  settling
  0.003 m  bearing 116.6  left   63.4  north  -0.001  east  +0.002  settling
  0.000 m  bearing 180.0  ahead   0.0  north  +0.000  east  +0.000  ARRIVED
```

Each line of a walk is blank, a comment that begins with `#`, or one of these. The numbers are whole
ones, with lengths in millimetres and headings in tenths of a degree.

| Line | What it does |
|-|-|
| `zone MIN_EASTING MIN_NORTHING MAX_EASTING MAX_NORTHING` | It sets the zone for the corners that come after it. |
| `corner EASTING NORTHING TOLERANCE FIXES_NEEDED` | It loads a corner, which the lines below all need. |
| `fix EASTING NORTHING HEADING PRECISION` | It shows the guidance for a fix. One with a lone `-` for its heading has none, and shows `no heading` in place of a turn. |
| `tolerance TOLERANCE` | It changes the loaded corner's tolerance, and shows nothing. |
| `measure COUNT SPREAD_LIMIT` | It begins to measure the stake. |
| `record` | It shows that measurement's progress or result. |

A refused fix is shown, and the walk goes on. The replay stops, and exits with 1, at any other
refusal, a line that it can't read, or a failed read or write.

Every line of a walk has to end in LF or CR LF. If the last one doesn't, the log may have been cut
off, so the replay reports that line instead of acting on it, and exits with 1. A log that's cut
exactly between two lines can't be told from a whole one. Nor can a log that's cut off and later
added to, as when a controller restarts. There, a precision of 45 that was cut to 4 can be read as
4, and show a false arrival.

## Call it

Load a corner, and then call `guide` once for each fix that has a heading. The generated stakeout.h
has every type, and the reasons for which a corner or a fix is refused. This program is built in the
same way as replay.c.

```c program
#include <stdio.h>
#include "stakeout.h"

int main(void) {
  stakeout_Target target = {
      .zone.south_west = {.easting_mm = 0, .northing_mm = 0},
      .zone.north_east = {.easting_mm = 1000000000, .northing_mm = 10000000000},
      .corner = {.easting_mm = 500000000, .northing_mm = 4650000000},
      .tolerance_mm = 30,
      .fixes_needed = 3,
  };
  stakeout_StakeoutOrBadTarget loaded = stakeout_Stakeout_load(&target);
  if (loaded.kind != stakeout_StakeoutOrBadTarget_ok) return 1;  // loaded.failed says why.
  stakeout_Stakeout stakeout = loaded.ok;

  stakeout_Fix fix = {
      .position = {.easting_mm = 500003000, .northing_mm = 4649996000},
      .heading_tenths = 900,
      .precision_mm = 14,
  };
  stakeout_GuidanceOrBadFix answer = stakeout_Stakeout_guide(&stakeout, &fix);
  if (answer.kind != stakeout_GuidanceOrBadFix_ok) return 1;  // answer.failed says why.

  // Prints "5000 mm, turn -126.9".
  printf("%lld mm, turn %.1f\n", (long long)answer.ok.distance_mm, answer.ok.turn_tenths / 10.0);
}
```

| Field of the answer | What it holds |
|-|-|
| `distance_mm` | The distance to the corner, rounded up |
| `bearing_tenths` | 0 to 3599 tenths of a degree, clockwise from grid north |
| `turn_tenths` | -1799 to 1800 tenths of a degree. Right is positive, and left is negative |
| `offset_m.north`, `offset_m.east` | How far to walk, in metres. South and west are negative |
| `arrival` | `seeking` if distance plus precision exceeds the tolerance, `settling` until `fixes_needed` fixes in a row are within it, and then `arrived` |

Many receivers give no heading while they stand still. For such a fix, call `guide_without_heading`
in place of `guide`. No value of `heading_tenths` means "none". This example, like each later one
in C, carries on from the program above, and goes just before its last brace.

```c without-heading
stakeout_FixWithoutHeading still = {.position = fix.position, .precision_mm = 14};
stakeout_GuidanceWithoutTurnOrBadFix bare =
    stakeout_Stakeout_guide_without_heading(&stakeout, &still);
if (bare.kind != stakeout_GuidanceWithoutTurnOrBadFix_ok) return 1;  // bare.failed says why.

// Prints "bearing 323.1".
if (bare.ok.bearing_tenths.is_some) printf("bearing %.1f\n", bare.ok.bearing_tenths.value / 10.0);
```

That answer has no `turn_tenths` at all, so take any earlier turn off the screen. Exactly on the
corner it has no bearing either, and `bearing_tenths.is_some` is false. Its other fields are as
above, and the two calls mix freely in a run.

A `stakeout_Stakeout` is a small struct that needs no freeing. Use only one that `load` returned,
and from one thread at a time. A refused corner leaves the one that you already have as it was, so
stop sending fixes to that, or it will lead to the previous corner.

"In a row" means in consecutive calls. Fixes carry no time, so the library can't see an outage or a
repeated fix. After an outage, load the corner again, which starts the count afresh.

## Measure the stake

Hold the receiver's pole on the stake, and begin a measurement with a count of fixes and a limit on
their spread, which is how far apart they may be in easting or in northing. The later fixes are
taken, with or without a heading, until it holds that many. One that's refused or too imprecise is
skipped. If one would put the spread over the limit, the pole has moved, so the earlier fixes are
dropped. The result is the fixes' mean, and its miss is how far that is from the corner. This walk
averages 3 fixes, with a limit of 20 mm.

```text measuring-walk
zone 0 0 100000 100000
corner 50000 50000 30 2
record
measure 3 20
fix 50002 50003 900 12
record
fix 50004 50005 - 14
fix 50003 50004 - 10
record
```

Each fix shows its usual line, and each `record` shows one of these, with lengths in metres:

```text measuring-records
stake: none
stake: measuring 1 of 3  skipped 0  restarts 0
stake: PASS  at 50.003 50.004  miss 0.005  north -0.004  east -0.003  spread 0.002  precision 0.014  fixes 3  skipped 0  restarts 0  tolerance 0.030
```

A controller calls `measure`, sends fixes as usual, and calls `record` whenever it likes.

```c measure
stakeout_Plan plan = {.fix_count = 3, .spread_limit_mm = 20};
stakeout_NothingOrBadPlan begun = stakeout_Stakeout_measure(&stakeout, &plan);
if (begun.kind != stakeout_NothingOrBadPlan_ok) return 1;  // begun.failed says why.

stakeout_Point positions[] = {
    {500000002, 4650000003},
    {500000004, 4650000005},
    {500000003, 4650000004},
};
for (int i = 0; i < 3; i++) {
  stakeout_FixWithoutHeading on_stake = {.position = positions[i], .precision_mm = 14};
  stakeout_Stakeout_guide_without_heading(&stakeout, &on_stake);  // Show its answer as usual.
}

// While its kind is stakeout_Record_measuring, record.measuring says how far it has got.
stakeout_Record record = stakeout_Stakeout_record(&stakeout);
if (record.kind != stakeout_Record_finished) return 1;

// Prints "PASS, miss 5 mm".
stakeout_Stake stake = record.finished;
printf("%s, miss %lld mm\n", stake.passes ? "PASS" : "FAIL", (long long)stake.miss_mm);
```

| Field of the result | What it holds |
|-|-|
| `passes` | Whether the miss plus the worst precision is at most the tolerance |
| `tolerance_mm` | The tolerance that judged it, which is the one in force when the record is read |
| `position` | The mean, to the nearest millimetre. An exact half goes away from the corner |
| `miss_mm` | That position's distance from the corner, rounded up |
| `offset_m.north`, `offset_m.east` | How far to move the stake, in metres |
| `spread_mm` | The range of the fixes' eastings, or of their northings, whichever is larger |
| `worst_precision_mm`, `fix_count` | The worst precision among the fixes averaged, and their count |
| `skipped` | How many fixes were refused, or had a precision that alone exceeded the tolerance |
| `restarts` | How often a fix would have put the spread over the limit, and so became the first |

A result stays until you begin again or load a corner. So if the controller reloads the corner after
an outage, it should save any result first. A refused `measure` leaves the measurement that you had,
so don't take that one's record for the new one's.

Averaging can't remove an error that all the fixes share, such as a wrong base position or a pole
that leans. And a frozen receiver, which repeats its last fix, looks like a steady pole.

## Change the tolerance

`set_tolerance` gives the loaded corner a new tolerance, at any time. It lasts until it's changed
again or a corner is loaded, and a negative one is refused.

```c set-tolerance
// These are the first 2 of the 3 fixes that are needed.
stakeout_FixWithoutHeading nearby = {.position = {500000003, 4650000004}, .precision_mm = 12};
stakeout_Stakeout_guide_without_heading(&stakeout, &nearby);
stakeout_Stakeout_guide_without_heading(&stakeout, &nearby);

// The tolerance should have been 20 mm.
stakeout_NothingOrBadTarget set = stakeout_Stakeout_set_tolerance(&stakeout, 20);
if (set.kind != stakeout_NothingOrBadTarget_ok) return 1;  // The old one still applies.

stakeout_GuidanceWithoutTurnOrBadFix third =
    stakeout_Stakeout_guide_without_heading(&stakeout, &nearby);
if (third.kind != stakeout_GuidanceWithoutTurnOrBadFix_ok) return 1;

// Prints "arrived", since the first two fixes are within 20 mm too.
puts(third.ok.arrival == stakeout_Arrival_arrived ? "arrived" : "not yet");
```

- A narrower tolerance takes the latest fix that's outside it out of the run toward arrival, with
  all before it, at once and for good. A wider one leaves the count exactly as it is, and so does
  any that the whole run is within.
- The count is exact up to 32, since the library can't keep every fix. If `fixes_needed` is more,
  and a narrower tolerance takes a fix out of the run, arrival may be late. It's never early, and
  the latest 32 fixes that stay in the run still count.
- A measurement keeps its fixes and its counts, and later fixes are taken or skipped by the new
  tolerance. The verdict is by the tolerance in force when the record is read. So a result that
  holds a fix whose precision alone exceeds a narrower tolerance is a fail.
- While an unfinished measurement holds such a fix, `record.measuring.is_too_imprecise` is true, and
  the replay ends its line with `too imprecise to pass`. It's only a warning: the measurement
  carries on, and the surveyor decides whether to begin again. A restart or a wide enough tolerance
  ends the warning.

An arrival, a warning or a verdict that's already on the screen was by the old tolerance. Take the
arrival off until the next fix, and call `record` again.

## What's proved

Stet's prover has checked each of these rules for every input.

### Arrival

- Arrival is never reported while distance plus stated precision exceeds the tolerance.
- A fix counts toward arrival if it was accepted, and is within the tolerance that it came under and
  every one since. Arrival is reported only when the last `fixes_needed` fixes since `load` all
  count.
- It's always reported then, with one exception. If `fixes_needed` is over 32, and a narrower
  tolerance has taken a fix out of the run, arrival may be late. The latest 32 fixes that stay in
  the run still count, and so does each one after that change, until another takes a fix out.

### Guidance

- The distance is the true one, rounded up to a millimetre, with no overflow anywhere in the zone.
- Each offset is right to a hundredth of a millimetre.
- Off the corner, the bearing is right to the nearest tenth of a degree. Within a hundred-millionth
  of a degree of halfway between two tenths, it may be either.
- The turn is greater than -180 degrees and at most 180, and takes the heading to the reported bearing.
- Exactly on the corner, the bearing is the heading, and the turn is 0.
- A fix with no heading never gets a turn, and exactly on the corner it gets no bearing. Otherwise,
  leaving out a heading that's in range changes no guidance, for that fix or a later one.

### Measuring

- A stake passes exactly when its miss plus the worst precision of its fixes is at most the
  tolerance in force. Its result gives all three, so the verdict always agrees with them.
- A result is the mean, to the nearest millimetre, of exactly as many fixes as were asked for. They
  were all sent since the measurement began, and are within its spread limit.
- Which fixes are taken, skipped or dropped, when a measurement finishes, and every field of its
  record, are as "Measure the stake" describes. The counts of skips and restarts stop at 2^63 - 1.
- An unfinished record warns exactly when it holds a fix whose precision alone exceeds the tolerance
  in force.
- Beginning again, or loading a corner, discards the old measurement.
- Measuring changes no guidance and no arrival state.

### Changing the tolerance

- The corner, the zone, `fixes_needed`, and a measurement's fixes and counts stay as they were.
  Later fixes and verdicts go by the new tolerance.
- No change raises the count toward arrival, so a fix that has stopped counting never counts again.
- A wider tolerance leaves the count as it is. So does any that the whole run is within, however
  many fixes are needed. Giving the one that's already in force changes nothing.

### Refusals

These are the only reasons for a refusal, and the first that applies is given:

- A corner is refused if its zone's limits are out of order or over a million kilometres from the
  origin, it's outside that zone, its tolerance is negative, or `fixes_needed` is less than 2.
- A fix is refused if it's outside the zone, it has a heading that isn't from 0 to 3600, or its
  precision is negative.
- A measurement is refused if its count isn't from 2 to 1,000,000, or its spread limit is negative.
  That changes nothing.
- A new tolerance is refused if it's negative. That changes nothing either.

### Every call

No call allocates, frees or panics, whatever numbers it's given, and each always returns.

## Where the proofs stop

- The proofs are about the Stet source, and trust the compiler and the processor's floating point.
- The controller has to pass valid pointers, and leave as much stack as stakeout.h says.
- They take each fix at its word. A receiver that's farther off than its stated precision can still
  cause a false arrival or a false pass.
- They hold for a `stakeout_Stakeout` that `load` returned, and that only the library's calls have
  changed since. One that C has zeroed or overwritten isn't covered, and the library doesn't check
  for that. It can refuse good fixes, report a false arrival or a false pass, or abort the
  controller.
- A bearing is judged by a table of sines and cosines, which Stet's `to_radians`, `sin` and `cos`
  work out when the library is built. The proof takes those as right, and the code's own table uses
  `to_radians` too. proofs/direction.stet has its steps.

## What's only tested

- Tests compare the bearings with `atan2`, both Stet's and C's. They check the table of sines and
  cosines against C's too, a hundred-millionth of a degree each side of all 3600 edges between
  bearings.
- Where a narrower tolerance takes an early fix out of a run, more than the latest 32 usually still
  count. That's only tested.
- The built library, as C sees it, is only tested. test/hosts.sh makes a release, runs the examples
  above, and checks a million random fixes, with and without headings, and the record after each,
  among changes of tolerance, while it counts calls to the allocator. It needs `cc` with a GNU-style
  linker, and GNU coreutils.
- The replay is only tested. Its tests cover the sample walks, how it shows every turn, a fix with
  no heading and a record, a measurement of a million fixes, changes of tolerance, each refusal, and
  where it stops, including when a walk is cut off at any byte, or a read or a write fails partway.

To check all of it, run `stet prove --thorough`, and then `stet test --thorough --scripts`.
