# Stakeout

A library that a C field controller calls on each position fix, to guide a surveyor to a property
corner. It gives the distance, the bearing, the turn to make, the offsets to walk, and whether the
surveyor has arrived. It never touches the heap.

## Try it

This builds the library, and replays [a short walk](hosts/c/walk.txt) through
[a small C caller](hosts/c/replay.c).

    stet release --lib c stakeout.stet -o dist/c
    cc -O2 -iquote dist/c hosts/c/replay.c dist/c/libstakeout.a -pthread -o dist/replay
    dist/replay < hosts/c/walk.txt

It prints a line for each fix. These are the first and the last:

      5.000 m  bearing 323.1  left  126.9  north  +4.000  east  -3.000  seeking
      0.000 m  bearing 180.0  ahead   0.0  north  +0.000  east  +0.000  ARRIVED

A fix with a lone `-` for its heading has none, and shows `no heading` in place of a turn.

Every line of a walk has to end in LF or CR LF. If the last one doesn't, the log may have been cut
off, so the replay reports that line instead of acting on it, and exits with 1. A log that's cut
exactly between two lines can't be told from a whole one.

## Call it

Load a corner, and then call `guide` once for each fix that has a heading. The generated stakeout.h
has every type, and the reasons for which a corner or a fix is refused.

```c
#include <stdio.h>
#include "stakeout.h"

int main(void) {
  stakeout_Target target = {
      .zone.south_west = {.easting_mm = 0, .northing_mm = 0},
      .zone.north_east = {.easting_mm = 1000000000, .northing_mm = 10000000000},
      .corner = {.easting_mm = 500000000, .northing_mm = 4650000000},
      .tolerance_mm = 30,
      .fixes_needed = 3,
  };
  stakeout_StakeoutOrBadTarget loaded = stakeout_Stakeout_load(&target);
  if (loaded.kind != stakeout_StakeoutOrBadTarget_ok) return 1;  // loaded.failed says why.
  stakeout_Stakeout stakeout = loaded.ok;

  stakeout_Fix fix = {
      .position = {.easting_mm = 500003000, .northing_mm = 4649996000},
      .heading_tenths = 900,
      .precision_mm = 14,
  };
  stakeout_GuidanceOrBadFix answer = stakeout_Stakeout_guide(&stakeout, &fix);
  if (answer.kind != stakeout_GuidanceOrBadFix_ok) return 1;  // answer.failed says why.

  // Prints "5000 mm, turn -126.9".
  printf("%lld mm, turn %.1f\n", (long long)answer.ok.distance_mm, answer.ok.turn_tenths / 10.0);
}
```

| Field of the answer | What it holds |
|-|-|
| `distance_mm` | The distance to the corner, rounded up |
| `bearing_tenths` | 0 to 3599 tenths of a degree, clockwise from grid north |
| `turn_tenths` | -1799 to 1800 tenths of a degree. Right is positive, and left is negative |
| `offset_m.north`, `offset_m.east` | How far to walk, in metres. South and west are negative |
| `arrival` | `seeking` if distance plus precision exceeds the tolerance, `settling` until `fixes_needed` fixes in a row are within it, and then `arrived` |

Many receivers give no heading while they stand still. For such a fix, call `guide_without_heading`
in place of `guide`. No value of `heading_tenths` means "none".

```c
stakeout_FixWithoutHeading still = {.position = fix.position, .precision_mm = 14};
stakeout_GuidanceWithoutTurnOrBadFix bare =
    stakeout_Stakeout_guide_without_heading(&stakeout, &still);
if (bare.kind != stakeout_GuidanceWithoutTurnOrBadFix_ok) return 1;  // bare.failed says why.

// Prints "bearing 323.1".
if (bare.ok.bearing_tenths.is_some) printf("bearing %.1f\n", bare.ok.bearing_tenths.value / 10.0);
```

That answer has no `turn_tenths` at all, so take any earlier turn off the screen. Exactly on the
corner it has no bearing either, and `bearing_tenths.is_some` is false. Its other fields are as
above, and the two calls mix freely in a run.

A `stakeout_Stakeout` is a small struct that needs no freeing. Use only one that `load` returned,
and from one thread at a time. A refused corner leaves the one that you already have as it was, so
stop sending fixes to that, or it will lead to the previous corner.

## What's proved

- Arrival is never reported while distance plus stated precision exceeds the tolerance. It's
  reported exactly when the last `fixes_needed` fixes since `load` were all accepted and within
  tolerance.
- The distance is the true one, rounded up to a millimetre, with no overflow anywhere in the zone.
- A corner loads exactly when its zone's limits are in order and within a million kilometres of the
  origin, it's inside that zone, its tolerance isn't negative, and `fixes_needed` is at least 2.
- A fix is refused exactly when it's outside the zone, it has a heading that isn't from 0 to 3600,
  or its precision is negative.
- A refusal gives the first reason that applies, in the order of the two sentences above.
- The turn is greater than -180 degrees and at most 180, and takes the heading to the reported bearing.
- Exactly on the corner, the bearing is the heading, and the turn is 0. With no heading, there's no
  bearing there. The answer for a fix with no heading never has a turn, since its type has none.
- Leaving out a heading that's in range changes no distance, offset or arrival state, for that fix
  or a later one, and no bearing off the corner.
- Each offset is right to a hundredth of a millimetre.
- Off the corner, the bearing is right to the nearest tenth of a degree. Within a hundred-millionth
  of a degree of halfway between two tenths, it may be either.
- No call allocates, frees or panics, whatever numbers it's given, and each always returns.

## Where the proofs stop

- They're about the Stet source, and trust the compiler and the processor's floating point.
- They take each fix at its word. A receiver that's farther off than its stated precision can still
  cause a false arrival.
- They hold for a `stakeout_Stakeout` that `load` returned, and that only `guide` and
  `guide_without_heading` have changed since. One that C has zeroed or overwritten isn't covered. It
  can refuse good fixes, report a false arrival, or abort the controller.
- A bearing is judged by a table of sines and cosines, which Stet's `to_radians`, `sin` and `cos`
  work out when the library is built. The proof takes those as right, and the code's own table uses
  `to_radians` too. proofs/direction.stet has its steps.

## What's only tested

- That bearings agree with `atan2`, both Stet's and C's. Those sines and cosines are checked against
  C's too, a hundred-millionth of a degree each side of all 3600 edges between bearings.
- The built library as C sees it. test/hosts.sh makes a release, runs the first example above,
  and checks a million random fixes, with and without headings, while it counts calls to the
  allocator. It needs `cc` with a GNU-style linker, and GNU coreutils.
- The C caller: the sample walk, how it shows every turn and a fix with no heading, each refusal,
  and where it stops, including when a walk is cut off at any byte, or a read or a write fails
  partway.

To check all of it, run `stet prove --thorough`, and then `stet test --thorough --scripts`.
