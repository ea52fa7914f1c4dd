// Rules that compare two walks. A claim is about one call, so each rule is a function that makes
// the real calls. Nothing calls these functions, which are only `pub` so that they're proved.
//
// Each takes two walks with the same target and the same run, and claims that they end that way
// too. So the rules hold through any sequence of fixes and changes of tolerance.

part of stakeout

// A fix that's sent to one walk with its heading, and to the other without, gets the same answer
// in both, apart from the turn.
pub fn heading_changes_only_the_turn(edit one: Stakeout, edit other: Stakeout, fix: Fix) -> Bool {
  proved require has_same_target_and_run(one, other)
  proved require 0 <= fix.heading_tenths <= 3600
  claim result
  claim has_same_target_and_run(one, other)

  bare_fix = FixWithoutHeading { position: fix.position, precision_mm: fix.precision_mm }
  full = one.guide(fix) catch reason {
    _ = other.guide_without_heading(bare_fix) catch other_reason { return other_reason == reason }
    return false
  }

  bare = other.guide_without_heading(bare_fix) catch _ { return false }
  bare.arrival == full.arrival
    and bare.distance_mm == full.distance_mm
    and bare.offset_m == full.offset_m
    and (fix.position == one.target.corner or bare.bearing_tenths == full.bearing_tenths)
}

// A fix gets the same answer in both walks, whatever each has been measuring. One may begin to
// measure at any time, since `measure` claims that it keeps the target and the run.
pub fn measuring_changes_no_guidance(
  edit one: Stakeout,
  edit other: Stakeout,
  fix: Fix,
  has_heading: Bool,
) -> Bool {
  proved require has_same_target_and_run(one, other)
  claim result
  claim has_same_target_and_run(one, other)

  if has_heading {
    full = one.guide(fix) catch reason {
      _ = other.guide(fix) catch other_reason { return other_reason == reason }
      return false
    }

    return (other.guide(fix) == full) catch _ { false }
  }

  bare_fix = FixWithoutHeading { position: fix.position, precision_mm: fix.precision_mm }
  bare = one.guide_without_heading(bare_fix) catch reason {
    _ = other.guide_without_heading(bare_fix) catch other_reason { return other_reason == reason }
    return false
  }

  (other.guide_without_heading(bare_fix) == bare) catch _ { false }
}

// Giving both walks the same new tolerance can't make their later answers differ.
pub fn tolerance_keeps_runs_the_same(edit one: Stakeout, edit other: Stakeout, tolerance_mm: Int) {
  proved require has_same_target_and_run(one, other) and tolerance_mm >= 0
  claim succeeds and has_same_target_and_run(one, other)

  one.set_tolerance(tolerance_mm)
  other.set_tolerance(tolerance_mm)
}
