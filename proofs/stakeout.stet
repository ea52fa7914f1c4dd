// Why a Stakeout's run keeps step with the fixes that it was sent.

part of stakeout

proof fn run_grows(
  reaches: [Int],
  fixes: [SentFix],
  fix: AnyFix,
  distance_mm: Int,
  target: Target,
) {
  require is_run_of(reaches, fixes, target) and is_good(fix, target)
  require is_within(fix.position, target.corner, distance_mm)
  require not is_within(fix.position, target.corner, distance_mm - 1)
  claim is_run_of(reaches + [distance_mm + fix.precision_mm], fixes + [fix.sent_to(target)], target)

  prove every tolerance_mm: Int {
    still_counts(fix.sent_to(target), target.with_tolerance(tolerance_mm))
      == (distance_mm + fix.precision_mm <= tolerance_mm)
  }
}

// A fix that's out of tolerance when it comes ends the run, whatever tolerance judges it later.
proof fn run_ends(fixes: [SentFix], fix: AnyFix, distance_mm: Int, target: Target) {
  require not is_within(fix.position, target.corner, distance_mm - 1)
  require distance_mm > target.tolerance_mm - fix.precision_mm
  claim is_run_of([], fixes + [fix.sent_to(target)], target)

  square_grows(target.tolerance_mm - fix.precision_mm, distance_mm - 1)
}

proof fn narrowing_limits_count(fixes: [SentFix], cut_mm: Int, tolerance_mm: Int, target: Target) {
  require cut_mm >= 0
  claim run_length(narrowed(fixes, cut_mm), target.with_tolerance(tolerance_mm))
    == run_length(fixes, target.with_tolerance(min(tolerance_mm, cut_mm)))

  if not fixes.is_empty() {
    last = fixes.size - 1
    narrowing_limits_count(fixes[..last], cut_mm, tolerance_mm, target)
    good_by_both(fixes[last].fix, tolerance_mm, cut_mm, target)
    good_by_both(fixes[last].fix, fixes[last].narrowest_mm, cut_mm, target)
    prove narrowed(fixes, cut_mm)[..last] == narrowed(fixes[..last], cut_mm)
  }
}

proof fn run_is_cut(reaches: [Int], fixes: [SentFix], cut_mm: Int, target: Target) {
  require is_run_of(reaches, fixes, target) and cut_mm >= 0
  claim is_run_of(kept_by(reaches, cut_mm), narrowed(fixes, cut_mm), target)

  cut_limits_counts(reaches, cut_mm)
  prove every tolerance_mm: Int {
    true_count(kept_by(reaches, cut_mm), tolerance_mm)
      == run_length(narrowed(fixes, cut_mm), target.with_tolerance(tolerance_mm))
  } by {
    narrowing_limits_count(fixes, cut_mm, tolerance_mm, target)
  }
}

// Whichever fix the run now stops at was good when it came, unless the run already stopped there.
proof fn cut_is_seen(fixes: [SentFix], cut_mm: Int, target: Target) {
  require cut_mm >= 0
  require every sent in fixes { sent.narrowest_mm <= sent.tolerance_mm }

  spec after = narrowed(fixes, cut_mm)
  spec count = run_length(after, target.with_tolerance(cut_mm))
  claim if count < run_length(fixes, target)
      or (count == run_length(fixes, target) and was_cut(fixes, target)) {
    was_cut(after, target.with_tolerance(cut_mm))
  }

  if count < run_length(fixes, target) {
    sent = fixes[fixes.size - 1 - count]
    good_by_both(sent.fix, sent.narrowest_mm, sent.tolerance_mm, target)
  }
}

proof fn good_by_both(fix: AnyFix, one_mm: Int, other_mm: Int, target: Target) {
  claim is_good(fix, target.with_tolerance(min(one_mm, other_mm)))
    == (is_good(fix, target.with_tolerance(one_mm))
      and is_good(fix, target.with_tolerance(other_mm)))

  square_grows(one_mm - fix.precision_mm, other_mm - fix.precision_mm)
}

proof fn square_grows(low: Int, high: Int) {
  claim if 0 <= low <= high { low * low <= high * high }
}
