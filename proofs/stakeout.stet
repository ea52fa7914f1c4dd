// Why a Stakeout's run keeps step with the fixes that it was sent.

part of stakeout

proof fn run_grows(
  reaches: [Int],
  fixes: [SentFix],
  fix: AnyFix,
  distance_mm: Int,
  target: Target,
) {
  require is_run_of(reaches, fixes, target) and is_good(fix, target)
  require is_within(fix.position, target.corner, distance_mm)
  require not is_within(fix.position, target.corner, distance_mm - 1)
  claim is_run_of(reaches + [distance_mm + fix.precision_mm], fixes + [fix.sent_to(target)], target)

  prove every tolerance_mm: Int {
    still_counts(fix.sent_to(target), target.with_tolerance(tolerance_mm))
      == (distance_mm + fix.precision_mm <= tolerance_mm)
  }
}
