// The terms that stakeout.stet's claims are written in. Nothing here runs. They don't use the
// code's tests or constants, since a slip in one of those would then change the claims too.

part of stakeout

spec fn is_loadable(target: Target) -> Bool {
  is_allowed(target.zone)
    and is_inside(target.corner, target.zone)
    and target.tolerance_mm >= 0
    and target.fixes_needed >= 2
}

// A zone's limits may be equal, and may be up to a million kilometres from the origin.
spec fn is_allowed(zone: Zone) -> Bool {
  limit_mm = 1_000_000 * 1000 * 1000
  -limit_mm <= zone.south_west.easting_mm <= zone.north_east.easting_mm <= limit_mm
    and -limit_mm <= zone.south_west.northing_mm <= zone.north_east.northing_mm <= limit_mm
}

spec fn is_inside(point: Point, zone: Zone) -> Bool {
  zone.south_west.easting_mm <= point.easting_mm <= zone.north_east.easting_mm
    and zone.south_west.northing_mm <= point.northing_mm <= zone.north_east.northing_mm
}

spec fn is_usable(fix: AnyFix, zone: Zone) -> Bool {
  is_inside(fix.position, zone)
    and (if fix.heading_tenths is some(heading) { 0 <= heading <= 3600 })
    and fix.precision_mm >= 0
}

// Whether the corner is within tolerance of a fix, even after allowing for its precision.
spec fn is_good(fix: AnyFix, target: Target) -> Bool {
  is_usable(fix, target.zone)
    and is_within(fix.position, target.corner, target.tolerance_mm - fix.precision_mm)
}

spec fn Target.with_tolerance(self, tolerance_mm: Int) -> Target { Target { ..self, tolerance_mm } }

// A fix, the tolerance that it came under, and the narrowest that has been in force since then.
data SentFix { fix: AnyFix, tolerance_mm: Int, narrowest_mm: Int }

spec fn AnyFix.sent_to(self, target: Target) -> SentFix {
  SentFix { fix: self, tolerance_mm: target.tolerance_mm, narrowest_mm: target.tolerance_mm }
}

spec fn narrowed(fixes: [SentFix], tolerance_mm: Int) -> [SentFix] {
  require tolerance_mm >= 0

  fixes.map(sent => SentFix { ..sent, narrowest_mm: min(sent.narrowest_mm, tolerance_mm) })
}

// A fix counts toward arrival while it's good by the tolerance in force, and by every other since
// it came.
spec fn still_counts(sent: SentFix, target: Target) -> Bool {
  is_good(sent.fix, target) and is_good(sent.fix, target.with_tolerance(sent.narrowest_mm))
}

spec fn ends_with_counting_fixes(fixes: [SentFix], count: Int, target: Target) -> Bool {
  0 <= count <= fixes.size
    and every i in fixes.size - count..fixes.size { still_counts(fixes[i], target) }
}

// How many of the last fixes, in a row, still count.
spec fn run_length(fixes: [SentFix], target: Target) -> Int {
  claim ends_with_counting_fixes(fixes, result, target)
  claim result == fixes.size or not still_counts(fixes[fixes.size - 1 - result], target)

  last = fixes.last() else return 0
  if still_counts(last, target) { run_length(fixes[..fixes.size - 1], target) + 1 } else { 0 }
}

// Whether the run begins where a narrower tolerance took a fix out of it. That fix was good when it
// came, so it wasn't a bad one that broke the run.
spec fn was_cut(fixes: [SentFix], target: Target) -> Bool {
  // That can't happen until the tolerance has been narrowed.
  claim if result {
    any sent in fixes {
      sent.tolerance_mm > min(sent.narrowest_mm, target.tolerance_mm)
    }
  }

  before = fixes.get(fixes.size - 1 - run_length(fixes, target)) else return false
  is_good(before.fix, target.with_tolerance(before.tolerance_mm))
}

// Whether an accepted fix got the right arrival state. It took the walk from `before` to `after`.
spec fn is_right_arrival(arrival: Arrival, fix: AnyFix, before: Stakeout, after: Stakeout) -> Bool {
  target = after.target
  has_arrived = arrival is :arrived
  has_enough = ends_with_counting_fixes(after.fixes, target.fixes_needed, target)

  // Arrival is never reported while distance plus precision exceeds the tolerance.
  is_close_enough = if has_arrived {
    is_within(fix.position, target.corner, target.tolerance_mm - fix.precision_mm)
  }

  // It's never reported until enough fixes in a row count.
  is_not_early = if has_arrived { has_enough }

  // It can only be late if over 32 fixes are needed, and a narrower tolerance has cut the run.
  is_not_late = if has_enough {
    has_arrived or (target.fixes_needed > 32 and was_cut(after.fixes, target))
  }

  // Even then each good fix counts, so it's no later than if the corner had been loaded again.
  is_counted = if is_good(fix, target) {
    after.run.fix_count == min(before.run.fix_count + 1, Int.max_value())
      and has_arrived == (after.run.fix_count >= target.fixes_needed)
  }

  is_close_enough
    and is_not_early
    and is_not_late
    and is_counted
    and (arrival is :seeking) == not is_good(fix, target)
}

// Whether these are the reaches of the run that the fixes end with, whatever tolerance judges it.
spec fn is_run_of(reaches: [Int], fixes: [SentFix], target: Target) -> Bool {
  every tolerance_mm: Int {
    true_count(reaches, tolerance_mm) == run_length(fixes, target.with_tolerance(tolerance_mm))
  }
}

spec fn has_same_target_and_run(one: Stakeout, other: Stakeout) -> Bool {
  one.target == other.target and identical(one.run, other.run)
}

// Whether a measurement, if there is one, was sent just this fix, and was told to skip it exactly
// if it's refused or too imprecise.
spec fn was_sent(fix: AnyFix, before: Measurement?, after: Measurement?, target: Target) -> Bool {
  earlier = before else return after is none
  later = after else return false
  last = later.sent.last() else return false

  is_taken = is_usable(fix, target.zone) and fix.precision_mm <= target.tolerance_mm
  later.plan == earlier.plan
    and later.sent == earlier.sent + [last]
    and if last is some(sample) {
      is_taken and sample.position == fix.position and sample.precision_mm == fix.precision_mm
    } else {
      not is_taken
    }
}
