// These go through a Stakeout, as a controller does.

import ./grid { Zone }
import ./helpers { point, send }
import ./stakeout { Stakeout, Target }

const target = Target {
  zone: Zone { south_west: point(0, 0), north_east: point(100_000, 100_000) },
  corner: point(50_000, 50_000),
  tolerance_mm: 30,
  fixes_needed: 2,
}

fn measuring(fix_count: Int, spread_limit_mm: Int) -> Stakeout {
  var stakeout = Stakeout.load(target)
  stakeout.measure(Plan { fix_count, spread_limit_mm })
  stakeout
}

fn Stakeout.stake(self) -> Stake {
  :finished(stake) = @record() else panic("the measurement hasn't finished")
  stake
}

fn progress(
  fixes_taken: Int,
  fix_count: Int,
  skipped: Int = 0,
  restarts: Int = 0,
  is_too_imprecise: Bool = false,
) -> Record {
  :measuring(Progress { fixes_taken, fix_count, skipped, restarts, is_too_imprecise })
}

test "the record has no measurement, then its progress, and then a result that stays" {
  var stakeout = Stakeout.load(target)
  expect stakeout.record() == :no_measurement

  stakeout.measure(Plan { fix_count: 3, spread_limit_mm: 20 })
  _ = send(edit stakeout, 50_002, 50_003, 900, 12)
  expect stakeout.record() == progress(1, 3)

  _ = send(edit stakeout, 50_004, 50_005, none, 14)
  _ = send(edit stakeout, 50_003, 50_004, none, 10)
  stake = Stake {
    passes: true,
    position: point(50_003, 50_004),
    miss_mm: 5,
    offset_m: Offset { east: -0.003, north: -0.004 },
    spread_mm: 2,
    worst_precision_mm: 14,
    fix_count: 3,
    skipped: 0,
    restarts: 0,
    tolerance_mm: 30,
  }

  expect stakeout.stake() == stake

  _ = send(edit stakeout, each(53_000, 50_003, -1), 50_004, 0, 12)
  expect stakeout.stake() == stake
}

test "a stake passes exactly at the tolerance, and fails a millimetre over" {
  (precision_mm, passes) = each((25, true), (26, false))
  var stakeout = measuring(2, 20)
  _ = send(edit stakeout, 50_003, 50_004, none, precision_mm)
  _ = send(edit stakeout, 50_003, 50_004, none, 12)
  expect stakeout.stake().passes == passes
}

test "a spread may reach its limit, and a millimetre more restarts" {
  var steady = measuring(2, 40), moved = measuring(2, 39)
  for easting in [50_020, 49_980] {
    expect send(edit steady, easting, 50_000, none, 14) == "seeking"
    expect send(edit moved, easting, 50_000, none, 14) == "seeking"
  }

  expect steady.stake().passes and steady.stake().spread_mm == 40
  expect moved.record() == progress(1, 2, restarts: 1)
}

test "a fix from before the measurement counts toward arrival, and isn't averaged" {
  var stakeout = Stakeout.load(target)
  expect send(edit stakeout, 50_000, 50_000, 0, 12) == "settling"
  stakeout.measure(Plan { fix_count: 2, spread_limit_mm: 5 })
  expect send(edit stakeout, 50_001, 49_999, 0, 12) == "arrived"
  expect send(edit stakeout, 50_002, 49_998, 0, 12) == "arrived"
  expect stakeout.stake().position == point(50_002, 49_998)
}

test "a refused or imprecise fix is only counted" {
  var stakeout = measuring(2, 20)
  _ = send(edit stakeout, 50_100, 50_000, 0, 30)
  _ = send(edit stakeout, 90_000, 90_000, 0, 31)
  _ = send(edit stakeout, -1, 0, 0, 12)
  _ = send(edit stakeout, 50_100, 50_000, 3601, 12)
  _ = send(edit stakeout, 50_100, 50_000, none, -1)
  expect stakeout.record() == progress(1, 2, skipped: 4)
}

test "a pole that creeps restarts, and the dropped fixes' precision goes with them" {
  var stakeout = measuring(3, 10)
  _ = send(edit stakeout, 50_000, 50_000, 0, 29)
  _ = send(edit stakeout, -1, 0, 0, 12)
  for northing in [50_006, 50_012, 50_012, 50_013] {
    _ = send(edit stakeout, 50_000, northing, 0, 12)
  }

  stake = stakeout.stake()
  expect stake.passes and stake.position == point(50_000, 50_012) and stake.worst_precision_mm == 12
  expect stake.skipped == 1 and stake.restarts == 1
}

test "beginning again discards the fixes and the counts" {
  var stakeout = measuring(each(2, 3), 5)
  for easting in [-1, 0, 50_000, 50_000] { _ = send(edit stakeout, easting, 50_000, 0, 12) }
  stakeout.measure(Plan { fix_count: 1_000_000, spread_limit_mm: 0 })
  expect stakeout.record() == progress(0, 1_000_000)
}

test "a bad plan is refused, its count first, and the old measurement can still finish" {
  var stakeout = measuring(2, 20)
  _ = send(edit stakeout, 50_003, 50_004, 0, 12)

  fix_count = each(1, 0, -1, 1_000_001, Int.min_value(), Int.max_value())
  spread_limit_mm = each(-1, Int.min_value())
  expect stakeout.measure(Plan { fix_count, spread_limit_mm }) fails :fix_count_out_of_range
  expect stakeout.measure(Plan { fix_count, spread_limit_mm: 5 }) fails :fix_count_out_of_range
  expect stakeout.measure(Plan { fix_count: 2, spread_limit_mm }) fails :negative_spread_limit
  expect stakeout.record() == progress(1, 2)

  _ = send(edit stakeout, 50_003, 50_004, 0, 12)
  expect stakeout.stake().passes
}

test "a miss plus a huge precision doesn't overflow into a pass" {
  most = Int.max_value()
  var stakeout = Stakeout.load(Target { ..target, tolerance_mm: most })
  stakeout.measure(Plan { fix_count: 2, spread_limit_mm: most })
  (precision_mm, passes) = each((most - 5, true), (most, false))
  _ = send(edit stakeout, 0, 0, none, precision_mm)
  _ = send(edit stakeout, 99_994, 99_992, none, 0)
  expect stakeout.stake().miss_mm == 5 and stakeout.stake().passes == passes
}

test "a finished measurement gives the tolerance in force and its verdict, and is else the same" {
  var stakeout = measuring(2, 20)
  for _ in 0..2 { _ = send(edit stakeout, 50_012, 50_016, none, 14) }

  stake = stakeout.stake()
  for (tolerance_mm, passes) in [(34, true), (33, false), (0, false), (Int.max_value(), true)] {
    stakeout.set_tolerance(tolerance_mm)
    expect stakeout.stake() == Stake { ..stake, passes, tolerance_mm }
  }
}

test "a wider tolerance takes later fixes, and doesn't bring back a skipped one" {
  var stakeout = measuring(2, 20)
  for precision_mm in [35, 12] { _ = send(edit stakeout, 50_100, 50_000, none, precision_mm) }
  stakeout.set_tolerance(40)
  expect stakeout.record() == progress(1, 2, skipped: 1)

  _ = send(edit stakeout, 50_102, 50_000, none, 35)
  expect stakeout.stake().position == point(50_101, 50_000)
}

test "a narrower tolerance skips later fixes, and keeps a held one that it would have skipped" {
  var stakeout = measuring(2, 20)
  _ = send(edit stakeout, 50_000, 50_000, none, 25)
  stakeout.set_tolerance(20)
  expect stakeout.record() == progress(1, 2, is_too_imprecise: true)

  for precision_mm in [21, 20] { _ = send(edit stakeout, 50_000, 50_000, none, precision_mm) }

  stake = stakeout.stake()
  expect not stake.passes and stake.worst_precision_mm == 25 and stake.skipped == 1
}

// These are small, so that generated fixes fall on both sides of the spread limit and the
// tolerance.
type Stray = Int where -4 <= it <= 4
type Precision = Int where -1 <= it <= 7
type FixCount = Int where 1 <= it <= 5
type SpreadLimit = Int where -1 <= it <= 8
type Tolerance = Int where 0 <= it <= 9
data Reading { east: Stray, north: Stray, precision: Precision, has_heading: Bool }
type Step = fixes(List<Reading>) | measure(FixCount, SpreadLimit) | tolerance(Tolerance) | load

// The zone ends 3 mm east of the corner.
const tight = Target {
  ..target,
  zone: Zone { south_west: point(0, 0), north_east: point(50_003, 100_000) },
  tolerance_mm: 6,
}

fn range_of(numbers: [Int]) -> Int { (numbers.max() else 0) - (numbers.min() else 0) }

fn spread_of(readings: [Reading]) -> Int {
  max(range_of(readings.map(fix => fix.east)), range_of(readings.map(fix => fix.north)))
}

// `round` takes a half away from 0, which is the corner here.
fn mean_of(strays: [Int]) -> Int {
  (F64(strays.sum()) / F64(strays.size)).round().to_int() else panic("there are no fixes")
}

// A plain model, which works the record out afresh from every fix since the measurement began.
// Each has the tolerance that it came under.
fn expected_record(plan: Plan, sent: [(Reading, Int)], tolerance_mm: Int) -> Record {
  var taken = List<Reading>(), skipped = 0, restarts = 0
  for (reading, tolerance_then_mm) in sent {
    if taken.size == plan.fix_count { break }
    if reading.east > 3 or reading.precision < 0 or reading.precision > tolerance_then_mm {
      skipped += 1
    } else if spread_of(taken + [reading]) > plan.spread_limit_mm {
      taken = [reading]
      restarts += 1
    } else {
      taken.push(reading)
    }
  }

  if taken.size < plan.fix_count {
    is_too_imprecise = taken.any(fix => fix.precision > tolerance_mm)
    return progress(taken.size, plan.fix_count, skipped, restarts, is_too_imprecise)
  }

  east = mean_of(taken.map(fix => fix.east))
  north = mean_of(taken.map(fix => fix.north))
  var miss_mm = 0
  while miss_mm * miss_mm < east * east + north * north { miss_mm += 1 }
  worst_precision_mm = taken.map(fix => fix.precision).max() else panic("there are no fixes")
  :finished(Stake {
    passes: miss_mm + worst_precision_mm <= tolerance_mm,
    position: point(50_000 + east, 50_000 + north),
    miss_mm,
    offset_m: Offset { east: F64(-east) / 1000.0, north: F64(-north) / 1000.0 },
    spread_mm: spread_of(taken),
    worst_precision_mm,
    fix_count: plan.fix_count,
    skipped,
    restarts,
    tolerance_mm,
  })
}

test "the record agrees with a plain model, and arrival with a twin that never measures" (
  steps: List<Step>,
) {
  var stakeout = Stakeout.load(tight), twin = Stakeout.load(tight)
  var plan: Plan? = none, sent = List<(Reading, Int)>(), tolerance_mm = 6
  for step in steps {
    match step {
      :load => {
        stakeout = Stakeout.load(tight)
        twin = Stakeout.load(tight)
        plan = none
        tolerance_mm = 6
      }
      :tolerance(next) => {
        stakeout.set_tolerance(next)
        twin.set_tolerance(next)
        tolerance_mm = next
      }
      :measure(fix_count, spread_limit_mm) => {
        next = Plan { fix_count, spread_limit_mm }
        if fix_count < 2 or spread_limit_mm < 0 {
          expect stakeout.measure(next) fails _
        } else {
          stakeout.measure(next)
          plan = next
          sent.clear()
        }
      }
      :fixes(readings) => for reading in readings {
        (easting, northing) = (50_000 + reading.east, 50_000 + reading.north)
        heading: Int? = if reading.has_heading { 900 } else { none }
        expect send(edit stakeout, easting, northing, heading, reading.precision)
          == send(edit twin, easting, northing, heading, reading.precision)
        sent.push((reading, tolerance_mm))
      }
    }

    if plan is some(current) {
      expect stakeout.record() == expected_record(current, sent, tolerance_mm)
    } else {
      expect stakeout.record() == :no_measurement
    }
  }
}
