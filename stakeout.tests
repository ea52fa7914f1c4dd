import ./grid { max_coordinate_mm }
import ./helpers { point, send }

const utm = Zone { south_west: point(0, 0), north_east: point(1_000_000_000, 10_000_000_000) }
const corner = point(500_000_000, 4_650_000_000)
const target = Target { zone: utm, corner, tolerance_mm: 30, fixes_needed: 3 }

// A fix that's this far east and north of the corner.
fn fix_at(east_mm: Int, north_mm: Int, heading_tenths: Int = 0, precision_mm: Int = 0) -> Fix {
  position = point(corner.easting_mm + east_mm, corner.northing_mm + north_mm)
  Fix { position, heading_tenths, precision_mm }
}

fn Fix.without_heading(self) -> FixWithoutHeading {
  FixWithoutHeading { position: @position, precision_mm: @precision_mm }
}

test "a walker who faces east, with the corner to the north-west, turns left" {
  var stakeout = Stakeout.load(target)
  guidance = stakeout.guide(fix_at(3000, -4000, heading_tenths: 900))
  expect guidance.distance_mm == 5000
  expect guidance.bearing_tenths == 3231 and guidance.turn_tenths == -1269
  expect guidance.offset_m == Offset { east: -3.0, north: 4.0 }
}

test "a walker who is exactly on the corner isn't turned" {
  var stakeout = Stakeout.load(target)
  guidance = stakeout.guide(fix_at(0, 0, heading_tenths: 1234))
  expect guidance.distance_mm == 0 and guidance.bearing_tenths == 1234 and guidance.turn_tenths == 0
}

test "a fix with no heading gets all but the turn" {
  var stakeout = Stakeout.load(target)
  guidance = stakeout.guide_without_heading(fix_at(3000, -4000).without_heading())
  expect guidance.distance_mm == 5000 and guidance.bearing_tenths == 3231
  expect guidance.offset_m == Offset { east: -3.0, north: 4.0 } and guidance.arrival == :seeking
}

test "exactly on the corner, a fix with no heading has no bearing, even after one that had" {
  var stakeout = Stakeout.load(target)
  _ = stakeout.guide(fix_at(3, 4, heading_tenths: 900))
  expect stakeout.guide_without_heading(fix_at(0, 0).without_heading()).bearing_tenths is none
  expect stakeout.guide_without_heading(fix_at(0, -1).without_heading()).bearing_tenths == 0
}

test "a fix with no heading is refused for its position, and then for its precision" {
  var stakeout = Stakeout.load(target)
  outside = FixWithoutHeading { position: point(-1, 0), precision_mm: each(0, -1) }
  expect stakeout.guide_without_heading(outside) fails :outside_zone

  negative = FixWithoutHeading { position: corner, precision_mm: -1 }
  expect stakeout.guide_without_heading(negative) fails :negative_precision
}

test "a heading of 360 degrees is north" {
  var stakeout = Stakeout.load(target)
  expect stakeout.guide(fix_at(-10, 0, heading_tenths: 3600)).turn_tenths == 900
  expect stakeout.guide(fix_at(0, 0, heading_tenths: 3600)).bearing_tenths == 0
}

test "a walker is guided right across the largest zone" {
  limit = max_coordinate_mm
  zone = Zone { south_west: point(-limit, -limit), north_east: point(limit, limit) }
  var stakeout = Stakeout.load(Target { ..target, zone, corner: zone.north_east })
  guidance = stakeout.guide(Fix { ..fix_at(0, 0), position: zone.south_west })
  expect guidance.distance_mm == 2_828_427_124_747 and guidance.bearing_tenths == 450
  expect guidance.offset_m == Offset { east: 2e9, north: 2e9 }
}

test "a zone may have no width or no height, and a tolerance may be 0" {
  north_east = each(
    point(corner.easting_mm, corner.northing_mm + 10),
    point(corner.easting_mm + 10, corner.northing_mm),
    corner,
  )
  zone = Zone { south_west: corner, north_east }
  var stakeout = Stakeout.load(Target { zone, corner, tolerance_mm: 0, fixes_needed: 2 })
  expect stakeout.guide(fix_at(0, 0)).arrival == :settling
  expect stakeout.guide(fix_at(0, 0)).arrival == :arrived
}

test "a bad fix is refused, with the reason" {
  var stakeout = Stakeout.load(target)
  position = each(point(-1, 0), point(0, 10_000_000_001), point(Int.min_value(), Int.max_value()))
  expect stakeout.guide(Fix { ..fix_at(0, 0), position }) fails :outside_zone
  expect stakeout.guide(fix_at(0, 0, heading_tenths: each(-1, 3601))) fails :heading_out_of_range
  expect stakeout.guide(fix_at(0, 0, precision_mm: -1)) fails :negative_precision
}

test "a bad target is refused, with the reason" {
  backward = Zone { south_west: utm.north_east, north_east: utm.south_west }
  expect Stakeout.load(Target { ..target, zone: backward }) fails :invalid_zone

  swapped = point(corner.northing_mm, corner.easting_mm)
  expect Stakeout.load(Target { ..target, corner: swapped }) fails :corner_outside_zone
  expect Stakeout.load(Target { ..target, tolerance_mm: -1 }) fails :negative_tolerance
  expect Stakeout.load(Target { ..target, fixes_needed: each(1, 0, -1) }) fails :too_few_fixes
}

test "a fix that's wrong in several ways gets the first reason" {
  var stakeout = Stakeout.load(target)
  (heading_tenths, precision_mm) = each((3601, 0), (0, -1), (3601, -1))
  outside = Fix { position: point(-1, 0), heading_tenths, precision_mm }
  expect stakeout.guide(outside) fails :outside_zone
  expect stakeout.guide(fix_at(0, 0, 3601, precision_mm: -1)) fails :heading_out_of_range
}

test "a target that's wrong in several ways gets the first reason" {
  var bad = Target { ..target, tolerance_mm: -1, fixes_needed: 1 }
  expect Stakeout.load(bad) fails :negative_tolerance

  bad.corner = point(-1, 0)
  expect Stakeout.load(bad) fails :corner_outside_zone

  bad.zone.north_east.northing_mm = max_coordinate_mm + 1
  expect Stakeout.load(bad) fails :invalid_zone
}

// What each fix of a walk gets, as words. The fixes at `without_heading` are sent with no heading.
fn Stakeout.send_all(edit self, walk: [Fix], without_heading: [Int] = []) -> Text {
  var words = List<Text>()
  for i, fix in walk {
    heading: Int? = if without_heading.has(i) { none } else { fix.heading_tenths }
    at = fix.position
    words.push(send(edit self, at.easting_mm, at.northing_mm, heading, fix.precision_mm))
  }

  words.join(" ")
}

// Sends a walk to a corner that has just been loaded.
fn arrivals(walk: [Fix], fixes_needed: Int = 3, without_heading: [Int] = []) -> Text {
  var stakeout = Stakeout.load(Target { ..target, fixes_needed })
  stakeout.send_all(walk, without_heading)
}

// Sends fixes on the corner, so that each one's precision is all that counts against the tolerance.
fn Stakeout.stand(edit self, precisions: [Int]) -> Text {
  @send_all(precisions.map(precision_mm => fix_at(0, 0, precision_mm: precision_mm)))
}

const good = fix_at(3, 4, precision_mm: 10)

test "arrival takes several fixes in a row, and lasts while they do" {
  expect arrivals([fix_at(900, 0), good, good, good, good])
    == "seeking settling settling arrived arrived"
}

test "fixes with no heading count toward arrival, alone or among others" {
  walk = [good, good, good]
  expect arrivals(walk, without_heading: [0, 1, 2]) == "settling settling arrived"
  expect arrivals(walk, without_heading: [each(0..3)]) == "settling settling arrived"
}

test "one stray or imprecise fix ends an arrival, and the count starts again" {
  bad = each(
    fix_at(31, 0),
    fix_at(0, 0, precision_mm: 31),
    fix_at(9, 0, precision_mm: Int.max_value()),
  )
  expect arrivals([good, good, good, bad, good, good, good])
    == "settling settling arrived seeking settling settling arrived"
}

test "a refused fix breaks a run" {
  bad = each(
    fix_at(0, 0, heading_tenths: -1),
    fix_at(0, 0, precision_mm: -1),
    fix_at(-500_000_001, 0),
  )
  expect arrivals([good, good, bad, good, good, good])
    == "settling settling refused settling settling arrived"
}

test "a fix exactly at the tolerance counts, and one a fraction of a millimetre over doesn't" {
  expect arrivals([fix_at(12, 16, precision_mm: 10)]) == "settling"
  expect arrivals([fix_at(20, 1, precision_mm: 10)]) == "seeking"  // 20.025 mm away
}

test "a distance whose square wraps to 0 in 64 bits isn't an arrival" {
  far = fix_at(0, 1 << 32)
  expect arrivals([far, far, far]) == "seeking seeking seeking"
}

// These are small, so that generated fixes fall on both sides of the tolerance.
type Stray = Int where -20 <= it <= 20
type Precision = Int where -1 <= it <= 20
type FixesNeeded = Int where 2 <= it <= 5

test "arrival agrees with a plain model" (
  steps: List<(Stray, Stray, Precision, Bool)>,
  fixes_needed: FixesNeeded,
) {
  var walk = List<Fix>(), passes = List<Bool>(), expected = List<Text>()
  var without_heading = List<Int>()
  for (east, north, precision, has_heading) in steps {
    if not has_heading { without_heading.push(walk.size) }
    walk.push(fix_at(east, north, precision_mm: precision))
    is_close = F64(east * east + north * north).sqrt() + F64(precision) <= 30.0
    passes.push(precision >= 0 and is_close)

    has_arrived = passes.last_items(fixes_needed).count(passed => passed) == fixes_needed
    expected.push(
      if precision < 0 {
        "refused"
      } else if has_arrived {
        "arrived"
      } else if is_close {
        "settling"
      } else {
        "seeking"
      }
    )
  }

  expect arrivals(walk, fixes_needed) == expected.join(" ")
  expect arrivals(walk, fixes_needed, without_heading) == expected.join(" ")
}

test "a run carries on under a tolerance that its fixes are within, which applies at once" {
  var stakeout = Stakeout.load(target)
  expect stakeout.stand([17, 12]) == "settling settling"

  tolerance_mm = each(17, 30, 50, Int.max_value() - 1)
  stakeout.set_tolerance(tolerance_mm)
  expect stakeout.stand([tolerance_mm, tolerance_mm + 1]) == "arrived seeking"
}

test "fixes that only a mistyped tolerance let in don't make an arrival" {
  var stakeout = Stakeout.load(Target { ..target, tolerance_mm: 3000 })
  for _ in 0..each(1..=4) { _ = stakeout.guide(fix_at(2000, 0)) }
  stakeout.set_tolerance(30)
  expect stakeout.stand([12, 12, 12]) == "settling settling arrived"
}

test "a narrower tolerance keeps the fixes since the last one that's outside it" {
  var stakeout = Stakeout.load(target)
  _ = stakeout.stand([12, 12, 21, 20])
  stakeout.set_tolerance(20)
  expect stakeout.stand([12, 12]) == "settling arrived"
}

test "a fix a fraction of a millimetre outside a narrower tolerance doesn't count" {
  var stakeout = Stakeout.load(Target { ..target, fixes_needed: 2 })
  _ = stakeout.guide(fix_at(10, 1, precision_mm: 10))
  (tolerance_mm, word) = each((20, "settling"), (21, "arrived"))
  stakeout.set_tolerance(tolerance_mm)
  expect stakeout.stand([0]) == word
}

test "undoing a narrower tolerance doesn't bring back the fixes that it took out" {
  var stakeout = Stakeout.load(target)
  _ = stakeout.stand([25, 25])
  stakeout.set_tolerance(3)
  stakeout.set_tolerance(30)
  expect stakeout.stand([25, 25, 25]) == "settling settling arrived"
}

test "a wider tolerance doesn't bring back a fix that didn't count, or those before it" {
  var stakeout = Stakeout.load(target)
  _ = stakeout.stand([12, 12, each(31, -1), 12])
  stakeout.set_tolerance(50)
  expect stakeout.stand([12, 12]) == "settling arrived"
}

test "a negative tolerance is refused, and neither it nor the same one changes anything" {
  var stakeout = Stakeout.load(target)
  stakeout.measure(Plan { fix_count: 3, spread_limit_mm: 20 })
  _ = stakeout.stand([25, 12])

  record = stakeout.record()
  expect stakeout.set_tolerance(each(-1, Int.min_value())) fails :negative_tolerance
  if each(false, true) { stakeout.set_tolerance(30) }
  expect stakeout.record() == record
  expect stakeout.stand([30, 31]) == "arrived seeking"
}

test "a run too long to keep loses nothing to a tolerance that all of it is within" {
  var stakeout = Stakeout.load(Target { ..target, tolerance_mm: 3000, fixes_needed: 100 })
  _ = stakeout.stand(List.filled_by(98, i => 200 - i))
  stakeout.set_tolerance(200)
  expect stakeout.stand([0, 0]) == "settling arrived"
}

test "after a run too long to keep, the fixes since a narrower tolerance all count" {
  var stakeout = Stakeout.load(Target { ..target, tolerance_mm: 3000, fixes_needed: 100 })
  _ = stakeout.stand([2000])
  stakeout.set_tolerance(200)
  _ = stakeout.stand(List.filled_by(98, i => 200 - i))
  stakeout.set_tolerance(each(200, 201))
  expect stakeout.stand([0, 0]) == "settling arrived"
}

test "a fix that has left the run can't cost an arrival later" {
  var stakeout = Stakeout.load(Target { ..target, tolerance_mm: 3000, fixes_needed: 60 })
  _ = stakeout.stand([2010])
  stakeout.set_tolerance(150)
  expect stakeout.stand(List.filled_by(60, i => 70 - i)).ends_with("settling arrived")

  for tolerance_mm in [149, 70] {
    stakeout.set_tolerance(tolerance_mm)
    expect stakeout.stand([10]) == "arrived"
  }
}

// A plain model of a run of fixes on the corner, which keeps the precision of every one.
data PlainRun { tolerance_mm: Int, precisions: List<Int> = [] }

fn PlainRun.add(edit self, precision: Int) {
  if 0 <= precision <= @tolerance_mm { @precisions.push(precision) } else { @precisions.clear() }
}

fn PlainRun.set_tolerance(edit self, tolerance_mm: Int) {
  @tolerance_mm = tolerance_mm
  if @precisions.find_last_where(precision => precision > tolerance_mm) is some(at) {
    @precisions.remove_range(0, at + 1)
  }
}

fn PlainRun.size(self) -> Int { @precisions.size }

type Tolerance = Int where -1 <= it <= 24
type Step = fixes(List<Precision>) | tolerance(Tolerance)

test "through changes of tolerance, arrival agrees with a model that keeps every fix" (
  steps: List<Step>,
  fixes_needed: FixesNeeded,
) {
  var stakeout = Stakeout.load(Target { ..target, fixes_needed })
  var run = PlainRun { tolerance_mm: 30 }
  for step in steps {
    match step {
      :tolerance(next) if next < 0 => expect stakeout.set_tolerance(next) fails :negative_tolerance
      :tolerance(next) => {
        stakeout.set_tolerance(next)
        run.set_tolerance(next)
      }
      :fixes(precisions) => for precision in precisions {
        run.add(precision)
        expect stakeout.stand([precision])
          == if precision < 0 {
            "refused"
          } else if run.size() >= fixes_needed {
            "arrived"
          } else if precision <= run.tolerance_mm {
            "settling"
          } else {
            "seeking"
          }
      }
    }
  }
}

// The count as a surveyor would find it, by standing on the corner until they arrive. That takes at
// least one fix, so it stops at one short of `fixes_needed`.
fn Stakeout.count_shown(self) -> Int {
  var trial = copy self, count = @target.fixes_needed - 1
  while trial.guide(fix_at(0, 0)).arrival != :arrived { count -= 1 }
  count
}

// Each leg is a steady approach, which may be too long to keep, and then two new tolerances. Those
// are given by how much wider they are than the leg's worst fix, so that they fall on both sides.
type Nearest = Int where 0 <= it <= 60
type Length = Int where 0 <= it <= 60
type Margin = Int where -30 <= it <= 60
type ManyFixes = Int where 30 <= it <= 100

test "however many fixes are needed, a count only falls when a fix is taken out of the run" (
  legs: List<(Nearest, Length, Margin, Margin)>,
  fixes_needed: ManyFixes,
) {
  var stakeout = Stakeout.load(Target { ..target, tolerance_mm: 120, fixes_needed })
  var run = PlainRun { tolerance_mm: 120 }
  for (nearest, length, first, second) in legs {
    approach = List.filled_by(length, i => nearest + length - i)
    _ = stakeout.stand(approach)
    for precision in approach { run.add(precision) }

    for margin in [first, second] {
      (before, size_before) = (stakeout.count_shown(), run.size())
      tolerance_mm = max(nearest + length + margin, 0)
      stakeout.set_tolerance(tolerance_mm)
      run.set_tolerance(tolerance_mm)
      if run.size() < size_before {
        expect min(run.size(), min(before, 32)) <= stakeout.count_shown() <= min(run.size(), before)
      } else {
        expect stakeout.count_shown() == before
      }
    }
  }
}
