fn run_of(reaches: [Int]) -> Run {
  var run = Run.new()
  for reach_mm in reaches { run.add(reach_mm) }
  run
}

// The count that a cut at this tolerance would leave.
fn Run.count_within(self, tolerance_mm: Int) -> Int {
  var trial = copy self
  trial.cut(tolerance_mm)
  trial.fix_count
}

// The reaches of a walker who gets a millimetre nearer with each fix, and ends at 1.
fn approach(fix_count: Int) -> List<Int> { List.filled_by(fix_count, i => fix_count - i) }

test "a run counts back to the latest fix that's outside a tolerance" {
  run = run_of([10, 25, 12, 20, 20, 15])
  counts = [14, 15, 19, 20, 24, 25].map(tolerance_mm => run.count_within(tolerance_mm))
  expect counts == [0, 1, 1, 4, 4, 6]
}

test "a cleared run counts none of its earlier fixes" {
  var run = run_of([25, 10])
  run.clear()
  expect run.count_within(each(0, 10, 25)) == 0

  run.add(5)
  expect run.count_within(each(5, 10, 25)) == 1
}

test "a run that was cut carries on, and can be cut again" {
  var run = run_of([10, 25, 12, 20, 15])
  run.cut(20)
  run.add(5)
  expect [4, 5, 15, 20, 25].map(tolerance_mm => run.count_within(tolerance_mm)) == [0, 1, 2, 4, 4]
}

test "a long approach keeps its latest 32 fixes, and its worst" {
  run = run_of(approach(100))
  tolerance_mm = each(0..=32)
  expect run.count_within(tolerance_mm) == tolerance_mm
  expect run.count_within(each(33, 99)) == 32
  expect run.count_within(100) == 100
}

test "an approach of 33 fixes is kept whole, however long the walker then stands" {
  run = run_of(approach(33) + List.filled(1000, 1))
  tolerance_mm = each(1..=33)
  expect run.count_within(tolerance_mm) == tolerance_mm + 1000
}

test "every fix of a long stand counts, even after a long approach" {
  stand = List.filled_by(1000, i => 10 + i % 7)
  run = run_of(approach(500).map(reach_mm => 100 + reach_mm) + stand)
  expect run.count_within(16) == 1000
}

// A stretch of fixes that get steadily nearer, so that generated runs have too many peaks to keep.
type Reach = Int where 0 <= it <= 50

test "a count agrees with a plain model, or is short of it and at least 32" (
  stretches: List<(Reach, Reach)>,
) {
  var reaches = List<Int>()
  for (nearest, length) in stretches { reaches.append(approach(length).map(i => nearest + i)) }

  run = run_of(reaches)
  for tolerance_mm in 0..=100 {
    count = run.count_within(tolerance_mm)
    if reaches.find_last_where(reach_mm => reach_mm > tolerance_mm) is some(at) {
      later_fixes = reaches.size - 1 - at
      expect min(later_fixes, 32) <= count <= later_fixes
    } else {
      expect count == reaches.size
    }
  }
}
