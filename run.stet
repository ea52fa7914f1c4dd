// Remembers a run of fixes in a fixed space, so that it can be judged again by another tolerance.
//
// A fix's reach is its distance plus its precision, which is the least tolerance that it's within.

// A run can always tell whether this many of its latest fixes are within a tolerance.
const max_exact_count = 32

const max_peaks = max_exact_count + 1

// A fix that reaches farther than every later one. The latest fix that's outside a tolerance is
// always a peak, so no others need be kept.
data Peak { reach_mm: Int, later_fixes: Int }

// Its counts stop at the largest Int, which is as many fixes as any corner can need.
pub type Run {
  fix_count: Int = 0,
  // The first `peak_count` are in use. The oldest comes first, and so reaches farthest.
  peaks: [Peak; max_peaks] = [Peak { reach_mm: 0, later_fixes: 0 }; max_peaks],
  peak_count: Int = 0,
  // The reach of every fix in the run. Only proofs have this.
  pub readonly reaches: ProofOnly<List<Int>> = proof_only([]),
}
  claim 0 <= @peak_count <= max_peaks and @fix_count == min(@reaches.size, Int.max_value())
  claim are_in_order(@peaks[..@peak_count])
  claim every tolerance_mm: Int { give_count(@peaks[..@peak_count], @reaches, tolerance_mm) }

pub fn Run.new() -> Run {
  claim result.reaches.is_empty()

  Run {}
}

pub fn Run.clear(edit self) {
  claim @reaches.is_empty()

  @reaches = proof_only([])
  @fix_count = 0
  @peak_count = 0
}

pub fn Run.add(edit self, reach_mm: Int) {
  claim @reaches == old @reaches + [reach_mm]

  // The peaks that reach no farther than this fix stop being peaks.
  var kept = @peak_count
  while kept > 0 and @peaks[kept - 1].reach_mm <= reach_mm { kept -= 1 }

  // To make room, the two oldest become one, with the farther reach and the later place. That can
  // only lower a count.
  if kept == max_peaks {
    @peaks[1].reach_mm = @peaks[0].reach_mm
    @peaks.copy_items(from: 1, to: 0, n: max_peaks - 1)
    kept -= 1
  }

  add_later_fix(edit @peaks[..kept])
  @peaks[kept] = Peak { reach_mm, later_fixes: 0 }
  @peak_count = kept + 1
  @fix_count = @fix_count.saturating_add(1)
  @reaches = proof_only(@reaches + [reach_mm])
}

fn add_later_fix(edit peaks: [Peak]) {
  claim every i in 0..peaks.size {
    peaks[i].reach_mm == (old peaks)[i].reach_mm
      and peaks[i].later_fixes == min((old peaks)[i].later_fixes + 1, Int.max_value())
  }

  for edit peak in peaks { peak.later_fixes = peak.later_fixes.saturating_add(1) }
}

// How many of the latest fixes, in a row, are known to be within a tolerance.
pub fn Run.count_within(self, tolerance_mm: Int) -> Int {
  spec count = true_count(@reaches, tolerance_mm)
  claim min(count, max_exact_count) <= result <= count
  claim if count == @reaches.size { result == min(count, Int.max_value()) }

  outside = @peaks[..@peak_count].last_where(peak => peak.reach_mm > tolerance_mm)
  outside?.later_fixes else @fix_count
}

// The claims' terms follow.

// How many of the last reaches, in a row, are within a tolerance.
pub spec fn true_count(reaches: [Int], tolerance_mm: Int) -> Int {
  claim 0 <= result <= reaches.size
  claim result == reaches.size or reaches[reaches.size - 1 - result] > tolerance_mm

  last = reaches.last() else return 0
  if last > tolerance_mm { 0 } else { true_count(reaches[..reaches.size - 1], tolerance_mm) + 1 }
}

// Each peak reaches farther than the later ones, and its later fixes include them and theirs.
spec fn are_in_order(peaks: [Peak]) -> Bool {
  every i in 0..peaks.size {
    peaks[i].later_fixes >= peaks.size - 1 - i and every j in i + 1..peaks.size {
      peaks[i].reach_mm > peaks[j].reach_mm and peaks[i].later_fixes >= peaks[j].later_fixes
    }
  }
}

// The last peak that's outside the tolerance gives the count. Only the oldest may give too few.
spec fn give_count(peaks: [Peak], reaches: [Int], tolerance_mm: Int) -> Bool {
  count = true_count(reaches, tolerance_mm)
  if peaks.is_empty() or peaks[0].reach_mm <= tolerance_mm { return count == reaches.size }

  count < reaches.size and every i in 0..peaks.size {
    is_outside = peaks[i].reach_mm > tolerance_mm
    if is_outside and (i == peaks.size - 1 or peaks[i + 1].reach_mm <= tolerance_mm) {
      peaks[i].later_fixes == min(count, Int.max_value())
        or (i == 0 and max_exact_count <= peaks[i].later_fixes <= count)
    }
  }
}
