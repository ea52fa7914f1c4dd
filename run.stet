// Remembers a run of fixes in a fixed space, so that a narrower tolerance can cut it short.
//
// A fix's reach is its distance plus its precision, which is the least tolerance that it's within.

part proofs/run

// A run can always tell whether this many of its latest fixes are within a tolerance.
const max_exact_count = 32

// A cut keeps only the fixes after a peak, so it takes a 33rd to mark where 32 fixes begin. On a
// steady approach, those 32 are all peaks too.
const max_peaks = max_exact_count + 1

// A fix that reaches farther than every later one. The latest fix that's outside a tolerance is
// always a peak, so no others need be kept.
data Peak { reach_mm: Int, later_fixes: Int }

// Its counts stop at the largest Int, which is as many fixes as any corner can need.
pub type Run {
  // How many of its latest fixes count. A cut may leave that short of them all, but not below 32.
  pub readonly fix_count: Int = 0,
  // The first `peak_count` are in use. The oldest comes first, and so reaches farthest.
  peaks: [Peak; max_peaks] = [Peak { reach_mm: 0, later_fixes: 0 }; max_peaks],
  peak_count: Int = 0,
  // The reach of every fix in the run. Only proofs have this.
  pub readonly reaches: ProofOnly<List<Int>> = proof_only([]),
}
  claim 0 <= @peak_count <= max_peaks
  claim min(@reaches.size, max_exact_count) <= @fix_count <= @reaches.size
  claim are_in_order(@peaks[..@peak_count])
  claim every peak in @peaks[..@peak_count] {
    peak.later_fixes <= @fix_count and is_peak_of(peak.reach_mm, @reaches)
  }
  claim every tolerance_mm: Int {
    peaks_match_count(@peaks[..@peak_count], @fix_count, @reaches, tolerance_mm)
  }

pub fn Run.new() -> Run {
  claim result.reaches.is_empty()

  Run {}
}

pub fn Run.clear(edit self) {
  claim @reaches.is_empty()

  @reaches = proof_only([])
  @fix_count = 0
  @peak_count = 0
}

pub fn Run.add(edit self, reach_mm: Int) {
  claim @reaches == old @reaches + [reach_mm]
  claim @fix_count == min(old @fix_count + 1, Int.max_value())

  // The peaks that reach no farther than this fix stop being peaks.
  var kept = @peak_count
  while kept > 0 and @peaks[kept - 1].reach_mm <= reach_mm { kept -= 1 }

  // To make room, the two oldest become one, with the farther reach and the later place. That can
  // only lower a count.
  if kept == max_peaks {
    @peaks[1].reach_mm = @peaks[0].reach_mm
    @peaks.copy_items(from: 1, to: 0, n: max_peaks - 1)
    kept -= 1
  }

  add_later_fix(edit @peaks[..kept])
  @peaks[kept] = Peak { reach_mm, later_fixes: 0 }
  @peak_count = kept + 1
  @fix_count = @fix_count.saturating_add(1)
  @reaches = proof_only(@reaches + [reach_mm])
}

fn add_later_fix(edit peaks: [Peak]) {
  claim every i in 0..peaks.size {
    peaks[i].reach_mm == (old peaks)[i].reach_mm
      and peaks[i].later_fixes == min((old peaks)[i].later_fixes + 1, Int.max_value())
  }

  for edit peak in peaks { peak.later_fixes = peak.later_fixes.saturating_add(1) }
}

// Takes the latest fix that's outside a tolerance out of the run, with all before it.
pub fn Run.cut(edit self, tolerance_mm: Int) {
  claim @reaches == kept_by(old @reaches, tolerance_mm) and @fix_count <= old @fix_count
  claim if @reaches.size == (old @reaches).size { @fix_count == old @fix_count }

  proof cut_limits_counts(@reaches, tolerance_mm)
  @reaches = proof_only(kept_by(@reaches, tolerance_mm))
  at = @peaks[..@peak_count].find_last_where(peak => peak.reach_mm > tolerance_mm) else return
  @fix_count = @peaks[at].later_fixes
  @peak_count -= at + 1
  @peaks.copy_items(from: at + 1, to: 0, n: @peak_count)
}

// The claims' terms follow.

// How many of the last reaches, in a row, are within a tolerance.
pub spec fn true_count(reaches: [Int], tolerance_mm: Int) -> Int {
  claim 0 <= result <= reaches.size
  claim result == reaches.size or reaches[reaches.size - 1 - result] > tolerance_mm

  last = reaches.last() else return 0
  if last > tolerance_mm { 0 } else { true_count(reaches[..reaches.size - 1], tolerance_mm) + 1 }
}

pub spec fn kept_by(reaches: [Int], tolerance_mm: Int) -> [Int] {
  reaches[reaches.size - true_count(reaches, tolerance_mm)..]
}

// Whether a fix has this reach, and every later one has no more.
spec fn is_peak_of(reach_mm: Int, reaches: [Int]) -> Bool {
  true_count(reaches, reach_mm - 1) < true_count(reaches, reach_mm)
}

// Each peak reaches farther than the later ones, and its later fixes include them and theirs.
spec fn are_in_order(peaks: [Peak]) -> Bool {
  every i in 0..peaks.size {
    peaks[i].later_fixes >= peaks.size - 1 - i and every j in i + 1..peaks.size {
      peaks[i].reach_mm > peaks[j].reach_mm and peaks[i].later_fixes >= peaks[j].later_fixes
    }
  }
}

// Whether the last peak that's outside the tolerance has the true count of fixes after it. Only the
// oldest may have too few.
spec fn peaks_match_count(
  peaks: [Peak],
  fix_count: Int,
  reaches: [Int],
  tolerance_mm: Int,
) -> Bool {
  count = true_count(reaches, tolerance_mm)
  if peaks.is_empty() or peaks[0].reach_mm <= tolerance_mm { return fix_count <= count }

  every i in 0..peaks.size {
    is_outside = peaks[i].reach_mm > tolerance_mm
    if is_outside and (i == peaks.size - 1 or peaks[i + 1].reach_mm <= tolerance_mm) {
      peaks[i].later_fixes == min(count, Int.max_value())
        or (i == 0 and max_exact_count <= peaks[i].later_fixes <= count)
    }
  }
}
