// Remembers a run of fixes in a fixed space, so that it can be judged again by another tolerance.
//
// A fix's reach is its distance plus its precision, which is the least tolerance that it's within.

// A run can always tell whether this many of its latest fixes are within a tolerance.
const max_exact_count = 32

const max_peaks = max_exact_count + 1

// A fix that reaches farther than every later one. The latest fix that's outside a tolerance is
// always a peak, so no others need be kept.
data Peak { reach_mm: Int, later_fixes: Int }

// Its counts stop at the largest Int, which is as many fixes as any corner can need.
pub type Run {
  fix_count: Int = 0,
  // The first `peak_count` are in use. The oldest comes first, and so reaches farthest.
  peaks: [Peak; max_peaks] = [Peak { reach_mm: 0, later_fixes: 0 }; max_peaks],
  peak_count: Int = 0,
}
  claim 0 <= @peak_count <= max_peaks

pub fn Run.new() -> Run { Run {} }

pub fn Run.clear(edit self) {
  @fix_count = 0
  @peak_count = 0
}

pub fn Run.add(edit self, reach_mm: Int) {
  while @peak_count > 0 and @peaks[@peak_count - 1].reach_mm <= reach_mm { @peak_count -= 1 }

  // To make room, the two oldest become one, with the farther reach and the later place. That can
  // only lower a count.
  if @peak_count == max_peaks {
    @peaks[1].reach_mm = @peaks[0].reach_mm
    @peaks.copy_items(from: 1, to: 0, n: max_peaks - 1)
    @peak_count -= 1
  }

  for edit peak in @peaks[..@peak_count] { peak.later_fixes = peak.later_fixes.saturating_add(1) }
  @peaks[@peak_count] = Peak { reach_mm, later_fixes: 0 }
  @peak_count += 1
  @fix_count = @fix_count.saturating_add(1)
}

// How many of the latest fixes, in a row, are known to be within a tolerance.
pub fn Run.count_within(self, tolerance_mm: Int) -> Int {
  outside = @peaks[..@peak_count].last_where(peak => peak.reach_mm > tolerance_mm)
  outside?.later_fixes else @fix_count
}
