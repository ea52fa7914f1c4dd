// How a run's counts by different tolerances bear on each other.

part of run

pub proof fn wider_counts_no_fewer(reaches: [Int], narrower_mm: Int, wider_mm: Int) {
  require narrower_mm <= wider_mm
  claim true_count(reaches, narrower_mm) <= true_count(reaches, wider_mm)

  if not reaches.is_empty() {
    wider_counts_no_fewer(reaches[..reaches.size - 1], narrower_mm, wider_mm)
  }
}

// After a cut, no tolerance counts a fix that it took out.
pub proof fn cut_limits_counts(reaches: [Int], cut_mm: Int) {
  claim every tolerance_mm: Int {
    true_count(kept_by(reaches, cut_mm), tolerance_mm)
      == true_count(reaches, min(tolerance_mm, cut_mm))
  }
}
