// How a run's counts by different tolerances bear on each other.

part of run

pub proof fn wider_counts_no_fewer(reaches: [Int], narrower_mm: Int, wider_mm: Int) {
  require narrower_mm <= wider_mm
  claim true_count(reaches, narrower_mm) <= true_count(reaches, wider_mm)

  if not reaches.is_empty() {
    wider_counts_no_fewer(reaches[..reaches.size - 1], narrower_mm, wider_mm)
  }
}

proof fn count_of_last(reaches: [Int], size: Int, tolerance_mm: Int) {
  require 0 <= size <= reaches.size
  claim true_count(reaches[reaches.size - size..], tolerance_mm)
    == min(true_count(reaches, tolerance_mm), size)

  if size > 0 {
    count_of_last(reaches[..reaches.size - 1], size - 1, tolerance_mm)
  }
}

// After a cut, no tolerance counts a fix that it took out.
pub proof fn cut_limits_counts(reaches: [Int], cut_mm: Int) {
  claim every tolerance_mm: Int {
    true_count(kept_by(reaches, cut_mm), tolerance_mm)
      == true_count(reaches, min(tolerance_mm, cut_mm))
  } by {
    count_of_last(reaches, true_count(reaches, cut_mm), tolerance_mm)
    wider_counts_no_fewer(reaches, min(tolerance_mm, cut_mm), max(tolerance_mm, cut_mm))
  }
}
