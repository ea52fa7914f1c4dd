// Averages fixes as they come. It keeps only their totals and extremes, so it needs no heap.

import ./grid { GridPoint, Point }

// This many coordinates add up to no more than 10^18, which fits in an Int.
export const max_fixes_averaged = 1_000_000

// The parts of a fix that are averaged.
pub data Sample { position: GridPoint, precision_mm: Int }

// The samples' eastings, or their northings.
type Axis { sum: Int, low: Int, high: Int }

fn Axis.of(coordinate: Int) -> Axis { Axis { sum: coordinate, low: coordinate, high: coordinate } }

fn Axis.including(self, coordinate: Int) -> Axis {
  Axis { sum: @sum + coordinate, low: min(@low, coordinate), high: max(@high, coordinate) }
}

fn Axis.mean(self, count: Int, away_from: Int) -> Int {
  excess = @sum - count * away_from
  rounded = (2 * excess.abs() + count) / (2 * count)
  if excess < 0 { away_from - rounded } else { away_from + rounded }
}

// One or more samples.
pub type Average {
  pub readonly count: Int,
  pub readonly worst_precision_mm: Int,
  eastings: Axis,
  northings: Axis,
}

pub fn Average.of(sample: Sample) -> Average {
  Average {
    count: 1,
    worst_precision_mm: sample.precision_mm,
    eastings: Axis.of(sample.position.easting_mm),
    northings: Axis.of(sample.position.northing_mm),
  }
}

pub fn Average.including(self, sample: Sample) -> Average {
  proved require @count < max_fixes_averaged

  Average {
    count: @count + 1,
    worst_precision_mm: max(@worst_precision_mm, sample.precision_mm),
    eastings: @eastings.including(sample.position.easting_mm),
    northings: @northings.including(sample.position.northing_mm),
  }
}

// The range of the eastings, or of the northings, whichever is larger.
pub fn Average.spread_mm(self) -> Int {
  max(@eastings.high - @eastings.low, @northings.high - @northings.low)
}

// Each coordinate is to the nearest millimetre. An exact half goes away from the corner, so that
// rounding a tie never flatters a stake.
pub fn Average.position(self, corner: GridPoint) -> GridPoint {
  Point {
    easting_mm: @eastings.mean(@count, away_from: corner.easting_mm),
    northing_mm: @northings.mean(@count, away_from: corner.northing_mm),
  }
}
