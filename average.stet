// Averages fixes as they come. It keeps only their totals and extremes, so it needs no heap.

import ./grid { GridPoint, Point, max_coordinate_mm }

// This many coordinates add up to no more than 10^18, which fits in an Int.
export const max_fixes_averaged = 1_000_000

// The parts of a fix that are averaged.
pub data Sample { position: GridPoint, precision_mm: Int }

// The samples' eastings, or their northings.
type Axis { sum: Int, low: Int, high: Int }

fn Axis.of(coordinate: Int) -> Axis { Axis { sum: coordinate, low: coordinate, high: coordinate } }

fn Axis.including(self, coordinate: Int) -> Axis {
  proved require Int.min_value() <= @sum + coordinate <= Int.max_value()

  Axis { sum: @sum + coordinate, low: min(@low, coordinate), high: max(@high, coordinate) }
}

fn Axis.mean(self, count: Int, away_from: Int) -> Int {
  proved require 1 <= count <= max_fixes_averaged and @fits_grid(count)
  proved require away_from.abs() <= max_coordinate_mm
  claim is_rounded_mean(result, @sum, count, away_from) and result.abs() <= max_coordinate_mm

  excess = @sum - count * away_from
  rounded = (2 * excess.abs() + count) / (2 * count)
  if excess < 0 { away_from - rounded } else { away_from + rounded }
}

// One or more samples.
pub type Average {
  pub readonly count: Int,
  pub readonly worst_precision_mm: Int,
  eastings: Axis,
  northings: Axis,
  // Only proofs have the samples themselves.
  pub readonly samples: ProofOnly<List<Sample>>,
}
  claim 1 <= @count <= max_fixes_averaged and @count == @samples.size
  claim @worst_precision_mm == highest(precisions_of(@samples))
  claim @eastings.describes(eastings_of(@samples)) and @eastings.fits_grid(@count)
  claim @northings.describes(northings_of(@samples)) and @northings.fits_grid(@count)

pub fn Average.of(sample: Sample) -> Average {
  claim result.samples == [sample]

  Average {
    count: 1,
    worst_precision_mm: sample.precision_mm,
    eastings: Axis.of(sample.position.easting_mm),
    northings: Axis.of(sample.position.northing_mm),
    samples: proof_only([sample]),
  }
}

pub fn Average.including(self, sample: Sample) -> Average {
  proved require @count < max_fixes_averaged
  claim result.samples == @samples + [sample]

  Average {
    count: @count + 1,
    worst_precision_mm: max(@worst_precision_mm, sample.precision_mm),
    eastings: @eastings.including(sample.position.easting_mm),
    northings: @northings.including(sample.position.northing_mm),
    samples: proof_only(@samples + [sample]),
  }
}

// The range of the eastings, or of the northings, whichever is larger.
pub fn Average.spread_mm(self) -> Int {
  claim result == spread(@samples)

  max(@eastings.high - @eastings.low, @northings.high - @northings.low)
}

// Each coordinate is to the nearest millimetre. An exact half goes away from the corner, so that
// rounding a tie never flatters a stake.
pub fn Average.position(self, corner: GridPoint) -> GridPoint {
  claim is_mean(result, @samples, corner)

  Point {
    easting_mm: @eastings.mean(@count, away_from: corner.easting_mm),
    northing_mm: @northings.mean(@count, away_from: corner.northing_mm),
  }
}

// The claims' terms follow.

// Whether a position is the samples' mean, rounded as it should be.
pub spec fn is_mean(position: Point, samples: [Sample], corner: Point) -> Bool {
  count = samples.size
  is_rounded_mean(position.easting_mm, eastings_of(samples).sum(), count, corner.easting_mm)
    and is_rounded_mean(
      position.northing_mm,
      northings_of(samples).sum(),
      count,
      corner.northing_mm,
    )
}

// It's less than half a millimetre from `sum / count`, or just half, and farther from the corner.
spec fn is_rounded_mean(mean: Int, sum: Int, count: Int, corner: Int) -> Bool {
  error = 2 * (mean * count - sum)
  error.abs() < count or (error == count and mean > corner) or (error == -count and mean < corner)
}

pub spec fn spread(samples: [Sample]) -> Int {
  max(range(eastings_of(samples)), range(northings_of(samples)))
}

pub spec fn precisions_of(samples: [Sample]) -> [Int] { samples.map(sample => sample.precision_mm) }

spec fn eastings_of(samples: [Sample]) -> [Int] {
  samples.map(sample => sample.position.easting_mm)
}

spec fn northings_of(samples: [Sample]) -> [Int] {
  samples.map(sample => sample.position.northing_mm)
}

spec fn range(numbers: [Int]) -> Int { highest(numbers) - lowest(numbers) }

pub spec fn highest(numbers: [Int]) -> Int {
  claim every number in numbers { number <= result }
  claim numbers.is_empty() or numbers.has(result)

  last = numbers.last() else return 0
  if numbers.size == 1 { last } else { max(highest(numbers[..numbers.size - 1]), last) }
}

spec fn lowest(numbers: [Int]) -> Int {
  claim every number in numbers { number >= result }
  claim numbers.is_empty() or numbers.has(result)

  last = numbers.last() else return 0
  if numbers.size == 1 { last } else { min(lowest(numbers[..numbers.size - 1]), last) }
}

spec fn Axis.describes(self, coordinates: [Int]) -> Bool {
  @sum == coordinates.sum() and @low == lowest(coordinates) and @high == highest(coordinates)
}

// This is why nothing overflows.
spec fn Axis.fits_grid(self, count: Int) -> Bool {
  @sum.abs() <= count * max_coordinate_mm
    and -max_coordinate_mm <= @low <= @high <= max_coordinate_mm
}
