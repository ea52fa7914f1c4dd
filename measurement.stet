// Measures where a stake stands, from fixes that are taken while the pole is held on it.

import ./average { Average, Sample, highest, is_mean, max_fixes_averaged, precisions_of, spread }
import ./direction { Offset }
import ./grid { GridPoint, Point, is_within }

// How to measure a stake.
pub data Plan {
  // How many fixes to average, from 2 to `max_fixes_averaged`.
  fix_count: Int,
  // If the fixes' eastings, or their northings, range over more than this, the pole has moved.
  spread_limit_mm: Int,
}

// If both of these apply, the first is given.
pub type BadPlan = fix_count_out_of_range | negative_spread_limit

pub type Record = no_measurement | measuring(Progress) | finished(Stake)

// How far a measurement has got. It has no position or verdict, so none can be recorded too soon.
pub data Progress {
  fixes_taken: Int,
  // How many it needs in all.
  fix_count: Int,
  skipped: Int,
  restarts: Int,
  // Whether it holds a fix whose precision alone exceeds the tolerance in force. It carries on, but
  // can't pass with that fix and that tolerance.
  is_too_imprecise: Bool,
}

// The result of a measurement.
pub data Stake {
  // Whether the miss plus the worst precision is at most the tolerance.
  passes: Bool,
  // The mean, to the nearest millimetre. An exact half goes away from the corner.
  position: Point,
  // That position's distance from the corner, rounded up.
  miss_mm: Int,
  // How far to move the stake, in metres.
  offset_m: Offset,
  // The range of the fixes' eastings, or of their northings, whichever is larger.
  spread_mm: Int,
  worst_precision_mm: Int,
  fix_count: Int,
  // How many fixes were refused, or had a precision that alone exceeded the tolerance.
  skipped: Int,
  // How many times the pole moved.
  restarts: Int,
  // The tolerance that judged it, which is the one in force when the record was read.
  tolerance_mm: Int,
}

pub type Measurement {
  pub readonly plan: Plan,
  // The fixes that were taken since the pole last moved.
  held: Average? = none,
  // These stop at the largest Int, where an overflow would abort the controller. Even at a billion
  // fixes a second, that's 292 years away.
  skipped: Int = 0,
  restarts: Int = 0,
  // Every fix since the measurement began, as `add` was given it. Only proofs have this.
  pub readonly sent: ProofOnly<List<Sample?>> = proof_only([]),
}
  claim 2 <= @plan.fix_count <= 1_000_000 and @plan.spread_limit_mm >= 0
  claim @tally().held == if @held is some(held) { held.samples } else { [] }
  claim @tally().has_counts(@skipped, @restarts)

  // It never holds too many fixes, one that wasn't sent, or two that are too far apart.
  claim if @held is some(held) {
    held.count <= @plan.fix_count
      and (every sample in held.samples { @sent.has(sample) })
      and is_steady(held.samples, @plan.spread_limit_mm)
  }

pub fn Measurement.begin(plan: Plan) -> Measurement fails BadPlan {
  if not 2 <= plan.fix_count <= max_fixes_averaged { fail :fix_count_out_of_range }
  if plan.spread_limit_mm < 0 { fail :negative_spread_limit }
  Measurement { plan }
}

// A fix that has to be skipped has no sample.
pub fn Measurement.add(edit self, fix: Sample?) {
  claim @plan == old @plan and @sent == old @sent + [fix]

  @sent = proof_only(@sent + [fix])
  if @held?.count == @plan.fix_count { return }

  sample = fix else {
    @skipped = @skipped.saturating_add(1)
    return
  }

  held = if @held is some(earlier) { earlier.including(sample) } else { Average.of(sample) }
  if held.spread_mm() <= @plan.spread_limit_mm {
    @held = held
  } else {
    @held = Average.of(sample)
    @restarts = @restarts.saturating_add(1)
  }
}

pub fn Measurement.record(self, corner: GridPoint, tolerance_mm: Int) -> Record {
  proved require tolerance_mm >= 0
  claim is_record_of(result, self, corner, tolerance_mm)

  if @held is some(held) and held.count == @plan.fix_count {
    position = held.position(corner)
    miss_mm = grid.distance_mm(position, corner)
    return :finished(Stake {
      passes: held.worst_precision_mm <= tolerance_mm - miss_mm,
      position,
      miss_mm,
      offset_m: direction.offset_m(position, corner),
      spread_mm: held.spread_mm(),
      worst_precision_mm: held.worst_precision_mm,
      fix_count: held.count,
      skipped: @skipped,
      restarts: @restarts,
      tolerance_mm,
    })
  }

  :measuring(Progress {
    fixes_taken: @held?.count else 0,
    fix_count: @plan.fix_count,
    skipped: @skipped,
    restarts: @restarts,
    is_too_imprecise: @held is some(held) and held.worst_precision_mm > tolerance_mm,
  })
}

// The claims' terms follow.

// The fixes that a measurement should hold, and what it should have counted.
pub spec data Tally { held: List<Sample>, skipped: Int, restarts: Int }

pub spec fn Measurement.tally(self) -> Tally { tally_of(@sent, @plan) }

spec fn tally_of(sent: [Sample?], plan: Plan) -> Tally {
  if sent.is_empty() { return Tally { held: [], skipped: 0, restarts: 0 } }

  before = tally_of(sent[..sent.size - 1], plan)
  if before.held.size == plan.fix_count { return before }

  sample = sent[sent.size - 1] else return Tally { ..before, skipped: before.skipped + 1 }
  if spread(before.held + [sample]) > plan.spread_limit_mm {
    Tally { ..before, held: [sample], restarts: before.restarts + 1 }
  } else {
    Tally { ..before, held: before.held + [sample] }
  }
}

spec fn Tally.has_counts(self, skipped: Int, restarts: Int) -> Bool {
  skipped == min(@skipped, Int.max_value()) and restarts == min(@restarts, Int.max_value())
}

// Whether no two samples are more than the limit apart, in their eastings or in their northings.
pub spec fn is_steady(samples: [Sample], limit_mm: Int) -> Bool {
  every one in samples {
    every other in samples {
      one.position.easting_mm - other.position.easting_mm <= limit_mm
        and one.position.northing_mm - other.position.northing_mm <= limit_mm
    }
  }
}

pub spec fn is_record_of(
  record: Record,
  measurement: Measurement,
  corner: Point,
  tolerance_mm: Int,
) -> Bool {
  tally = measurement.tally()
  fix_count = measurement.plan.fix_count
  match record {
    :no_measurement => false
    :measuring(progress) => progress.fixes_taken == tally.held.size
      and progress.fixes_taken < progress.fix_count
      and progress.fix_count == fix_count
      and tally.has_counts(progress.skipped, progress.restarts)
      and progress.is_too_imprecise == tally.held.any(sample => sample.precision_mm > tolerance_mm)
    :finished(stake) => stake.fix_count == fix_count
      and is_result_of(stake, tally.held, corner, tolerance_mm)
      and tally.has_counts(stake.skipped, stake.restarts)
  }
}

spec fn is_result_of(stake: Stake, samples: [Sample], corner: Point, tolerance_mm: Int) -> Bool {
  stake.fix_count == samples.size
    and is_mean(stake.position, samples, corner)
    and is_within(stake.position, corner, stake.miss_mm)
    and not is_within(stake.position, corner, stake.miss_mm - 1)
    and stake.offset_m.east == F64(corner.easting_mm - stake.position.easting_mm) / 1000.0
    and stake.offset_m.north == F64(corner.northing_mm - stake.position.northing_mm) / 1000.0
    and stake.spread_mm == spread(samples)
    and stake.worst_precision_mm == highest(precisions_of(samples))
    and stake.tolerance_mm == tolerance_mm
    and stake.passes == (stake.miss_mm + stake.worst_precision_mm <= tolerance_mm)
}
