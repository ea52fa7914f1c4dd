// Measures where a stake stands, from fixes that are taken while the pole is held on it.

import ./average { Average, Sample, max_fixes_averaged }
import ./direction { Offset }
import ./grid { GridPoint, Point }

// How to measure a stake.
pub data Plan {
  // How many fixes to average, from 2 to `max_fixes_averaged`.
  fix_count: Int,
  // If the fixes' eastings, or their northings, range over more than this, the pole has moved.
  spread_limit_mm: Int,
}

// If both of these apply, the first is given.
pub type BadPlan = fix_count_out_of_range | negative_spread_limit

pub type Record = no_measurement | measuring(Progress) | finished(Stake)

// How far a measurement has got. It has no position or verdict, so none can be recorded too soon.
pub data Progress {
  fixes_taken: Int,
  // How many it needs in all.
  fix_count: Int,
  skipped: Int,
  restarts: Int,
}

// The result of a measurement.
pub data Stake {
  // Whether the miss plus the worst precision is at most the tolerance.
  passes: Bool,
  // The mean, to the nearest millimetre. An exact half goes away from the corner.
  position: Point,
  // That position's distance from the corner, rounded up.
  miss_mm: Int,
  // How far to move the stake, in metres.
  offset_m: Offset,
  // The range of the fixes' eastings, or of their northings, whichever is larger.
  spread_mm: Int,
  worst_precision_mm: Int,
  fix_count: Int,
  // How many fixes were refused, or had a precision that alone exceeded the tolerance.
  skipped: Int,
  // How many times the pole moved.
  restarts: Int,
}

pub type Measurement {
  plan: Plan,
  // The fixes that were taken since the pole last moved.
  held: Average? = none,
  // These stop at the largest Int, where an overflow would abort the controller. Even at a billion
  // fixes a second, that's 292 years away.
  skipped: Int = 0,
  restarts: Int = 0,
}

pub fn Measurement.begin(plan: Plan) -> Measurement fails BadPlan {
  if not 2 <= plan.fix_count <= max_fixes_averaged { fail :fix_count_out_of_range }
  if plan.spread_limit_mm < 0 { fail :negative_spread_limit }
  Measurement { plan }
}

fn Measurement.fixes_taken(self) -> Int { @held?.count else 0 }

// A fix that has to be skipped has no sample.
pub fn Measurement.add(edit self, fix: Sample?) {
  if @fixes_taken() == @plan.fix_count { return }

  sample = fix else {
    @skipped = @skipped.saturating_add(1)
    return
  }

  held = if @held is some(earlier) { earlier.including(sample) } else { Average.of(sample) }
  if held.spread_mm() <= @plan.spread_limit_mm {
    @held = held
  } else {
    @held = Average.of(sample)
    @restarts = @restarts.saturating_add(1)
  }
}

pub fn Measurement.record(self, corner: GridPoint, tolerance_mm: Int) -> Record {
  if @held is some(held) and held.count == @plan.fix_count {
    position = held.position(corner)
    miss_mm = grid.distance_mm(position, corner)
    return :finished(Stake {
      passes: miss_mm <= tolerance_mm - held.worst_precision_mm,
      position,
      miss_mm,
      offset_m: direction.offset_m(position, corner),
      spread_mm: held.spread_mm(),
      worst_precision_mm: held.worst_precision_mm,
      fix_count: held.count,
      skipped: @skipped,
      restarts: @restarts,
    })
  }

  :measuring(Progress {
    fixes_taken: @fixes_taken(),
    fix_count: @plan.fix_count,
    skipped: @skipped,
    restarts: @restarts,
  })
}
