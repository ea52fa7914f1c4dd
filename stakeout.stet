// Guides a surveyor to a property corner, one position fix at a time, and measures the stake that
// they set there.
//
// The exports take plain numbers and fail on bad ones, since a broken `require` or `where` would
// abort the field controller, just as a panic would.
//
// The controller's types come first, then the exports, and then their helpers. The terms that the
// claims use are in claims/terms.stet, and the rules that compare two walks are beside them.

must not panic

part claims/terms, claims/two_walks, proofs/stakeout

import ./average { Sample, is_mean }
import ./direction { Bearing, Offset, Turn, full_turn, is_nearest_bearing }
import ./grid { GridPoint, Point, Zone, is_within }
import ./measurement { BadPlan, Measurement, Plan, Record, is_record_of, is_steady }
import ./run { Run, cut_limits_counts, kept_by, true_count, wider_counts_no_fewer }

// A corner to stake out.
pub data Target {
  zone: Zone,
  corner: Point,
  // The most that a fix's distance plus its precision may be, for it to count toward arrival.
  tolerance_mm: Int,
  // How many such fixes in a row make an arrival. It has to be at least 2.
  fixes_needed: Int,
}

// If several of these apply, the first is given.
pub type BadTarget =
  // The zone's limits are the wrong way round, or beyond `max_coordinate_mm`.
  | invalid_zone
  | corner_outside_zone
  | negative_tolerance
  | too_few_fixes

// One report from the receiver.
pub data Fix {
  position: Point,
  // In tenths of a degree clockwise from grid north, from 0 to 3600.
  heading_tenths: Int,
  // The horizontal precision that the receiver states.
  precision_mm: Int,
}

// Many receivers give no heading while they stand still.
pub data FixWithoutHeading {
  position: Point,
  // The horizontal precision that the receiver states.
  precision_mm: Int,
}

// If several of these apply, the first is given.
pub type BadFix = outside_zone | heading_out_of_range | negative_precision

pub type Arrival =
  // The corner may be farther away than the tolerance.
  | seeking
  // This fix is within tolerance, but there haven't been enough in a row.
  | settling
  | arrived

pub data Guidance {
  // This is rounded up.
  distance_mm: Int,
  // In tenths of a degree clockwise from grid north. Exactly on the corner, it's the heading.
  bearing_tenths: Bearing,
  // In tenths of a degree. Right is positive, and left is negative.
  turn_tenths: Turn,
  // How far to walk, in metres.
  offset_m: Offset,
  arrival: Arrival,
}

// The answer for a fix with no heading. It has no turn, so none can be taken for "straight ahead".
pub data GuidanceWithoutTurn {
  // This is rounded up.
  distance_mm: Int,
  // In tenths of a degree clockwise from grid north. Exactly on the corner, there's none.
  bearing_tenths: Bearing?,
  // How far to walk, in metres.
  offset_m: Offset,
  arrival: Arrival,
}

// A loaded corner. It owns no memory, so C can keep it anywhere and needn't free it.
pub type Stakeout {
  target: Target,
  // The latest fixes in a row that have each been within every tolerance since they came.
  run: Run = Run.new(),
  measurement: Measurement? = none,
  // Every fix since the corner was loaded, even the refused ones. Only proofs have this.
  fixes: ProofOnly<List<SentFix>> = proof_only([]),
}
  claim is_loadable(@target)
  claim every sent in @fixes { sent.narrowest_mm <= sent.tolerance_mm }
  claim ends_with_counting_fixes(@fixes, @run.fix_count, @target)
  claim is_run_of(@run.reaches, @fixes, @target)
    and @run.reaches.size == run_length(@fixes, @target)
  claim @run.fix_count == min(@run.reaches.size, Int.max_value()) or was_cut(@fixes, @target)

// Call this again to change corners, or to start counting fixes afresh. It has no measurement yet.
export fn Stakeout.load(target: Target) -> Stakeout fails BadTarget {
  claim never allocates
  claim never frees
  claim terminates
  claim succeeds == is_loadable(target)
  claim if succeeds { result.target == target and result.fixes.is_empty() }
  claim if succeeds { result.measurement is none }

  // A refusal gives the first reason that applies.
  claim if not is_allowed(target.zone) {
    fails :invalid_zone
  } else if not is_inside(target.corner, target.zone) {
    fails :corner_outside_zone
  } else if target.tolerance_mm < 0 {
    fails :negative_tolerance
  } else if target.fixes_needed < 2 {
    fails :too_few_fixes
  }

  if target_problem(target) is some(problem) { fail problem }
  Stakeout { target }
}

fn target_problem(target: Target) -> BadTarget? {
  if not target.zone.is_valid() { return :invalid_zone }
  if not target.zone.contains(target.corner) { return :corner_outside_zone }
  if target.tolerance_mm < 0 { return :negative_tolerance }
  if target.fixes_needed < 2 { return :too_few_fixes }
  none
}

// Gives the loaded corner a new tolerance, and keeps any measurement. A narrower one takes the
// latest fix that's outside it out of the run, with all before it, for good. A wider one leaves the
// count as it is. A refusal changes nothing.
export fn Stakeout.set_tolerance(edit self, tolerance_mm: Int) fails BadTarget {
  claim never allocates
  claim never frees
  claim terminates
  claim if tolerance_mm < 0 {
    fails :negative_tolerance
  } else {
    succeeds and @target == (old @target).with_tolerance(tolerance_mm)
  }

  // No measurement is lost, nor any fix that it holds.
  claim identical(@measurement, old @measurement)

  // The fixes that were sent still stand, and from now on have to be within a narrower tolerance.
  claim if 0 <= tolerance_mm < (old @target).tolerance_mm {
    @fixes == narrowed(old @fixes, tolerance_mm)
  } else {
    @fixes == old @fixes
  }

  // A refusal changes nothing, and nor does the tolerance that's already in force.
  claim if fails or tolerance_mm == (old @target).tolerance_mm { identical(self, old self) }

  // A wider tolerance leaves the count as it is.
  claim if tolerance_mm > (old @target).tolerance_mm { @run.fix_count == (old @run).fix_count }

  // No tolerance brings back a fix that has stopped counting.
  claim @run.fix_count <= (old @run).fix_count

  // The count is exact up to 32, and never includes a fix that's out of the run.
  claim min(run_length(@fixes, @target), 32) <= @run.fix_count <= run_length(@fixes, @target)

  // A tolerance that the whole run is within leaves the count as it is, however long the run is.
  claim if ends_with_counting_fixes(old @fixes, run_length(old @fixes, old @target), @target) {
    @run.fix_count == (old @run).fix_count
  }

  if tolerance_mm < 0 { fail :negative_tolerance }

  proof if tolerance_mm < @target.tolerance_mm {
    run_is_cut(@run.reaches, @fixes, tolerance_mm, @target)
    cut_is_seen(@fixes, tolerance_mm, @target)
  } else {
    wider_counts_no_fewer(@run.reaches, @target.tolerance_mm, tolerance_mm)
  }

  if tolerance_mm < @target.tolerance_mm {
    @run.cut(tolerance_mm)
    @fixes = proof_only(narrowed(@fixes, tolerance_mm))
  }

  @target.tolerance_mm = tolerance_mm
}

// Call this once for each fix that has a heading. One that's refused breaks a run of fixes within
// tolerance.
export fn Stakeout.guide(edit self, fix: Fix) -> Guidance fails BadFix {
  claim never allocates
  claim never frees
  claim terminates
  claim succeeds == is_usable(fix.as_any(), @target.zone)
  claim @target == old @target and @fixes == old @fixes + [fix.as_any().sent_to(@target)]
  claim was_sent(fix.as_any(), old @measurement, @measurement, @target)

  // A refusal gives the first reason that applies.
  claim if not is_inside(fix.position, @target.zone) {
    fails :outside_zone
  } else if not 0 <= fix.heading_tenths <= 3600 {
    fails :heading_out_of_range
  } else if fix.precision_mm < 0 {
    fails :negative_precision
  }

  // Arrival is never reported while distance plus precision exceeds the tolerance, or too early.
  // It's only late if over 32 fixes are needed, and a narrower tolerance has cut the run.
  claim if succeeds {
    is_right_arrival(result.arrival, fix.as_any(), old self, self)
  }

  // The distance is the true one, rounded up.
  claim if succeeds {
    is_within(fix.position, @target.corner, result.distance_mm)
      and not is_within(fix.position, @target.corner, result.distance_mm - 1)
  }

  // The turn is over -180 degrees and at most 180, and brings the heading round to the bearing.
  claim if succeeds {
    -1800 < result.turn_tenths <= 1800
      and (fix.heading_tenths + result.turn_tenths).floor_mod(3600) == result.bearing_tenths
  }

  // The offsets lead to the corner, and are right to a hundredth of a millimetre.
  spec east_mm = (old @target).corner.easting_mm - fix.position.easting_mm
  spec north_mm = (old @target).corner.northing_mm - fix.position.northing_mm
  claim if succeeds { result.offset_m.east == F64(east_mm) / 1000.0 }
  claim if succeeds { result.offset_m.north == F64(north_mm) / 1000.0 }
  claim if succeeds { (result.offset_m.east * 1000.0 - F64(east_mm)).abs() <= 0.01 }
  claim if succeeds {
    (result.offset_m.north * 1000.0 - F64(north_mm)).abs() <= 0.01
  }

  // The bearing is that of the offsets, to the nearest tenth of a degree.
  claim if succeeds and fix.position != @target.corner {
    is_nearest_bearing(result.bearing_tenths, result.offset_m)
  }

  // Exactly on the corner, the bearing is the heading, and there's no turn to make.
  claim if succeeds and fix.position == @target.corner {
    result.bearing_tenths == fix.heading_tenths % 3600 and result.turn_tenths == 0
  }

  guidance = @follow(fix.as_any())

  // A compass that rounds 359.96 degrees gives 3600, which is north.
  heading = fix.heading_tenths % full_turn
  bearing = guidance.bearing_tenths else heading

  Guidance {
    distance_mm: guidance.distance_mm,
    bearing_tenths: bearing,
    turn_tenths: direction.turn(heading, bearing),
    offset_m: guidance.offset_m,
    arrival: guidance.arrival,
  }
}

// Call this in place of `guide` for a fix that has no heading. The two mix freely in a run.
export fn Stakeout.guide_without_heading(edit self, fix: FixWithoutHeading) -> GuidanceWithoutTurn
    fails BadFix {
  claim never allocates
  claim never frees
  claim terminates
  claim @target == old @target and @fixes == old @fixes + [fix.as_any().sent_to(@target)]
  claim was_sent(fix.as_any(), old @measurement, @measurement, @target)

  // It's refused for its position, and then for its precision, and for nothing else.
  claim if not is_inside(fix.position, @target.zone) {
    fails :outside_zone
  } else if fix.precision_mm < 0 {
    fails :negative_precision
  } else {
    succeeds
  }

  // Arrival is never reported while distance plus precision exceeds the tolerance, or too early.
  // It's only late if over 32 fixes are needed, and a narrower tolerance has cut the run.
  claim if succeeds {
    is_right_arrival(result.arrival, fix.as_any(), old self, self)
  }

  // There's a bearing everywhere but exactly on the corner.
  claim if succeeds {
    (result.bearing_tenths is none) == (fix.position == @target.corner)
  }

  @follow(fix.as_any())
}

// Begins to measure the stake with the fixes that follow, and discards any earlier measurement. A
// refusal changes nothing.
export fn Stakeout.measure(edit self, plan: Plan) fails BadPlan {
  claim never allocates
  claim never frees
  claim terminates
  claim has_same_target_and_run(self, old self) and @fixes == old @fixes
  claim if fails { identical(self, old self) }

  // A refusal gives the first reason that applies.
  claim if not 2 <= plan.fix_count <= 1_000_000 {
    fails :fix_count_out_of_range
  } else if plan.spread_limit_mm < 0 {
    fails :negative_spread_limit
  } else {
    succeeds and @measurement is some(begun) and begun.plan == plan and begun.sent.is_empty()
  }

  @measurement = Measurement.begin(plan)
}

// Call this at any time, to see how far the measurement has got, or its result.
export fn Stakeout.record(self) -> Record {
  claim never allocates
  claim never frees
  claim terminates
  claim if @measurement is some(current) {
    is_record_of(result, current, @target.corner, @target.tolerance_mm)
  } else {
    result is :no_measurement
  }

  // A stake never passes while its miss plus the precision of any of its fixes exceeds the
  // tolerance.
  claim if result is :finished(stake) and stake.passes and @measurement is some(current) {
    every sample in current.tally().held {
      is_within(stake.position, @target.corner, @target.tolerance_mm - sample.precision_mm)
    }
  }

  // A result's verdict agrees with the miss, the precision and the tolerance that it gives.
  claim if result is :finished(stake) {
    stake.passes == (stake.miss_mm + stake.worst_precision_mm <= stake.tolerance_mm)
  }

  // A result is the mean of as many fixes as were asked for, all sent since the measurement began,
  // and within its spread limit.
  claim if result is :finished(stake) and @measurement is some(current) {
    held = current.tally().held
    is_mean(stake.position, held, @target.corner)
      and held.size == current.plan.fix_count
      and (every sample in held { current.sent.has(sample) })
      and is_steady(held, current.plan.spread_limit_mm)
  }

  current = @measurement else return :no_measurement
  current.record(@target.corner, @target.tolerance_mm)
}

// A fix of either kind. The exports' claims use `as_any` too, so each has claims of its own.
data AnyFix { position: Point, heading_tenths: Int?, precision_mm: Int }

fn Fix.as_any(self) -> AnyFix {
  claim result.position == @position and result.precision_mm == @precision_mm
  claim result.heading_tenths == @heading_tenths

  AnyFix { position: @position, heading_tenths: @heading_tenths, precision_mm: @precision_mm }
}

fn FixWithoutHeading.as_any(self) -> AnyFix {
  claim result.position == @position and result.precision_mm == @precision_mm
  claim result.heading_tenths is none

  AnyFix { position: @position, heading_tenths: none, precision_mm: @precision_mm }
}

// Counts a fix toward arrival and any measurement, and works out all that doesn't depend on which
// way the walker faces.
fn Stakeout.follow(edit self, fix: AnyFix) -> GuidanceWithoutTurn {
  @fixes = proof_only(@fixes + [fix.sent_to(@target)])
  if edit @measurement is some(current) { current.add(sample_of(fix, @target)) }

  if fix_problem(fix, @target.zone) is some(problem) {
    @run.clear()
    fail problem
  }

  distance_mm = grid.distance_mm(fix.position, @target.corner)
  if distance_mm > @target.tolerance_mm - fix.precision_mm {
    proof run_ends(old @fixes, fix, distance_mm, @target)
    @run.clear()
  } else {
    proof run_grows(@run.reaches, old @fixes, fix, distance_mm, @target)
    prove still_counts(fix.sent_to(@target), @target)
    @run.add(reach_mm: distance_mm + fix.precision_mm)
  }

  offset_m = direction.offset_m(fix.position, @target.corner)
  GuidanceWithoutTurn {
    distance_mm,
    bearing_tenths: offset_m.bearing(),
    offset_m,
    arrival: arrival(@run.fix_count, @target.fixes_needed),
  }
}

fn fix_problem(fix: AnyFix, zone: Zone) -> BadFix? {
  if not zone.contains(fix.position) { return :outside_zone }
  if fix.heading_tenths is some(heading) and not 0 <= heading <= full_turn {
    return :heading_out_of_range
  }

  if fix.precision_mm < 0 { return :negative_precision }
  none
}

// A measurement skips a fix that's refused, or whose precision alone exceeds the tolerance.
fn sample_of(fix: AnyFix, target: Target) -> Sample? {
  proved require is_allowed(target.zone)

  if fix_problem(fix, target.zone) is not none { return none }
  if fix.precision_mm > target.tolerance_mm { return none }
  Sample { position: fix.position, precision_mm: fix.precision_mm }
}

fn arrival(fix_count: Int, fixes_needed: Int) -> Arrival {
  if fix_count == 0 { :seeking } else if fix_count < fixes_needed { :settling } else { :arrived }
}
