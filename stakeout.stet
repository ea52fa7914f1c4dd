// Guides a surveyor to a property corner, one position fix at a time.
//
// The exports take plain numbers and fail on bad ones, since a broken `require` or `where` would
// abort the field controller, just as a panic would.

must not panic

import ./direction { Bearing, Offset, Turn, full_turn }
import ./grid { GridPoint, Point, Zone, is_within }

// A corner to stake out.
pub data Target { zone: Zone, corner: Point }

pub type BadTarget =
  // The zone's limits are the wrong way round, or beyond `max_coordinate_mm`.
  | invalid_zone
  | corner_outside_zone

// One report from the receiver.
pub data Fix {
  position: Point,
  // In tenths of a degree clockwise from grid north, from 0 to 3600.
  heading_tenths: Int,
  // The horizontal precision that the receiver states.
  precision_mm: Int,
}

pub type BadFix = outside_zone | heading_out_of_range | negative_precision

pub data Guidance {
  // This is rounded up.
  distance_mm: Int,
  // In tenths of a degree clockwise from grid north. Exactly on the corner, it's the heading.
  bearing_tenths: Bearing,
  // In tenths of a degree. Right is positive, and left is negative.
  turn_tenths: Turn,
  // How far to walk, in metres.
  offset_m: Offset,
}

// A loaded corner. It owns no memory, so C can keep it anywhere and needn't free it.
pub type Stakeout { target: Target }
  claim target_problem(@target) is none

export fn Stakeout.load(target: Target) -> Stakeout fails BadTarget {
  claim never allocates
  claim never frees
  claim fails == not (target.zone.is_valid() and target.zone.contains(target.corner))
  claim if succeeds { result.target == target }

  if target_problem(target) is some(problem) { fail problem }
  Stakeout { target }
}

fn target_problem(target: Target) -> BadTarget? {
  if not target.zone.is_valid() { return :invalid_zone }
  if not target.zone.contains(target.corner) { return :corner_outside_zone }
  none
}

// Call this once for each fix.
export fn Stakeout.guide(self, fix: Fix) -> Guidance fails BadFix {
  claim never allocates
  claim never frees
  claim terminates
  claim succeeds == is_usable(fix, @target.zone)

  // The distance is the true one, rounded up.
  claim if succeeds {
    is_within(fix.position, @target.corner, result.distance_mm)
      and not is_within(fix.position, @target.corner, result.distance_mm - 1)
  }

  // The turn brings the heading round to the bearing, the short way.
  claim if succeeds { -1800 < result.turn_tenths <= 1800 }
  claim if succeeds {
    (fix.heading_tenths + result.turn_tenths).floor_mod(3600) == result.bearing_tenths
  }

  if fix_problem(fix, @target.zone) is some(problem) { fail problem }

  // A compass that rounds 359.96 degrees gives 3600, which is north.
  heading = fix.heading_tenths % full_turn
  offset_m = direction.offset_m(fix.position, @target.corner)
  bearing = offset_m.bearing() else heading

  Guidance {
    distance_mm: grid.distance_mm(fix.position, @target.corner),
    bearing_tenths: bearing,
    turn_tenths: direction.turn(heading, bearing),
    offset_m,
  }
}

fn fix_problem(fix: Fix, zone: Zone) -> BadFix? {
  if not zone.contains(fix.position) { return :outside_zone }
  if not 0 <= fix.heading_tenths <= full_turn { return :heading_out_of_range }
  if fix.precision_mm < 0 { return :negative_precision }
  none
}

spec fn is_usable(fix: Fix, zone: Zone) -> Bool {
  zone.south_west.easting_mm <= fix.position.easting_mm <= zone.north_east.easting_mm
    and zone.south_west.northing_mm <= fix.position.northing_mm <= zone.north_east.northing_mm
    and 0 <= fix.heading_tenths <= 3600
    and fix.precision_mm >= 0
}
