// Which way the corner lies. Angles are in tenths of a degree, clockwise from grid north.
//
// Floats are only used here, to point the way. They have no part in deciding arrival.

import ./grid { GridPoint }

part proofs/direction

const quarter_turn = 900
const half_turn = 1800
pub const full_turn = 3600

pub type Bearing = Int where 0 <= it < full_turn

// A turn to the right is positive, and one to the left is negative.
pub type Turn = Int where -half_turn < it <= half_turn

// How far to go east and north. West and south are negative.
pub data Offset { east: F64, north: F64 }
Offset is vector

const mm_per_metre = 1000.0

pub fn offset_m(from: GridPoint, to: GridPoint) -> Offset {
  // Each part is the nearest float to the true one, so it's right to a hundredth of a millimetre.
  claim result.east == F64(to.easting_mm - from.easting_mm) / 1000.0
  claim result.north == F64(to.northing_mm - from.northing_mm) / 1000.0
  claim (result.east * 1000.0 - F64(to.easting_mm - from.easting_mm)).abs() <= 0.01
  claim (result.north * 1000.0 - F64(to.northing_mm - from.northing_mm)).abs() <= 0.01

  // Only the corner itself has no offset, and any other offset has a nearest bearing. These follow
  // from the claims above, and stay because the proofs of the bearing don't find them unaided.
  claim (result.east == 0.0 and result.north == 0.0) == (to == from)
  claim if to != from { fits_grid(result) }

  proof millimetre_survives(to.easting_mm - from.easting_mm)
  proof millimetre_survives(to.northing_mm - from.northing_mm)

  // Whole millimetres subtract exactly as floats, so the scaling comes last.
  (in_millimetres(to) - in_millimetres(from)) / mm_per_metre
}

fn in_millimetres(point: GridPoint) -> Offset {
  Offset { east: F64(point.easting_mm), north: F64(point.northing_mm) }
}

// The tangents of 0.05, 0.15, ... 89.95 degrees, where one tenth of a degree gives way to the next.
// Searching these always gives an angle in range, which can't be proved of a rounded `atan2`.
const step_tangents: List<F64> =
  List.filled_by(quarter_turn, step => ((F64(step) + 0.5) / 10.0).to_radians().tan())

// The bearing is to the nearest tenth of a degree. An offset of nothing has none.
pub fn Offset.bearing(self) -> Bearing? {
  claim (result is none) == (@east == 0.0 and @north == 0.0)
  claim if result is some(bearing) and fits_grid(self) { is_nearest_bearing(bearing, self) }

  // It never points into the wrong quadrant. Unlike the claim above, this holds even for an offset
  // that doesn't fit the grid, and doesn't trust the sines and cosines in `edges`.
  claim if result is some(bearing) {
    (if @east > 0.0 { bearing <= 1800 })
      and (if @east < 0.0 { bearing >= 1800 or bearing == 0 })
      and (if @north > 0.0 { bearing <= 900 or bearing >= 2700 })
      and (if @north < 0.0 { 900 <= bearing <= 2700 })
  }

  if @east == 0.0 and @north == 0.0 { return none }

  off_meridian = step_tangents.partition_point(tangent => tangent * @north.abs() < @east.abs())

  // The search ends between two steps, whose edges then lie on either side of the offset.
  proof if fits_grid(self) {
    step_tells_side(max(off_meridian - 1, 0), self)
    step_tells_side(min(off_meridian, quarter_turn - 1), self)
  }

  off_north = if @north < 0.0 { half_turn - off_meridian } else { off_meridian }
  if @east < 0.0 { (full_turn - off_north) % full_turn } else { off_north }
}

// Returns the shorter turn from a heading to a bearing. An about-turn is to the right.
pub fn turn(heading: Bearing, bearing: Bearing) -> Turn {
  claim (heading + result).floor_mod(3600) == bearing

  to_the_right = (bearing - heading).floor_mod(full_turn)
  if to_the_right > half_turn { to_the_right - full_turn } else { to_the_right }
}

// Whether an offset points between the two edges of a bearing, half a tenth of a degree each way.
pub spec fn is_nearest_bearing(bearing: Int, offset: Offset) -> Bool {
  0 <= bearing < 3600
    and right_of(edges[(bearing + 3599) % 3600], offset) >= -margin(offset)
    and right_of(edges[bearing], offset) <= margin(offset)
}

// For example, a 3-4-5 triangle's angle is 36.87 degrees, and only one bearing is nearest to that.
claim every bearing in 0..3600 {
  is_nearest_bearing(bearing, Offset { east: 3.0, north: 4.0 }) == (bearing == 369)
}

// Unit vectors at 0.05, 0.15, ... 359.95 degrees, which only the claims use. They go round the
// whole compass, so that they share neither the code's table nor its mirroring of quadrants.
const edges: List<Offset> = List.filled_by(3600, bearing => {
  angle = ((F64(bearing) + 0.5) / 10.0).to_radians()
  Offset { east: angle.sin(), north: angle.cos() }
})

// How far an offset ends to the right of a line along `edge`. To the left, it's negative.
spec fn right_of(edge: Offset, offset: Offset) -> F64 {
  offset.east * edge.north - offset.north * edge.east
}

// This allows for rounding. As an angle, it's less than a hundred-millionth of a degree.
spec fn margin(offset: Offset) -> F64 { 1e-10 * (offset.east.abs() + offset.north.abs()) }

// This is true of the offset in metres between any two different grid points.
spec fn fits_grid(offset: Offset) -> Bool {
  offset.east.abs() <= 1e10
    and offset.north.abs() <= 1e10
    and offset.east.abs() + offset.north.abs() >= 0.0009
}
