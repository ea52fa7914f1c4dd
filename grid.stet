// Points on a map grid, and the exact distance between them. It's all in whole millimetres.

// A zone may reach a million kilometres from its grid's origin. That's far more than any real grid
// needs, even one that writes the zone's number in front of each easting.
export const max_coordinate_mm = 1_000_000_000_000

// This is a little more than the diagonal of the largest zone.
const max_distance_mm = 3 * max_coordinate_mm

pub data Point { easting_mm: Int, northing_mm: Int }

// A point that some zone could contain.
pub type GridPoint = Point
  where -max_coordinate_mm <= it.easting_mm <= max_coordinate_mm
    and -max_coordinate_mm <= it.northing_mm <= max_coordinate_mm

// The limits of a zone's coordinates. Its edges are part of it.
pub data Zone { south_west: Point, north_east: Point }

pub fn Zone.is_valid(self) -> Bool {
  -max_coordinate_mm <= @south_west.easting_mm <= @north_east.easting_mm <= max_coordinate_mm
    and -max_coordinate_mm
      <= @south_west.northing_mm
      <= @north_east.northing_mm
      <= max_coordinate_mm
}

pub fn Zone.contains(self, point: Point) -> Bool {
  @south_west.easting_mm <= point.easting_mm <= @north_east.easting_mm
    and @south_west.northing_mm <= point.northing_mm <= @north_east.northing_mm
}

// Whether the true distance between two points is at most `reach_mm`. A spec's arithmetic is exact.
pub spec fn is_within(from: Point, to: Point, reach_mm: Int) -> Bool {
  east = to.easting_mm - from.easting_mm
  north = to.northing_mm - from.northing_mm
  reach_mm >= 0 and east * east + north * north <= reach_mm * reach_mm
}

// The distance is rounded up, so that a walker is never taken to be nearer than they are.
pub fn distance_mm(from: GridPoint, to: GridPoint) -> Int {
  claim is_within(from, to, result) and not is_within(from, to, result - 1)

  // The squares overflow 64 bits from about 3,000 km, and a UTM zone is 10,000 km long.
  east = i128(to.easting_mm - from.easting_mm)
  north = i128(to.northing_mm - from.northing_mm)
  root_rounded_up(east * east + north * north)
}

fn root_rounded_up(square: i128) -> Int {
  proved require 0 <= square <= max_distance_mm * max_distance_mm
  claim 0 <= result <= max_distance_mm and square <= result * result
  claim result == 0 or (result - 1) * (result - 1) < square

  var low = 0, high = max_distance_mm
  while low < high {
    // The root is always in `low..=high`, since `high` is large enough.
    invariant 0 <= low <= high <= max_distance_mm and square <= high * high

    // Nothing below `low` is large enough.
    invariant low == 0 or (low - 1) * (low - 1) < square

    middle = (low + high) / 2
    if i128(middle) * middle < square { low = middle + 1 } else { high = middle }
  }

  low
}
