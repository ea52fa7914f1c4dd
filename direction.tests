import ./grid { Point }

fn bearing_of(east: F64, north: F64) -> Bearing? { Offset { east, north }.bearing() }

test "an offset is in metres, from the walker to the corner" {
  walker = Point { easting_mm: 500_001_234, northing_mm: 9_999_999_999 }
  corner = Point { easting_mm: 500_000_000, northing_mm: 10_000_000_000 }
  expect offset_m(walker, corner) == Offset { east: -1.234, north: 0.001 }
}

test "bearings run clockwise from north" {
  expect bearing_of(0.0, 0.0) is none
  expect bearing_of(0.0, 1.0) == 0 and bearing_of(1.0, 1.0) == 450
  expect bearing_of(1.0, 0.0) == 900 and bearing_of(1.0, -1.0) == 1350
  expect bearing_of(0.0, -1.0) == 1800 and bearing_of(-1.0, -1.0) == 2250
  expect bearing_of(-1.0, 0.0) == 2700 and bearing_of(-1.0, 1.0) == 3150
}

test "a bearing that rounds up to 360 degrees is 0" {
  expect bearing_of(-0.001, 1.0) == 3599
  expect bearing_of(-0.001, 1000.0) == 0
}

test "every bearing covers half a step on each side" {
  for bearing in 0..3600 {
    for stray in [-0.499, 0.0, 0.499] {
      angle = ((F64(bearing) + stray) / 10.0).to_radians()
      expect bearing_of(angle.sin(), angle.cos()) == bearing
    }
  }
}

test "a bearing agrees with atan2" (from: GridPoint, to: GridPoint) {
  east = F64(to.easting_mm - from.easting_mm)
  north = F64(to.northing_mm - from.northing_mm)
  found = offset_m(from, to).bearing()
  expect (found is none) == (from == to)
  if found is some(bearing) {
    error = (F64(bearing) - east.atan2(north).to_degrees() * 10.0).abs()
    expect min(error, (error - 3600.0).abs()) <= 0.500_001
  }
}

test "a turn goes the short way, across north if need be" {
  expect turn(900, 900) == 0
  expect turn(3500, 100) == 200 and turn(100, 3500) == -200
  expect turn(0, 1799) == 1799 and turn(0, 1801) == -1799
}

test "an about-turn is to the right" {
  expect turn(0, 1800) == 1800 and turn(1800, 0) == 1800 and turn(2700, 900) == 1800
}
