import ./helpers { point }

const limit = max_coordinate_mm

expect distance_mm(point(7, 7), point(7, 7)) == 0
expect distance_mm(point(0, 0), point(3, -4)) == 5

test "a distance is rounded up, however little it's over" {
  expect distance_mm(point(0, 0), point(1, 1)) == 2
  expect distance_mm(point(0, 0), point(limit, 0)) == limit
  expect distance_mm(point(0, 0), point(limit, 1)) == limit + 1
}

test "a distance is exact when its square needs more than 64 bits" {
  expect distance_mm(point(0, 0), point(1_000_000_000, 10_000_000_000)) == 10_049_875_622
  expect distance_mm(point(-limit, limit), point(limit, -limit)) == 2_828_427_124_747
}

test "a distance agrees with floating point" (from: GridPoint, to: GridPoint) {
  plain = F64(to.easting_mm - from.easting_mm).hypot(F64(to.northing_mm - from.northing_mm))
  expect -0.001 < F64(distance_mm(from, to)) - plain < 1.001
}

test "a zone has its edges, and nothing beyond them" {
  zone = Zone { south_west: point(-10, 20), north_east: point(30, 40) }
  expect zone.contains(point(each(-10, 30), each(20, 40)))
  expect not zone.contains(each(point(-11, 30), point(31, 30), point(0, 19), point(0, 41)))
}

test "a zone has to be the right way round, and on the grid" {
  expect Zone { south_west: point(-limit, -limit), north_east: point(limit, limit) }.is_valid()

  south_west = each(point(1, 0), point(0, 1), point(-limit - 1, 0), point(0, -limit - 1))
  expect not Zone { south_west, north_east: point(0, 0) }.is_valid()

  north_east = each(point(limit + 1, 0), point(0, limit + 1))
  expect not Zone { south_west: point(0, 0), north_east }.is_valid()
}
