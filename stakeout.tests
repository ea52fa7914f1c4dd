import ./grid { max_coordinate_mm }

fn point(easting_mm: Int, northing_mm: Int) -> Point { Point { easting_mm, northing_mm } }

const utm = Zone { south_west: point(0, 0), north_east: point(1_000_000_000, 10_000_000_000) }
const corner = point(500_000_000, 4_650_000_000)
const target = Target { zone: utm, corner }

// A fix that's this far east and north of the corner.
fn fix_at(east_mm: Int, north_mm: Int, heading_tenths: Int = 0, precision_mm: Int = 0) -> Fix {
  position = point(corner.easting_mm + east_mm, corner.northing_mm + north_mm)
  Fix { position, heading_tenths, precision_mm }
}

test "a walker who faces east, with the corner to the north-west, turns left" {
  stakeout = Stakeout.load(target)
  guidance = stakeout.guide(fix_at(3000, -4000, heading_tenths: 900))
  expect guidance.distance_mm == 5000
  expect guidance.bearing_tenths == 3231 and guidance.turn_tenths == -1269
  expect guidance.offset_m == Offset { east: -3.0, north: 4.0 }
}

test "a walker who is exactly on the corner isn't turned" {
  stakeout = Stakeout.load(target)
  guidance = stakeout.guide(fix_at(0, 0, heading_tenths: 1234))
  expect guidance.distance_mm == 0 and guidance.bearing_tenths == 1234 and guidance.turn_tenths == 0
}

test "a heading of 360 degrees is north" {
  stakeout = Stakeout.load(target)
  expect stakeout.guide(fix_at(-10, 0, heading_tenths: 3600)).turn_tenths == 900
  expect stakeout.guide(fix_at(0, 0, heading_tenths: 3600)).bearing_tenths == 0
}

test "a walker is guided right across the largest zone" {
  limit = max_coordinate_mm
  zone = Zone { south_west: point(-limit, -limit), north_east: point(limit, limit) }
  stakeout = Stakeout.load(Target { ..target, zone, corner: zone.north_east })
  guidance = stakeout.guide(Fix { ..fix_at(0, 0), position: zone.south_west })
  expect guidance.distance_mm == 2_828_427_124_747 and guidance.bearing_tenths == 450
  expect guidance.offset_m == Offset { east: 2e9, north: 2e9 }
}

test "a bad fix is refused, with the reason" {
  stakeout = Stakeout.load(target)
  position = each(point(-1, 0), point(0, 10_000_000_001), point(Int.min_value(), Int.max_value()))
  expect stakeout.guide(Fix { ..fix_at(0, 0), position }) fails :outside_zone
  expect stakeout.guide(fix_at(0, 0, heading_tenths: each(-1, 3601))) fails :heading_out_of_range
  expect stakeout.guide(fix_at(0, 0, precision_mm: -1)) fails :negative_precision
}

test "a bad target is refused, with the reason" {
  backward = Zone { south_west: utm.north_east, north_east: utm.south_west }
  expect Stakeout.load(Target { ..target, zone: backward }) fails :invalid_zone

  swapped = point(corner.northing_mm, corner.easting_mm)
  expect Stakeout.load(Target { ..target, corner: swapped }) fails :corner_outside_zone
}
