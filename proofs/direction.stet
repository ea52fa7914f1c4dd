// Why the search of tangents finds the nearest bearing. Each tangent stands for four edges, one in
// each quadrant, and comparing an offset with it tells which side of such an edge the offset is on.

part of direction

// Whether `tangent` is that of the angle between an edge and the meridian.
spec fn is_tangent_of(tangent: F64, edge: Offset) -> Bool {
  0.0008 <= tangent <= 1200.0
    and 0.0008 <= edge.east.abs() <= 1.0
    and 0.0008 <= edge.north.abs() <= 1.0
    and (tangent * edge.north.abs() - edge.east.abs()).abs() <= 1e-12
}

// Whether the search's comparison is right about an offset, if that's in the edge's quadrant.
spec fn tells_side(tangent: F64, edge: Offset, offset: Offset) -> Bool {
  if (offset.east < 0.0) != (edge.east < 0.0) { return true }
  if (offset.north < 0.0) != (edge.north < 0.0) { return true }

  // Away from the meridian is clockwise in the north-east and the south-west.
  is_farther_out = tangent * offset.north.abs() < offset.east.abs()
  if is_farther_out == ((edge.east < 0.0) == (edge.north < 0.0)) {
    right_of(edge, offset) >= -margin(offset)
  } else {
    right_of(edge, offset) <= margin(offset)
  }
}

proof fn step_tells_side(step: Int, offset: Offset) {
  require 0 <= step < 900, fits_grid(offset)

  spec tangent = step_tangents[step]
  spec north_east = edges[step]
  spec south_east = edges[1799 - step]
  spec south_west = edges[1800 + step]
  spec north_west = edges[3599 - step]
  claim north_east.north > 0.0 and north_east.east > 0.0 and tells_side(tangent, north_east, offset)
  claim south_east.north < 0.0 and south_east.east > 0.0 and tells_side(tangent, south_east, offset)
  claim south_west.north < 0.0 and south_west.east < 0.0 and tells_side(tangent, south_west, offset)
  claim north_west.north > 0.0 and north_west.east < 0.0 and tells_side(tangent, north_west, offset)

  tables_agree(step)
  tangent_tells_side(tangent, north_east, offset)  // Here the bearing grows with the step.
  tangent_tells_side(tangent, south_east, offset)  // Here it shrinks.
  tangent_tells_side(tangent, south_west, offset)  // Here it grows.
  tangent_tells_side(tangent, north_west, offset)  // Here it shrinks.
}

// The prover works this out for each of the 900 steps.
proof fn tables_agree(step: Int) {
  require 0 <= step < 900
  claim is_tangent_of(step_tangents[step], edges[step])
  claim is_tangent_of(step_tangents[step], edges[1799 - step])
  claim is_tangent_of(step_tangents[step], edges[1800 + step])
  claim is_tangent_of(step_tangents[step], edges[3599 - step])
}

proof fn tangent_tells_side(tangent: F64, edge: Offset, offset: Offset) {
  require is_tangent_of(tangent, edge), fits_grid(offset)
  claim tells_side(tangent, edge, offset)

  // Mirror both into the north-east quadrant.
  (sine, cosine) = (edge.east.abs(), edge.north.abs())
  (east, north) = (offset.east.abs(), offset.north.abs())
  mirrored = east * cosine - north * sine
  if (offset.east < 0.0) == (edge.east < 0.0) and (offset.north < 0.0) == (edge.north < 0.0) {
    if (edge.east < 0.0) == (edge.north < 0.0) {
      prove (right_of(edge, offset) - mirrored).abs() <= 1e-12 * (east + north)
    } else {
      prove (right_of(edge, offset) + mirrored).abs() <= 1e-12 * (east + north)
    }
  }

  // Multiply both sides of the comparison by the cosine, which turns the tangent into the sine.
  prove (tangent * north * cosine - north * sine).abs() <= 1e-11 * north + 1e-20
  if tangent * north < east {
    prove tangent * north * cosine <= east * cosine
    prove mirrored >= -5e-11 * (east + north)
  } else {
    prove tangent * north * cosine >= east * cosine
    prove mirrored <= 5e-11 * (east + north)
  }
}

// Even a single millimetre isn't lost in the change to metres.
proof fn millimetre_survives(length_mm: Int) {
  require length_mm.abs() <= 2_000_000_000_000
  claim if length_mm != 0 { (F64(length_mm) / 1000.0).abs() > 0.0009 }
}
