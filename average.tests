import ./grid { max_coordinate_mm }
import ./helpers { point }

fn sample(easting_mm: Int, northing_mm: Int, precision_mm: Int = 0) -> Sample {
  Sample { position: point(easting_mm, northing_mm), precision_mm }
}

fn average_of(samples: [Sample]) -> Average {
  var average = Average.of(samples[0])
  for next in samples[1..] { average = average.including(next) }
  average
}

test "a mean is to the nearest millimetre, wherever the corner is" {
  average = average_of([sample(10, -10), sample(10, -11), sample(11, -11)])
  expect average.position(point(each(-50, 10, 11, 50), each(-50, -11, -10, 50))) == point(10, -11)
}

test "an exact half goes away from the corner, and not from the origin" {
  average = average_of([sample(10, -10), sample(11, -11)])
  expect average.position(point(0, 0)) == point(11, -11)
  expect average.position(point(10, -11)) == point(11, -10)
  expect average.position(point(11, -10)) == point(10, -11)
  expect average.position(point(50, -50)) == point(10, -10)
}

test "the spread is the larger of the two ranges, and not the diagonal" {
  expect average_of([sample(7, 7)]).spread_mm() == 0
  expect average_of([sample(1, 0), sample(-2, 4), sample(0, 2)]).spread_mm() == 4
  expect average_of([sample(0, 1), sample(4, -2), sample(2, 0)]).spread_mm() == 4
}

test "the worst precision is kept, wherever it comes" {
  var samples: List<Sample> = [sample(0, 0, 12), sample(0, 0, 10), sample(0, 0, 11)]
  samples[each(0..3)].precision_mm = 14
  expect average_of(samples).worst_precision_mm == 14
}

test "one millimetre in a million fixes decides the mean, right across the largest zone" {
  limit = max_coordinate_mm
  (on_edge, inset) = each((500_000, 0), (499_999, 1))
  var average = Average.of(sample(limit, -limit))
  for i in 1..max_fixes_averaged {
    average = average.including(
      if i < on_edge { sample(limit, -limit) } else { sample(limit - 1, 1 - limit) }
    )
  }

  expect average.position(point(-limit, limit)) == point(limit - inset, inset - limit)
}
