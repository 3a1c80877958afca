// Moves points in and out of the space that some perpendicular unit directions span.

import math
import ./vectors

pub fn coordinates_of(directions: [List<F64>], point: [F64]) -> List<F64> {
  directions.map(direction => math.dot(direction, point))
}

pub fn point_at(directions: [List<F64>], coordinates: [F64], width: Size) -> List<F64> {
  var point = List.filled(width, 0.0)
  for at, direction in directions { vectors.add_scaled(edit point, direction, coordinates[at]) }
  point
}

// Returns how a point's rebuilt self differs from it.
pub fn lost_from(directions: [List<F64>], point: [F64]) -> List<F64> {
  spec rebuilt = point_at(directions, coordinates_of(directions, point), point.size)
  claim result.size == point.size
  claim every at, difference in result { identical(difference, rebuilt[at] - point[at]) }

  lost_given(directions, point, coordinates_of(directions, point))
}

// The same, for a caller that has the point's coordinates already.
pub fn lost_given(directions: [List<F64>], point: [F64], coordinates: [F64]) -> List<F64> {
  var lost = point_at(directions, coordinates, point.size)
  vectors.add_scaled(edit lost, point, -1.0)
  lost
}

// Returns each of a point's values as it's rebuilt from the others alone. The others are added up
// from both ends, since taking a wild value's part away again would take their digits with it.
pub fn rebuilt_from_others(directions: [List<F64>], point: [F64]) -> List<F64> {
  var rebuilt = List.filled(point.size, 0.0)
  for direction in directions {
    var before = 0.0, after = 0.0
    for at, weight in direction {
      rebuilt[at] += weight * before
      before += weight * point[at]
    }

    for at, weight in reverse direction {
      rebuilt[at] += weight * after
      after += weight * point[at]
    }
  }

  rebuilt
}
