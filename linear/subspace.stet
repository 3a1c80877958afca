// Moves points in and out of the space that some perpendicular unit directions span.

import math
import ./vectors

pub fn coordinates_of(directions: [List<F64>], point: [F64]) -> List<F64> {
  directions.map(direction => math.dot(direction, point))
}

pub fn point_at(directions: [List<F64>], coordinates: [F64], width: Size) -> List<F64> {
  var point = List.filled(width, 0.0)
  for at, direction in directions { vectors.add_scaled(edit point, direction, coordinates[at]) }
  point
}

// Returns how a point's rebuilt self differs from it.
pub fn lost_from(directions: [List<F64>], point: [F64]) -> List<F64> {
  spec rebuilt = point_at(directions, coordinates_of(directions, point), point.size)
  claim result.size == point.size
  claim every at, difference in result { identical(difference, rebuilt[at] - point[at]) }

  var lost = point_at(directions, coordinates_of(directions, point), point.size)
  vectors.add_scaled(edit lost, point, -1.0)
  lost
}
