// Compresses rows to coordinates, and rebuilds them.

part of pca

// Compresses a row to its coordinate along each component. The row is centered and scaled as the
// training rows were.
pub fn Model.project(self, row: [F64]) -> List<F64> fails RowProblem {
  claim if succeeds { input.is_row(result, @components.size) }
  claim if input.is_row(row, @columns.size) { succeeds or fails :too_large } else { fails }

  // Only what was learned in training goes into the centering and scaling.
  spec point = @varying.map(at => @columns[at].standardize(row[at]))
  claim if succeeds {
    every at, component in @components {
      result[at] == math.dot(@varying.map(column => component.weights[column]), point)
    }
  }

  input.check_row(row, @columns.size)
  refuse_overflow(subspace.coordinates_of(@directions, @point_of(row)))
}

// Turns coordinates back into a whole row in the table's own units, constant columns included.
pub fn Model.rebuild(self, coordinates: [F64]) -> List<F64> fails RowProblem {
  claim if succeeds { input.is_row(result, @columns.size) }
  claim if input.is_row(coordinates, @components.size) {
    succeeds or fails :too_large
  } else {
    fails
  }

  // A constant column comes back exactly, whatever the coordinates are.
  claim if succeeds {
    every at, column in @columns {
      if column.is_constant { identical(result[at], column.mean()) }
    }
  }

  input.check_row(coordinates, @components.size)
  point = subspace.point_at(@directions, coordinates, @varying.size)
  var by_column = List.filled(@columns.size, 0.0)
  for index, at in @varying { by_column[at] = point[index] }
  refuse_overflow(List.filled_by(@columns.size, at => @columns[at].restore(by_column[at])))
}

// What a score, an explanation and a watch all start from.
type Projection {
  point: List<F64>,
  coordinates: List<F64>,
  lost: List<F64>,  // How the rebuilt point differs from the point.
  distance: F64,
  rounding: RowRounding,
}

fn Model.projection_of(self, row: [F64]) -> Projection fails RowProblem {
  input.check_row(row, @columns.size)
  point = @point_of(row)
  coordinates = subspace.coordinates_of(@directions, point)
  lost = refuse_overflow(subspace.lost_given(@directions, point, coordinates))
  distance = vectors.length(lost)
  if not distance.is_finite() { fail :too_large }

  rounding = @rounding.of_row(row, @columns, @varying, point, coordinates)
  Projection { point, coordinates, lost, distance, rounding }
}

fn Model.point_of(self, row: [F64]) -> List<F64> { points.of_row(row, @columns, @varying) }

fn Model.lost_from(self, point: [F64]) -> List<F64> { subspace.lost_from(@directions, point) }

fn refuse_overflow(take numbers: List<F64>) -> List<F64> fails RowProblem {
  if not numbers.all(number => number.is_finite()) { fail :too_large }
  numbers
}
