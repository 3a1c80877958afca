// QR factorization by Householder reflections, with column pivoting.
//
// It shrinks a long matrix to a small one with the same singular values. Taking the longest column
// at each step also leaves rows that Jacobi rotations make perpendicular in few sweeps.

import math
import ./vectors

// The matrix is Q times R, where Q's columns are perpendicular unit vectors.
pub type Factors {
  // R's rows, no more of them than the matrix has rows or columns. Its columns are in the matrix's
  // order, so it's a triangle only when they're put in the order of the pivots.
  pub readonly reduced: List<List<F64>>,

  // Q is the product of these reflections. Number k has the unit normal `normals[k][k..]`.
  normals: List<List<F64>>,
}

// A column that hasn't been a pivot yet. `square` is the squared length of its unfinished part.
type Pending { position: Int, values: List<F64>, square: F64 }

// The columns have to be equally long, and the largest entry has to be roughly 1.
pub simd fn factor(take columns: List<List<F64>>) -> Factors {
  width = columns.size
  var pending = List<Pending>()
  for position, values in take columns {
    pending.push(Pending { position, square: math.dot(values, values), values })
  }

  var reduced = List<List<F64>>(), normals = List<List<F64>>()
  for step in 0..width {
    longest = pending.find_max_by(column => column.square) else panic("each step takes one column")
    var pivot = pending.swap_remove(longest)
    if pivot.square < vectors.negligible_square { break }

    var row = List.filled(width, 0.0)
    row[pivot.position] = turn_into_normal(edit pivot.values[step..])
    for edit column in pending {
      reflect(edit column.values[step..], pivot.values[step..])
      row[column.position] = column.values[step]
      column.square = math.dot(column.values[step + 1..], column.values[step + 1..])
    }

    reduced.push(row)
    normals.push(take pivot.values)
  }

  Factors { reduced, normals }
}

// Returns Q times a vector that has a number for each of R's rows. R has to have a row.
pub simd fn Factors.expand(self, vector: [F64]) -> List<F64> {
  var expanded = copy vector
  expanded.grow_to(@normals[0].size, 0.0)
  for step, normal in reverse @normals { reflect(edit expanded[step..], normal[step..]) }
  expanded
}

// Replaces a vector with the normal of the reflection that takes it onto the first axis, and
// returns where on that axis it lands.
fn turn_into_normal(edit vector: [F64]) -> F64 {
  // Landing on the far side avoids subtracting two numbers that are nearly equal.
  landing = -vectors.long_dot(vector, vector).sqrt().copysign(vector[0])
  vector[0] -= landing
  size = vectors.long_dot(vector, vector).sqrt()
  for edit number in vector { number /= size }
  landing
}

inline fn reflect(edit vector: [F64], normal: [F64]) {
  vectors.add_scaled(edit vector, normal, -2.0 * vectors.long_dot(vector, normal))
}
