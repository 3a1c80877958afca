// One-sided Jacobi rotations, which turn a matrix's rows until they're perpendicular.
//
// Rotating two rows changes neither the singular values nor the right singular vectors. Once the
// rows are perpendicular, their lengths are those values and their directions are those vectors.

import math
import ./vectors

// The method converges quadratically, and seldom takes more than 15 sweeps.
const max_sweeps = 100

// The rows have to be equally long, and the largest entry has to be roughly 1, so that no square
// overflows or underflows.
pub fn make_perpendicular(edit rows: [List<F64>]) {
  for _ in 0..max_sweeps {
    if not sweep(edit rows) { return }
  }

  panic("Jacobi rotations always converge on finite numbers")
}

// Visits every pair of rows, and returns whether any had to be turned.
simd fn sweep(edit rows: [List<F64>]) -> Bool {
  // Taking the longest rows first saves sweeps.
  rows.sort_by(row => -math.dot(row, row))

  var squares = rows.map(row => math.dot(row, row)), has_turned = false
  for i in 0..rows.size {
    for j in i + 1..rows.size {
      if min(squares[i], squares[j]) < vectors.negligible_square { continue }

      // A dot product's rounding error grows with the root of its number of terms.
      product = math.dot(rows[i], rows[j])
      tolerance = (4.0 + F64(rows[i].size).sqrt()) * F64.epsilon()
      if product.abs() <= tolerance * (squares[i] * squares[j]).sqrt() { continue }

      tangent = rotation_tangent(squares[i], squares[j], product)
      rows.edit_two(i, j, (a, b) => rotate(edit a, edit b, tangent))
      squares[i] = math.dot(rows[i], rows[i])
      squares[j] = math.dot(rows[j], rows[j])
      has_turned = true
    }
  }

  has_turned
}

// Returns the tangent of the smallest angle that makes two rows perpendicular, given their squared
// lengths and their dot product.
fn rotation_tangent(a_square: F64, b_square: F64, product: F64) -> F64 {
  ratio = (b_square - a_square) / (2.0 * product)
  (1.0 / (ratio.abs() + (1.0 + ratio * ratio).sqrt())).copysign(ratio)
}

inline fn rotate(edit a: [F64], edit b: [F64], tangent: F64) {
  require a.size == b.size

  cosine = 1.0 / (1.0 + tangent * tangent).sqrt()
  sine = cosine * tangent
  for k in 0..a.size {
    (a[k], b[k]) = (cosine * a[k] - sine * b[k], sine * a[k] + cosine * b[k])
  }
}
