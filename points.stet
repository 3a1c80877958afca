// Turns rows into points. A row's point is its varying columns, centered and scaled.

import ./columns { Column, varying_positions }

// `varying` is the positions of the varying columns.
pub inline fn of_row(row: [F64], measured: [Column], varying: [Int]) -> List<F64> {
  varying.map(at => measured[at].standardize(row[at]))
}

// Where variances tie or nearly do, rounding picks the directions and their signs. Sorting keeps
// the rows' order out of that, and out of which rows are held out together.
pub fn sorted(rows: [List<F64>], measured: [Column]) -> List<List<F64>> {
  varying = varying_positions(measured)
  var points = rows.map(row => without_minus_zeros(of_row(row, measured, varying)))
  points.sort()
  points
}

// A sort can't tell -0 from 0, and adding 0 turns the one into the other.
fn without_minus_zeros(take point: List<F64>) -> List<F64> {
  for edit value in point { value += 0.0 }
  point
}
