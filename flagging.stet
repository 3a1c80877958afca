// Lists the rows of a table that a score or a watch flags.

import ./input { RowProblem, TableProblem }

// Whether `positions` is just the flagged rows, once each and in order.
pub spec fn lists_flagged(
  positions: [Int],
  rows: [List<F64>],
  is_flagged: pure fn([F64]) -> Bool fails RowProblem,
) -> Bool {
  (every at, row in rows {
    is_flagged(row) returns verdict and positions.has(at) == verdict
  })
    and every i, at in positions {
      0 <= at < rows.size and every j in 0..i { positions[j] < at }
    }
}

// Whether `problem` names a row that can't be judged.
pub spec fn names_refused(
  problem: TableProblem,
  rows: [List<F64>],
  is_flagged: pure fn([F64]) -> Bool fails RowProblem,
) -> Bool {
  problem is :bad_row(at, _) and 0 <= at < rows.size and not (is_flagged(rows[at]) returns _)
}

pub fn flagged_rows(
  rows: [List<F64>],
  is_flagged: pure fn([F64]) -> Bool fails RowProblem,
) -> List<Int> fails TableProblem {
  var positions = List<Int>()
  for at, row in rows {
    verdict = is_flagged(row) catch problem { fail :bad_row(at, problem) }
    if verdict { positions.push(at) }
  }

  positions
}
