// Finds a table's wildest rows, for a fit to leave out.

import ./columns { Column }
import ./linear/vectors
import ./ranking

// Returns the positions of the `count` wildest rows, wildest first. `scaled` is the whole table's
// columns, measured for unit variance.
pub fn wildest(rows: [List<F64>], scaled: [Column], count: Size) -> List<Int> {
  require count <= rows.size

  wildnesses = rows.map(row => of_row(row, scaled))

  // If the count splits a tie, the table's order mustn't decide which rows go, or it would change
  // the model. It only decides how they're listed.
  chosen = rank_among(wildnesses, in_order_of_value(rows, scaled), count)
  rank_among(wildnesses, chosen.sorted(), count)
}

// Returns the most standard deviations that any of a row's values is from its column's mean.
fn of_row(row: [F64], scaled: [Column]) -> F64 {
  vectors.largest_magnitude(List.filled_by(scaled.size, at => scaled[at].standardize(row[at])))
}

// Returns the rows' positions, from the lowest row to the highest. The varying columns come first,
// so that a constant one can't change the components. The bits then settle its last digits, and the
// sign of a 0.
fn in_order_of_value(rows: [List<F64>], scaled: [Column]) -> List<Int> {
  varying = List.filled_by(scaled.size, at => at).filter(at => not scaled[at].is_constant)
  List
    .filled_by(rows.size, at => at)
    .sorted_by(at => (varying.map(column => rows[at][column]), rows[at].map(value => value.bits())))
}

// Returns the `count` wildest of `positions`, wildest first. Ties go in the order that they're in.
fn rank_among(wildnesses: [F64], positions: [Int], count: Size) -> List<Int> {
  ranked = ranking.rank(positions.map(at => wildnesses[at]), count).map(index => positions[index])

  // A ranking stops short of those that are 0.
  ranked + positions.filter(at => wildnesses[at] == 0.0)[..count - ranked.size]
}
