// Finds a table's wildest rows, for a fit to leave out.

import ./columns { Column, varying_positions }
import ./linear/vectors
import ./ranking

// Whether one row's wildness is larger than another's, and doesn't tie with it.
spec fn beats(wildness: F64, other: F64) -> Bool { ranking.beats(wildness, other, :relative) }

// Whether `listed` is `count` different rows, and no row that's listed later than one of them, or
// not at all, is wilder than it without a tie.
pub spec fn are_wildest(listed: [Int], wildnesses: [F64], count: Int) -> Bool {
  listed.size == count and every place, at in listed {
    0 <= at < wildnesses.size
      and not listed[..place].has(at)
      and every other, wildness in wildnesses {
        listed[..place].has(other) or not beats(wildness, wildnesses[at])
      }
  }
}

// Whether a row is only listed after one that's later in the table if a row that was left beat it.
pub spec fn ties_keep_order(listed: [Int], wildnesses: [F64]) -> Bool {
  every later, at in listed {
    0 <= at < wildnesses.size and every place in 0..later {
      listed[place] < at or any other, wildness in wildnesses {
        not listed[..place].has(other) and beats(wildness, wildnesses[at])
      }
    }
  }
}

// Returns the positions of the `count` wildest rows, wildest first. `scaled` is the whole table's
// columns, measured for unit variance.
pub fn wildest(rows: [List<F64>], scaled: [Column], count: Size) -> List<Int> {
  require count <= rows.size

  claim are_wildest(result, of_rows(rows, scaled), count)
  claim ties_keep_order(result, of_rows(rows, scaled))

  wildnesses = of_rows(rows, scaled)

  // If the count splits a tie, the table's order mustn't decide which rows go, or it would change
  // the model. It only decides how they're listed.
  var chosen = wildest_among(wildnesses, in_order_of_value(rows, scaled), count)
  spec unsorted = chosen
  chosen.sort()
  prove every at in unsorted {
    every other, wildness in wildnesses {
      unsorted.has(other) or not beats(wildness, wildnesses[at])
    }
  }

  wildest_among(wildnesses, chosen, count)
}

pub fn of_rows(rows: [List<F64>], scaled: [Column]) -> List<F64> {
  claim result.size == rows.size

  rows.map(row => of_row(row, scaled))
}

// Returns the most standard deviations that any of a row's values is from its column's mean.
// Vanishing columns don't count.
fn of_row(row: [F64], scaled: [Column]) -> F64 {
  vectors.largest_magnitude(List.filled_by(scaled.size, at => {
    if scaled[at].is_vanishing() { 0.0 } else { scaled[at].standardize(row[at]) }
  }))
}

// Returns the rows' positions, from the lowest row to the highest. The varying columns come first,
// so that a constant one can't change the components. The bits then settle its last digits, and the
// sign of a 0.
fn in_order_of_value(rows: [List<F64>], scaled: [Column]) -> List<Int> {
  claim are_distinct(result, rows.size) and every at in 0..rows.size { result.has(at) }

  varying = varying_positions(scaled)
  List
    .filled_by(rows.size, at => at)
    .sorted_by(at => (varying.map(column => rows[at][column]), rows[at].map(value => value.bits())))
}

// Returns the `count` wildest of `positions`, wildest first. Ties go in the order that they're in.
fn wildest_among(wildnesses: [F64], positions: [Int], count: Size) -> List<Int> {
  proved require are_distinct(positions, wildnesses.size)
  require count <= positions.size, positions.all(at => wildnesses[at] >= 0.0)

  claim result.size == count and are_distinct(result, wildnesses.size)
  claim every at in result { positions.has(at) }
  claim every place, at in result {
    every other in positions {
      result[..place].has(other) or not beats(wildnesses[other], wildnesses[at])
    }
  }

  claim if positions.is_sorted() { ties_keep_order(result, wildnesses) }

  among = positions.map(at => wildnesses[at])
  indexes = ranking.largest_first(among, count, :relative, :ranked)
  ranked = indexes.map(index => positions[index])
  prove every place in 0..=ranked.size {
    every index, at in positions { ranked[..place].has(at) == indexes[..place].has(index) }
  }

  prove every later, index in indexes {
    every place in 0..later {
      indexes[place] < index or any at in positions {
        not ranked[..place].has(at) and beats(wildnesses[at], among[index])
      }
    }
  }

  ranked
}

// Whether these are different positions in a list of that size.
spec fn are_distinct(positions: [Int], size: Int) -> Bool {
  every i, at in positions {
    0 <= at < size and every j in 0..i { positions[j] != at }
  }
}
