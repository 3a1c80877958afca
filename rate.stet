// Turns a rate of false alarms into a limit among the good rows' values.

import ./input

// Each of a watch's measures gets an equal part of the false alarms.
const measure_count = 3

// Returns where the limits are among the good rows' values, counting the largest as 1. A new good
// row is as likely to fall in any of the gaps around them, of which there's one more than the rows.
pub fn place_of_limit(row_count: Size, one_in: Int) -> Int fails input.WatchProblem {
  if one_in < 2 { fail :rate_out_of_range(one_in) }

  needed = measure_count * i128(one_in) - 1
  if row_count < needed { fail :too_few_rows(needed, row_count) }
  (row_count + 1) / (measure_count * one_in)
}

// Returns the largest value for a `place` of 1, the next for 2, and so on, counting repeats.
pub fn largest_at(values: [F64], place: Int) -> F64 {
  require 1 <= place <= values.size

  values.sorted()[values.size - place]
}

test place_of_limit {
  5, 2     => 1
  10, 2    => 1
  11, 2    => 2
  598, 100 => 1
  599, 100 => 2
}

expect [1, 2, 3, 4].map(place => largest_at([1.0, 3.0, 2.0, 3.0], place)) == [3.0, 3.0, 2.0, 1.0]
