// Turns a rate of false alarms into a limit among the good rows' values.

import ./input

// Each of a watch's measures gets an equal part of the false alarms.
const measure_count = 3

// Returns where the limits are among the good rows' values, counting the largest as 1. A new good
// row is as likely to fall in any of the gaps around them, of which there's one more than the rows.
pub fn place_of_limit(row_count: Size, one_in: Int) -> Int fails input.WatchProblem {
  claim succeeds == (one_in >= 2 and row_count >= 3 * one_in - 1)
  claim if succeeds {
    result == (row_count + 1) / (3 * one_in) and 1 <= result <= row_count
  }

  claim if one_in < 2 { fails :rate_out_of_range(given) and given == one_in }
  claim if one_in >= 2 and fails {
    fails :too_few_rows(needed, found) and needed == 3 * one_in - 1 and found == row_count
  }

  if one_in < 2 { fail :rate_out_of_range(one_in) }

  needed = measure_count * i128(one_in) - 1
  if row_count < needed { fail :too_few_rows(needed, row_count) }
  (row_count + 1) / (measure_count * one_in)
}

// Whether `limit` is one of the values, and is at that place among them, counting the largest as 1.
pub spec fn is_largest_at(limit: F64, values: [F64], place: Int) -> Bool {
  limit.is_finite()
    and values.count(value => value > limit) < place
    and values.count(value => value >= limit) >= place
}

// Returns the largest value for a `place` of 1, the next for 2, and so on, counting repeats.
pub fn largest_at(values: [F64], place: Int) -> F64 {
  require 1 <= place <= values.size
  proved require every value in values { value.is_finite() }

  claim is_largest_at(result, values, place)

  values.sorted()[values.size - place]
}

test place_of_limit {
  5, 2     => 1
  10, 2    => 1
  11, 2    => 2
  598, 100 => 1
  599, 100 => 2
}

expect [1, 2, 3, 4].map(place => largest_at([1.0, 3.0, 2.0, 3.0], place)) == [3.0, 3.0, 2.0, 1.0]

// A larger N gives a place that's no further down.
pub proof fn place_rises(row_count: Int, one_in: Int, larger: Int) {
  require row_count >= 0, 2 <= one_in <= larger
  claim (row_count + 1) / (3 * larger) <= (row_count + 1) / (3 * one_in)
}

pub proof fn limit_rises(values: [F64], low: F64, low_place: Int, high: F64, high_place: Int) {
  require is_largest_at(low, values, low_place), is_largest_at(high, values, high_place)
  require high_place <= low_place
  claim low <= high

  prove if low > high {
    values.count(value => value >= low) <= values.count(value => value > high)
  }
}
