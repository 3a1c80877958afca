expect check_table([[1.0], [2.0]], ["a"]) succeeds
expect check_table([[], []], []) fails :no_columns
expect check_table([], ["a"]) fails :too_few_rows(0)
expect check_table([[1.0]], ["a"]) fails :too_few_rows(1)
expect check_table([[1.0], [2.0, 3.0]], ["a"]) fails :bad_row(1, :wrong_size(1, 2))
expect check_table([[1.0, 2.0, 3.0], [4.0, 5.0, 6.0]], ["a", "b", "a"]) fails :repeated_name("a")

test "a value that isn't finite is refused, with its place" {
  bad = each(F64.nan(), F64.infinity(), -F64.infinity())
  rows: List<List<F64>> = [[1.0, 2.0], [3.0, 4.0], [5.0, bad]]
  expect check_table(rows, ["a", "b"]) fails :bad_row(2, :not_finite(1))
}

expect check_row([1.0, F64.nan(), F64.infinity()], 3) fails :not_finite(1)

test "a share is above 0 and at most 1" {
  expect check_share(each(1e-300, 0.5, 1.0)) succeeds
  expect check_share(each(0.0, -0.5, 1.0000001, 95.0, F64.nan())) fails :share_out_of_range
}

fn message(problem: TableProblem) -> Text { "{problem}" }

test message {
  :no_columns                    => "the table has no columns"
  :repeated_name("a")            => `two columns are named "a"`
  :too_few_rows(1)               => "it takes at least 2 rows to measure variation, but the table has 1"
  :bad_row(4, :wrong_size(3, 2)) => "row 4: expected 3 values, but found 2"
  :bad_row(4, :not_finite(0))    => "row 4: value 0 isn't a finite number"
  :bad_row(4, :too_large)        => "row 4: the answer is too large for 64-bit floats"
  :share_out_of_range            => "the share to preserve has to be above 0 and at most 1"
  :spread_out_of_range           => "the table's spread is too large or too small for 64-bit floats"
}
