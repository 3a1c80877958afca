// Checks what a caller passes in, and says what's wrong with it.

// Why a row was refused. Positions count from 0.
pub type RowProblem =
  | wrong_size(expected: Int, found: Int)
  | not_finite(position: Int)
  | too_large  // The answer would overflow an F64.

// Why a table was refused. Rows count from 0.
pub type TableProblem =
  | no_columns
  | repeated_name(Text)
  | too_few_rows(Int)  // How many there are, or would remain once some are left out.
  | bad_row(row: Int, problem: RowProblem)
  | share_out_of_range
  | spread_out_of_range

// Why a watch was refused. Rows count from 0.
pub type WatchProblem =
  | rate_out_of_range(one_in: Int)
  | too_few_rows(needed: i128, found: Int)  // The rarest rates take more rows than an Int counts.
  | bad_row(row: Int, problem: RowProblem)
  | changed_constants(row: Int, columns: List<Text>)

RowProblem is Shown {
  fn text(self) -> Text {
    match self {
      :wrong_size(expected, found) =>
        "expected {expected.with_noun("value", "values")}, but found {found}"
      :not_finite(position) => "value {position} isn't a finite number"
      :too_large => "the answer is too large for 64-bit floats"
    }
  }
}

TableProblem is Shown {
  fn text(self) -> Text {
    match self {
      :no_columns => "the table has no columns"
      :repeated_name(name) => "two columns are named \"{name}\""
      :too_few_rows(count) =>
        "it takes at least 2 rows to measure variation, but the table has {count}"
      :bad_row(row, problem) => "row {row}: {problem}"
      :share_out_of_range => "the share to preserve has to be above 0 and at most 1"
      :spread_out_of_range => "the table's spread is too large or too small for 64-bit floats"
    }
  }
}

WatchProblem is Shown {
  fn text(self) -> Text {
    match self {
      :rate_out_of_range(one_in) =>
        "the rate of false alarms has to be one in 2 or more, but it's one in {one_in}"
      :too_few_rows(needed, found) =>
        "that rate of false alarms takes at least {needed} good rows, but the table has {found}"
      :bad_row(row, problem) => "row {row}: {problem}"
      :changed_constants(row, columns) =>
        "row {row}: changes what was constant in {columns.map(name => "\"{name}\"").join(", ")}"
    }
  }
}

pub spec fn is_row(row: [F64], width: Int) -> Bool {
  row.size == width and every value in row { value.is_finite() }
}

pub spec fn is_table(rows: [List<F64>], names: [Text]) -> Bool {
  names.size >= 1
    and rows.size >= 2
    and (every row in rows { is_row(row, names.size) })
    and every i in 0..names.size {
      every j in 0..i { names[i] != names[j] }
    }
}

// Whether `problem` is something that's really wrong with the row.
pub spec fn is_fault_of_row(problem: RowProblem, row: [F64], width: Int) -> Bool {
  match problem {
    :wrong_size(expected, found) => expected == width and found == row.size and found != expected
    :not_finite(position) => 0 <= position < row.size and not row[position].is_finite()
    :too_large => false
  }
}

pub spec fn is_fault_of_table(problem: TableProblem, rows: [List<F64>], names: [Text]) -> Bool {
  match problem {
    :no_columns => names.size == 0
    :repeated_name(name) => any at in 0..names.size { names[at] == name and names[..at].has(name) }
    :too_few_rows(count) => count == rows.size and count < 2
    :bad_row(at, fault) => 0 <= at < rows.size and is_fault_of_row(fault, rows[at], names.size)
    :share_out_of_range | :spread_out_of_range => false
  }
}

pub fn check_row(row: [F64], width: Size) fails RowProblem {
  claim succeeds == is_row(row, width)
  claim if fails problem { is_fault_of_row(problem, row, width) }

  if row.size != width { fail :wrong_size(width, row.size) }
  if row.find_where(value => not value.is_finite()) is some(position) { fail :not_finite(position) }
}

pub fn check_table(rows: [List<F64>], names: [Text]) fails TableProblem {
  claim succeeds == is_table(rows, names)
  claim if fails problem { is_fault_of_table(problem, rows, names) }

  if names.is_empty() { fail :no_columns }

  // Results refer to columns by name, so a repeated one would be ambiguous.
  var seen = Set<Text>()
  for at, name in names {
    invariant every earlier in seen { names[..at].has(earlier) }

    if seen.has(name) { fail :repeated_name(name) }
    seen.add(name)
  }

  if rows.size < 2 { fail :too_few_rows(rows.size) }
  for index, row in rows {
    check_row(row, names.size) catch problem { fail :bad_row(index, problem) }
  }
}

pub fn check_remaining(row_count: Size, leave_out: Size) fails TableProblem {
  remaining = max(row_count - leave_out, 0)
  if remaining < 2 { fail :too_few_rows(remaining) }
}

pub fn check_share(share: F64) fails TableProblem {
  if not (0.0 < share <= 1.0) { fail :share_out_of_range }
}
