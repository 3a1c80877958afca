import ./pca
import ./columns
import ./tests/helpers { expect_near, names_for, slab }

fn scaled_columns(rows: [List<F64>]) -> List<Column> {
  columns.measure_all(rows, names_for(rows[0].size), :unit_variance, :center_only)
}

test "wildness is the furthest value's standard deviations, and a constant column adds none" {
  rows = (slab() + [[100.0, 0.0, 0.0], [0.0, 0.0, 5.0]]).map(row => row + [5.0])
  scaled = scaled_columns(rows)
  expect_near(rows[40..].map(row => of_row(row, scaled)), [4.8222, 6.2752], 5e-5)
}

fn wildest_of(rows: List<List<F64>>, count: Size) -> List<Int> {
  wildest(rows, scaled_columns(rows), count)
}

test wildest_of {
  [[1.0], [9.0], [-4.0], [2.0]], 0                    => []
  [[1.0], [9.0], [-4.0], [2.0]], 3                    => [1, 2, 0]

  // Rows with a wildness of 0 go too, once the others have.
  [[0.0], [1.0], [0.0], [0.0], [-1.0]], 4             => [1, 4, 0, 2]
  [[7.0], [7.0], [7.0]], 2                            => [0, 1]

  // Ties are listed in the table's order.
  [[1.0 - 0.9e-6], [-1.0], [1.0], [-1.0 + 0.9e-6]], 4 => [0, 1, 2, 3]
  [[1.0 - 1.1e-6], [-1.0], [1.0], [-1.0 + 1.1e-6]], 4 => [1, 2, 0, 3]

  // If only some of them go, it's the lowest, and of identical ones the first.
  [[-1.0], [0.0], [1.0]], 1                           => [0]
  [[1.0], [0.0], [-1.0]], 1                           => [2]
  [[1.0], [1.0], [-1.0], [-1.0]], 3                   => [0, 2, 3]
  [[0.3, 1.0], [0.1 + 0.2, -1.0]], 1                  => [1]
  [[0.1 + 0.2], [0.3], [0.1 + 0.2]], 1                => [1]
}

test "a column's only departure is wilder than a larger one that has company" {
  rows = List.filled(2000, List.filled(2, 0.0)) + [[0.0, 2.0], [0.0, 1.0], [1.0, 0.0]]
  expect_near(of_rows(rows, scaled_columns(rows))[2000..], [40.008, 19.989, 44.733], 5e-4)
  expect pca.fit(rows, ["x", "y"], 0.95, leave_out: 1).left_out == [2002]
}
