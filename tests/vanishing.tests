// Columns whose standard deviation is too small for a float to hold with all its digits.

import pca
import random
import ./helpers {
  Height, Percent, Width, expect_near, names_for, random_table, slab, variances, without_rows,
}

// Channel 53 never goes above 6.2e-316, and those after it are 0.
fn simulated_peaks() -> List<List<F64>> {
  List.filled_by(50, row => List.filled_by(60, channel => {
    (-(F64(channel) - 10.0 - F64(row) / 10.0).powi(2) / 2.0).exp()
  }))
}

test "a peak's vanishing tail only gets the table refused with scaling" {
  (rows, names) = (simulated_peaks(), names_for(60))
  model = pca.fit(rows, names, 0.95)
  expect_near(variances(model), [0.534785, 0.221049, 0.047635], 5e-7)
  expect model.kept_share().is_near(0.985165, 5e-7) and model.constant_columns() == names[54..]

  trimmed = pca.fit(rows, names, 0.95, leave_out: 1)
  expect trimmed.left_out == [49]
  expect_near(variances(trimmed), [0.531892, 0.214452, 0.044465], 5e-7)
  expect pca.fit(rows, names, 0.95, :unit_variance, each(0, 1)) fails :spread_out_of_range
}

test "a vanishing column isn't constant, but makes no row wild" {
  var rows = slab().map(row => row + [0.0])
  rows[7][3] = each(1e-310, 5e-324)
  model = pca.fit(rows, names_for(4), 0.95)
  expect model.constant_columns().is_empty()
  expect_near(variances(model), [180.5128], 5e-5)
  expect_near(model.components[0].weights, [1.0, 0.0, 0.0, 0.0], 1e-15)

  rows.push([100.0, 0.0, 0.0, 0.0])
  expect pca.fit(rows, names_for(4), 0.95, leave_out: 1).left_out == [40]
}

// The column's standard deviation is the one value over the root of 41.
test "a column counts toward wildness from a standard deviation of 2.2e-308" {
  (deviation, wildest) = each((2.225e-308, 40), (2.226e-308, 7))
  var rows = slab().map(row => row + [0.0]) + [[100.0, 0.0, 0.0, 0.0]]
  rows[7][3] = deviation * F64(41.0).sqrt()
  expect pca.fit(rows, names_for(4), 0.95, leave_out: 1).left_out == [wildest]
}

test "a table in which only vanishing columns vary is refused" {
  (value, scaling) = (each(1e-310, 5e-324), each(pca.Scaling.all))
  expect pca.fit([[0.0], [value]], ["a"], 0.95, scaling) fails :spread_out_of_range

  rows: List<List<F64>> = [[0.0, 7.0, value], [0.0, 7.0, 0.0], [value, 7.0, 0.0]]
  expect pca.fit(rows, names_for(3), 0.95, scaling, each(0, 1)) fails :spread_out_of_range
  expect pca.fit(
    rows + [[0.0, 9.0, 0.0]],
    names_for(3),
    0.95,
    scaling,
    1,
  ) fails :spread_out_of_range
}

// The narrow columns are of any size down to the smallest float, and half of them vanish.
test "without scaling, columns that are too narrow to matter never cost the others their model" (
  seed: u32,
  height: Height,
  width: Width,
  percent: Percent,
) {
  var rng = random.new(seed)
  plain = random_table(seed, height, width)
  var rows = copy plain, names = names_for(width)
  for extra in 0..rng.between(1, 4) {
    exponent = if rng.below(2) == 0 { rng.between(-1074, -1026) } else { rng.between(-1025, -80) }
    at = rng.below(names.size + 1)
    names.insert(at, "narrow{extra}")
    for edit row in rows { row.insert(at, F64(rng.between(-2, 2)).ldexp(exponent)) }
  }

  share = F64(percent) / 100.0
  model = pca.fit(rows, names, share, leave_out: each(0, rng.below(height - 1)))
  expected = pca.fit(without_rows(plain, model.left_out), names_for(width), share)
  expect_near(variances(model), variances(expected), 1e-12 * expected.components[0].variance)
  for index, component in model.components {
    weights =
      names_for(width).map(name => component.weights[names.find(name) else panic("it's there")])
    expect_near(weights, expected.components[index].weights, 1e-8)
  }
}

test "a vanishing column can break a tie" {
  rows = slab().map(row => [0.0] + row) + [[1e-310, 0.0, -50.0, 0.0], [0.0, 0.0, 50.0, 0.0]]
  expect pca.fit(rows, names_for(4), 0.95, leave_out: 1).left_out == [41]
  expect pca.fit(rows.map(row => copy row[1..]), names_for(3), 0.95, leave_out: 1).left_out == [40]
}

// Forty rows are enough for four varying columns, but not for five.
test "a vanishing column can make a table short" {
  (count, baseline) = each((1, 1.004988), (2, 1.010143))
  var rows = slab().map(row => row + List.filled(count, 0.0))
  for at in 3..3 + count { rows[7][at] = 1e-310 }
  model = pca.fit(rows, names_for(3 + count), 0.95)
  expect_near([model.typical_distance, model.baseline_distance], [1.004988, baseline], 5e-7)
}
