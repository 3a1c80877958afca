// The typical distance. short.tests has the baseline of a table with few rows.

import pca
import random
import ./helpers { Height, Percent, Width, dot, names_for, random_table, repeated, uneven_table }

fn typical_of_scores(model: pca.Model, rows: [List<F64>]) -> F64 {
  var length = 0.0
  for row in rows { length = length.hypot(model.score(row).distance) }
  length / F64(rows.size).sqrt()
}

test "a distance is what rebuilding loses, and the typical one is the training rows'" (
  seed: u32,
  height: Height,
  width: Width,
  percent: Percent,
  scaling: pca.Scaling,
) {
  rows = random_table(seed, height, width)
  model = pca.fit(rows, names_for(width), F64(percent) / 100.0, scaling)
  var squares = 0.0
  for row in rows {
    rebuilt = model.rebuild(model.project(row))
    lost =
      List.filled_by(width, at => ((row[at] - rebuilt[at]) / model.columns[at].scale).powi(2)).sum()
    expect model.score(row).distance.is_near(lost.sqrt(), 1e-9)
    squares += lost
  }

  expect model.typical_distance.is_near((squares / F64(height)).sqrt(), 1e-9)
  expect 9 * model.poor_rows(rows).size <= height
}

test "the typical distance includes a column that's too narrow to be a direction" {
  rows: List<List<F64>> = [[-1e11, 0.5], [-1e11, -0.5], [1e11, 0.5], [1e11, -0.5]]
  model = pca.fit(rows, ["milliseconds", "volts"], 0.9)
  expect model.score(rows[0]).distance.is_near(0.5, 1e-4)
  expect model.typical_distance.is_near(0.5, 1e-4)
}

test "the typical distance is the training rows', however uneven the columns are" (
  seed: u32,
  height: Height,
  width: Width,
) {
  rows = uneven_table(seed, height, width)
  model = pca.fit(rows, names_for(width), each(0.9, 1.0))
  distances = rows.map(row => model.score(row).distance)
  typical = (dot(distances, distances) / F64(height)).sqrt()
  expect model.typical_distance.is_near(typical, 1e-14 * model.components[0].variance.sqrt())
}

test "rows that are all 0.5 away are typically 0.5 away" {
  wide = each(1e19, 1e100)
  block: List<List<F64>> = [[-wide, 0.0], [-wide, 1.0], [wide, 0.0], [wide, 1.0]]
  model = pca.fit(repeated(block, 5), ["x", "y"], 0.95)
  expect model.components.size == 1 and model.all_shares.size == 1
  expect model.typical_distance.is_near(0.5, 1e-15) and model.baseline_distance.is_near(0.5, 1e-15)
}

test "64-bit ids don't hide a reading's noise" (seed: u32) {
  var rng = random.new(seed)
  rows = List.filled_by(100, _ => copy [rng.float().ldexp(64), 20.0 + rng.normal()][..])
  model = pca.fit(rows, names_for(2), 0.95)
  expected = typical_of_scores(model, rows)
  expect expected.is_near(1.0, 0.5) and model.typical_distance.is_near(expected, 0.01 * expected)
}

// The table may be long, short, or wider than it's tall. The wide column is from 100 to 1e450 times
// as wide as the rest.
test "the typical distance is that of the rows' own scores, however much wider one column is" (
  seed: u32,
  height: Height,
  width: Width,
) {
  var rng = random.new(seed)
  (most, row_count) = (each(12, 150), each(height + 1, 10 * height))
  (wide, narrow) = (F64(10.0).powi(rng.between(2, most)), F64(0.1).powi(rng.below(2 * most)))
  wide_at = rng.below(width + 1)
  rows = List.filled_by(row_count, row => List.filled_by(width + 1, at => {
    if at == wide_at { wide * (F64(row) + rng.float()) } else { narrow * rng.normal() }
  }))

  model = pca.fit(rows, names_for(width + 1), 0.9)
  expected = typical_of_scores(model, rows)
  expect model.typical_distance.is_near(expected, 1e-3 * expected)
  expect model.baseline_distance >= model.typical_distance
}
