// The baseline of a short table, which comes from holding rows out.

import pca
import random
import ./helpers { Height, Percent, Source, Width, line_model, names_for, random_table, repeated }

fn expect_good_verdicts(model: pca.Model, edit source: Source) {
  expect model.poor_rows(source.draw(200)).size <= 4
  expect model.poor_rows(source.draw(200, 10.0)).size >= 196
}

test "a short table's model passes new rows from its source, and flags noisier ones" {
  set_time_limit(120s)

  (height, width) = each((50, 1000), (20, 500), (100, 100))
  var source = Source.new(1, width)
  model = pca.fit(source.draw(height), names_for(width), each(0.95, 0.99), each(pca.Scaling.all))
  expect_good_verdicts(model, edit source)
}

test "so does one that rebuilds its training rows perfectly" {
  var source = Source.new(1, 1000)
  model = pca.fit(source.draw(50), names_for(1000), 1.0, each(pca.Scaling.all))
  expect model.components.size == 49 and model.typical_distance < 1e-12
  expect_good_verdicts(model, edit source)
}

test "a short table whose relation is exact still flags a small departure" {
  model = line_model()
  score = model.score([3.0, 6.001, -3.0])
  expect score.is_poor() and score.distance.is_near(0.000577, 5e-7)
  expect not model.score([10.0, 20.0, -10.0]).is_poor()
}

// A dozen rows give only a rough idea of a source's spread, so this allows up to a tenth.
test "few good rows are flagged, whatever the table's shape, the share and the repeats" (
  seed: u32,
  percent: Percent,
  scaling: pca.Scaling,
) {
  set_time_limit(120s)

  var rng = random.new(seed)
  (height, width, repeats) = (rng.between(12, 40), rng.between(20, 120), rng.between(1, 3))
  var source = Source.new(seed, width)
  rows = repeated(source.draw(height), repeats)
  model = pca.fit(rows, names_for(width), F64(percent) / 100.0, scaling)
  expect model.poor_rows(source.draw(100)).size <= 10
}

// NOTES.md's rule, by way of the public calls. At least three of the rows have to differ.
fn plain_held_out_distance(rows: [List<F64>], model: pca.Model) -> F64 {
  width = model.columns.size
  scaled = rows.map(row => List.filled_by(width, at => row[at] / model.columns[at].scale))
  var different = scaled.sorted(), squares = 0.0
  different.dedup()
  for group in 0..3 {
    var held = List<List<F64>>()
    for at in group..different.size by 3 { held.push(different[at]) }
    without = pca.fit(scaled.filter(row => not held.has(row)), names_for(width), 1.0)
    for row in scaled.filter(row => held.has(row)) {
      var coordinates = without.project(row)
      for at in model.components.size..coordinates.size { coordinates[at] = 0.0 }
      for at, value in without.rebuild(coordinates) { squares += (row[at] - value).powi(2) }
    }
  }

  (squares / F64(rows.size)).sqrt()
}

test "the baseline follows the rule for holding rows out, and the tolerance multiplies it" (
  seed: u32,
  height: Height,
  width: Width,
  percent: Percent,
  scaling: pca.Scaling,
) {
  var rng = random.new(seed)
  rows = random_table(seed, height + 1, width).flat_map(row => List.filled(rng.between(1, 3), row))
  model = pca.fit(rows, names_for(width), F64(percent) / 100.0, scaling)
  var expected = model.typical_distance
  if rows.size < 10 * width {
    expected = max(expected, plain_held_out_distance(rows, model))
  }

  expect model.baseline_distance.is_near(expected, 1e-8)

  allowance = model.score(rows[0], 0.0).limit
  expect model.score(rows[0], 2.5).limit == max(2.5 * model.baseline_distance, allowance)
}

// The table has two noisy columns and a constant one.
fn raises_the_baseline(height: Int) -> Bool {
  rows = random_table(1, height, 2).map(row => row + [7.0])
  model = pca.fit(rows, names_for(3), 0.5, :unit_variance)
  model.baseline_distance > model.typical_distance
}

test raises_the_baseline {
  2  => false
  3  => true
  19 => true
  20 => false
}

// Without the last row, what's left is constant, or has a variance that's too small for a float.
test "a table isn't refused for what holding a row out leaves" {
  step = each(0.0, 5e-324, 1e-200)
  model = pca.fit([[0.0, 0.0], [step, 0.0], [3.0, 4.0]], ["x", "y"], 0.9)
  expect model.baseline_distance.is_near(5.0 / F64(3.0).sqrt(), 1e-14)
}
