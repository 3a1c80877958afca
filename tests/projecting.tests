// Projecting rows and rebuilding them.

import pca
import ./helpers { Height, Percent, Width, dot, expect_near, names_for, random_table }

// These lie on a line through (13, 5, 24), in the direction (0.6, 0, 0.8).
fn slanted_model() -> pca.Model {
  pca.fit([[10.0, 5.0, 20.0], [13.0, 5.0, 24.0], [16.0, 5.0, 28.0]], ["x", "fixed", "y"], 0.9)
}

test "a new row is measured from the training data's mean" {
  model = slanted_model()
  expect_near(model.project([13.0, 5.0, 24.0]), [0.0], 1e-13)
  expect_near(model.project([73.0, 5.0, 104.0]), [100.0], 1e-13)
}

test "a new row is scaled by the training data's deviations" {
  model = pca.fit([[1.0, 100.0], [2.0, 200.0], [3.0, 300.0]], ["x", "y"], 0.9, :unit_variance)
  expect_near(model.project([5.0, 300.0]), [4.0 / F64(2.0).sqrt()], 1e-13)
  expect_near(model.rebuild([4.0 / F64(2.0).sqrt()]), [4.0, 400.0], 1e-12)
}

test "a rebuilt row is the nearest one on the line, with the constant put back" {
  model = slanted_model()
  expect_near(model.rebuild(model.project([12.0, 99.0, 31.0])), [16.0, 5.0, 28.0], 1e-13)
}

test "training rows' coordinates are centered and uncorrelated, with the stated variances" (
  seed: u32,
  height: Height,
  width: Width,
  scaling: pca.Scaling,
) {
  rows = random_table(seed, height, width)
  model = pca.fit(rows, names_for(width), 0.99, scaling)
  projected = rows.map(row => model.project(row))
  axes = List.filled_by(model.components.size, at => projected.map(coordinates => coordinates[at]))
  widest = model.components[0].variance
  for i, axis in axes {
    expect axis.sum().is_near(0.0, 1e-12 * widest.sqrt())
    for j, other in axes {
      expected = if i == j { model.components[i].variance } else { 0.0 }
      expect (dot(axis, other) / F64(height - 1)).is_near(expected, 1e-12 * widest)
    }
  }
}

test "the rebuilt table really has the share that was asked for" (
  seed: u32,
  height: Height,
  width: Width,
  percent: Percent,
  scaling: pca.Scaling,
) {
  rows = random_table(seed, height, width)
  share = F64(percent) / 100.0
  model = pca.fit(rows, names_for(width), share, scaling)
  var lost = 0.0, total = 0.0
  for row in rows {
    rebuilt = model.rebuild(model.project(row))
    for at, column in model.columns {
      lost += ((row[at] - rebuilt[at]) / column.scale).powi(2)
      total += ((row[at] - column.mean()) / column.scale).powi(2)
    }
  }

  expect 1.0 - lost / total >= share - 1e-10
  expect model.kept_share().is_near(1.0 - lost / total, 1e-10)
}

test "a share of 1 gives back a column a hundred million times smaller than another" {
  rows: List<List<F64>> = [[1e7, 0.1], [5e7, 0.7], [9e7, 0.2], [2e7, 0.4]]
  model = pca.fit(rows, ["revenue", "margin"], 1.0)
  for row in rows {
    expect model.rebuild(model.project(row))[1].is_near(row[1], 1e-12)
  }
}

test "a model with no components rebuilds the constants" {
  model = pca.fit([[1.0, 2.0], [1.0, 2.0]], ["a", "b"], 0.9)
  expect model.project([7.0, 8.0]).is_empty()
  expect model.rebuild([]) == [1.0, 2.0]
}

test "bad rows and coordinates are refused" {
  model = slanted_model()
  expect model.project([1.0, 2.0]) fails :wrong_size(3, 2)
  expect model.project([1.0, F64.nan(), 3.0]) fails :not_finite(1)
  expect model.rebuild([1.0, 5.0, 3.0]) fails :wrong_size(1, 3)
  expect model.rebuild([F64.infinity()]) fails :not_finite(0)
}

test "an answer that would overflow is refused" {
  expect slanted_model().project([1.7e308, 5.0, 1.7e308]) fails :too_large
  model = pca.fit([[0.0], [100.0]], ["x"], 0.9, :unit_variance)
  expect model.rebuild([1e308]) fails :too_large
}
