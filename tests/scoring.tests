// Scores and poor rows. rounding.tests has their allowance for rounding.

import pca

// The component is the x axis, and every training row is 1 away from it. The table isn't short.
fn strip_model() -> pca.Model {
  var rows = List<List<F64>>()
  for x in [-20.0, -16.0, -12.0, -8.0, -4.0, 4.0, 8.0, 12.0, 16.0, 20.0] {
    for y in [-1.0, 1.0] { rows.push([x, y, 5.0]) }
  }

  pca.fit(rows, ["x", "y", "fixed"], 0.95)
}

test "a row is poor beyond three times the typical distance" {
  model = strip_model()
  expect model.components.size == 1 and model.baseline_distance.is_near(1.0, 1e-14)
  expect model.poor_rows([[0.0, 3.1, 5.0], [0.0, 2.9, 5.0]]) == [0]

  score = model.score([4.0, -3.1, 5.0])
  expect score.distance.is_near(3.1, 1e-14) and score.limit.is_near(3.0, 1e-14) and score.is_poor()
  expect not model.score([4.0, -2.9, 5.0]).is_poor()
}

test "the caller can choose another tolerance" {
  rows: List<List<F64>> = [[0.0, 2.0, 5.0], [0.0, 0.5, 5.0], [0.0, -4.0, 5.0]]
  expect strip_model().poor_rows(rows) == [2]
  expect strip_model().poor_rows(rows, 1.5) == [0, 2]
  expect strip_model().poor_rows(rows, 5.0).is_empty()
}

test "an extreme row that follows the pattern is described well" {
  expect not strip_model().score([1e6, 1.0, 5.0]).is_poor()
}

test "a new value in a constant column makes a row poor" {
  score = strip_model().score([0.0, 0.0, 5.001])
  expect score.is_poor() and score.changed_constants == ["fixed"] and score.distance == 0.0
}

test "just the constants that changed are listed, in the table's order" {
  rows: List<List<F64>> = [[1.0, 0.0, 2.0, 0.0, 4.0], [1.0, 9.0, 2.0, 0.0, 4.0]]
  model = pca.fit(rows, ["m", "x", "z", "zero", "a"], 0.9)
  expect model.score([0.0, 3.0, 7.0, -0.0, 5.0]).changed_constants == ["m", "z", "a"]
  expect model.score([1.0, 3.0, 2.0, 5e-324, 4.0]).changed_constants == ["zero"]
}

test "a row that's exactly at the limit is described well" {
  expect not pca.Score { distance: 3.0, limit: 3.0, changed_constants: [] }.is_poor()
}

test "a model with no components describes only its one row" {
  model = pca.fit([[1.0, 2.0], [1.0, 2.0]], ["a", "b"], 0.9)
  expect model.poor_rows([[1.0, 2.0], [1.0, 3.0]]) == [1]
}

test "a row that can't be scored is refused, and not passed as good" {
  model = strip_model()
  expect model.score([1.0]) fails :wrong_size(3, 1)
  expect model.poor_rows([[0.0, 0.0, 5.0], [0.0, F64.nan(), 5.0]]) fails :bad_row(1, :not_finite(1))

  line = pca.fit([[0.0, 0.0], [1.0, 1.0]], ["x", "y"], 0.9)
  expect line.score([1.7e308, -1.7e308]) fails :too_large

  tiny = pca.fit([[0.0], [1e-200]], ["x"], 0.9, :unit_variance)
  expect tiny.score([1e200]) fails :too_large
}

test "the largest tolerance flags only changed constants" {
  rows: List<List<F64>> = [[-9.0, 2.0, 5.0], [-9.0, -2.0, 5.0], [9.0, 2.0, 5.0], [9.0, -2.0, 5.0]]
  model = pca.fit(rows, ["x", "y", "fixed"], 0.9)
  expect model.poor_rows([[0.0, 1e300, 5.0], [0.0, 0.0, 6.0]], F64.max_value()) == [1]
}

test "a row whose length overflows is scored if its distance fits" {
  score = strip_model().score([1.7e308, 1.7e308, 5.0])
  expect score.distance.is_near(1.7e308, 1e294) and score.is_poor()
}

test "README.md's example flags a short, heavy person and not an ordinary one" {
  rows: List<List<F64>> = [
    [170.0, 65.0, 2.0],
    [182.0, 81.0, 2.0],
    [158.0, 52.0, 2.0],
    [175.0, 74.0, 2.0],
  ]

  model = pca.fit(rows, ["height", "weight", "legs"], 0.95, :unit_variance)
  expect model.poor_rows([[178.0, 77.0, 2.0], [160.0, 95.0, 2.0]]) == [1]
}
