import pca
import random
import ./helpers {
  Height, Percent, Width, dot, names_for, random_table, repeated, uneven_table, with_offsets,
}

// The component is the x axis, and every training row is 1 away from it. The table isn't short.
fn strip_model() -> pca.Model {
  var rows = List<List<F64>>()
  for x in [-20.0, -16.0, -12.0, -8.0, -4.0, 4.0, 8.0, 12.0, 16.0, 20.0] {
    for y in [-1.0, 1.0] { rows.push([x, y, 5.0]) }
  }

  pca.fit(rows, ["x", "y", "fixed"], 0.95)
}

test "a row is poor beyond three times the typical distance" {
  model = strip_model()
  expect model.components.size == 1 and model.baseline_distance.is_near(1.0, 1e-14)
  expect model.poor_rows([[0.0, 3.1, 5.0], [0.0, 2.9, 5.0]]) == [0]

  score = model.score([4.0, -3.1, 5.0])
  expect score.distance.is_near(3.1, 1e-14) and score.limit.is_near(3.0, 1e-14) and score.is_poor()
  expect not model.score([4.0, -2.9, 5.0]).is_poor()
}

test "the caller can choose another tolerance" {
  rows: List<List<F64>> = [[0.0, 2.0, 5.0], [0.0, 0.5, 5.0], [0.0, -4.0, 5.0]]
  expect strip_model().poor_rows(rows) == [2]
  expect strip_model().poor_rows(rows, 1.5) == [0, 2]
  expect strip_model().poor_rows(rows, 5.0).is_empty()
}

test "an extreme row that follows the pattern is described well" {
  expect not strip_model().score([1e6, 1.0, 5.0]).is_poor()
}

test "a new value in a constant column makes a row poor" {
  score = strip_model().score([0.0, 0.0, 5.001])
  expect score.is_poor() and score.changed_constants == ["fixed"] and score.distance == 0.0
}

test "just the constants that changed are listed, in the table's order" {
  rows: List<List<F64>> = [[1.0, 0.0, 2.0, 0.0, 4.0], [1.0, 9.0, 2.0, 0.0, 4.0]]
  model = pca.fit(rows, ["m", "x", "z", "zero", "a"], 0.9)
  expect model.score([0.0, 3.0, 7.0, -0.0, 5.0]).changed_constants == ["m", "z", "a"]
  expect model.score([1.0, 3.0, 2.0, 5e-324, 4.0]).changed_constants == ["zero"]
}

test "a row that's exactly at the limit is described well" {
  expect not pca.Score { distance: 3.0, limit: 3.0, changed_constants: [] }.is_poor()
}

test "a model with no components describes only its one row" {
  model = pca.fit([[1.0, 2.0], [1.0, 2.0]], ["a", "b"], 0.9)
  expect model.poor_rows([[1.0, 2.0], [1.0, 3.0]]) == [1]
}

test "a distance is what rebuilding loses, and the typical one is the training rows'" (
  seed: u32,
  height: Height,
  width: Width,
  percent: Percent,
  scaling: pca.Scaling,
) {
  rows = random_table(seed, height, width)
  model = pca.fit(rows, names_for(width), F64(percent) / 100.0, scaling)
  var squares = 0.0
  for row in rows {
    rebuilt = model.rebuild(model.project(row))
    lost =
      List.filled_by(width, at => ((row[at] - rebuilt[at]) / model.columns[at].scale).powi(2)).sum()
    expect model.score(row).distance.is_near(lost.sqrt(), 1e-9)
    squares += lost
  }

  expect model.typical_distance.is_near((squares / F64(height)).sqrt(), 1e-9)
  expect 9 * model.poor_rows(rows).size <= height
}

test "rounding alone flags nothing, however far out the table or the row is" (
  seed: u32,
  height: Height,
  width: Width,
  scaling: pca.Scaling,
) {
  (offset, reach) = each((0.0, 1.0), (1e12, 1.0), (0.0, 1e12))
  rows = random_table(seed, height, width).map(row => row.map(value => value + offset))
  model = pca.fit(rows, names_for(width), 1.0, scaling)
  expect model.poor_rows(rows).is_empty()

  var rng = random.new(seed)
  on_the_plane = model.rebuild(model.components.map(_ => reach * rng.normal()))
  expect not model.score(on_the_plane).is_poor()
}

test "if the training rows are rebuilt perfectly, a small departure is flagged" {
  model = pca.fit([[1.0, 2.0], [2.0, 4.0], [4.0, 8.0]], ["x", "y"], 0.9, each(pca.Scaling.all))
  expect model.poor_rows([[3.0, 6.0], [3.0, 6.000001]]) == [1]
}

// The second direction is dropped as noise. The rows that it moves are at the mean, and so their
// own size excuses nothing.
test "a training row isn't flagged for a direction that was dropped as noise" {
  rows: List<List<F64>> = [[-1.0, 0.0], [1.0, 0.0], [0.0, 9e-11], [0.0, -9e-11]]
  model = pca.fit(rows, ["x", "y"], 1.0)
  expect model.all_shares.size == 1 and model.score(rows[2]).distance.is_near(9e-11, 1e-20)
  expect model.poor_rows(rows).is_empty()

  long = pca.fit(repeated(rows, 5), ["x", "y"], 1.0)
  expect long.poor_rows(rows + [[0.0, 2e-10]]) == [4]
}

// Near 1e12, floats are 0.00012 apart.
test "a large row's last digit is excused, but not ten times that" {
  rows: List<List<F64>> = [[1e12, 1e12], [1e12 + 1.0, 1e12 + 1.0], [1e12 + 2.0, 1e12 + 2.0]]
  model = pca.fit(rows, ["x", "y"], 0.9, each(pca.Scaling.all))
  expect model.poor_rows([[1e12, 1e12 + 0.00012], [1e12, 1e12 + 0.0012]]) == [1]
}

test "a scaled column that varies only in its last digits leaves the limit small" {
  // The first is constant but for rounding. The second varies, in a table that isn't short.
  (other, times) = each((0.1 + 0.2, 1), (0.3 + 4e-15, 5))
  rows: List<List<F64>> = [[1.0, 0.3], [2.0, other], [3.0, 0.3], [4.0, other]]
  model = pca.fit(repeated(rows, times), ["x", "barely"], 1.0, :unit_variance)
  expect model.score(rows[0]).limit < 1e-9 and model.poor_rows(rows).is_empty()
}

// In training, x and y are equal, at 3 and 4 on each side of their mean. Those rows are typically 5
// from it, and they're rebuilt perfectly. The row that's scored has its y 1 above its x.
fn rounding_limit(mean: F64, x: F64, scaling: pca.Scaling) -> F64 {
  rows = [-4.0, -3.0, 3.0, 4.0].map(
    step => List.filled_by(3, at => [mean + step, mean + step, 1e30][at])
  )
  pca.fit(rows, ["x", "y", "fixed"], 1.0, scaling).score([x, x + 1.0, 1e30]).limit
}

test "rounding's allowance has a part for the table, the row's reach and its last digits" {
  scaling = each(pca.Scaling.all)
  (mean, from_mean) = each((0.0, 0.0), (0.0, -1000.0), (1e12, 0.0), (-1e6, 5.0))
  scale = if scaling is :unit_variance { F64(50.0 / 3.0).sqrt() } else { 1.0 }
  x = mean + from_mean
  reach = 5.0 + from_mean.hypot(from_mean + 1.0)
  across_the_line = (x.abs() + (x + 1.0).abs()) / F64(2.0).sqrt()
  expected = (1e-10 * reach + 4.440892098500626e-16 * across_the_line) / scale
  expect rounding_limit(mean, x, scaling).is_near(expected, 1e-12 * expected)
}

test "a row that can't be scored is refused, and not passed as good" {
  model = strip_model()
  expect model.score([1.0]) fails :wrong_size(3, 1)
  expect model.poor_rows([[0.0, 0.0, 5.0], [0.0, F64.nan(), 5.0]]) fails :bad_row(1, :not_finite(1))

  line = pca.fit([[0.0, 0.0], [1.0, 1.0]], ["x", "y"], 0.9)
  expect line.score([1.7e308, -1.7e308]) fails :too_large

  tiny = pca.fit([[0.0], [1e-200]], ["x"], 0.9, :unit_variance)
  expect tiny.score([1e200]) fails :too_large
}

test "the typical distance includes a column that's too narrow to be a direction" {
  rows: List<List<F64>> = [[-1e11, 0.5], [-1e11, -0.5], [1e11, 0.5], [1e11, -0.5]]
  model = pca.fit(rows, ["milliseconds", "volts"], 0.9)
  expect model.score(rows[0]).distance.is_near(0.5, 1e-4)
  expect model.typical_distance.is_near(0.5, 1e-4)
}

test "the typical distance is the training rows', however uneven the columns are" (
  seed: u32,
  height: Height,
  width: Width,
) {
  rows = uneven_table(seed, height, width)
  model = pca.fit(rows, names_for(width), each(0.9, 1.0))
  distances = rows.map(row => model.score(row).distance)
  typical = (dot(distances, distances) / F64(height)).sqrt()
  expect model.typical_distance.is_near(typical, 1e-14 * model.components[0].variance.sqrt())
}

// The rows are 1 from the component, and the one that's scored is 25 from it.
test "a long table with a wide column doesn't hide a poor row" {
  block: List<List<F64>> = [[-1e9, 1.0], [-1e9, -1.0], [1e9, 1.0], [1e9, -1.0]]
  model = pca.fit(repeated(block, 25_000), ["dollars", "degrees"], 0.9)
  expect model.score([0.0, 25.0]).is_poor()
}

test "listing every training row more often changes no limit, once the table isn't short" (
  seed: u32,
  height: Height,
  width: Width,
) {
  (rows, names) = (uneven_table(seed, height, width), names_for(width))
  long = pca.fit(repeated(rows, (10 * width).ceil_div(height)), names, 0.9)
  longer = pca.fit(repeated(rows, 200), names, 0.9)
  for row in rows {
    limit = long.score(row).limit
    expect longer.score(row).limit.is_near(limit, 1e-3 * limit)
  }
}

// `total` is 0.3 in every row, but for its last digit. The row that's scored has y = -x.
test "a scaled column that varies only in its last digit doesn't hide a poor row" {
  rows: List<List<F64>> = [
    [-1.0, -1.0, 0.3],
    [-1.0, -1.0, 0.1 + 0.2],
    [1.0, 1.0, 0.3],
    [1.0, 1.0, 0.1 + 0.2],
  ]

  model = pca.fit(rows, ["x", "y", "total"], 0.95, :unit_variance)
  expect model.poor_rows(rows).is_empty()
  expect model.score([2.0, -2.0, 0.3]).is_poor()
}

test "a timestamp's last digit doesn't excuse a reading of 500 degrees" {
  rows = List.filled_by(100, at => {
    List.filled_by(2, column => [1.8e18 + 1e6 * F64(at), 20.0 + F64(at % 2)][column])
  })

  model = pca.fit(rows, ["nanoseconds", "degrees"], 0.95)
  expect model.poor_rows([[1.8e18 + 5e7, 21.0], [1.8e18 + 5e7, 500.0]]) == [1]
}

// Each row is listed once with each of the new column's two values, so that column is unrelated to
// the rest. Its values are from 1 to 2^40 floats apart.
test "a column that's rebuilt whole hides nothing in the others" (
  seed: u32,
  height: Height,
  scaling: pca.Scaling,
) {
  var rng = random.new(seed)
  step = F64(2.0).powi(rng.below(20))
  low = step * F64(2.0).powi(52 - rng.below(41))
  var rows = List<List<F64>>()
  for _ in 0..height {
    x = rng.normal()
    rows.push([x, -x, low])
    rows.push([x, -x, low + step])
  }

  // Holding out two of just four rows loses a direction, so those are repeated until none has to
  // be.
  model = pca.fit(repeated(rows, if height == 2 { 8 } else { 1 }), names_for(3), 1.0, scaling)
  miss = 1e-6 * (model.components[0].variance.sqrt() * model.columns[0].scale)
  expect model.poor_rows(rows).is_empty()
  expect model.score([rows[0][0] + miss, rows[0][1] + miss, low]).is_poor()
}

// With a tolerance of 0, only the allowance for rounding keeps a row from being flagged.
test "a rebuilt row is never flagged, however coarse its columns' last digits are" (
  seed: u32,
  height: Height,
  width: Width,
  scaling: pca.Scaling,
) {
  var rng = random.new(seed)
  rows = with_offsets(uneven_table(seed, height, width), 30, edit rng)
  model = pca.fit(rows, names_for(width), each(0.5, 0.999, 1.0), scaling)
  rebuilt = model.rebuild(model.components.map(kept => kept.variance.sqrt() * rng.normal()))
  expect not model.score(rebuilt, 0.0).is_poor()
}

test "the largest tolerance flags only changed constants" {
  rows: List<List<F64>> = [[-9.0, 2.0, 5.0], [-9.0, -2.0, 5.0], [9.0, 2.0, 5.0], [9.0, -2.0, 5.0]]
  model = pca.fit(rows, ["x", "y", "fixed"], 0.9)
  expect model.poor_rows([[0.0, 1e300, 5.0], [0.0, 0.0, 6.0]], F64.max_value()) == [1]
}

test "a row whose length overflows is scored if its distance fits" {
  score = strip_model().score([1.7e308, 1.7e308, 5.0])
  expect score.distance.is_near(1.7e308, 1e294) and score.is_poor()
}
