// Columns that are set aside as constant.

import pca
import random
import ./helpers { Height, Width, expect_near, names_for, random_table }

const summed = 0.30000000000000004  // What 0.1 + 0.2 comes to.

test "a total that only rounding moves is set aside, and a real change in it is flagged" {
  rows: List<List<F64>> = [[1.0, 2.0, 0.3], [2.0, 4.0, summed], [3.0, 6.0, summed], [4.0, 8.0, 0.3]]
  model = pca.fit(rows, ["x", "y", "total"], 0.95, :unit_variance)
  expect model.constant_columns() == ["total"]
  expect_near(model.components.map(component => component.variance), [2.0], 1e-14)
  expect model.components[0].share == 1.0
  expect_near(model.components[0].weights, [F64(0.5).sqrt(), F64(0.5).sqrt(), 0.0], 1e-15)
  expect model.poor_rows([[2.5, 5.0, 0.3], [2.5, 5.0, summed]]).is_empty()

  score = model.score([2.5, 5.0, each(0.9, 0.3000001)])
  expect score.is_poor() and score.changed_constants == ["total"]
}

test "a column is constant within 1e-14 of its size, and is rebuilt as its mean" {
  rows: List<List<F64>> = [[1e15, 1e15, 0.0, -1e15], [1e15 + 8.0, 1e15 + 12.0, 1e-17, -1e15 - 8.0]]
  model = pca.fit(rows, ["a", "b", "c", "d"], 0.95, each(pca.Scaling.all))
  expect model.constant_columns() == ["a", "d"]

  rebuilt = model.rebuild([each(0.0, -7.0, 1e9)])
  expect rebuilt[0] == 1e15 + 4.0 and rebuilt[3] == -1e15 - 4.0
}

test "rounding doesn't change an exact constant, but only 0 is the same as 0" {
  model = pca.fit([[1.0, 1.0, 0.0], [2.0, 1.0, 0.0], [3.0, 1.0, 0.0]], ["x", "one", "zero"], 0.95)
  expect not model.score([2.0, 0.9999999999999999, 0.0]).is_poor()
  expect model.score([2.0, 1.0000000000001, 0.0]).changed_constants == ["one"]
  expect model.score([2.0, 1.0, 1e-300]).changed_constants == ["zero"]
  expect model.rebuild([each(0.0, -7.0, 1e9)])[1..] == [1.0, 0.0]
}

// Values that are whole numbers of one unit, so that integers can say exactly what's right.
type Ruler { unit: F64, base: Int }

// The unit is a power of two of either sign, and may be the last digit of the smallest floats or of
// the largest. Half of the bases are multiples of 1e14, so that a gap can be exactly at the limit.
fn random_ruler(edit rng: random.Rng) -> Ruler {
  exponent = [-1074, 0, 971, rng.between(-1074, 971)][rng.below(4)]
  Ruler {
    unit: [1.0, -1.0][rng.below(2)].ldexp(exponent),
    base: rng.between(1, 89) * 100_000_000_000_000 - rng.below(2) * rng.below(90_000_000_000_000),
  }
}

fn Ruler.value(self, steps_down: Int) -> F64 { F64(@base - steps_down) * @unit }

fn Ruler.is_same(self, a: Int, b: Int) -> Bool {
  (a - b).abs() <= (@base - min(a, b)) / 100_000_000_000_000
}

test "constants, their means and changes to them agree with whole numbers, at any size" (
  seed: u32,
  height: Height,
  scaling: pca.Scaling,
) {
  var rng = random.new(seed)
  ruler = random_ruler(edit rng)
  gap = max(ruler.base / 100_000_000_000_000 + each(-90, -1, 0, 1), 0)
  var steps = List.filled_by(height - 2, _ => rng.between(0, gap)) + [0, gap]
  rng.shuffle(edit steps)
  rows = steps.map(step => List.filled(1, ruler.value(step)))
  model = pca.fit(rows, ["a"], 0.9, scaling) catch :spread_out_of_range {
    expect not ruler.is_same(0, gap)
    return
  }

  expect model.columns[0].is_constant == ruler.is_same(0, gap)
  if not ruler.is_same(0, gap) { return }
  expect model.poor_rows(rows, 0.0).is_empty()

  // The constant is within half a unit of the true mean.
  mean_steps = F64(ruler.base) - model.rebuild([])[0] / ruler.unit
  expect 0.0 <= mean_steps <= F64(gap) and mean_steps.is_near(F64(steps.sum()) / F64(height), 0.5)

  exact = pca.fit(List.filled(height, List.filled(1, ruler.value(0))), ["a"], 0.9, scaling)
  expect exact.rebuild([]) == [ruler.value(0)]
  for step in -100..=100 {
    expect exact.score([ruler.value(step)]).is_poor() == not ruler.is_same(0, step)
  }
}

test "a column that only rounding moves changes no component, distance or limit" (
  seed: u32,
  height: Height,
  scaling: pca.Scaling,
) {
  var rng = random.new(seed)
  width = rng.between(1, 40)
  plain_rows = random_table(seed, height, width)
  share = each(0.9, 1.0)
  plain = pca.fit(plain_rows, names_for(width), share, scaling)
  (at, constant) = (rng.below(width + 1), rng.normal() * F64(10.0).powi(rng.between(-300, 300)))
  var rows = copy plain_rows, names = names_for(width), expected = copy plain.components
  names.insert(at, "fixed")
  for edit row in rows { row.insert(at, constant * (1.0 + 9e-15 * rng.float())) }
  for edit component in expected { component.weights.insert(at, 0.0) }

  model = pca.fit(rows, names, share, scaling)
  expect model.constant_columns() == ["fixed"] and model.components == expected
  expect model.typical_distance == plain.typical_distance
  for index, row in rows { expect model.score(row) == plain.score(plain_rows[index]) }
}

test "a constant column is listed, and changes nothing else" (
  seed: u32,
  height: Height,
  width: Width,
  place: u8,
  scaling: pca.Scaling,
) {
  var rows = random_table(seed, height, width), names = names_for(width)
  var expected = pca.fit(rows, names, 0.9, scaling).components
  at = Int(place) % (width + 1)
  names.insert(at, "fixed")
  for edit row in rows { row.insert(at, 0.1) }
  for edit component in expected { component.weights.insert(at, 0.0) }

  model = pca.fit(rows, names, 0.9, scaling)
  expect model.constant_columns() == ["fixed"]
  expect model.components == expected
}

test "a table that never varies needs no components" {
  model = pca.fit([[1.0, 2.0], [1.0, 2.0]], ["b", "a"], 0.9, each(pca.Scaling.all))
  expect model.components.is_empty() and model.kept_share() == 1.0
  expect model.constant_columns() == ["b", "a"]
}
