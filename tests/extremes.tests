// Numbers near the largest and smallest floats, and which spreads are refused.

import pca
import random
import ./helpers {
  Height, Width, dot, expect_near, expect_same_model, names_for, random_table, repeated,
  without_rows,
}

const awkward: List<F64> = [
  0.0,
  -0.0,
  1.0,
  -1.0,
  0.3,
  0.1 + 0.2,
  1e16,
  1e16 + 2.0,
  1e-17,
  1e-18,
  5e-324,
  3e-308,
  1e-160,
  1e-150,
  1e153,
  -1e154,
  1e300,
  8e307,
  -8e307,
  1.7e308,
]

fn row_from(pool: [F64], edit rng: random.Rng, width: Int) -> List<F64> {
  List.filled_by(width, _ => pool[rng.below(pool.size)])
}

// Each table draws on just a few of the numbers, so that ties and constant columns are common.
fn awkward_table(edit rng: random.Rng, height: Int, width: Int) -> List<List<F64>> {
  pool = rng.sample(awkward, rng.between(2, 4))
  List.filled_by(height, _ => row_from(pool, edit rng, width))
}

// Whether some value is large or small enough to excuse a refusal.
fn has_extreme(row: [F64]) -> Bool {
  row.any(value => value != 0.0 and not (1e-140 < value.abs() < 1e140))
}

// The base-10 logarithm of the standard deviation, which is worked out from each pair of values.
fn log_deviation(values: [F64]) -> F64 {
  (_, exponent) = (values.map(value => value.abs()).max() else panic("there's a row")).frexp()
  scaled = values.map(value => value.ldexp(-exponent))
  squares = scaled.sum(a => scaled.sum(b => (a - b) * (a - b)))
  variance = squares / F64(2 * values.size * (values.size - 1))
  0.5 * variance.log10() + F64(exponent) * F64(2.0).log10()
}

type Verdict = fits | does_not_fit | depends_on_the_components

fn log_deviations(rows: [List<F64>]) -> List<F64> {
  List
    .filled_by(rows[0].size, at => rows.map(row => row[at]))
    .filter(values => values.any(value => value != values[0]))
    .map(values => log_deviation(values))
}

// What NOTES.md asks of the varying columns' standard deviations, even before rows are left out.
fn deviations_fit(rows: [List<F64>], scaling: pca.Scaling) -> Bool {
  spreads = log_deviations(rows)
  vanishing = spreads.count(spread => spread < F64.smallest_normal().log10())
  spreads.all(spread => spread <= F64.max_value().log10())
    and (vanishing == 0 or (scaling is :center_only and vanishing < spreads.size))
}

// What NOTES.md says of a table's spread, as far as its columns alone can tell.
fn verdict_on(rows: [List<F64>], scaling: pca.Scaling) -> Verdict {
  (low, high) = (F64.smallest_normal().log10(), F64.max_value().log10())
  spreads = log_deviations(rows)
  if not deviations_fit(rows, scaling) { return :does_not_fit }
  if scaling is :unit_variance { return :fits }

  // The first component's variance is from 1 to `spreads.size` times the widest column's, and no
  // kept one's is under 1e-20 of that.
  least = 2.0 * (spreads.max() else return :fits)
  most = least + F64(spreads.size).log10()
  if least > high or most < low { return :does_not_fit }
  if most < high and least - 20.0 > low { :fits } else { :depends_on_the_components }
}

test "a table of awkward numbers gets a sound model, or is refused" (
  seed: u32,
  height: Height,
  width: Width,
  scaling: pca.Scaling,
) {
  var rng = random.new(seed)
  rows = awkward_table(edit rng, height, width)
  model = pca.fit(rows, names_for(width), each(0.7, 1.0), scaling) catch problem {
    expect problem == :spread_out_of_range
    expect rows.any(row => has_extreme(row))
    expect verdict_on(rows, scaling) != :fits
    return
  }

  expect verdict_on(rows, scaling) != :does_not_fit
  expect model.typical_distance.is_finite()
    and model.columns.all(column => column.mean().is_finite())
  expect model.baseline_distance.is_finite() and model.baseline_distance >= model.typical_distance
  expect model.components.is_empty() == (model.constant_columns().size == width)
  expect model.components.size < height
  expect model.components.map(component => -component.variance).is_sorted()
  for i, a in model.components {
    for j, b in model.components {
      expect dot(a.weights, b.weights).is_near(if i == j { 1.0 } else { 0.0 }, 1e-13)
    }
  }

  expect 9 * model.poor_rows(rows).size <= height
}

test "an awkward table's wildest rows are left out, unless a spread doesn't fit" (
  seed: u32,
  height: Height,
  width: Width,
  scaling: pca.Scaling,
) {
  var rng = random.new(seed)
  var rows = awkward_table(edit rng, height + 1, width)
  (names, count) = (names_for(width), rng.between(1, height - 1))
  model = pca.fit(rows, names, 0.7, scaling, count) catch problem {
    expect problem == :spread_out_of_range
    expect rows.any(row => has_extreme(row))
    return
  }

  expect deviations_fit(rows, scaling) and model.left_out.size == count
  expect_same_model(model, pca.fit(without_rows(rows, model.left_out), names, 0.7, scaling))

  rng.shuffle(edit rows)
  shuffled = pca.fit(rows, names, 0.7, scaling, count)
  expect_same_model(model, shuffled)
  expect model.columns.map(c => c.mean().bits()) == shuffled.columns.map(c => c.mean().bits())
}

fn huge_table(size: F64, repeats: Int) -> List<List<F64>> {
  repeated([[size, 1.0], [0.0, 2.0], [size, 5.0], [0.0, 3.0]], repeats)
}

test "a scaled column whose standard deviation fits is accepted, however many rows it has" {
  repeats = each(1, 3, 500)
  rows = huge_table(1.5e308, repeats)
  model = pca.fit(rows, ["a", "b"], 1.0, :unit_variance)
  ordinary = pca.fit(huge_table(1.5, repeats), ["a", "b"], 1.0, :unit_variance)
  expect (model.columns[0].scale / 1e308).is_near(ordinary.columns[0].scale, 1e-14)
  expect_near(model.all_shares, ordinary.all_shares, 1e-14)
  expect model.poor_rows(rows).is_empty()
  expect_near(model.rebuild(model.project(rows[0])).map(value => value / 1e308), [1.5, 0.0], 1e-14)
}

// Tries a column whose standard deviation is `spread`, beside a constant one.
fn accepts_spread(spread: F64, scaling: pca.Scaling) -> Bool {
  _ = pca.fit([[-spread, 7.0], [0.0, 7.0], [spread, 7.0]], ["a", "b"], 1.0, scaling) catch problem {
    expect problem == :spread_out_of_range
    return false
  }

  true
}

test accepts_spread {
  1.797e308, :unit_variance  => true
  2.226e-308, :unit_variance => true
  2.225e-308, :unit_variance => false
  1.340e154, :center_only    => true
  1.341e154, :center_only    => false
  1.797e308, :center_only    => false
  1.492e-154, :center_only   => true
  1.491e-154, :center_only   => false
}

// The standard deviation of two opposite values is the root of 2 times their size.
test "with scaling, refusal begins where a standard deviation overflows" {
  expect pca.fit([[-1.271e308], [1.271e308]], ["a"], 1.0, :unit_variance) succeeds
  expect pca.fit([[-1.272e308], [1.272e308]], ["a"], 1.0, :unit_variance) fails :spread_out_of_range
}

// The standard deviation fits, but the last value is further from the mean than a float can hold.
test "a far outlier is scaled, or without scaling is refused" {
  var rows = List.filled_by(100, at => List.filled_by(2, column => [1.7e308, F64(at)][column]))
  rows.push([-1.7e308, 50.0])
  expect pca.fit(rows, ["a", "b"], 0.9) fails :spread_out_of_range
  expect pca.fit(rows, ["a", "b"], 1.0, :unit_variance).poor_rows(rows).is_empty()
}

test "a component's variance has to fit even if its columns' do" {
  rows: List<List<F64>> = [[-1e154, -1e154], [0.0, 0.0], [1e154, 1e154]]
  expect pca.fit(rows, ["a", "b"], 0.9) fails :spread_out_of_range
}

test "only a component that's kept has to have a variance that fits" {
  rows: List<List<F64>> = [[1e-150, 0.0], [-1e-150, 0.0], [0.0, 1e-156], [0.0, -1e-156]]
  expect pca.fit(rows, ["a", "b"], 0.9) succeeds
  expect pca.fit(rows, ["a", "b"], 1.0) fails :spread_out_of_range
}

test "any row of awkward numbers gets finite answers, or is too large" (
  seed: u32,
  height: Height,
  width: Width,
  scaling: pca.Scaling,
) {
  model = pca.fit(random_table(seed, height, width), names_for(width), 0.8, scaling)
  var rng = random.new(seed)
  row = row_from(awkward, edit rng, width)
  (score, rebuilt) = (model.score(row), model.rebuild(model.project(row))) catch problem {
    expect problem == :too_large and row.any(value => value.abs() > 1e300)
    return
  }

  // The difference is halved, since it may overflow before it's scaled.
  for at, column in model.columns {
    lost = (0.5 * row[at] - 0.5 * rebuilt[at]).abs() / column.scale * 2.0
    expect score.distance >= 0.999 * lost - score.limit
  }
}

test "an awkward model and any tolerance give a finite limit, or the row is too large" (
  seed: u32,
  height: Height,
  width: Width,
) {
  var rng = random.new(seed)
  rows = awkward_table(edit rng, height, width)
  model = pca.fit(rows, names_for(width), 0.7, :unit_variance) catch :spread_out_of_range { return }
  row = row_from(awkward, edit rng, width)
  score = model.score(row, each(0.0, 3.0, F64.max_value())) catch problem {
    expect problem == :too_large
    expect model.columns.any(column => { row.any(value => (value / column.scale).abs() > 1e307) })

    return
  }

  expect score.limit.is_finite() and score.limit >= 0.0
}

test "an awkward model explains and watches any row with finite numbers, or the row is too large" (
  seed: u32,
  height: Height,
  width: Width,
  scaling: pca.Scaling,
) {
  var rng = random.new(seed)
  rows = awkward_table(edit rng, height, width)
  model = pca.fit(rows, names_for(width), each(0.7, 1.0), scaling) catch :spread_out_of_range {
    return
  }

  watch = model.watch(repeated(rows, 3), 2)
  expect pca.Measure.all.all(measure => watch.limits.of(measure).is_finite())
  expect 2 * watch.alarming_rows(rows).size <= height

  row = row_from(awkward, edit rng, width)
  (explanation, verdict) = (model.explain(row, width), watch.check(row)) catch problem {
    expect problem == :too_large
    expect has_extreme(row) or rows.any(trained => has_extreme(trained))
    return
  }

  expect pca.Measure.all.all(measure => verdict.measures.of(measure).is_finite())
  expect explanation.reach == verdict.measures.reach
  for suspect in explanation.suspects {
    expect 0.0 < suspect.surprise <= verdict.measures.surprise and suspect.expected.is_finite()
  }
}

test "a variance that floats can't hold is refused" {
  expect pca.fit([[0.0], [each(1e200, 1e-200)]], ["a"], 0.9) fails :spread_out_of_range
}
