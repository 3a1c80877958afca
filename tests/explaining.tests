// A row's reach, its suspects and their expected values.

import pca
import ./helpers {
  Height, Percent, Width, expect_near, line_model, named, names_for, random_table, slab, slab_model,
}

test "reach is how far out a row is along the components" {
  off = slab_model().explain([0.0, 2.0, 1.0], 3)
  expect off.distance.is_near(2.2361, 5e-5) and off.reach.is_near(0.0, 1e-15)
  expect slab_model().explain([40.0, 0.0, 0.0], 3).reach.is_near(2.9772, 5e-5)
  expect slab_model(1.0).explain([0.0, 0.0, 1.0], 3).reach.is_near(9.8742, 5e-5)
  expect line_model().explain([10.0, 20.0, -10.0], 3).reach.is_near(3.4744, 5e-5)
}

test "a model with no components explains a row by its constants alone" {
  explanation = pca.fit([[1.0, 2.0], [1.0, 2.0]], ["a", "b"], 0.9).explain([1.0, 3.0], 3)
  expect explanation
    == pca.Explanation { distance: 0.0, changed_constants: ["b"], reach: 0.0, suspects: [] }
}

// Each component's coordinates have a sample variance of 1, in its own standard deviations.
test "the training rows' squared reaches add up to one less than their number, per component" (
  seed: u32,
  height: Height,
  width: Width,
  percent: Percent,
  scaling: pca.Scaling,
) {
  rows = random_table(seed, height, width)
  model = pca.fit(rows, names_for(width), F64(percent) / 100.0, scaling)
  squares = rows.map(row => model.explain(row, 3).reach.powi(2)).sum()
  expect squares.is_near(F64((height - 1) * model.components.size), 1e-8)
  for row in rows {
    expect model.explain(row, 3).distance == model.score(row).distance
  }
}

test "a row is refused as for scoring, and if its reach overflows" {
  expect slab_model().explain([1.0], 3) fails :wrong_size(3, 1)
  expect slab_model().explain([1.0, F64.nan(), 0.0], 3) fails :not_finite(1)
  expect slab_model().explain([0.0, 1.7e308, 1.7e308], 3) fails :too_large

  narrow = pca.fit([[0.0], [1e-100]], ["x"], 0.9)
  expect narrow.score([1e250]) succeeds
  expect narrow.explain([1e250], 3) fails :too_large
}

fn surprises(model: pca.Model, row: [F64]) -> List<F64> {
  model.explain(row, 99).suspects.map(suspect => suspect.surprise)
}

test "suspects go by surprise, not by loss, up to the count" {
  expect named(slab_model(), [0.0, 2.0, 1.0]) == ["z", "y"]
  expect_near(surprises(slab_model(), [0.0, 2.0, 1.0]), [10.0, 2.0], 1e-13)
  expect named(slab_model(), [0.0, 2.0, 1.0], 1) == ["z"]
  expect named(slab_model(), [0.0, 2.0, 1.0], 0).is_empty()
}

test "surprises that tie go in the table's order" {
  expect_near(surprises(slab_model(), [0.0, 2.0, 0.2]), [2.0, 2.0], 1e-14)
  expect named(slab_model(), [0.0, 2.0, each(0.2, 0.20000019)]) == ["y", "z"]
  expect named(slab_model(), [0.0, 2.0, 0.20000021]) == ["z", "y"]
  expect named(line_model(), [3.0, 7.0, -3.0]) == ["b", "a", "c"]
}

test "a row that's rebuilt has no suspects" {
  expect named(slab_model(), [40.0, 0.0, 0.0]).is_empty()
  expect named(slab_model(1.0), [0.0, 0.0, 1.0]).is_empty()
  expect named(line_model(), [10.0, 20.0, -10.0]).is_empty()
}

// The centered rows' typical length is the root of 17.5. Each column loses 1/3.
test "where training lost nothing, the usual loss comes from the rows' length and the freedom" {
  expected = [2.0 / 6.0, 5.0 / 6.0, 5.0 / 6.0].map(
    freedom => 1.0 / 3.0 / (1e-10 * F64(17.5 * freedom).sqrt())
  )
  expect_near(surprises(line_model(), [3.0, 7.0, -3.0]), expected, 1e-4)
}

// The freedom of x is about the slope's square.
fn suspects_at_slope(slope: F64) -> List<Text> {
  rows = List.filled_by(30, at => [1.0, slope].map(factor => factor * F64(at)))
  named(pca.fit(rows, ["x", "y"], 0.9), [20.0, 20.0 * slope + 1e-8])
}

test suspects_at_slope {
  0.0     => []
  3.16e-5 => ["y"]
  3.17e-5 => ["x", "y"]
}

test "a surprise that overflows is refused, if it's in the answer" {
  expect line_model().score([3.0, 1e300, -3.0]) succeeds
  expect line_model().explain([3.0, 1e300, -3.0], each(1, 3)) fails :too_large
  expect line_model().explain([3.0, 1e300, -3.0], 0) succeeds
}

test "the table's units change no surprise" {
  unit = each(1e-150, 1e152)
  rows = slab().first_items(each(12, 40))
  plain = pca.fit(rows, ["x", "y", "z"], 0.8)
  model = pca.fit(rows.map(row => row.map(value => unit * value)), ["x", "y", "z"], 0.8)
  expect_near(surprises(model, [0.0, 2.0 * unit, unit]), surprises(plain, [0.0, 2.0, 1.0]), 1e-12)
}

// What rebuilding from the first `kept` components loses, in the distance's units.
fn plain_losses(model: pca.Model, row: [F64], kept: Int) -> List<F64> {
  var coordinates = model.project(row)
  for at in kept..coordinates.size { coordinates[at] = 0.0 }
  rebuilt = model.rebuild(coordinates)
  List.filled_by(row.size, at => (row[at] - rebuilt[at]).abs() / model.columns[at].scale)
}

fn plain_held_out_losses(rows: [List<F64>], model: pca.Model) -> List<List<F64>> {
  width = model.columns.size
  scaled = rows.map(row => List.filled_by(width, at => row[at] / model.columns[at].scale)).sorted()
  List.filled_by(scaled.size, held => {
    others = List.filled_by(scaled.size, at => at).filter(at => at % 3 != held % 3)
    without = pca.fit(others.map(at => copy scaled[at]), names_for(width), 1.0)
    plain_losses(without, scaled[held], model.components.size)
  })
}

fn typical_at(losses: [List<F64>], at: Int) -> F64 {
  (losses.sum(lost => lost[at] * lost[at]) / F64(losses.size)).sqrt()
}

// The tables have 3 to 41 different rows, so some are short and some aren't.
test "surprises are what rebuilding the training and held-out rows one by one gives" (
  seed: u32,
  height: Height,
  width: Width,
  percent: Percent,
  scaling: pca.Scaling,
) {
  var rows = random_table(seed, each(height + 2, 3 * height), width)
  row = rows.remove(0)
  model = pca.fit(rows, names_for(width), F64(percent) / 100.0, scaling)
  kept = model.components.size
  trained = rows.map(other => plain_losses(model, other, kept))
  held_out = if rows.size < 10 * width { plain_held_out_losses(rows, model) } else { trained }
  suspects = model.explain(row, width).suspects
  for at, loss in plain_losses(model, row, kept) {
    suspect = suspects.first_where(each_one => each_one.column == "c{at}")
    freedom = 1.0 - model.components.sum(component => component.weights[at].powi(2))
    expect (suspect is none) == (freedom <= 1e-9)
    if suspect is some(found) {
      expected = loss / max(typical_at(trained, at), typical_at(held_out, at))
      expect found.surprise.is_near(expected, 1e-6 * expected)
    }
  }
}

fn expected_values(model: pca.Model, row: [F64]) -> List<F64> {
  model.explain(row, 99).suspects.map(suspect => suspect.expected)
}

test "a suspect's expected value is what the other columns imply" {
  expect_near(expected_values(slab_model(), [0.0, 2.0, 1.0]), [0.0, 0.0], 1e-14)
  expect_near(expected_values(line_model(), [3.0, 7.0, -3.0]), [6.0, 3.4, -3.4], 1e-13)
}

test "a wild reading costs its own expected value no digits" {
  expect expected_values(line_model(), [3.0, each(-9999.0, 9.9e37, 1e290), -3.0])[0]
    .is_near(6.0, 1e-13)
}

test "an expected value that overflows is refused, if it's in the answer" {
  rows = List.filled_by(30, at => [1.0, 1e300].map(unit => unit * F64(at)))
  model = pca.fit(rows, ["small", "large"], 0.9, :unit_variance)
  expect named(model, [1e10, 0.0], 1) == ["small"]
  expect model.explain([1e10, 0.0], 2) fails :too_large
}

// The squared distance is a parabola in one value, so it's least halfway between equal heights.
test "the expected value makes the distance least" (
  seed: u32,
  height: Height,
  width: Width,
  percent: Percent,
  scaling: pca.Scaling,
) {
  var rows = random_table(seed, height + 1, width).map(row => [7.0] + row)
  row = rows.remove(0)
  names = names_for(width + 1)
  model = pca.fit(rows, names, F64(percent) / 100.0, scaling)
  for suspect in model.explain(row, width).suspects {
    at = names.find(suspect.column) else panic("a suspect is a column")
    distances = [-1.0, 0.0, 1.0].map(side => {
      var moved = copy row
      moved[at] = suspect.expected + side * (suspect.expected - row[at])
      model.score(moved).distance
    })

    expect distances[1] <= distances[0] and distances[2].is_near(distances[0], 1e-6 * distances[0])

    var mended = copy row
    mended[at] = suspect.expected
    expect not named(model, mended).has(suspect.column)
  }
}

test "with just one direction left out, the suspects tie, whichever column broke" {
  rows = List.filled_by(100, at => [at / 10, at % 10, at / 10 + at % 10].map(value => F64(value)))
  model = pca.fit(rows, ["x", "y", "total"], 0.95)
  (row, expected) =
    each(([4.0, 5.0, 30.0], [25.0, 26.0, 9.0]), ([4.0, 26.0, 9.0], [-17.0, 5.0, 30.0]))

  expect named(model, row) == ["x", "y", "total"]
  expect_near(expected_values(model, row), expected, 1e-12)
  first = surprises(model, row)[0]
  expect_near(surprises(model, row), List.filled(3, first), 1e-6 * first)
}
