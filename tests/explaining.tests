import pca
import ./helpers { Height, Percent, Width, line_model, names_for, random_table, slab_model }

test "reach is how far out a row is along the components" {
  off = slab_model().explain([0.0, 2.0, 1.0], 3)
  expect off.distance.is_near(2.2361, 5e-5) and off.reach.is_near(0.0, 1e-15)
  expect slab_model().explain([40.0, 0.0, 0.0], 3).reach.is_near(2.9772, 5e-5)
  expect slab_model(1.0).explain([0.0, 0.0, 1.0], 3).reach.is_near(9.8742, 5e-5)
  expect line_model().explain([10.0, 20.0, -10.0], 3).reach.is_near(3.4744, 5e-5)
}

test "a model with no components explains a row by its constants alone" {
  explanation = pca.fit([[1.0, 2.0], [1.0, 2.0]], ["a", "b"], 0.9).explain([1.0, 3.0], 3)
  expect explanation
    == pca.Explanation { distance: 0.0, changed_constants: ["b"], reach: 0.0, suspects: [] }
}

// Each component's coordinates have a sample variance of 1, in its own standard deviations.
test "the training rows' squared reaches add up to one less than their number, per component" (
  seed: u32,
  height: Height,
  width: Width,
  percent: Percent,
  scaling: pca.Scaling,
) {
  rows = random_table(seed, height, width)
  model = pca.fit(rows, names_for(width), F64(percent) / 100.0, scaling)
  squares = rows.map(row => model.explain(row, 3).reach.powi(2)).sum()
  expect squares.is_near(F64((height - 1) * model.components.size), 1e-8)
  for row in rows {
    expect model.explain(row, 3).distance == model.score(row).distance
  }
}

test "a row is refused as for scoring, and if its reach overflows" {
  expect slab_model().explain([1.0], 3) fails :wrong_size(3, 1)
  expect slab_model().explain([1.0, F64.nan(), 0.0], 3) fails :not_finite(1)
  expect slab_model().explain([0.0, 1.7e308, 1.7e308], 3) fails :too_large

  narrow = pca.fit([[0.0], [1e-100]], ["x"], 0.9)
  expect narrow.score([1e250]) succeeds
  expect narrow.explain([1e250], 3) fails :too_large
}
