// The typical distance, beside a column that's far wider than the others.

import pca
import random
import ./helpers { dot, names_for }

fn typical_of_scores(model: pca.Model, rows: [List<F64>]) -> F64 {
  distances = rows.map(row => model.score(row).distance)
  (dot(distances, distances) / F64(rows.size)).sqrt()
}

test "rows that are all 0.5 away are typically 0.5 away" {
  wide = each(1e19, 1e100)
  block: List<List<F64>> = [[-wide, 0.0], [-wide, 1.0], [wide, 0.0], [wide, 1.0]]
  model = pca.fit(List.filled_by(20, at => copy block[at % 4]), ["x", "y"], 0.95)
  expect model.components.size == 1 and model.all_shares.size == 1
  expect model.typical_distance.is_near(0.5, 1e-15) and model.baseline_distance.is_near(0.5, 1e-15)
}

test "64-bit ids don't hide a reading's noise" (seed: u32) {
  var rng = random.new(seed)
  rows = List.filled_by(100, _ => copy [rng.float().ldexp(64), 20.0 + rng.normal()][..])
  model = pca.fit(rows, names_for(2), 0.95)
  expected = typical_of_scores(model, rows)
  expect expected.is_near(1.0, 0.5) and model.typical_distance.is_near(expected, 0.01 * expected)
}
