import pca
import random
import ./helpers { Height, Width, dot, names_for }

const awkward: List<F64> = [
  0.0,
  -0.0,
  1.0,
  -1.0,
  0.3,
  0.1 + 0.2,
  1e16,
  1e16 + 2.0,
  1e-17,
  1e-18,
  5e-324,
  3e-308,
  1e-160,
  1e-150,
  1e153,
  -1e154,
  1e300,
  8e307,
  -8e307,
  1.7e308,
]

// Each table draws on just a few of the numbers, so that ties and constant columns are common.
test "a table of awkward numbers gets a sound model, or is refused" (
  seed: u32,
  height: Height,
  width: Width,
  scaling: pca.Scaling,
) {
  var rng = random.new(seed)
  pool = rng.sample(awkward, rng.between(2, 4))
  rows = List.filled_by(height, _ => List.filled_by(width, _ => pool[rng.below(pool.size)]))
  model = pca.fit(rows, names_for(width), each(0.7, 1.0), scaling) catch problem {
    expect problem == :spread_out_of_range
    expect pool.any(number => number != 0.0 and not (1e-140 < number.abs() < 1e140))
    return
  }

  expect model.typical_distance.is_finite()
    and model.columns.all(column => column.mean().is_finite())
  expect model.components.is_empty() == (model.constant_columns().size == width)
  expect model.components.size < height
  expect model.components.map(component => -component.variance).is_sorted()
  for i, a in model.components {
    for j, b in model.components {
      expect dot(a.weights, b.weights).is_near(if i == j { 1.0 } else { 0.0 }, 1e-13)
    }
  }

  expect 9 * model.poor_rows(rows).size <= height
}
