import pca
import random
import ./helpers { dot, expect_near, names_for }

test "a million rows of columns that say the same thing make one component" {
  set_time_limit(120s)

  var rows = List.filled_by(1_000_000, _ => List.filled(3, 0.0))
  rows[0] = [1.0, 3.0, 0.7]
  model = pca.fit(rows, ["x", "y", "z"], 1.0, :unit_variance)
  expect model.components.size == 1
  expect model.columns[0].mean().is_near(1e-6, 1e-15)
}

type Repeats = Int where 1 <= it <= 100_000

// A table of two different rows has a plain answer: it varies along the line between them.
test "repeating rows, however often, costs no accuracy" (
  seed: u32,
  first_count: Repeats,
  second_count: Repeats,
) {
  set_time_limit(120s)

  var rng = random.new(seed)
  (first, second) = (List.filled_by(3, _ => rng.float()), List.filled_by(3, _ => -rng.float()))
  rows = List.filled(first_count, first) + List.filled(second_count, second)
  model = pca.fit(rows, names_for(3), 1.0)

  part = F64(first_count) / F64(rows.size)
  line = List.filled_by(3, at => first[at] - second[at])
  means = List.filled_by(3, at => second[at] + part * line[at])
  square = dot(line, line)
  variance = square * F64(first_count * second_count) / F64(rows.size * (rows.size - 1))
  expect model.components.size == 1
  expect_near(model.columns.map(column => column.mean()), means, 1e-15)
  expect_near(model.components[0].weights, line.map(step => step / square.sqrt()), 2e-14)
  expect model.components[0].variance.is_near(variance, 5e-14 * variance)
}
