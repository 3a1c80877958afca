// A component's strongest columns.

import pca
import ./helpers { Height, Width, expect_near, names_for, random_table }

// The first direction is (2, 0, 3, -6) / 7, and its strongest weight is then made positive.
fn sevenths_model() -> pca.Model {
  pca.fit([[0.0, 1.0, 0.0, 0.0], [2.0, 1.0, 3.0, -6.0]], ["a", "fixed", "b", "c"], 0.9)
}

test "the strongest columns are named, with their signed weights" {
  strongest = sevenths_model().strongest_columns(0, 2)
  expect strongest.map(loading => loading.column) == ["c", "b"]
  expect_near(strongest.map(loading => loading.weight), [6.0 / 7.0, -3.0 / 7.0], 1e-15)
}

test "a constant column is never among them" {
  expect sevenths_model().strongest_columns(0, 99).map(loading => loading.column) == ["c", "b", "a"]
}

test "tied columns go in the table's order" (seed: u32, height: Height) {
  model = pca.fit(random_table(seed, height, 2), ["z", "a"], 1.0, :unit_variance)
  for index in 0..model.components.size {
    expect model.strongest_columns(index, 2).map(loading => loading.column) == ["z", "a"]
  }
}

test "each component's columns are ranked by its own weights" (
  seed: u32,
  height: Height,
  width: Width,
) {
  names = names_for(width)
  model = pca.fit(random_table(seed, height, width), names, 1.0)
  for index, component in model.components {
    all = List.filled_by(width, at => pca.Loading {
      column: names[at],
      weight: component.weights[at],
    })

    strongest = model.strongest_columns(index, width)
    expect strongest == all.sorted_by(loading => -loading.weight.abs())
    expect strongest[0].weight > 0.0
  }
}

// The direction is (1, -1 - e) over its length, so its weights differ in size by e over root 2.
test "weights tie when they're within 1e-9, for both the sign and the ranking" {
  (gap, first) = each((0.99e-9, "a"), (1.01e-9, "b"))
  model = pca.fit([[0.0, 0.0], [1.0, -1.0 - gap * F64(2.0).sqrt()]], ["a", "b"], 1.0)
  strongest = model.strongest_columns(0, 2)
  expect strongest[0].column == first
  expect strongest[0].weight > 0.0 and strongest[1].weight < 0.0
}

test "a constant column's weight is a plain 0, whichever way the direction was turned" {
  (x, y) = (each(-1.0, 1.0), each(-2.0, -0.5, 0.5, 2.0))
  model = pca.fit([[0.0, 5.0, 0.0], [x, 5.0, y]], ["a", "fixed", "b"], 0.9)
  expect "{model.components[0].weights[1]}" == "0"
}
