import pca

test "a million rows of columns that say the same thing make one component" {
  set_time_limit(120s)

  var rows = List.filled_by(1_000_000, _ => List.filled(3, 0.0))
  rows[0] = [1.0, 3.0, 0.7]
  model = pca.fit(rows, ["x", "y", "z"], 1.0, :unit_variance)
  expect model.components.size == 1
  expect model.columns[0].mean().is_near(1e-6, 1e-15)
}
