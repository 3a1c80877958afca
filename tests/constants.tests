import pca
import ./helpers { expect_near }

const summed = 0.30000000000000004  // What 0.1 + 0.2 comes to.

test "a total that only rounding moves is set aside, and a real change in it is flagged" {
  rows: List<List<F64>> = [[1.0, 2.0, 0.3], [2.0, 4.0, summed], [3.0, 6.0, summed], [4.0, 8.0, 0.3]]
  model = pca.fit(rows, ["x", "y", "total"], 0.95, :unit_variance)
  expect model.constant_columns() == ["total"]
  expect_near(model.components.map(component => component.variance), [2.0], 1e-14)
  expect model.components[0].share == 1.0
  expect_near(model.components[0].weights, [F64(0.5).sqrt(), F64(0.5).sqrt(), 0.0], 1e-15)
  expect model.poor_rows([[2.5, 5.0, 0.3], [2.5, 5.0, summed]]).is_empty()

  score = model.score([2.5, 5.0, each(0.9, 0.3000001)])
  expect score.is_poor() and score.changed_constants == ["total"]
}

test "a column is constant within 1e-14 of its size, and is rebuilt as its mean" {
  rows: List<List<F64>> = [[1e15, 1e15, 0.0, -1e15], [1e15 + 8.0, 1e15 + 12.0, 1e-17, -1e15 - 8.0]]
  model = pca.fit(rows, ["a", "b", "c", "d"], 0.95, each(pca.Scaling.all))
  expect model.constant_columns() == ["a", "d"]

  rebuilt = model.rebuild([each(0.0, -7.0, 1e9)])
  expect rebuilt[0] == 1e15 + 4.0 and rebuilt[3] == -1e15 - 4.0
}

test "rounding doesn't change an exact constant, but only 0 is the same as 0" {
  model = pca.fit([[1.0, 1.0, 0.0], [2.0, 1.0, 0.0], [3.0, 1.0, 0.0]], ["x", "one", "zero"], 0.95)
  expect not model.score([2.0, 0.9999999999999999, 0.0]).is_poor()
  expect model.score([2.0, 1.0000000000001, 0.0]).changed_constants == ["one"]
  expect model.score([2.0, 1.0, 1e-300]).changed_constants == ["zero"]
  expect model.rebuild([each(0.0, -7.0, 1e9)])[1..] == [1.0, 0.0]
}
