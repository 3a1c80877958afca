import pca
import ./helpers { expect_near, line, line_model, slab, slab_good_rows, slab_model }

fn listed(measures: pca.Measures) -> List<F64> {
  [measures.distance, measures.reach, measures.surprise]
}

fn with_fives(rows: [List<F64>]) -> List<List<F64>> { rows.map(row => row + [5.0]) }

fn fixed_model() -> pca.Model { pca.fit(with_fives(slab()), ["x", "y", "z", "fixed"], 0.95) }

fn refusal(model: pca.Model, rows: [List<F64>], one_in: Int) -> Text {
  _ = model.watch(rows, one_in) catch problem { return "{problem}" }
  "none"
}

test "each limit is one of the good rows' largest values" {
  expect_near(listed(slab_model().watch(slab_good_rows(), 2).limits), [2.5020, 1.4886, 2.5], 5e-5)
  expect_near(listed(slab_model().watch(slab_good_rows(), 4).limits), [2.7518, 1.6375, 2.75], 5e-5)
  expect_near(listed(slab_model(1.0).watch(slab_good_rows(), 2).limits), [0.0, 2.6753, 0.0], 5e-5)
}

test "a constant column changes no limit" {
  expect fixed_model().watch(with_fives(slab_good_rows()), 2).limits
    == slab_model().watch(slab_good_rows(), 2).limits
}

test "a watch takes a rate of one in 2 or more, and enough good rows for it" {
  (model, rows) = (slab_model(), slab_good_rows())
  expect model.watch(rows, each(1, 0, Int.min_value())) fails :rate_out_of_range(_)
  expect model.watch(rows, 5) fails :too_few_rows(14, 11)
  expect model.watch(rows[1..], 4) fails :too_few_rows(11, 10)
  expect model.watch([], 2) fails :too_few_rows(5, 0)
  expect refusal(model, rows, 1)
    == "the rate of false alarms has to be one in 2 or more, but it's one in 1"
  expect refusal(model, rows, 5)
    == "that rate of false alarms takes at least 14 good rows, but the table has 11"
  expect refusal(model, rows, Int.max_value()).contains("at least 27670116110564327420 good rows")
}

test "the first good row that changes a constant or can't be measured is named" {
  var rows = with_fives(slab_good_rows())
  rows[7][3] = F64.nan()
  expect fixed_model().watch(rows, 2) fails :bad_row(7, :not_finite(3))
  expect refusal(fixed_model(), rows, 2) == "row 7: value 3 isn't a finite number"

  rows[3][3] = 6.0
  expect fixed_model().watch(rows, 2) fails :changed_constants(3, _)
  expect refusal(fixed_model(), rows, 2) == "row 3: changes what was constant in \"fixed\""

  rows[1] = [1.0]
  expect fixed_model().watch(rows, 2) fails :bad_row(1, :wrong_size(4, 1))
  expect line_model().watch(line() + [[3.0, 1e300, -3.0]], 2) fails :bad_row(6, :too_large)
}
