// Rules that take several calls to state. Each is a public proof, and none of this is ever run.

part of pca

// Whatever a model was trained on and is asked to rebuild, a column that never varied in training
// comes back with its value.
pub proof fn rebuild_after_fit(
  rows: [List<F64>],
  names: [Text],
  share: F64,
  scaling: Scaling,
  coordinates: [F64],
) {
  claim if fit(rows, names, share, scaling) returns model
      and model.rebuild(coordinates) returns rebuilt {
    every at in 0..names.size {
      if rows.all(row => row[at] == rows[0][at]) { rebuilt[at] == rows[0][at] }
    }
  }
}

// No training row counts as changing a constant column, whether or not others were left out.
pub proof fn remaining_rows_keep_constants(
  rows: [List<F64>],
  names: [Text],
  share: F64,
  scaling: Scaling,
  leave_out: Size,
) {
  claim if fit(rows, names, share, scaling, leave_out) returns model {
    every at, row in rows {
      if not model.left_out.has(at) and model.score(row) returns score {
        score.changed_constants.is_empty()
      }
    }
  }
}

// A new row's constant columns have no effect on its coordinates.
pub proof fn constants_are_not_projected(model: Model, a: [F64], b: [F64]) {
  require a.size == model.columns.size, b.size == a.size
  require every at, column in model.columns { column.is_constant or identical(a[at], b[at]) }

  claim if model.project(a) returns from_a and model.project(b) returns from_b { from_a == from_b }
}

// At most one in N of a watch's own good rows raises an alarm.
pub proof fn few_good_rows_alarm(model: Model, good_rows: [List<F64>], one_in: Int) {
  claim if model.watch(good_rows, one_in) returns watch
      and watch.alarming_rows(good_rows) returns alarming {
    one_in * alarming.size <= good_rows.size
  }

  if model.watch(good_rows, one_in) returns watch
      and watch.alarming_rows(good_rows) returns alarming
      and model.measure_good_rows(good_rows) returns measured {
    prove every at in alarming { measured[at].is_above(watch.limits) } by {
      prove watch.check(good_rows[at]) returns verdict and verdict.is_alarm()
    }

    few_are_above(alarming, measured, watch.limits)

    // Fewer than k rows are above each of the three limits.
    k = (good_rows.size + 1) / (3 * one_in)
    prove alarming.size <= 3 * (k - 1)
    scaling_keeps_order(alarming.size, 3 * (k - 1), one_in)
  }
}

spec fn Measures.is_above(self, limits: Measures) -> Bool {
  @distance > limits.distance or @reach > limits.reach or @surprise > limits.surprise
}

// Rows that are each above some limit are no more than those above each limit, added up.
proof fn few_are_above(positions: [Int], measured: [Measures], limits: Measures) {
  require every i, at in positions {
    0 <= at < measured.size
      and measured[at].is_above(limits)
      and every j in 0..i { positions[j] < at }
  }

  claim positions.size
    <= measured.map(measures => measures.distance).count(value => value > limits.distance)
      + measured.map(measures => measures.reach).count(value => value > limits.reach)
      + measured.map(measures => measures.surprise).count(value => value > limits.surprise)

  if positions.last() is some(last) {
    is_last_row = last == measured.size - 1
    rest = if is_last_row { positions[..positions.size - 1] } else { positions }
    few_are_above(rest, measured[..measured.size - 1], limits)
  }
}

// A larger N never adds an alarm, for any row.
pub proof fn rarer_adds_no_alarm(
  model: Model,
  good_rows: [List<F64>],
  one_in: Int,
  larger: Int,
  row: [F64],
) {
  require one_in <= larger

  claim if model.watch(good_rows, one_in) returns often
      and model.watch(good_rows, larger) returns seldom
      and often.check(row) returns before
      and seldom.check(row) returns after {
    before.is_alarm() or not after.is_alarm()
  }

  if model.watch(good_rows, one_in) returns often
      and model.watch(good_rows, larger) returns seldom
      and model.measure_good_rows(good_rows) returns measured
      and model.examine_to_watch(row) returns examined {
    (k, fewer) = ((good_rows.size + 1) / (3 * one_in), (good_rows.size + 1) / (3 * larger))
    (low, high) = (often.limits, seldom.limits)

    // Each limit can only rise, and what's over a limit is over any lower one.
    rate.place_rises(good_rows.size, one_in, larger)
    rate.limit_rises(
      measured.map(measures => measures.distance),
      low.distance,
      k,
      high.distance,
      fewer,
    )
    rate.limit_rises(measured.map(measures => measures.reach), low.reach, k, high.reach, fewer)
    rate.limit_rises(
      measured.map(measures => measures.surprise),
      low.surprise,
      k,
      high.surprise,
      fewer,
    )
    stays_over(model, examined, :distance, low.distance, high.distance)
    stays_over(model, examined, :reach, low.reach, high.reach)
    stays_over(model, examined, :surprise, low.surprise, high.surprise)
  }
}

proof fn stays_over(model: Model, examined: Examined, measure: Measure, low: F64, high: F64) {
  require low <= high

  claim if model.is_over(examined, measure, high) returns over_high
      and model.is_over(examined, measure, low) returns over_low {
    over_low or not over_high
  }
}
