// Times the package on a made-up table, and checks its answers at that size.
//
// The table is five hidden factors and a little noise, so the model has to keep five components.

import math
import pca
import ./common { ensure, hidden_factors, names_for, timed }

const factor_count = 5

fn try_table(height: Int, width: Int) {
  Console.print("{height} x {width}:")
  rows = hidden_factors(height, width, factor_count, noise: 0.1, offset: 100.0)
  (model, _) = timed("fitted", () => pca.fit(rows, names_for(width), 0.99))
  (distances, _) = timed("scored", () => rows.map(row => model.score(row).distance))
  ensure(model.components.size == factor_count, "the components aren't the factors")

  // These agree only if the directions and their variances are both right.
  measured = (math.dot(distances, distances) / F64(height)).sqrt()
  ensure(measured.is_near(model.typical_distance, 1e-10), "the typical distance isn't the rows'")

  try_watch(model, rows)
  try_leaving_out(rows)
}

// The watch has to keep its rate on its own rows, and a broken column has to get the blame.
fn try_watch(model: pca.Model, rows: [List<F64>]) {
  (watch, _) = timed("watch made", () => model.watch(rows, 3))
  (alarms, _) = timed("checked", () => watch.alarming_rows(rows))
  ensure(3 * alarms.size <= rows.size, "too many good rows raise an alarm")

  var broken = copy rows[0]
  broken[7] += 50.0
  (suspects, _) = timed("suspects ranked", () => model.explain(broken, broken.size).suspects)
  is_blamed = suspects[0].column == "c7" and suspects[0].expected.is_near(rows[0][7], 1.0)
  ensure(is_blamed and watch.check(broken).is_alarm(), "the broken column isn't caught")
}

// A glitch has to be the first to go when half of the rows do, and spoil nothing.
fn try_leaving_out(rows: [List<F64>]) {
  var glitched = copy rows
  glitched[11][7] = 9999.0
  (names, count) = (names_for(rows[0].size), rows.size / 2)
  (model, _) = timed("fitted without half", () => pca.fit(glitched, names, 0.99, leave_out: count))
  ensure(model.left_out.size == count and model.left_out[0] == 11, "the wrong rows were left out")
  ensure(model.components.size == factor_count, "the glitch spoiled the model")
}

fn main() -> u8 {
  [height_text, width_text] = Env.args() else return usage()
  height = height_text.to_int() else return usage()
  width = width_text.to_int() else return usage()
  if height < 20 or width < 20 { return usage() }
  try_table(height, width)
  0
}

fn usage() -> u8 {
  Log.line("usage: bench ROWS COLUMNS, each at least 20")
  2
}
