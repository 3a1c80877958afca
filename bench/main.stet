// Times the package on a made-up table, and checks its answers at that size.
//
// The table is five hidden factors and a little noise, so the model has to keep five components.

import math
import pca
import random

const factor_count = 5

fn made_up_table(height: Int, width: Int) -> List<List<F64>> {
  var rng = random.new(1)
  pulls = List.filled_by(width, _ => List.filled_by(factor_count, _ => rng.normal()))
  List.filled_by(height, _ => {
    factors = List.filled_by(factor_count, _ => rng.normal())
    pulls.map(pull => 100.0 + math.dot(pull, factors) + 0.1 * rng.normal())
  })
}

// Returns whether the model is right.
fn time_table(height: Int, width: Int) -> Bool {
  rows = made_up_table(height, width)
  start = Clock.monotonic()
  model = pca.fit(rows, List.filled_by(width, at => "c{at}"), 0.99)
  fitted = Clock.monotonic()
  distances = rows.map(row => model.score(row).distance)
  Console.print(
    "{height} x {width}: fit in {fitted - start}, scored in {Clock.monotonic() - fitted}"
  )

  // These agree only if the directions and their variances are both right.
  measured = (math.dot(distances, distances) / F64(height)).sqrt()
  model.components.size == factor_count
    and measured.is_near(model.typical_distance, 1e-10)
    and time_watch(model, rows)
    and time_leaving_out(rows)
}

// Returns whether the watch keeps its rate on its own rows, and a broken column gets the blame.
fn time_watch(model: pca.Model, rows: [List<F64>]) -> Bool {
  var broken = copy rows[0]
  broken[7] += 50.0
  start = Clock.monotonic()
  watch = model.watch(rows, 3)
  made = Clock.monotonic()
  alarms = watch.alarming_rows(rows)
  checked = Clock.monotonic()
  suspects = model.explain(broken, broken.size).suspects
  Console.print("  watch made in {made - start}, checked in {checked - made}")
  Console.print("  {suspects.size} suspects ranked in {Clock.monotonic() - checked}")

  3 * alarms.size <= rows.size
    and watch.check(broken).is_alarm()
    and suspects[0].column == "c7"
    and suspects[0].expected.is_near(rows[0][7], 1.0)
}

// Returns whether a glitch is the first to go when half of the rows do, and spoils nothing.
fn time_leaving_out(rows: [List<F64>]) -> Bool {
  var glitched = copy rows
  glitched[11][7] = 9999.0
  start = Clock.monotonic()
  names = List.filled_by(rows[0].size, at => "c{at}")
  model = pca.fit(glitched, names, 0.99, leave_out: rows.size / 2)
  Console.print("  fit without {model.left_out.size} rows in {Clock.monotonic() - start}")

  model.left_out.size == rows.size / 2
    and model.left_out[0] == 11
    and model.components.size == factor_count
}

fn main() -> u8 {
  [height_text, width_text] = Env.args() else return usage()
  height = height_text.to_int() else return usage()
  width = width_text.to_int() else return usage()
  if height < 20 or width < 20 { return usage() }
  if time_table(height, width) { return 0 }

  Log.line("the model is wrong")
  1
}

fn usage() -> u8 {
  Log.line("usage: bench ROWS COLUMNS, each at least 20")
  2
}
