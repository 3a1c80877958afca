// Checks that a common offset at most triples the time to make a watch, or to check or explain a
// row, and that a broken column is still caught.

import pca
import random
import ./common { Wrong, ensure, hidden_factors, names_for, timed }

const epoch = 1.7e9

// A table's model, and the rows that it wasn't fitted to. The last of those isn't a good row.
type Trial { model: pca.Model, good: List<List<F64>>, row: List<F64> }

fn Trial.new(rows: [List<F64>], offset: F64, height: Int, share: F64) -> Trial {
  moved = rows.map(row => row.map(value => offset + value))
  Trial {
    model: pca.fit(moved[..height], names_for(rows[0].size), share),
    good: copy moved[height..moved.size - 1],
    row: copy moved[moved.size - 1],
  }
}

fn clocks(height: Int, width: Int, jitter: F64) -> List<List<F64>> {
  var rng = random.new(1)
  List.filled_by(height, at => List.filled_by(width, _ => F64(at % 300) + jitter * rng.normal()))
}

// The machine may be busy, so only a call that's slow five times running counts.
fn compare(what: Str, call: fn(Int) fails pca.RowProblem | pca.WatchProblem) {
  for _ in 0..5 {
    (_, plain) = timed(what, () => call(0))
    (_, moved) = timed("and with the offset", () => call(1))
    if moved <= plain * 3 { return }
  }

  fail Wrong { what: "the offset more than triples the time" }
}

// Fits the first `height` rows, watches with all but the last of the rest, and breaks that one.
fn try_table(rows: [List<F64>], height: Int, share: F64, fault: F64) {
  Console.print("{height} x {rows[0].size}, for a share of {share}:")
  trials = [Trial.new(rows, 0.0, height, share), Trial.new(rows, epoch, height, share)]
  one_in = (trials[0].good.size + 1) / 3
  compare("explained", at => { _ = trials[at].model.explain(trials[at].row, 3) })

  var watches = List<pca.Watch>()
  compare("watch made", at => watches.push(trials[at].model.watch(trials[at].good, one_in)))
  compare("checked", at => { _ = watches[at].check(trials[at].row) })

  var broken = copy trials[1].row
  broken[7] += fault
  is_blamed = trials[1].model.explain(broken, 1).suspects.map(suspect => suspect.column) == ["c7"]
  ensure(
    is_blamed and watches[1].check(broken).over.has(:surprise),
    "the broken column isn't caught",
  )
}

fn main() {
  // The noise goes from under a last digit, which is 2.4e-7, to far over it.
  for (height, width) in [(1000, 60), (30, 300), (12, 3000)] {
    for noise in [1e-7, 1e-6, 1e-5, 1e-4, 1e-2] {
      for share in [0.5, 0.9] {
        rows = hidden_factors(height + 6, width, 3, noise, unit: 1e-4)
        try_table(rows, height, share, 0.01 + 100.0 * noise)
      }
    }
  }

  try_table(hidden_factors(56, 20_000, 3, noise: 1e-5, unit: 1e-5), 50, 0.95, 0.001)
  try_table(clocks(600, 5000, 0.001), 300, 1.0, 0.02)
}
