// Checks that ranking all of a very wide table's columns takes a few seconds at most, whether by
// weight or by surprise, and however they tie.

import pca
import random
import ./common { ensure, names_for, timed }

const height = 12
const width = 500_000
const time_limit = 5s

// Returns the first component's columns, strongest first.
fn try_table(kind: Str, rows: [List<F64>], names: [Text]) -> List<Text> {
  Console.print("{rows.size} x {names.size}, {kind}:")
  model = pca.fit(rows, names, 0.9)
  (strongest, by_weight) = timed("columns ranked", () => model.strongest_columns(0, width))
  ensure(strongest.size == width, "a column is missing")

  row = List.filled_by(width, at => F64(at % 1000))
  (suspects, by_surprise) = timed("suspects ranked", () => model.explain(row, width).suspects)
  ensure(suspects.size >= width / 2, "too few suspects were ranked")
  ensure(max(by_weight, by_surprise) <= time_limit, "a ranking took over {time_limit}")
  strongest.map(loading => loading.column)
}

// Each column is a multiple of one and the same.
fn multiples(factors: [F64]) -> List<List<F64>> {
  List.filled_by(height, row => factors.map(factor => factor * F64(row)))
}

fn main() {
  var rng = random.new(1)
  names = names_for(width)

  // Each weight ties with the 100 or so after it, but is weaker than the rest of those.
  _ = try_table(
    "a chain of ties",
    multiples(List.filled_by(width, at => 1.0 + 7e-9 * F64(at))),
    names,
  )

  // All but the first are within 1e-9 of 0.
  faint = List.filled_by(width, at => if at == 0 { 1.0 } else { 1e-9 * rng.float() })
  ensure(try_table("faint columns", multiples(faint), names) == names, "ties are out of order")

  _ = try_table(
    "noise",
    List.filled_by(height, _ => List.filled_by(width, _ => rng.normal())),
    names,
  )
  ensure(
    try_table("copies", multiples(List.filled(width, 1.0)), names) == names,
    "ties are out of order",
  )
}
