// The tables and comparisons that several files share.

import pca
import random

pub type Height = Int where 2 <= it <= 14
pub type Width = Int where 1 <= it <= 8
pub type Percent = Int where 1 <= it <= 100

pub fn names_for(width: Int) -> List<Text> { List.filled_by(width, at => "c{at}") }

// Returns a table whose columns partly follow a common factor, each at its own size and offset.
pub fn random_table(seed: u32, height: Int, width: Int) -> List<List<F64>> {
  var rng = random.new(seed)
  shapes = List.filled_by(width, _ => (2.0 * rng.normal(), rng.normal().exp(), 20.0 * rng.normal()))
  List.filled_by(height, _ => {
    factor = rng.normal()
    shapes.map(((pull, size, offset)) => offset + size * (pull * factor + rng.normal()))
  })
}

pub fn dot(a: [F64], b: [F64]) -> F64 {
  var total = 0.0
  for at, x in a { total += x * b[at] }
  total
}

pub fn expect_near(actual: [F64], expected: [F64], tolerance: F64) {
  expect actual.size == expected.size
  for at, value in actual { expect value.is_near(expected[at], tolerance) }
}

pub fn variances(model: pca.Model) -> List<F64> {
  model.components.map(component => component.variance)
}

// Compares all that a caller can read of two models, but for the rows that they left out.
pub fn expect_same_model(actual: pca.Model, expected: pca.Model) {
  expect actual.columns == expected.columns and actual.components == expected.components
  expect actual.all_shares == expected.all_shares
  expect actual.typical_distance == expected.typical_distance
  expect actual.baseline_distance == expected.baseline_distance
}

// Returns a random table whose columns' sizes differ by up to fourteen orders of magnitude.
pub fn uneven_table(seed: u32, height: Int, width: Int) -> List<List<F64>> {
  var rng = random.new(seed)
  units = List.filled_by(width, _ => F64(10.0).powi(rng.below(15)))
  List.filled_by(height, _ => units.map(unit => unit * rng.normal()))
}

// Adds a power of ten to each column, with an exponent under `powers`, to coarsen its last digits.
pub fn with_offsets(rows: [List<F64>], powers: Int, edit rng: random.Rng) -> List<List<F64>> {
  offsets = rows[0].map(_ => F64(10.0).powi(rng.below(powers)))
  rows.map(row => List.filled_by(row.size, at => row[at] + offsets[at]))
}

pub fn repeated(rows: [List<F64>], times: Int) -> List<List<F64>> {
  List.filled_by(times * rows.size, at => copy rows[at % rows.size])
}

// Deletes the listed rows, as a user would by hand.
pub fn without_rows(rows: [List<F64>], listed: [Int]) -> List<List<F64>> {
  var remaining = copy rows
  for at in reverse listed.sorted() { _ = remaining.remove(at) }
  remaining
}

// The slab spreads widely in x, by 1 in y and by 0.1 in z. It isn't short.
pub fn slab() -> List<List<F64>> {
  var rows = List<List<F64>>()
  for x in [-20.0, -16.0, -12.0, -8.0, -4.0, 4.0, 8.0, 12.0, 16.0, 20.0] {
    for y in [-1.0, 1.0] {
      for z in [-0.1, 0.1] { rows.push([x, y, z]) }
    }
  }

  rows
}

pub fn slab_model(share: F64 = 0.95) -> pca.Model { pca.fit(slab(), ["x", "y", "z"], share) }

pub fn slab_good_rows() -> List<List<F64>> {
  var rows = List<List<F64>>()
  for i in 1..=11 { rows.push([2.0 * F64(i), 3.0 - F64(i) / 4.0, 0.1]) }
  rows
}

// The six rows (x, 2x, -x), whose relation is exact.
pub fn line() -> List<List<F64>> {
  List.filled_by(6, at => [1.0, 2.0, -1.0].map(slope => slope * F64(at + 1)))
}

pub fn line_model() -> pca.Model { pca.fit(line(), ["a", "b", "c"], 0.95) }

// Each column is a fixed mix of three hidden factors, plus its own noise.
pub type Source { mixes: List<List<F64>>, rng: random.Rng }

pub fn Source.new(seed: u32, width: Int) -> Source {
  var rng = random.new(seed)
  mixes = List.filled_by(width, _ => List.filled_by(3, _ => rng.normal()))
  Source { mixes, rng }
}

pub fn Source.draw(
  edit self,
  height: Int,
  noise: F64 = 1.0,
  first: F64? = none,
) -> List<List<F64>> {
  List.filled_by(height, _ => {
    var factors = List.filled_by(3, _ => @rng.normal())
    if first is some(factor) { factors[0] = factor }
    @mixes.map(mix => dot(mix, factors) + noise * @rng.normal())
  })
}

// The names of a row's suspects, in order.
pub fn named(model: pca.Model, row: [F64], count: Size = 99) -> List<Text> {
  model.explain(row, count).suspects.map(suspect => suspect.column)
}
