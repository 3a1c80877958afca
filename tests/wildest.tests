// The rules for leaving rows out, on drawn tables.

import pca
import random
import ./helpers { Height, Width, expect_same_model, names_for, random_table, without_rows }

// Half of these tables have just a few whole numbers, so that ties, repeated rows, constant columns
// and a wildness of 0 are all common.
fn drawn_table(edit rng: random.Rng, height: Int, width: Int) -> List<List<F64>> {
  if rng.below(2) == 0 {
    return random_table(u32(rng.below(1_000_000)), height, width)
  }

  reaches = List.filled_by(width, _ => rng.below(3))
  List.filled_by(height, _ => reaches.map(reach => F64(rng.between(-reach, reach))))
}

// Each row's wildness, straight from its definition.
fn plain_wildnesses(rows: [List<F64>]) -> List<F64> {
  var wildnesses = List.filled(rows.size, 0.0)
  for column in 0..rows[0].size {
    values = rows.map(row => row[column])
    if values.all(value => value == values[0]) { continue }
    mean = values.sum() / F64(rows.size)
    deviation = (values.sum(value => (value - mean).powi(2)) / F64(rows.size - 1)).sqrt()
    for at, value in values {
      wildnesses[at] = max(wildnesses[at], (value - mean).abs() / deviation)
    }
  }

  wildnesses
}

// Takes the first row that ties with the wildest that's left, again and again.
fn plain_wildest(wildnesses: [F64], count: Int) -> List<Int> {
  var left = List.filled_by(wildnesses.size, at => at)
  List.filled_by(count, _ => {
    first = left.find_where(at => left.all(other => wildnesses[at] >= 0.999999 * wildnesses[other]))
    left.remove(first else panic("the wildest ties with itself"))
  })
}

fn staying(row_count: Int, left_out: [Int]) -> List<Int> {
  List.filled_by(row_count, at => at).filter(at => not left_out.has(at))
}

// Whether a row that stays ties with a different one that went.
fn splits_a_tie(rows: [List<F64>], wildnesses: [F64], left_out: [Int]) -> Bool {
  staying(rows.size, left_out).any(at => left_out.any(gone => {
    wildnesses[at] >= 0.999999 * wildnesses[gone] and rows[at] != rows[gone]
  }))
}

test "the wildest rows go, in the table's order unless the count splits a tie of different rows" (
  seed: u32,
  height: Height,
  width: Width,
  scaling: pca.Scaling,
) {
  var rng = random.new(seed)
  rows = drawn_table(edit rng, height, width)
  wildnesses = plain_wildnesses(rows)
  for count in 0..=height - 2 {
    left_out = pca.fit(rows, names_for(width), 0.9, scaling, count).left_out
    stayed = staying(height, left_out)
    expect left_out.size == count and stayed.size == height - count
    for gone in left_out {
      expect stayed.all(at => wildnesses[gone] >= 0.999999 * wildnesses[at])
    }

    expected = plain_wildest(wildnesses, count)
    expect splits_a_tie(rows, wildnesses, expected) or left_out == expected
  }
}

test "the model is the one that deleting the listed rows gives" (
  seed: u32,
  height: Height,
  width: Width,
  scaling: pca.Scaling,
) {
  var rng = random.new(seed)
  (rows, share) = (drawn_table(edit rng, height, width), each(0.8, 1.0))
  model = pca.fit(rows, names_for(width), share, scaling, rng.below(height - 1))
  by_hand = pca.fit(without_rows(rows, model.left_out), names_for(width), share, scaling)
  expect_same_model(model, by_hand)
  for row in rows {
    expect model.score(row) == by_hand.score(row)
    expect model.explain(row, width) == by_hand.explain(row, width)
  }
}

test "neither the rows' order nor a constant column changes which rows go" (
  seed: u32,
  height: Height,
  width: Width,
  scaling: pca.Scaling,
) {
  var rng = random.new(seed)
  (rows, count) = (drawn_table(edit rng, height, width), rng.below(height - 1))
  plain = pca.fit(rows, names_for(width), 0.9, scaling, count)

  var wider = rows.map(row => [1e20 * (1.0 + 4e-15 * rng.float())] + row)
  model = pca.fit(wider, names_for(width + 1), 0.9, scaling, count)
  expect model.left_out.map(at => copy rows[at]).sorted()
    == plain.left_out.map(at => copy rows[at]).sorted()

  rng.shuffle(edit wider)
  expect_same_model(pca.fit(wider, names_for(width + 1), 0.9, scaling, count), model)
}
