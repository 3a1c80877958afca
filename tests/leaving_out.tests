// Leaving the wildest rows out of a fit.

import pca
import random
import ./helpers {
  Height, Source, Width, expect_near, expect_same_model, names_for, random_table, slab, slab_model,
  variances, without_rows,
}

const xyz: List<Text> = ["x", "y", "z"]

test "one glitch becomes the component, unless it's left out" {
  var rows = slab()
  rows.insert(5, [0.0, 500.0, 0.0])
  spoiled = pca.fit(rows, xyz, 0.95)
  expect spoiled.left_out.is_empty() and spoiled == pca.fit(rows, xyz, 0.95, leave_out: 0)
  expect_near(variances(spoiled), [6098.561], 5e-4)
  expect_near(spoiled.components[0].weights, [0.0, 1.0, 0.0], 1e-12)

  model = pca.fit(rows, xyz, 0.95, leave_out: 1)
  expect model.left_out == [5] and model.poor_rows(rows) == [5]
  expect_near(variances(model), [180.5128], 5e-5)
  expect_same_model(model, slab_model())
}

test "rows go by their standard deviations, and not by their size" {
  rows = slab() + [[100.0, 0.0, 0.0], [0.0, 0.0, 5.0]]
  expect_near(variances(pca.fit(rows, xyz, 0.95, leave_out: 1)), [419.9024], 5e-5)
  expect_same_model(pca.fit(rows, xyz, 0.95, leave_out: 2), slab_model())

  (scaling, fives) = (each(pca.Scaling.all), List.filled(each(0, 1), 5.0))
  (wider, names) = (rows.map(row => row + fives), names_for(3 + fives.size))
  expect pca.fit(wider, names, 0.95, scaling, 1).left_out == [41]
  expect pca.fit(wider, names, 0.95, scaling, 2).left_out == [41, 40]
}

test "rows that tie are listed in the table's order" {
  y = each(-50.0, 50.0)
  model = pca.fit(slab() + [[0.0, y, 0.0], [0.0, -y, 0.0]], xyz, 0.95, leave_out: 2)
  expect model.left_out == [40, 41]
  expect_same_model(model, slab_model())
}

test "if only one of them goes, the table's order doesn't change the model" {
  model = pca.fit(slab() + [[0.0, -50.0, 0.0], [0.0, 50.0, 0.0]], xyz, 0.95, leave_out: 1)
  swapped = pca.fit(slab() + [[0.0, 50.0, 0.0], [0.0, -50.0, 0.0]], xyz, 0.95, leave_out: 1)
  expect model.left_out == [40] and swapped.left_out == [41]
  expect_same_model(model, swapped)
}

test "a column that only varied in a row that went is constant" {
  rows = slab().map(row => row + [5.0]) + [[0.0, 0.0, 0.0, 6.0]]
  model = pca.fit(rows, xyz + ["fixed"], 0.95, leave_out: 1)
  expect model.left_out == [40] and model.constant_columns() == ["fixed"]
  expect model.score(rows[40]).changed_constants == ["fixed"]
}

test "a row whose variance overflows can be left out" {
  rows = slab() + [[1e300, 0.0, 0.0]]
  expect pca.fit(rows, xyz, 0.95, leave_out: 0) fails :spread_out_of_range

  model = pca.fit(rows, xyz, 0.95, leave_out: 1)
  expect model.left_out == [40]
  expect_same_model(model, slab_model())
}

test "the spread has to fit in the rows that remain, and the whole table's deviations do too" {
  two_huge = slab() + [[1e300, 0.0, 0.0], [0.0, 1e300, 0.0]]
  expect pca.fit(two_huge, xyz, 0.95, leave_out: 1) fails :spread_out_of_range
  expect pca.fit(two_huge, xyz, 0.95, leave_out: 2) succeeds

  scaling = each(pca.Scaling.all)
  expect pca.fit([[0.0], [5e-324], [1.0]], ["a"], 0.95, scaling, 1) fails :spread_out_of_range
  expect pca.fit([[0.0], [0.0], [5e-324]], ["a"], 0.95, scaling, 1) fails :spread_out_of_range
  expect pca.fit(
    [[1.7e308], [1.7e308], [-1.7e308]],
    ["a"],
    0.95,
    scaling,
    1,
  ) fails :spread_out_of_range
}

test "the whole table is checked first, and then the count and the share" {
  rows = slab() + [[F64.nan(), 0.0, 0.0]]
  expect pca.fit(rows, xyz, 0.95, leave_out: each(1, 99)) fails :bad_row(40, :not_finite(0))
  expect pca.fit(rows[..1], xyz, 0.95, leave_out: 1) fails :too_few_rows(1)
  expect pca.fit(slab(), xyz, 2.0, leave_out: 40) fails :too_few_rows(0)
  expect pca.fit([[0.0], [0.0], [5e-324]], ["a"], 2.0, leave_out: 1) fails :share_out_of_range
}

test "two rows have to remain" {
  rows: List<List<F64>> = [[0.0, 0.0], [1.0, 2.0], [9.0, 3.0]]
  model = pca.fit(rows, ["x", "y"], 0.95, leave_out: 1)
  expect model.left_out == [2]
  expect_near(variances(model), [2.5], 1e-14)
  expect_near(model.components[0].weights, [0.4472, 0.8944], 5e-5)
  expect pca.fit(rows, ["x", "y"], 0.95, leave_out: 2) fails :too_few_rows(1)
  expect pca.fit(rows, ["x", "y"], 0.95, leave_out: each(3, 5)) fails :too_few_rows(0)
}

test "a huge glitch hides a smaller one in its column" {
  rows = slab() + [[0.0, 9999.0, 0.0], [0.0, 50.0, 0.0]]
  left_out = pca.fit(rows, xyz, 0.95, leave_out: 2).left_out
  expect left_out[0] == 40 and not left_out.has(41)
  expect pca.fit(slab() + rows[41..], xyz, 0.95, leave_out: 1).left_out == [40]
}

test "with a logger's glitches left out, a watch catches a broken sensor in their column" {
  seed: u32 = each(1, 2, 3)
  var source = Source.new(seed, 20)
  var rows = source.draw(500, 0.2)
  for (row, column) in [(17, 2), (200, 2), (411, 9)] { rows[row][column] = 9999.0 }
  model = pca.fit(rows, names_for(20), 0.95, each(pca.Scaling.all), 10)
  expect model.left_out.size == 10 and model.left_out[..3] == [411, 17, 200]

  watch = model.watch(source.draw(599, 0.2), 100)
  var broken = source.draw(200, 0.2)
  for edit row in broken { row[2] += 2.0 }
  expect watch.alarming_rows(broken).size >= 190
}

fn fit_without_glitches(count: Size) -> pca.Model {
  rows = slab() + List.filled(count, copy [0.0, 9999.0, 0.0][..])
  pca.fit(rows, xyz, 0.95, leave_out: count)
}

test "a glitch that's frequent enough hides from the count" {
  (found, hidden) = (fit_without_glitches(13), fit_without_glitches(14))
  expect found.left_out == List.filled_by(13, at => 40 + at)
  expect hidden.left_out == [0, 1, 2, 3] + List.filled_by(10, at => 36 + at)
  expect found.components.size == 1 and hidden.components.size == 1
  expect_near(found.components[0].weights, [1.0, 0.0, 0.0], 1e-12)
  expect_near(hidden.components[0].weights, [0.0, 1.0, 0.0], 5e-4)
}

test "a column that seldom moves can lose its rare state" {
  var rows = slab().map(row => row + [0.0])
  rows[7][3] = 1.0
  model = pca.fit(rows, xyz + ["rare"], 0.95, leave_out: 1)
  expect model.left_out == [7] and model.constant_columns() == ["rare"]

  score = model.score([4.0, 1.0, 0.1, 1.0])
  expect score.is_poor() and score.changed_constants == ["rare"] and score.distance < score.limit
  expect model.watch(rows, 10) fails :changed_constants(7, _)
}

// The rules for leaving rows out, on drawn tables.

// Half of these tables have just a few whole numbers, so that ties, repeated rows, constant columns
// and a wildness of 0 are all common.
fn drawn_table(edit rng: random.Rng, height: Int, width: Int) -> List<List<F64>> {
  if rng.below(2) == 0 {
    return random_table(u32(rng.below(1_000_000)), height, width)
  }

  reaches = List.filled_by(width, _ => rng.below(3))
  List.filled_by(height, _ => reaches.map(reach => F64(rng.between(-reach, reach))))
}

// Each row's wildness, straight from its definition.
fn plain_wildnesses(rows: [List<F64>]) -> List<F64> {
  var wildnesses = List.filled(rows.size, 0.0)
  for column in 0..rows[0].size {
    values = rows.map(row => row[column])
    if values.all(value => value == values[0]) { continue }
    mean = values.sum() / F64(rows.size)
    deviation = (values.sum(value => (value - mean).powi(2)) / F64(rows.size - 1)).sqrt()
    for at, value in values {
      wildnesses[at] = max(wildnesses[at], (value - mean).abs() / deviation)
    }
  }

  wildnesses
}

// Takes the first row that ties with the wildest that's left, again and again.
fn plain_wildest(wildnesses: [F64], count: Int) -> List<Int> {
  var left = List.filled_by(wildnesses.size, at => at)
  List.filled_by(count, _ => {
    first = left.find_where(at => left.all(other => wildnesses[at] >= 0.999999 * wildnesses[other]))
    left.remove(first else panic("the wildest ties with itself"))
  })
}

fn staying(row_count: Int, left_out: [Int]) -> List<Int> {
  List.filled_by(row_count, at => at).filter(at => not left_out.has(at))
}

// Whether a row that stays ties with a different one that went.
fn splits_a_tie(rows: [List<F64>], wildnesses: [F64], left_out: [Int]) -> Bool {
  staying(rows.size, left_out).any(at => left_out.any(gone => {
    wildnesses[at] >= 0.999999 * wildnesses[gone] and rows[at] != rows[gone]
  }))
}

test "the wildest rows go, in the table's order unless the count splits a tie of different rows" (
  seed: u32,
  height: Height,
  width: Width,
  scaling: pca.Scaling,
) {
  var rng = random.new(seed)
  rows = drawn_table(edit rng, height, width)
  wildnesses = plain_wildnesses(rows)
  for count in 0..=height - 2 {
    left_out = pca.fit(rows, names_for(width), 0.9, scaling, count).left_out
    stayed = staying(height, left_out)
    expect left_out.size == count and stayed.size == height - count
    for gone in left_out {
      expect stayed.all(at => wildnesses[gone] >= 0.999999 * wildnesses[at])
    }

    expected = plain_wildest(wildnesses, count)
    expect splits_a_tie(rows, wildnesses, expected) or left_out == expected
  }
}

test "the model is the one that deleting the listed rows gives" (
  seed: u32,
  height: Height,
  width: Width,
  scaling: pca.Scaling,
) {
  var rng = random.new(seed)
  (rows, share) = (drawn_table(edit rng, height, width), each(0.8, 1.0))
  model = pca.fit(rows, names_for(width), share, scaling, rng.below(height - 1))
  by_hand = pca.fit(without_rows(rows, model.left_out), names_for(width), share, scaling)
  expect_same_model(model, by_hand)
  for row in rows {
    expect model.score(row) == by_hand.score(row)
    expect model.explain(row, width) == by_hand.explain(row, width)
  }
}

test "neither the rows' order nor a constant column changes which rows go" (
  seed: u32,
  height: Height,
  width: Width,
  scaling: pca.Scaling,
) {
  var rng = random.new(seed)
  (rows, count) = (drawn_table(edit rng, height, width), rng.below(height - 1))
  plain = pca.fit(rows, names_for(width), 0.9, scaling, count)

  var wider = rows.map(row => [1e20 * (1.0 + 4e-15 * rng.float())] + row)
  model = pca.fit(wider, names_for(width + 1), 0.9, scaling, count)
  expect model.left_out.map(at => copy rows[at]).sorted()
    == plain.left_out.map(at => copy rows[at]).sorted()

  rng.shuffle(edit wider)
  expect_same_model(pca.fit(wider, names_for(width + 1), 0.9, scaling, count), model)
}
