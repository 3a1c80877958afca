// Components: their directions, variances, number and signs.

import math
import pca
import random
import ./helpers { Height, Percent, Width, dot, expect_near, names_for, random_table }

const people: List<List<F64>> = [
  [170.0, 65.0, 40.0, 31.0],
  [182.0, 84.0, 44.0, 45.0],
  [158.0, 52.0, 37.0, 52.0],
  [175.0, 77.0, 42.0, 23.0],
  [165.0, 70.0, 39.0, 61.0],
  [190.0, 88.0, 46.0, 38.0],
]

const people_names: List<Text> = ["height", "weight", "shoe", "age"]

// The expected numbers in these two tests come from mpmath's SVD, run with 50 digits.
test "centered columns give the reference's components" {
  model = pca.fit(people, people_names, 0.95)
  expect_near(model.components.map(c => c.variance), [360.92423799654, 146.07339991752], 1e-10)
  expect_near(
    model.components[0].weights,
    [0.582399445083, 0.637439833796, 0.167015366668, -0.476011777116],
    1e-11,
  )
  expect_near(
    model.components[1].weights,
    [0.235774388922, 0.418251379079, 0.0729567628208, 0.874158756855],
    1e-11,
  )
}

test "scaled columns give the reference's components" {
  model = pca.fit(people, people_names, 0.95, :unit_variance)
  variances = [3.1427456697082, 0.80235007728528, 0.05344206268307, 0.0014621903234599]
  expect_near(model.all_shares, variances.map(variance => variance / 4.0), 1e-13)
  expect_near(model.components.map(c => c.variance), variances[..2], 1e-12)
  expect_near(
    model.components[0].weights,
    [0.557386192541, 0.538109928411, 0.557815449868, -0.297657960081],
    1e-11,
  )
  expect_near(
    model.components[1].weights,
    [0.115021483481, 0.264349277471, 0.135846361166, 0.947858261554],
    1e-11,
  )
}

// The covariance or correlation matrix, straight from its definition.
fn plain_covariance(rows: [List<F64>], scaling: pca.Scaling) -> List<List<F64>> {
  freedom = F64(rows.size - 1)
  columns = List.filled_by(rows[0].size, at => {
    mean = rows.sum(row => row[at]) / F64(rows.size)
    centered = rows.map(row => row[at] - mean)
    scale = if scaling is :unit_variance { (dot(centered, centered) / freedom).sqrt() } else { 1.0 }
    centered.map(value => value / scale)
  })

  columns.map(a => columns.map(b => dot(a, b) / freedom))
}

test "the components are the covariance's eigenvectors, in order" (
  seed: u32,
  height: Height,
  width: Width,
  scaling: pca.Scaling,
) {
  rows = random_table(seed, height, width)
  components = pca.fit(rows, names_for(width), 1.0, scaling).components
  covariance = plain_covariance(rows, scaling)
  total = List.filled_by(width, at => covariance[at][at]).sum()
  expect components.size == min(height - 1, width)
  expect components.map(component => -component.variance).is_sorted()
  expect components.sum(component => component.variance).is_near(total, 1e-11 * total)
  for i, component in components {
    stretched = component.weights.map(weight => weight * component.variance)
    expect_near(covariance.map(row => dot(row, component.weights)), stretched, 1e-11 * total)
    expect component.share.is_near(component.variance / total, 1e-11)
    for j, other in components {
      expect dot(component.weights, other.weights).is_near(if i == j { 1.0 } else { 0.0 }, 1e-13)
    }
  }
}

test "the fewest leading components that reach the share are kept" (
  seed: u32,
  height: Height,
  width: Width,
  percent: Percent,
  scaling: pca.Scaling,
) {
  rows = random_table(seed, height, width)
  share = F64(percent) / 100.0
  model = pca.fit(rows, names_for(width), share, scaling)
  kept = model.components
  expect model.kept_share() >= share - 1e-12
  expect kept[..kept.size - 1].sum(component => component.share) < share or share == 1.0
  expect kept == pca.fit(rows, names_for(width), 1.0, scaling).components[..kept.size]
}

test "a share that's met exactly needs no further component" {
  rows: List<List<F64>> = [[0.2, 0.0], [-0.2, 0.0], [0.0, 0.1], [0.0, -0.1]]
  expect pca.fit(rows, ["x", "y"], 0.8).components.size == 1
  expect pca.fit(rows, ["x", "y"], 0.800001).components.size == 2
}

test "a share may be missed by 1e-12, and no more" {
  rows: List<List<F64>> = [[2.0, 0.0], [-2.0, 0.0], [0.0, 1.0], [0.0, -1.0]]
  expect pca.fit(rows, ["x", "y"], 0.8 + 0.99e-12).components.size == 1
  expect pca.fit(rows, ["x", "y"], 0.8 + 1.01e-12).components.size == 2
}

test "a direction is noise below 1e-10 of the first one's spread" {
  (spread, count) = each((0.99e-10, 1), (1.01e-10, 2))
  rows: List<List<F64>> = [[1.0, 0.0], [-1.0, 0.0], [0.0, spread], [0.0, -spread]]
  model = pca.fit(rows, ["x", "y"], 1.0)
  expect model.components.size == count and model.all_shares.size == count
}

test "a model that keeps every direction has a share of exactly 1" (
  seed: u32,
  height: Height,
  width: Width,
) {
  expect pca.fit(random_table(seed, height, width), names_for(width), 1.0).kept_share() == 1.0
}

test "columns that say the same thing make one component, even for a share of 1" {
  rows = [18.3, 21.7, 19.1, 24.9, 16.2].map(
    celsius => List.filled_by(3, at => [celsius, celsius * 1.8 + 32.0, celsius + 273.15][at])
  )
  model = pca.fit(rows, ["celsius", "fahrenheit", "kelvin"], 1.0, each(pca.Scaling.all))
  expect model.components.size == 1 and model.kept_share() == 1.0
}

test "neither the rows' order nor mirroring them changes a sign" (
  seed: u32,
  height: Height,
  width: Width,
  scaling: pca.Scaling,
) {
  rows = random_table(seed, height, width)
  var others = rows.map(row => row.map(value => -value)), rng = random.new(seed)
  rng.shuffle(edit others)
  other_model = pca.fit(others, names_for(width), 0.99, scaling)
  for at, component in pca.fit(rows, names_for(width), 0.99, scaling).components {
    expect_near(other_model.components[at].weights, component.weights, 1e-8)
    largest = component.weights.map(weight => weight.abs()).max() else panic("there's a column")
    expect component.weights.any(weight => weight >= largest - 1e-9)
  }
}

test "of two scaled columns, which always tie, the first gets the positive weight" (
  seed: u32,
  height: Height,
) {
  model = pca.fit(random_table(seed, height, 2), ["a", "b"], 1.0, :unit_variance)
  expect model.components.all(component => component.weights[0] > 0.7)
}

test "scaled columns may be in any units" {
  rows = people.map(row => List.filled_by(4, at => row[at] * [1e250, 1e-250, 1.0, 7.0][at]))
  expected = pca.fit(people, people_names, 1.0, :unit_variance).components
  for at, component in pca.fit(rows, people_names, 1.0, :unit_variance).components {
    expect_near(component.weights, expected[at].weights, 1e-12)
  }
}

test "bad input is refused" {
  expect pca.fit(people, people_names, 95.0) fails :share_out_of_range
  expect pca.fit(people, ["height"], 0.9) fails :bad_row(0, :wrong_size(1, 4))
  expect pca.fit([[-1.3e308], [1.3e308]], ["a"], 0.9, :unit_variance) fails :spread_out_of_range
}

// The two variances differ by 2e-8 of themselves, so the directions are (1, 1) and (1, -1).
test "the rows' order changes no sign where two columns are all but unrelated" {
  var rows = List.filled_by(24, at => {
    angle = math.tau * F64(at) / 24.0
    List.filled_by(2, column => [angle.cos(), angle.sin() + 1e-8 * angle.cos()][column])
  })

  expected = pca.fit(rows, ["x", "y"], 1.0, :unit_variance).components[1].weights
  var rng = random.new(1)
  for _ in 0..20 {
    rng.shuffle(edit rows)
    expect_near(
      pca.fit(rows, ["x", "y"], 1.0, :unit_variance).components[1].weights,
      expected,
      1e-6,
    )
  }
}

// Few different values make ties of every kind, and zeros of both signs.
fn expect_order_is_ignored(seed: u32, height: Int, width: Int, scaling: pca.Scaling) {
  var rng = random.new(seed)
  pool = rng.sample([-1.0, -0.0, 0.0, 1.0, 0.1, 0.7, 1e9], rng.between(2, 5))
  var rows = List.filled_by(height, _ => List.filled_by(width, _ => pool[rng.below(pool.size)]))
  model = pca.fit(rows, names_for(width), 0.8, scaling)
  rng.shuffle(edit rows)
  other = pca.fit(rows, names_for(width), 0.8, scaling)
  expect other.components == model.components and other.all_shares == model.all_shares
  expect other.baseline_distance == model.baseline_distance
  for row in rows {
    expect other.project(row) == model.project(row) and other.score(row) == model.score(row)
  }
}

test "the rows' order changes nothing at all" (
  seed: u32,
  height: Height,
  width: Width,
  scaling: pca.Scaling,
) {
  expect_order_is_ignored(seed, height, width, scaling)
}

test "nor does the order of rows that differ only in a zero's sign" {
  expect_order_is_ignored(3918622219, 14, 3, :center_only)
}

test "the kept share isn't over 1 when what's dropped is tiny" {
  rows: List<List<F64>> = [
    [6.0, 0.0, 0.0],
    [-6.0, 0.0, 0.0],
    [0.0, 1.0, 0.0],
    [0.0, -1.0, 0.0],
    [0.0, 0.0, 1e-8],
    [0.0, 0.0, -1e-8],
  ]

  expect pca.fit(rows, ["a", "b", "c"], 0.9999).kept_share() == 1.0
}

test "a column that has a component to itself doesn't weigh over 1" {
  model = pca.fit([[0.0, 0.0, 0.0], [1e-9, 5.0, 1e-9]], ["a", "b", "c"], 0.9)
  expect model.strongest_columns(0, 1)[0].weight == 1.0
}

test "a million rows of columns that say the same thing make one component" {
  set_time_limit(120s)

  var rows = List.filled_by(1_000_000, _ => List.filled(3, 0.0))
  rows[0] = [1.0, 3.0, 0.7]
  model = pca.fit(rows, ["x", "y", "z"], 1.0, :unit_variance)
  expect model.components.size == 1
  expect model.columns[0].mean().is_near(1e-6, 1e-15)
}

type Repeats = Int where 1 <= it <= 100_000

// A table of two different rows has a plain answer: it varies along the line between them.
test "repeating rows, however often, costs no accuracy" (
  seed: u32,
  first_count: Repeats,
  second_count: Repeats,
) {
  set_time_limit(120s)

  var rng = random.new(seed)
  (first, second) = (List.filled_by(3, _ => rng.float()), List.filled_by(3, _ => -rng.float()))
  rows = List.filled(first_count, first) + List.filled(second_count, second)
  model = pca.fit(rows, names_for(3), 1.0)

  part = F64(first_count) / F64(rows.size)
  line = List.filled_by(3, at => first[at] - second[at])
  means = List.filled_by(3, at => second[at] + part * line[at])
  square = dot(line, line)
  variance = square * F64(first_count * second_count) / F64(rows.size * (rows.size - 1))
  expect model.components.size == 1
  expect_near(model.columns.map(column => column.mean()), means, 1e-15)
  expect_near(model.components[0].weights, line.map(step => step / square.sqrt()), 2e-14)
  expect model.components[0].variance.is_near(variance, 5e-14 * variance)
}
