import math
import random

type Side = Int where 1 <= it <= 12

fn dot(a: [F64], b: [F64]) -> F64 {
  var total = 0.0
  for i, x in a { total += x * b[i] }
  total
}

// Checks the definition: the directions are perpendicular unit vectors, and with the squares of
// the values they add up to the matrix's transpose times the matrix.
fn expect_decomposes(rows: [List<F64>]) {
  singulars = decompose(copy rows).singulars
  expect singulars.map(singular => -singular.value).is_sorted()
  for i, a in singulars {
    for j, b in singulars {
      expect dot(a.direction, b.direction).is_near(if i == j { 1.0 } else { 0.0 }, 1e-13)
    }
  }

  tolerance = 1e-13 * rows.sum(row => dot(row, row))
  columns = List.filled_by(rows[0].size, j => rows.map(row => row[j]))
  for i, a in columns {
    for j, b in columns {
      rebuilt = singulars.sum(s => s.value * s.value * s.direction[i] * s.direction[j])
      expect rebuilt.is_near(dot(a, b), tolerance)
    }
  }
}

fn random_matrix(edit rng: random.Rng, height: Int, width: Int) -> List<List<F64>> {
  List.filled_by(height, _ => List.filled_by(width, _ => rng.normal()))
}

test "a textbook matrix has the values 5 and 3" {
  singulars = decompose([[3.0, 2.0, 2.0], [2.0, 3.0, -2.0]]).singulars
  expect singulars.size == 2
  expect singulars[0].value.is_near(5.0, 1e-14) and singulars[1].value.is_near(3.0, 1e-14)
}

test "a matrix with nothing in it has no directions" {
  expect decompose([]).singulars.is_empty()
  expect decompose([[], []]).singulars.is_empty()
  expect decompose([[0.0, 0.0], [0.0, 0.0]]).singulars.is_empty()
}

test "a matrix of any shape is decomposed" (seed: u32, height: Side, width: Side) {
  var rng = random.new(seed)
  expect_decomposes(random_matrix(edit rng, height, width))
}

test "so is one that's full of zeros and ties" (seed: u32, height: Side, width: Side) {
  var rng = random.new(seed)
  rows = List.filled_by(height, _ => List.filled_by(width, _ => F64(rng.below(3) - 1)))
  expect_decomposes(rows)
}

test "so is one whose columns differ hugely in size" (seed: u32, height: Side, width: Side) {
  var rng = random.new(seed)
  sizes = List.filled_by(width, _ => F64(10.0).powi(rng.below(200) - 100))
  expect_decomposes(List.filled_by(height, _ => sizes.map(size => size * rng.normal())))
}

test "a product has only its factors' rank" (seed: u32, height: Side, width: Side, rank: Side) {
  var rng = random.new(seed)
  left = random_matrix(edit rng, height, rank)
  right = random_matrix(edit rng, width, rank)
  rows = left.map(a => right.map(b => dot(a, b)))
  expect decompose(rows).singulars.size == min(rank, min(height, width))
  expect_decomposes(rows)
}

test "many copies of one column give one direction" {
  (height, width) = each((60, 40), (40, 60))
  rows = List.filled_by(height, i => List.filled(width, 0.1 * F64(i)))
  expect decompose(rows).singulars.size == 1
  expect_decomposes(rows)
}

// Returns `count` perpendicular unit vectors, which are cosine waves.
fn waves(count: Int, size: Int) -> List<List<F64>> {
  List.filled_by(count, k => List.filled_by(size, i => {
    (2.0 / F64(size)).sqrt() * (math.pi * F64(k + 1) * (F64(i) + 0.5) / F64(size)).cos()
  }))
}

test "a larger matrix gives back the values and directions that it was made from" {
  (height, width) = each((150, 40), (70, 70), (40, 150))
  values = List.filled_by(30, k => F64(0.6).powi(k))
  (left, right) = (waves(30, height), waves(30, width))
  var rows = List.filled_by(height, _ => List.filled(width, 0.0))
  for k, value in values {
    for i, edit row in rows {
      for j in 0..width { row[j] += value * left[k][i] * right[k][j] }
    }
  }

  singulars = decompose(rows).singulars
  expect singulars.size == 30
  for k, singular in singulars {
    expect singular.value.is_near(values[k], 1e-14)
    expect dot(singular.direction, right[k]).abs().is_near(1.0, 1e-13)
  }
}

// Working from the transpose times the matrix, as a covariance does, would lose this value.
test "a value a billion times smaller than the first is still accurate" {
  singulars = decompose([[1.0, 1.0], [1e-9, 0.0], [0.0, 1e-9]]).singulars
  expect singulars[1].value.is_near(1e-9, 1e-15)
}

test "huge and tiny matrices are as accurate as any" {
  unit = each(1e-300, 1e300)
  singulars = decompose([[3.0 * unit, 0.0], [4.0 * unit, 5.0 * unit]]).singulars
  expect (singulars[0].value / unit).is_near(F64(45.0).sqrt(), 1e-14)
  expect (singulars[1].value / unit).is_near(F64(5.0).sqrt(), 1e-14)
}
