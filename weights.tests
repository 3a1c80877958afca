test strongest_first {
  [0.1, -0.9, 0.4], 2               => [1, 2]
  [0.1, -0.9, 0.4], 9               => [1, 2, 0]
  [0.1, -0.9, 0.4], 0               => []
  [0.5, -0.5, 0.7], 3               => [2, 0, 1]
  [0.5, 0.5 + 1e-12, 0.5 + 1e-6], 3 => [2, 0, 1]
  [0.5, 0.5 + 0.99e-9], 2           => [0, 1]
  [0.5, 0.5 + 1.01e-9], 2           => [1, 0]
  [0.0, 1.0, 0.0, 1e-10], 4         => [1, 0, 2, 3]
  [], 2                             => []
}

expect oriented([-0.6, 0.8]) == [-0.6, 0.8]
expect oriented([0.6, -0.8]) == [-0.6, 0.8]
expect oriented([-0.5, 0.5]) == [0.5, -0.5]
expect oriented([0.5, -0.5 - 1e-12]) == [0.5, -0.5 - 1e-12]

type Weights = List<i8> where 1 <= it.size <= 8

test "a direction and its opposite are oriented alike" (steps: Weights) {
  weights = steps.map(step => F64(step) / 128.0)
  expect oriented(weights) == oriented(weights.map(weight => -weight))
}

test "ranking agrees with a stable sort by size" (steps: Weights) {
  weights = steps.map(step => F64(step) / 128.0)
  positions = List.filled_by(weights.size, i => i)
  expect strongest_first(weights, weights.size) == positions.sorted_by(i => -weights[i].abs())
}

// Each step is 0.4e-9, so a weight ties with those that are up to two steps stronger.
test "ranking agrees with a plain search, where ties run in chains or reach 0" (steps: List<i8>) {
  base = each(0.0, 0.5)
  weights = steps.map(step => (base + 0.4e-9 * F64(step % 8).abs()).copysign(F64(step)))
  var left = List.filled_by(weights.size, at => at)
  expected = List.filled_by(weights.size, _ => {
    first =
      left.find_where(at => left.all(other => weights[at].abs() >= weights[other].abs() - 1e-9))
    left.remove(first else panic("the strongest ties with itself"))
  })

  expect strongest_first(weights, weights.size) == expected
}
