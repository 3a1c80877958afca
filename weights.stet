// Ranks a component's weights by strength, and fixes its sign.

import ./linear/vectors

// Weights whose sizes differ by no more than this are tied. Ties are common, since two scaled
// columns always get weights of the same size, and rounding mustn't be what breaks them.
const tie_slack = 1e-9

// Whether `weight` is as strong as `other`, or ties with it.
pub spec fn matches(weight: F64, other: F64) -> Bool { weight.abs() >= other.abs() - 1e-9 }

// Whether the weight at `at` is the first that no other beats.
pub spec fn is_strongest(weights: [F64], at: Int) -> Bool {
  0 <= at < weights.size
    and (every other in weights { matches(weights[at], other) })
    and every earlier in 0..at {
      any other in weights { not matches(weights[earlier], other) }
    }
}

// The sign convention.
pub spec fn is_oriented(weights: [F64]) -> Bool {
  any at in 0..weights.size { is_strongest(weights, at) and weights[at] >= 0.0 }
}

// Whether `at` comes next after the positions in `ranked`: of those that are left, it's the first
// whose weight no other beats.
pub spec fn is_next(weights: [F64], ranked: [Int], at: Int) -> Bool {
  0 <= at < weights.size
    and not ranked.has(at)
    and (every other in 0..weights.size {
      ranked.has(other) or matches(weights[at], weights[other])
    })
    and every earlier in 0..at {
      ranked.has(earlier) or any other in 0..weights.size {
        not ranked.has(other) and not matches(weights[earlier], weights[other])
      }
    }
}

// Returns the position of the weight that's largest in size, or of the first of those that tie.
fn strongest(weights: [F64]) -> Size {
  claim result < weights.size
  claim is_strongest(weights, result)

  largest = vectors.largest_magnitude(weights)
  weights.find_where(weight => weight.abs() >= largest - tie_slack)
    else panic("there's a weight, and none is a NaN")
}

// Returns the positions of the `count` strongest weights, strongest first, or of all of them if
// there are fewer.
pub fn rank(weights: [F64], count: Size) -> List<Int> {
  claim result.size == min(count, weights.size)
  claim every place, at in result { is_next(weights, result[..place], at) }

  var positions = List.filled_by(weights.size, i => i), unranked = copy weights
  var ranked = List<Int>()
  for done in 0..min(count, weights.size) {
    invariant ranked.size == done
      and positions.size == weights.size - done
      and unranked.size == positions.size
    invariant every i, position in positions {
      0 <= position < weights.size
        and identical(unranked[i], weights[position])
        and not ranked.has(position)
    }

    invariant every i, position in positions {
      every j in 0..i { positions[j] < position }
    }

    invariant every position in 0..weights.size { ranked.has(position) or positions.has(position) }
    invariant every place, position in ranked { is_next(weights, ranked[..place], position) }

    at = strongest(unranked)
    prove is_next(weights, ranked, positions[at])
    _ = unranked.remove(at)
    ranked.push(positions.remove(at))
  }

  ranked
}

// A direction and its opposite explain the same variation. This returns the one whose strongest
// weight is positive.
pub fn oriented(weights: [F64]) -> List<F64> {
  claim is_oriented(result)
  claim result.size == weights.size
  claim every at, weight in weights { result[at].abs() == weight.abs() }
  claim result == weights or every at, weight in weights { result[at] == -weight }

  if weights[strongest(weights)] >= 0.0 { return copy weights }

  // A constant column's 0 is left alone, since -0 prints as such.
  weights.map(weight => if weight == 0.0 { weight } else { -weight })
}
