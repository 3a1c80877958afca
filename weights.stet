// Ranks a component's weights by strength, and fixes its sign.

import ./linear/vectors
import ./ranking

// Whether `weight` is as strong as `other`, or ties with it. Ties are common, since two scaled
// columns always get weights of the same size, and rounding mustn't be what breaks them.
pub spec fn matches(weight: F64, other: F64) -> Bool { weight.abs() >= other.abs() - 1e-9 }

// Whether the weight at `at` is the first that no other beats.
pub spec fn is_strongest(weights: [F64], at: Int) -> Bool {
  0 <= at < weights.size
    and (every other in weights { matches(weights[at], other) })
    and every earlier in 0..at {
      any other in weights { not matches(weights[earlier], other) }
    }
}

// The sign convention.
pub spec fn is_oriented(weights: [F64]) -> Bool {
  any at in 0..weights.size { is_strongest(weights, at) and weights[at] >= 0.0 }
}

// Whether `at` comes next after the positions in `ranked`: of those that are left, it's the first
// whose weight no other beats.
pub spec fn is_next(weights: [F64], ranked: [Int], at: Int) -> Bool {
  0 <= at < weights.size
    and not ranked.has(at)
    and (every other in 0..weights.size {
      ranked.has(other) or matches(weights[at], weights[other])
    })
    and every earlier in 0..at {
      ranked.has(earlier) or any other in 0..weights.size {
        not ranked.has(other) and not matches(weights[earlier], weights[other])
      }
    }
}

// Returns the position of the weight that's largest in size, or of the first of those that tie.
fn strongest(weights: [F64]) -> Size {
  claim result < weights.size
  claim is_strongest(weights, result)

  least = ranking.least_tying(vectors.largest_magnitude(weights), :absolute)
  weights.find_where(weight => weight.abs() >= least)
    else panic("there's a weight, and none is a NaN")
}

// Returns the positions of the `count` strongest weights, strongest first, or of all of them if
// there are fewer.
pub fn strongest_first(weights: [F64], count: Size) -> List<Int> {
  proved require every weight in weights { -1.0 <= weight <= 1.0 }

  claim result.size == min(count, weights.size)
  claim every place, at in result { is_next(weights, result[..place], at) }

  ranking.largest_first(weights.map(weight => weight.abs()), count, :absolute, :ranked)
}

// A direction and its opposite explain the same variation. This returns the one whose strongest
// weight is positive.
pub fn oriented(weights: [F64]) -> List<F64> {
  claim is_oriented(result)
  claim result.size == weights.size
  claim every at, weight in weights { result[at].abs() == weight.abs() }
  claim result == weights or every at, weight in weights { result[at] == -weight }

  if weights[strongest(weights)] >= 0.0 { return copy weights }

  // A constant column's 0 is left alone, since -0 prints as such.
  weights.map(weight => if weight == 0.0 { weight } else { -weight })
}
