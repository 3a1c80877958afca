// Ranks a component's weights by strength, and fixes its sign.

import ./linear/vectors

// Weights whose sizes differ by no more than this are tied. Ties are common, since two scaled
// columns always get weights of the same size, and rounding mustn't be what breaks them.
const tie_slack = 1e-9

// Returns the position of the weight that's largest in size, or of the first of those that tie.
fn strongest(weights: [F64]) -> Size {
  claim result < weights.size

  largest = vectors.largest_magnitude(weights)
  weights.find_where(weight => weight.abs() >= largest - tie_slack)
    else panic("there's a weight, and none is a NaN")
}

// Returns the positions of the `count` strongest weights, strongest first, or of all of them if
// there are fewer.
pub fn rank(weights: [F64], count: Size) -> List<Int> {
  var positions = List.filled_by(weights.size, i => i), unranked = copy weights
  var ranked = List<Int>()
  for _ in 0..min(count, weights.size) {
    at = strongest(unranked)
    _ = unranked.remove(at)
    ranked.push(positions.remove(at))
  }

  ranked
}

// A direction and its opposite explain the same variation. This returns the one whose strongest
// weight is positive.
pub fn oriented(weights: [F64]) -> List<F64> {
  if weights[strongest(weights)] < 0.0 { weights.map(weight => -weight) } else { copy weights }
}
