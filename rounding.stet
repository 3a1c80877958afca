// What rounding could explain in one row's measures. NOTES.md has the allowances.

import math
import ./linear/subspace
import ./linear/svd

// The part of a row's noise that the arithmetic could put into a coordinate. All of it would hide a
// standard deviation or more along the narrowest components.
const arithmetic_part = 1e-3

pub type Rounding {
  noise: F64,         // How far noise could have moved the point, in any direction.
  shifts: List<F64>,  // How far last digits could have moved each value, its own or by a tilt.
}

pub fn Rounding.new(noise: F64, take shifts: List<F64>) -> Rounding { Rounding { noise, shifts } }

// Returns, for each column, no less than what all the shifts could add to its loss.
pub fn Rounding.bounds(self, directions: [List<F64>]) -> List<F64> {
  var bounds = copy @shifts
  for direction in directions {
    along = most_along(direction, @shifts)
    for at, weight in direction { bounds[at] += weight.abs() * along }
  }

  bounds
}

// How far rounding could have moved the point off the components, along a unit direction.
pub fn Rounding.allowance_along(self, direction: [F64]) -> F64 {
  @noise + most_along(direction, @shifts)
}

// Whether the allowance for the loss in the column at `at` passes a test of being small enough.
pub fn Rounding.allowance_passes(
  self,
  directions: [List<F64>],
  at: Int,
  freedom: F64,
  bound: F64,
  is_small_enough: fn(F64) -> Bool,
) -> Bool {
  noise = @noise * freedom.sqrt()

  // Its bounds nearly always decide, which saves a pass over all the weights for each column.
  if not is_small_enough(noise + freedom * @shifts[at]) { return false }
  is_small_enough(noise + bound) or is_small_enough(noise + @most_lost(directions, at))
}

// A last digit only counts as far as it moves this column's loss, so a coarse one hides no others.
fn Rounding.most_lost(self, directions: [List<F64>], at: Int) -> F64 {
  var axis = List.filled(@shifts.size, 0.0)
  axis[at] = 1.0
  most_along(subspace.lost_from(directions, axis), @shifts)
}

// Returns the least size that a coordinate could have without rounding, given its component's
// direction and standard deviation, and what the row's own last digits could change. The tilt
// doesn't count, since the good rows have it too.
pub fn Rounding.least_size(
  self,
  coordinate: F64,
  direction: [F64],
  deviation: F64,
  digits: [F64],
) -> F64 {
  allowance = svd.noise_ratio * (coordinate.abs() + deviation)
    + arithmetic_part * @noise
    + most_along(direction, digits)
  max(coordinate.abs() - allowance, 0.0)
}

// Returns the most that changing each value by its `digits` could add to a weighted sum of them.
fn most_along(weights: [F64], digits: [F64]) -> F64 {
  math.sum_of_pairs(weights, digits, (weight, digit) => weight.abs() * digit)
}
