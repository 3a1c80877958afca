// Tells the columns that only rounding moves from those that vary.

import math

// Whether two values differ by at most 1e-14 of the larger in size.
pub spec fn agree(a: F64, b: F64) -> Bool {
  1e14 * (a - b).abs() <= a.abs() or 1e14 * (a - b).abs() <= b.abs()
}

// Whether a column's lowest and highest values agree.
pub spec fn is_constant(values: [F64]) -> Bool {
  values.min() is some(low) and values.max() is some(high) and agree(low, high)
}

// Whether `constant` is within the values' range, and agrees with each of them.
pub spec fn stands_for(constant: F64, values: [F64]) -> Bool {
  (any value in values { value <= constant })
    and (any value in values { value >= constant })
    and every value in values { agree(value, constant) }
}

// Whether two finite values are the same but for rounding. Near the limit, their difference and its
// product are both exact, which 1e-14 times a value wouldn't be.
pub fn are_same(a: F64, b: F64) -> Bool {
  claim result == agree(a, b)

  1e14 * (a - b).abs() <= max(a.abs(), b.abs())
}

// A range's ends decide whether a column is constant, whatever sign a 0 among them has.
pub proof fn ends_decide(values: [F64], low: F64, high: F64) {
  require values.min() == low and values.max() == high
  claim is_constant(values) == agree(low, high)
}

// Returns the mean of a constant column, given its lowest and highest values.
pub fn mean_of(values: [F64], low: F64, high: F64) -> F64 {
  proved require values.min() == low and values.max() == high and agree(low, high)
  proved require every value in values { value.is_finite() }

  claim stands_for(result, values)

  if low == high { return low }

  // Each value is a few last digits above the lowest, so this sum neither rounds nor overflows.
  mean = low + math.sum_of(values, value => value - low) / F64(values.size)
  if not (low <= mean <= high and values.all(value => are_same(value, mean))) {
    panic("a mean is between its values, and so is as close to each as they are to each other")
  }

  mean
}

test are_same {
  0.3, 0.1 + 0.2      => true
  1e15, 1e15 - 10.0   => true
  1e15, 1e15 - 10.125 => false
  0.0, -0.0           => true
  0.0, 5e-324         => false
  1.7e308, -1.7e308   => false
}
