// Small operations on lists of floats.

import math

// In a matrix whose largest entry is about 1, a vector with a smaller squared length than this is
// lost in that entry's rounding. Working on it would only chase noise, until its squares underflow.
pub const negligible_square = 1e-36

// How many products `long_dot` adds up at a time.
const block_size = 1024

// Returns the largest absolute value, or 0 if there are no numbers.
pub fn largest_magnitude(numbers: [F64]) -> F64 {
  claim result.is_nan() or every number in numbers { number.abs() <= result }
  claim result.is_nan() or result == 0.0 or any number in numbers { number.abs() == result }

  var largest = 0.0
  for number in numbers { largest = max(largest, number.abs()) }
  largest
}

// Returns the Euclidean length. It's right even where the squares would overflow or underflow.
pub fn length(vector: [F64]) -> F64 { scaled_length(vector, 1.0) }

// Returns the length of the vector times a positive `factor`, even if its own length overflows.
pub inline fn scaled_length(vector: [F64], factor: F64) -> F64 {
  largest = factor * largest_magnitude(vector)
  if largest == 0.0 { return 0.0 }
  largest * math.sum_of(vector, x => (factor * x / largest) * (factor * x / largest)).sqrt()
}

// Returns the root of the sum of the squares over `count`. It's right even where the length would
// overflow. The sum is exact, which is slower, but suits a column of any height.
pub fn root_mean_square(vector: [F64], count: F64) -> F64 {
  largest = largest_magnitude(vector)
  if largest == 0.0 { return 0.0 }
  largest * (math.exact_sum(vector.map(x => (x / largest) * (x / largest))) / count).sqrt()
}

// Returns the dot product of two vectors that may be very long. Adding one number again and again
// rounds the same way each time, so a single running total would drift.
pub inline fn long_dot(a: [F64], b: [F64]) -> F64 {
  require a.size == b.size

  var total = 0.0
  for start in 0..a.size by block_size {
    end = min(start + block_size, a.size)
    total += math.dot(a[start..end], b[start..end])
  }

  total
}

// Adds `factor` times `other` to `vector`.
pub inline fn add_scaled(edit vector: [F64], other: [F64], factor: F64) {
  require vector.size == other.size

  for at in 0..vector.size { vector[at] += factor * other[at] }
}

// Adds the square of `factor` times each of `vector`'s numbers to its total.
pub fn add_squares(edit totals: [F64], vector: [F64], factor: F64) {
  require totals.size == vector.size

  for at in 0..totals.size { totals[at] += (factor * vector[at]) * (factor * vector[at]) }
}

expect length([]) == 0.0
expect length([3.0, -4.0]) == 5.0
expect length([3e200, -4e200]).is_near(5e200, 1e185)
expect length([3e-200, -4e-200]).is_near(5e-200, 1e-215)
expect scaled_length([1.2e308, -1.6e308], 0.5).is_near(1e308, 1e293)
expect root_mean_square([1.5e308, -1.5e308, 1.5e308, 1.5e308], 4.0) == 1.5e308
