// Turns singular values into variances and shares, in a way that rounding can't reorder.

import ./linear/svd
import ./linear/vectors

// The limits that NOTES.md gives.
pub spec fn is_normal(spread: F64) -> Bool {
  2.2250738585072014e-308 <= spread <= 1.7976931348623157e308
}

// Whether an F64 holds a standard deviation or a variance with all its digits.
pub fn is_in_range(spread: F64) -> Bool { spread.is_finite() and spread >= F64.smallest_normal() }

// Returns each direction's part of the total variance.
pub fn shares_of(singulars: [svd.Singular]) -> List<F64> {
  proved require svd.is_descending(singulars)

  claim result.size == singulars.size
  claim every at, later in result {
    every earlier in 0..at { not (later > result[earlier]) }
  }

  total = vectors.length(singulars.map(singular => singular.value))
  shares = singulars.map(singular => share_of(singular.value, total))
  prove every at in 0..shares.size {
    every earlier in 0..at { not (shares[at] > shares[earlier]) }
  } by {
    share_grows(singulars[at].value, singulars[earlier].value, total)
  }

  shares
}

// Returns the sample variance along each direction.
pub fn variances_of(singulars: [svd.Singular], row_count: Size) -> List<F64> {
  require row_count >= 2
  proved require svd.is_descending(singulars)

  claim result.size == singulars.size
  claim every at, later in result {
    every earlier in 0..at { result[earlier] >= later }
  }

  count = F64(row_count - 1)
  variances = singulars.map(singular => variance_of(singular.value, count))
  prove every at in 0..variances.size {
    every earlier in 0..at { variances[earlier] >= variances[at] }
  } by {
    variance_grows(singulars[at].value, singulars[earlier].value, count)
  }

  variances
}

fn share_of(value: F64, total: F64) -> F64 { (value / total).powi(2) }

// Dividing first keeps the square from overflowing where the variance fits.
fn variance_of(value: F64, count: F64) -> F64 { value * (value / count) }

proof fn share_grows(small: F64, large: F64, total: F64) {
  require 0.0 <= small <= large, not (total < 0.0)
  claim not (share_of(small, total) > share_of(large, total))

  (a, b) = (small / total, large / total)
  if total > 0.0 and total.is_finite() and b.is_finite() {
    prove 0.0 <= a <= b
    prove a * a <= a * b
    prove a * b <= b * b
  }
}

proof fn variance_grows(small: F64, large: F64, count: F64) {
  require 0.0 <= small <= large, count >= 1.0, count.is_finite()
  claim variance_of(small, count) <= variance_of(large, count)

  if large.is_finite() {
    prove 0.0 <= small / count <= large / count
    prove small * (small / count) <= large * (small / count)
    prove large * (small / count) <= large * (large / count)
  }
}
