// Ranks values from the largest down, so that rounding isn't what breaks a tie.

import ./peaks { Peaks, cleared }

// A value that's within this fraction of another ties with it.
const tie_ratio = 1e-6

// Whether `at` comes next after the positions in `ranked`: of those that are left, it's the first
// whose value is above 0 and within a millionth of the largest.
pub spec fn is_next(values: [F64], ranked: [Int], at: Int) -> Bool {
  0 <= at < values.size
    and not ranked.has(at)
    and values[at] > 0.0
    and (every other in 0..values.size {
      ranked.has(other) or not beats(values[other], values[at])
    })
    and every earlier in 0..at {
      ranked.has(earlier) or values[earlier] == 0.0 or any other in 0..values.size {
        not ranked.has(other) and beats(values[other], values[earlier])
      }
    }
}

// Whether `value` is larger than `other`, and doesn't tie with it.
pub spec fn beats(value: F64, other: F64) -> Bool { (1.0 - 1e-6) * value > other }

// Whether `ranked` is the positions of the `count` largest values, or of all that are above 0.
pub spec fn is_ranking(ranked: [Int], values: [F64], count: Int) -> Bool {
  ranked.size <= count
    and (every place, at in ranked { is_next(values, ranked[..place], at) })
    and (ranked.size == count or every at, value in values { ranked.has(at) or value == 0.0 })
}

// Returns the positions of the `count` largest values that are above 0, largest first.
pub fn rank(values: [F64], count: Size) -> List<Int> {
  require values.all(value => value >= 0.0)

  claim is_ranking(result, values, count)

  var left = Peaks.new(values), ranked = List<Int>()
  while ranked.size < count {
    invariant left.values().size >= values.size and every at, value in left.values() {
      value == if at >= values.size or ranked.has(at) { cleared } else { values[at] }
    }

    invariant every place, at in ranked { is_next(values, ranked[..place], at) }

    largest = left.largest()
    if largest <= 0.0 { break }
    proof tie_is_within(largest)
    at = left.first_reaching((1.0 - tie_ratio) * largest)
    prove every other in 0..values.size { not beats(left.values()[other], values[at]) } by {
      tie_grows(left.values()[other], largest)
    }

    prove any other in 0..values.size { not ranked.has(other) and values[other] == largest }
    prove every earlier in 0..at { beats(largest, left.values()[earlier]) }
    prove is_next(values, ranked, at)
    ranked.push(at)
    left.clear(at)
  }

  ranked
}

pub proof fn tie_is_within(largest: F64) {
  require largest > 0.0
  claim 0.0 < (1.0 - tie_ratio) * largest <= largest

  tie_grows(5e-324, largest)
}

proof fn tie_grows(small: F64, large: F64) {
  require small <= large
  claim (1.0 - tie_ratio) * small <= (1.0 - tie_ratio) * large
}

test rank {
  [1.0, 0.0, 3.0, 2.0], 9        => [2, 3, 0]
  [1.0, 0.0, 3.0, 2.0], 2        => [2, 3]
  [1.0], 0                       => []
  [1e9 - 990.0, 1e9], 2          => [0, 1]
  [1e9 - 1010.0, 1e9], 2         => [1, 0]
  [1e-9, 2e-9], 2                => [1, 0]
  [0.0, 5e-324], 2               => [1]
  [1.0, F64.infinity()], 2       => [1, 0]
  [0.9999984, 0.9999992, 1.0], 3 => [1, 2, 0]  // The first only ties with the second.
}
