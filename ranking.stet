// Ranks values from the largest down, so that rounding isn't what breaks a tie.
//
// `largest_first` does all of the package's ranking. Weights and wildnesses each get a place even
// if they're 0. Surprises and last digits don't, so they go through `largest_above_zero`.

import ./peaks { Peaks, cleared }

// When two values tie.
pub type Tie =
  | relative  // They're within a millionth of the larger, which suits values of any size.
  | absolute  // They're within 1e-9, which suits weights, since those are at most 1.

pub type Zeros = ranked | dropped

const tie_ratio = 1e-6
const tie_slack = 1e-9

// Whether `value` is larger than `other`, and doesn't tie with it.
pub spec fn beats(value: F64, other: F64, tie: Tie) -> Bool {
  match tie {
    :relative => (1.0 - 1e-6) * value > other
    :absolute => value - 1e-9 > other
  }
}

// Whether `at` comes next after the positions in `ranked`: of those that are left, it's the first
// whose value no other beats.
pub spec fn is_next(values: [F64], ranked: [Int], at: Int, tie: Tie) -> Bool {
  0 <= at < values.size
    and not ranked.has(at)
    and (every other in 0..values.size {
      ranked.has(other) or not beats(values[other], values[at], tie)
    })
    and every earlier in 0..at {
      ranked.has(earlier) or any other in 0..values.size {
        not ranked.has(other) and beats(values[other], values[earlier], tie)
      }
    }
}

// Whether `ranked` is the positions of the `count` largest values, or of all of them. It may only
// stop short if zeros are dropped, and nothing else is left.
pub spec fn is_ranking(ranked: [Int], values: [F64], count: Int, tie: Tie, zeros: Zeros) -> Bool {
  most = min(count, values.size)
  (every place, at in ranked { is_next(values, ranked[..place], at, tie) }) and match zeros {
    :ranked => ranked.size == most
    :dropped => ranked.size <= most
      and (every at in ranked { values[at] > 0.0 })
      and (ranked.size == most or every at, value in values { ranked.has(at) or value == 0.0 })
  }
}

// Returns the positions of the `count` largest values, largest first, or of all of them if there
// are fewer. Of those that tie with the largest that's left, the first comes next. It's inlined so
// that a caller doesn't pay for the options.
pub inline fn largest_first(values: [F64], count: Size, tie: Tie, zeros: Zeros) -> List<Int> {
  proved require every value in values { value >= 0.0 }
  proved require zeros is :ranked or tie is :relative  // Or a 0 could get a place by a tie.

  claim is_ranking(result, values, count, tie, zeros)

  wanted = min(count, values.size)
  var left = Peaks.new(values), ranked = List<Int>()
  if zeros is :ranked { ranked.reserve(wanted) }
  for done in 0..wanted {
    invariant ranked.size == done
    invariant left.values().size >= values.size and every at, value in left.values() {
      value == if at >= values.size or ranked.has(at) { cleared } else { values[at] }
    }

    invariant every place, at in ranked { is_next(values, ranked[..place], at, tie) }
    invariant zeros is :ranked or every at in ranked { values[at] > 0.0 }

    largest = left.largest()
    if largest <= 0.0 { break }

    prove any other in 0..values.size { not ranked.has(other) and values[other] == largest }
    proof tie_is_near(largest, tie)
    at = left.first_reaching(least_tying(largest, tie))
    prove at < values.size and not ranked.has(at)
    prove every other in 0..values.size { not beats(left.values()[other], values[at], tie) } by {
      tie_grows(left.values()[other], largest, tie)
    }

    prove every earlier in 0..at { beats(largest, left.values()[earlier], tie) }
    prove is_next(values, ranked, at, tie)
    ranked.push(at)
    left.clear(at)
  }

  if ranked.size == wanted or zeros is :dropped { return ranked }

  // All that's left is 0 and ties, so it needs no more searching.
  rest = left.uncleared()[..wanted - ranked.size]
  prove every at, value in values { ranked.has(at) or value == 0.0 }
  prove every at in rest { 0 <= at < values.size and not ranked.has(at) }
  prove every place, at in rest { is_next(values, ranked + rest[..place], at, tie) }
  ranked + rest
}

// Returns the positions of the `count` largest values that are above 0, largest first.
pub fn largest_above_zero(values: [F64], count: Size) -> List<Int> {
  require values.all(value => value >= 0.0)

  claim is_ranking(result, values, count, :relative, :dropped)

  largest_first(values, count, :relative, :dropped)
}

// Returns the least value that ties with `largest`.
pub fn least_tying(largest: F64, tie: Tie) -> F64 {
  match tie {
    :relative => (1.0 - tie_ratio) * largest
    :absolute => largest - tie_slack
  }
}

proof fn tie_is_near(largest: F64, tie: Tie) {
  require largest > 0.0
  claim cleared < least_tying(largest, tie) <= largest
  claim if tie is :relative { least_tying(largest, tie) > 0.0 }

  tie_grows(5e-324, largest, tie)
}

proof fn tie_grows(small: F64, large: F64, tie: Tie) {
  require small <= large
  claim least_tying(small, tie) <= least_tying(large, tie)
}

test largest_above_zero {
  [1.0, 0.0, 3.0, 2.0], 9        => [2, 3, 0]
  [1.0, 0.0, 3.0, 2.0], 2        => [2, 3]
  [1.0], 0                       => []
  [1e9 - 990.0, 1e9], 2          => [0, 1]
  [1e9 - 1010.0, 1e9], 2         => [1, 0]
  [1e-9, 2e-9], 2                => [1, 0]
  [0.0, 5e-324], 2               => [1]
  [1.0, F64.infinity()], 2       => [1, 0]
  [0.9999984, 0.9999992, 1.0], 3 => [1, 2, 0]  // The first only ties with the second.
}
