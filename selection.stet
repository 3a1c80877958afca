// Chooses how many components to keep.

// A total that's this close to the requested share reaches it. Otherwise rounding would decide
// whether components that explain exactly 80% are enough for 0.8.
const rounding_slack = 1e-12

// Returns the fewest leading components whose shares reach `wanted`. The shares add up to 1, and
// so all of them together reach anything.
pub fn count_to_keep(shares: [F64], wanted: F64) -> Size {
  claim is_fewest(result, shares, wanted)

  var total = 0.0
  for count, share in shares {
    invariant identical(total, shares[..count].sum())

    // Whoever asks for everything wants their rows back whole, so they get no slack.
    if count > 0 and wanted < 1.0 and total >= wanted - rounding_slack { return count }
    total += share
  }

  shares.size
}

pub spec fn is_fewest(count: Int, shares: [F64], wanted: F64) -> Bool {
  0 <= count <= shares.size
    and (count == shares.size or is_enough(shares[..count], wanted))
    and every fewer in 0..count { not is_enough(shares[..fewer], wanted) }
}

spec fn is_enough(kept: [F64], wanted: F64) -> Bool {
  kept.size > 0 and wanted < 1.0 and kept.sum() >= wanted - 1e-12
}

test count_to_keep {
  [0.5, 0.3, 0.2], 0.4      => 1
  [0.5, 0.3, 0.2], 0.5      => 1
  [0.5, 0.3, 0.2], 0.50001  => 2
  [0.5, 0.3, 0.2], 0.9      => 3
  [0.5, 0.3, 0.2], 1e-20    => 1
  [0.7, 0.1, 0.1, 0.1], 0.8 => 2  // In floats, 0.7 + 0.1 is a little under 0.8.
  [1.0, 1e-18], 1.0         => 2
  [], 0.5                   => 0
}
