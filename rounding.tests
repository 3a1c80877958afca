import random
import ./surprise

type Side = Int where 1 <= it <= 40

// What the shifts could add to each column's loss, by trying them one at a time.
fn plain_allowances(directions: [List<F64>], shifts: [F64]) -> List<F64> {
  var allowances = List.filled(shifts.size, 0.0)
  for from, shift in shifts {
    for at in 0..shifts.size {
      rebuilt = directions.sum(direction => direction[from] * direction[at])
      allowances[at] += shift * (if at == from { 1.0 - rebuilt } else { rebuilt }).abs()
    }
  }

  allowances
}

// The allowances with no noise and no tilt, where the coarsest columns are those that shift most.
fn allowances_for(shifts: [F64], directions: [List<F64>], usual: [Usual]) -> List<F64> {
  model = ModelRounding {
    noise: 0.0,
    tilts: Tilts.new([], []),
    coarse: coarsest(directions, shifts),
  }

  RowRounding { noise: 0.0, own_shifts: shifts, shifts }.loss_allowances(model, directions, usual)
}

// Some columns are far narrower than others, so that their weights are tiny.
test "a loss's allowance is no less than the shifts could add, and just that for 16 columns" (
  seed: u32,
  count: Side,
  width: Side,
) {
  var rng = random.new(seed)
  units = List.filled_by(width, _ => F64(0.1).powi(rng.below(4) / 3 * rng.below(12)))
  rows = List.filled_by(count, _ => units.map(unit => unit * rng.normal()))
  directions = svd.decompose(rows).singulars.map(singular => singular.direction)
  usual = surprise.usual_of(directions, List.filled(width, 0.0), 0.0)

  powers = each(1, 12)
  shifts = List.filled_by(width, _ => (1.0 + rng.float()) * F64(0.1).powi(rng.below(powers)))
  allowances = allowances_for(shifts, directions, usual)
  for at, least in plain_allowances(directions, shifts) {
    if usual[at].is_whole() { continue }
    expect allowances[at] >= least - 1e-9
    if width <= 16 { expect allowances[at].is_near(least, 1e-14) }
  }
}

test "where the shifts are alike, the allowance is close, however many components there are" {
  (count, width) = (each(1, 10, 100), 400)
  var rng = random.new(1)
  rows = List.filled_by(count, _ => List.filled_by(width, _ => rng.normal()))
  directions = svd.decompose(rows).singulars.map(singular => singular.direction)
  usual = surprise.usual_of(directions, List.filled(width, 0.0), 0.0)
  shifts = List.filled(width, 1.0)
  allowances = allowances_for(shifts, directions, usual)
  for at, least in plain_allowances(directions, shifts) { expect allowances[at] < 1.5 * least }
}

type Count = Int where 1 <= it <= 8

test "a value moves by the length of the coordinates, each times its tilt, up to a thousandth" (
  seed: u32,
  count: Count,
) {
  var rng = random.new(seed)
  (unit, size) = (each(1e-140, 1.0, 1e140), each(0.0, 1e-280, 1.0, 1e307))
  deviations = List.filled_by(count, _ => unit * F64(0.1).powi(rng.below(10))).sorted().reversed()
  digits = [0.0] + List.filled_by(12, _ => unit * rng.float() * F64(0.1).powi(rng.below(16)))
  coordinates = deviations.map(_ => size * rng.normal())
  for column, moved in Tilts.new(deviations, digits).at(coordinates) {
    expected = vectors.length(
      List.filled_by(count, at => coordinates[at] * min(digits[column] / deviations[at], 1e-3))
    )
    expect moved.is_near(expected, 1e-14 * expected)
  }
}
