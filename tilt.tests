import random

type Count = Int where 1 <= it <= 8

test "a value moves by the length of the coordinates, each times its tilt, up to a thousandth" (
  seed: u32,
  count: Count,
) {
  var rng = random.new(seed)
  (unit, size) = (each(1e-140, 1.0, 1e140), each(0.0, 1e-280, 1.0, 1e307))
  deviations = List.filled_by(count, _ => unit * F64(0.1).powi(rng.below(10))).sorted().reversed()
  digits = [0.0] + List.filled_by(12, _ => unit * rng.float() * F64(0.1).powi(rng.below(16)))
  coordinates = deviations.map(_ => size * rng.normal())
  for column, moved in Tilts.new(deviations, digits).at(coordinates) {
    expected = vectors.length(
      List.filled_by(count, at => coordinates[at] * min(digits[column] / deviations[at], 1e-3))
    )
    expect moved.is_near(expected, 1e-14 * expected)
  }
}
