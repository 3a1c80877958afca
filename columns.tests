fn measured(values: [F64], scaling: Scaling) -> Column {
  measure("x", values, scaling) else panic("the spread is in range")
}

test "centering subtracts the mean" {
  column = measured([1.0, 3.0, 3.0, 9.0], :center_only)
  expect column.mean() == 4.0 and column.scale == 1.0
  expect column.standardize(10.0) == 6.0
  expect column.restore(6.0) == 10.0
}

test "scaling divides by the sample standard deviation" {
  column = measured([10.0, 20.0, 30.0], :unit_variance)
  expect column.scale.is_near(10.0, 1e-14)
  expect column.standardize(45.0).is_near(2.5, 1e-14)
  expect column.restore(2.5).is_near(45.0, 1e-14)
}

// Three tenths divided by three isn't a tenth, so a computed variance wouldn't be 0 here.
test "a constant column is recognized, and comes back exactly" {
  column = measured([0.1, 0.1, 0.1], each(Scaling.all))
  expect column.is_constant and column.mean() == 0.1
  expect column.standardize(7.0) == 0.0
  expect column.restore(7.0) == 0.1
}

test "a constant of 0 keeps its sign, and the values' order doesn't choose one" {
  expect measured([-0.0, -0.0], :center_only).mean().bits() == F64(-0.0).bits()
  expect measured([0.0, -0.0], :center_only).mean().bits()
    == measured([-0.0, 0.0], :center_only).mean().bits()
}

expect measured([0.0, -0.0], :unit_variance).is_constant
expect measured([0.3, 0.1 + 0.2], :unit_variance).is_constant
expect not measured([0.0, 0.1 + 0.2 - 0.3], :unit_variance).is_constant

test "values are centered even if no float lies at their mean" {
  column = measured([1e16, 1e16 + 102.0], :center_only)
  expect column.standardize(1e16) == -51.0 and column.standardize(1e16 + 102.0) == 51.0
}

test "far values on both sides cost the mean none of the others' digits" {
  expect measured([-1e17, 1e17, 1.0, 2.0, 3.0, 6.0], :center_only).mean().is_near(2.0, 1e-15)
}

test "huge and tiny columns are scaled like any other" {
  unit = each(1e-300, 1e300)
  column = measured([unit, 2.0 * unit, 3.0 * unit], :unit_variance)
  expect column.standardize(4.0 * unit).is_near(2.0, 1e-14)
}

test "a spread that overflows is refused, and one that's too small for floats vanishes" {
  scaling = each(Scaling.all)
  expect measure("x", [-1.3e308, 1.3e308], scaling) is none
  expect measured([0.0, 5e-324], scaling).is_vanishing()
  expect not measured([5e-324, 5e-324], scaling).is_vanishing()
}

test "values too far apart to subtract are scaled, but can't be left in their own units" {
  expect measure("x", [-1e308, 1e308], :center_only) is none

  column = measured([-1.5e308, 1.5e308, 1.5e308, 1.5e308], :unit_variance)
  expect column.mean().is_near(7.5e307, 1e293) and column.scale.is_near(1.5e308, 1e293)
  expect column.standardize(-1.5e308).is_near(-1.5, 1e-15)
  expect column.restore(-1.5).is_near(-1.5e308, 1e293)
  expect column.restore(0.5).is_near(1.5e308, 1e293)
}
