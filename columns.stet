// How each column is centered and scaled.

import math
import ./constants
import ./input { TableProblem }
import ./linear/vectors

// `center_only` leaves the columns in their own units, which suits columns that share one.
// `unit_variance` also divides each by its standard deviation, so that they all count equally.
pub type Scaling = center_only | unit_variance

// What was learned of one training column.
//
// The mean is kept in two parts, an origin and the mean's offset from it. One float would round
// away much of the spread of values that are large and close together. Differences are worked out
// in halves, since that between two finite values may overflow, but half of it can't.
pub type Column {
  pub readonly name: Text,
  pub readonly is_constant: Bool,
  pub readonly scale: F64,  // What a centered value is divided by.
  deviation: F64,           // The sample standard deviation, or 0 for a constant column.
  origin: F64,
  half_offset: F64,
}

// Measures every column for `scaling`, and refuses a spread that's out of range. A vanishing column
// is judged by `model_scaling`, which only differs when the columns are measured for wildness.
internal fn measure_all(
  rows: [List<F64>],
  names: [Text],
  scaling: Scaling,
  model_scaling: Scaling,
) -> List<Column> fails TableProblem {
  proved require input.is_table(rows, names)

  claim succeeds or fails :spread_out_of_range
  claim succeeds
    == (all_fit(rows, names.size, scaling) and is_wide_enough(rows, names.size, model_scaling))
  claim if succeeds { describe(result, rows, names) }

  var measured = List<Column>()
  for at, name in names {
    measured.push(measure(name, values_at(rows, at), scaling) else fail :spread_out_of_range)
  }

  // A vanishing column can't be scaled, or have a component. Beside a wider one, it needs neither.
  if measured.any(column => column.is_vanishing()) {
    has_wider = measured.any(column => not column.is_constant and not column.is_vanishing())
    if model_scaling is :unit_variance or not has_wider { fail :spread_out_of_range }
  }

  measured
}

// Whether these are the table's columns. One is set aside exactly when only rounding moves it. New
// rows are compared with its mean, so every training row has to agree with that.
internal spec fn describe(measured: [Column], rows: [List<F64>], names: [Text]) -> Bool {
  require input.is_table(rows, names)

  measured.size == names.size and every at, column in measured {
    column.name == names[at]
      and column.is_constant == constants.is_constant(values_at(rows, at))
      and column.is_vanishing() == vanishes(values_at(rows, at))
      and (if column.is_constant { constants.stands_for(column.mean(), values_at(rows, at)) })
      and if rows.all(row => row[at] == rows[0][at]) {
        column.is_constant and column.mean() == rows[0][at]
      }
  }
}

internal spec fn all_fit(rows: [List<F64>], width: Int, scaling: Scaling) -> Bool {
  every at in 0..width { fits(values_at(rows, at), scaling) }
}

// Whether no column vanishes, or else the table isn't scaled, and a wider one varies too.
internal spec fn is_wide_enough(rows: [List<F64>], width: Int, scaling: Scaling) -> Bool {
  (every at in 0..width { not vanishes(values_at(rows, at)) })
    or (scaling is :center_only and any at in 0..width {
      not constants.is_constant(values_at(rows, at)) and not vanishes(values_at(rows, at))
    })
}

fn values_at(rows: [List<F64>], at: Int) -> List<F64> { rows.map(row => row[at]) }

internal fn varying_positions(measured: [Column]) -> List<Int> {
  claim result.size == measured.count(column => not column.is_constant)
  claim every at in result { 0 <= at < measured.size and not measured[at].is_constant }
  claim every i, at in result {
    every j in 0..i { result[j] < at }
  }

  claim every at, column in measured { column.is_constant or result.has(at) }

  List.filled_by(measured.size, at => at).filter(at => not measured[at].is_constant)
}

// Measures a column of finite values. Returns none if they vary, and their spread overflows. The
// sums are exact, so the values' order makes no difference.
fn measure(name: Str, values: [F64], scaling: Scaling) -> Column? {
  require values.size >= 2
  proved require every value in values { value.is_finite() }

  claim (result is not none) == fits(values, scaling)
  claim if result is some(column) {
    column.name == name
      and column.is_constant == constants.is_constant(values)
      and column.is_vanishing() == vanishes(values)
  }

  claim if result is some(column) and column.is_constant {
    constants.stands_for(column.mean(), values)
  }

  claim if result is some(column) and values.all(value => value == values[0]) {
    column.is_constant and column.mean() == values[0]
  }

  (low, high) = range_of(values)
  proof constants.ends_decide(values, low, high)
  prove low.is_finite() and high.is_finite()
  prove if values.all(value => value == values[0]) { low == high }
  if constants.are_same(low, high) {
    constant = constants.mean_of(values, low, high)
    return Column {
      name,
      is_constant: true,
      scale: 1.0,
      deviation: 0.0,
      origin: constant,
      half_offset: 0.0,
    }
  }

  origin = origin_of(low, high)
  half_offset = half_offset_of(values, origin)
  deviation = deviation_of(values, origin, half_offset)
  if not deviation.is_finite() { return none }

  // The first component's variance is at least any column's, so it would overflow too. Refusing
  // that here keeps the centered values finite.
  if scaling is :center_only and not (deviation * deviation).is_finite() { return none }

  scale = match scaling {
    :center_only => 1.0
    :unit_variance => deviation
  }

  Column { name, is_constant: false, scale, deviation, origin, half_offset }
}

// Whether a column is constant, or has a standard deviation that doesn't overflow. Left in its own
// units, its variance mustn't either.
spec fn fits(values: [F64], scaling: Scaling) -> Bool {
  if values.size < 2 or constants.is_constant(values) { return true }
  deviation = sample_deviation(values)
  deviation.is_finite() and (scaling is :unit_variance or (deviation * deviation).is_finite())
}

// Whether a column varies, but by too little for a float to hold with all its digits.
spec fn vanishes(values: [F64]) -> Bool {
  values.size >= 2
    and not constants.is_constant(values)
    and sample_deviation(values) < 2.2250738585072014e-308
}

spec fn sample_deviation(values: [F64]) -> F64 {
  require values.size >= 2

  (low, high) = range_of(values)
  origin = origin_of(low, high)
  deviation_of(values, origin, half_offset_of(values, origin))
}

// Returns the lowest value and the highest. -0 counts as below 0, whichever comes first.
fn range_of(values: [F64]) -> (F64, F64) {
  claim if every value in values { value.is_finite() } {
    values.min() == result.0 and values.max() == result.1
  }

  var low = values[0], high = values[0]
  for value in values { (low, high) = (min(low, value), max(high, value)) }
  (low, high)
}

// Returns the number in the values' range that's nearest to 0. Measuring from there makes no value
// larger, and so loses none of its digits.
fn origin_of(low: F64, high: F64) -> F64 { F64(0.0).clamp(low, high) }

// Returns half of the mean's offset from the origin.
fn half_offset_of(values: [F64], origin: F64) -> F64 {
  count = F64(values.size)
  math.exact_sum(values.map(value => half_difference(value, origin) / count))
}

// Returns the sample standard deviation.
fn deviation_of(values: [F64], origin: F64, half_offset: F64) -> F64 {
  halves = values.map(value => half_difference(value, origin) - half_offset)
  2.0 * vectors.root_mean_square(halves, F64(values.size - 1))
}

fn half_difference(a: F64, b: F64) -> F64 { 0.5 * a - 0.5 * b }

pub fn Column.mean(self) -> F64 { @restore(0.0) }

// Returns the column's standard deviation, once it's scaled.
internal fn Column.width(self) -> F64 { @deviation / @scale }

// Whether the column varies by too little to be scaled.
internal fn Column.is_vanishing(self) -> Bool {
  not @is_constant and @deviation < F64.smallest_normal()
}

// Whether the column is constant, and `value` differs from that by more than rounding.
internal fn Column.is_changed_by(self, value: F64) -> Bool {
  claim result == (@is_constant and not constants.agree(value, @mean()))

  @is_constant and not constants.are_same(value, @origin)
}

// Centers and scales a value. A constant column is set aside, so its values all become 0.
internal fn Column.standardize(self, value: F64) -> F64 {
  if @is_constant { return 0.0 }
  2.0 * ((half_difference(value, @origin) - @half_offset) / @scale)
}

// Undoes `standardize`. A constant column gives back its constant.
internal fn Column.restore(self, standardized: F64) -> F64 {
  if @is_constant { return @origin }
  2.0 * (0.5 * @origin + (@half_offset + 0.5 * standardized * @scale))
}
