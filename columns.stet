// How each column is centered and scaled.

import math
import ./linear/vectors

// `center_only` leaves the columns in their own units, which suits columns that share one.
// `unit_variance` also divides each by its standard deviation, so that they all count equally.
pub type Scaling = center_only | unit_variance

// What was learned of one training column.
//
// The mean is kept in two parts, the first value and the mean's offset from it. One float would
// round away much of the spread of values that are large and close together.
pub type Column {
  pub readonly name: Text,
  pub readonly is_constant: Bool,
  pub readonly scale: F64,  // What a centered value is divided by.
  origin: F64,
  offset: F64,
}

// Measures a column of finite values. Returns none if their spread overflows an F64, or is too
// close to 0 for one to hold its digits.
internal fn measure(name: Str, values: [F64], scaling: Scaling) -> Column? {
  require values.size >= 2
  claim if result is some(column) {
    column.name == name and column.is_constant == values.all(value => value == values[0])
  }

  claim if result is some(column) and column.is_constant { column.mean() == values[0] }

  origin = values[0]
  if values.all(value => value == origin) {
    return Column { name, is_constant: true, scale: 1.0, origin, offset: 0.0 }
  }

  count = F64(values.size)
  offset = math.sum_of(values, value => (value - origin) / count)
  centered = values.map(value => (value - origin) - offset)
  deviation = vectors.length(centered) / (count - 1.0).sqrt()
  if not deviation.is_finite() or deviation < F64.smallest_normal() { return none }

  scale = match scaling {
    :center_only => 1.0
    :unit_variance => deviation
  }

  Column { name, is_constant: false, scale, origin, offset }
}

pub fn Column.mean(self) -> F64 { @origin + @offset }

// Centers and scales a value. A constant column is set aside, so its values all become 0.
internal fn Column.standardize(self, value: F64) -> F64 {
  if @is_constant { 0.0 } else { ((value - @origin) - @offset) / @scale }
}

// Undoes `standardize`. A constant column gives back its constant.
internal fn Column.restore(self, standardized: F64) -> F64 {
  if @is_constant { @origin } else { @origin + (@offset + standardized * @scale) }
}
