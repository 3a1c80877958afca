expect Peaks.new([]).largest() == cleared

test "the answers are those of a plain search, as the values are cleared" (steps: List<u8>) {
  var values = steps.map(step => F64(step % 16))
  var peaks = Peaks.new(values)
  for step in steps {
    largest = values.max() else panic("there's a value")
    floor = min(F64(step / 16), largest)
    at = peaks.first_reaching(floor)
    expect peaks.largest() == largest and at == values.find_where(value => value >= floor)
    peaks.clear(at)
    values[at] = cleared
    expect peaks.uncleared() == List.filled_by(values.size, i => i).filter(i => values[i] >= 0.0)
  }
}
