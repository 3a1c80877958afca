// The rules that every watch has to keep, on drawn tables.

import pca
import random
import ./helpers {
  Height, Percent, Source, Width, names_for, random_table, uneven_table, with_offsets,
}

test "among 200 sensors, a watch keeps its rate, and finds a broken one or a far row" {
  set_time_limit(120s)

  seed: u32 = each(1, 2)
  var source = Source.new(seed, 200), rng = random.new(seed)
  model = pca.fit(source.draw(each(500, 60), 0.2), names_for(200), 0.9, each(pca.Scaling.all))
  watch = model.watch(source.draw(599, 0.2), 100)
  expect watch.alarming_rows(source.draw(1000, 0.2)).size <= 30

  var found = 0
  for row in source.draw(200, 0.2) {
    at = rng.below(200)
    var broken = copy row
    broken[at] += 2.0
    first = model.explain(broken, 1).suspects[0]
    is_blamed = first.column == "c{at}" and first.expected.is_near(row[at], 1.0)
    if is_blamed and watch.check(broken).is_alarm() { found += 1 }
  }

  expect found >= 196
  expect source.draw(200, 0.2, first: 8.0).count(row => watch.check(row).over.has(:reach)) >= 196
}

// Some good rows are repeated, so that values tie.
test "limits are the k-th largest values, few good rows alarm, and a larger N adds no alarm" (
  seed: u32,
  height: Height,
  width: Width,
  percent: Percent,
  scaling: pca.Scaling,
) {
  var rng = random.new(seed)
  rows = random_table(seed, height + 40, width)
  model = pca.fit(rows[..height], names_for(width), F64(percent) / 100.0, scaling)
  good = List.filled_by(rng.between(5, 40), _ => copy rows[height + rng.below(30)])
  var before = List.filled_by(rows.size, at => at)
  for one_in in 2..=(good.size + 1) / 3 {
    watch = model.watch(good, one_in)
    k = (good.size + 1) / (3 * one_in)
    measured = good.map(row => watch.check(row).measures)
    for measure in pca.Measure.all {
      limit = watch.limits.of(measure)
      expect measured.count(measures => measures.of(measure) > limit) < k
      expect measured.count(measures => measures.of(measure) >= limit) >= k
    }

    expect one_in * watch.alarming_rows(good).size <= good.size
    alarming = watch.alarming_rows(rows)
    expect alarming.all(at => before.has(at))
    before = alarming
  }
}

test "a row that's clearly over a limit is over, and one that's within it isn't" (
  seed: u32,
  height: Height,
  width: Width,
  percent: Percent,
  scaling: pca.Scaling,
) {
  rows = random_table(seed, height + 30, width)
  model = pca.fit(rows[..height], names_for(width), F64(percent) / 100.0, scaling)
  watch = model.watch(rows[height..height + 11], 2)
  for row in rows {
    verdict = watch.check(row)
    for measure in pca.Measure.all {
      (value, limit) = (verdict.measures.of(measure), watch.limits.of(measure))
      if value <= limit { expect not verdict.over.has(measure) }
      if value > 1.001 * limit + 1e-3 { expect verdict.over.has(measure) }
    }
  }
}

test "no order of the rows, and no constant column, changes a verdict or an explanation" (
  seed: u32,
  height: Height,
  scaling: pca.Scaling,
) {
  var rng = random.new(seed)
  (width, share) = (rng.between(1, 40), each(0.8, 1.0))
  rows = random_table(seed, height + 20, width)
  model = pca.fit(rows[..height], names_for(width), share, scaling)
  watch = model.watch(rows[height..], 2)

  at = rng.below(width + 1)
  wider = rows.map(row => row[..at] + [1e20 * (1.0 + 4e-15 * rng.float())] + row[at..])
  var training = copy wider[..height], good = copy wider[height..], names = names_for(width)
  names.insert(at, "fixed")
  rng.shuffle(edit training)
  rng.shuffle(edit good)
  other_model = pca.fit(training, names, share, scaling)
  other = other_model.watch(good, 2)
  expect other.limits == watch.limits
  for index, row in rows {
    expect other.check(wider[index]) == watch.check(row)
    expect other_model.explain(wider[index], width + 1) == model.explain(row, width)
  }
}

// The good rows are all the same, so each of its measures is exactly at its limit.
test "a good row's last digits raise no alarm, however coarse they are" (
  seed: u32,
  height: Height,
  width: Width,
  scaling: pca.Scaling,
) {
  var rng = random.new(seed)
  digits = each(1, 16, 30)
  rows = with_offsets(uneven_table(seed, height, width), digits, edit rng)
  model = pca.fit(rows, names_for(width), each(0.5, 0.999, 1.0), scaling)
  for row in [rows[0], model.rebuild(model.project(rows[1]))] {
    watch = model.watch(List.filled(5, row), 2)
    nudged = row.map(value => value * (1.0 + F64(rng.between(-1, 1)) * F64.epsilon()))
    expect not watch.check(nudged).is_alarm()
  }
}

// The good row's loss counts as 0, so the limit is 0. One more last digit makes it a suspect.
test "nor does the last digit that takes a loss past its allowance" {
  rows = List.filled_by(30, at => List.filled(2, 1e12 + F64(at)))
  model = pca.fit(rows, ["x", "y"], 0.9)
  digit = F64(2.0).powi(-13)
  watch = model.watch(List.filled(5, [0.0, 7.0 * digit].map(step => 1e12 + step)), 2)
  verdict = watch.check([1e12, 1e12 + 8.0 * digit])
  expect watch.limits.surprise == 0.0 and verdict.measures.surprise > 0.0 and not verdict.is_alarm()
}

test "a wide or a coarse column hides no reach along a narrow one" {
  (offset, step, y) = each((0.0, 1e9, 1.002), (1e15, 16.0, 1.1))
  var rows = List<List<F64>>()
  for at in 0..40 { rows.push([offset + step * F64(at % 2), F64(at / 2 % 2)]) }
  watch = pca.fit(rows, ["x", "y"], 1.0).watch(rows, 2)
  expect watch.check([offset, y]).over == [:reach]
}

test "one far good row doesn't blind the watch" {
  rows = List.filled_by(6, at => [1.0, 2.0].map(slope => slope * F64(at)))
  watch = pca.fit(rows, ["x", "y"], 0.9).watch(rows + [[1e12, 2e12]], 2)
  expect watch.check([3.0, 6.01]).over == [:distance, :surprise]
}

// Each column is a rounded offset plus a slope times one factor, like clocks that keep running.
test "the training rows' last digits blame no row on their true line, however far out it is" (
  seed: u32,
  height: Height,
  width: Width,
  scaling: pca.Scaling,
) {
  var rng = random.new(seed)
  offsets = List.filled_by(width, _ => F64(10.0).powi(rng.below(13)))
  slopes = List.filled_by(width, _ => 1.0 + rng.float())
  far = each(3.0, 1e3, 1e9)
  rows = (List.filled_by(height + 5, at => F64(at % 5) + rng.float()) + [far]).map(
    factor => List.filled_by(width, at => offsets[at] + slopes[at] * factor)
  )
  model = pca.fit(rows[..height + 5], names_for(width), 0.9, scaling)
  watch = model.watch(rows[..5], 2)
  var row = copy rows[height + 5]
  expect model.explain(row, width).suspects.is_empty()
  expect watch.check(row).over.all(measure => measure is :reach)

  row[0] += 0.1 * far
  expect width == 1 or watch.check(row).over.filter(measure => measure is not :reach).size == 2
}

// For a share of 1, this model keeps components that are nothing but the last digits.
test "but they don't excuse a broken column" {
  var source = Source.new(1, 50)
  rows = source.draw(11, 0.0).map(row => row.map(value => value + 1e9))
  model = pca.fit(rows[..10], names_for(50), 1.0)
  var broken = copy rows[10]
  broken[7] += each(1.0, 1e-4)
  expect model.components.size == 9 and model.explain(broken, 1).suspects[0].column == "c7"
  expect model.watch(rows[..10], 2).check(broken).over == pca.Measure.all
}
