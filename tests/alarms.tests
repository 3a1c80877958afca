// The rules that every watch has to keep, on drawn tables.

import pca
import random
import ./helpers { Height, Percent, Source, Width, names_for, random_table }

test "among 200 sensors, a watch keeps its rate, and finds a broken one or a far row" {
  set_time_limit(120s)

  seed: u32 = each(1, 2)
  var source = Source.new(seed, 200), rng = random.new(seed)
  model = pca.fit(source.draw(each(500, 60), 0.2), names_for(200), 0.9, each(pca.Scaling.all))
  watch = model.watch(source.draw(599, 0.2), 100)
  expect watch.alarming_rows(source.draw(1000, 0.2)).size <= 30

  var found = 0
  for row in source.draw(200, 0.2) {
    at = rng.below(200)
    var broken = copy row
    broken[at] += 2.0
    first = model.explain(broken, 1).suspects[0]
    is_blamed = first.column == "c{at}" and first.expected.is_near(row[at], 1.0)
    if is_blamed and watch.check(broken).is_alarm() { found += 1 }
  }

  expect found >= 196
  expect source.draw(200, 0.2, first: 8.0).count(row => watch.check(row).over.has(:reach)) >= 196
}

// Some good rows are repeated, so that values tie.
test "limits are the k-th largest values, few good rows alarm, and a larger N adds no alarm" (
  seed: u32,
  height: Height,
  width: Width,
  percent: Percent,
  scaling: pca.Scaling,
) {
  var rng = random.new(seed)
  rows = random_table(seed, height + 40, width)
  model = pca.fit(rows[..height], names_for(width), F64(percent) / 100.0, scaling)
  good = List.filled_by(rng.between(5, 40), _ => copy rows[height + rng.below(30)])
  var before = List.filled_by(rows.size, at => at)
  for one_in in 2..=(good.size + 1) / 3 {
    watch = model.watch(good, one_in)
    k = (good.size + 1) / (3 * one_in)
    measured = good.map(row => watch.check(row).measures)
    for measure in pca.Measure.all {
      limit = watch.limits.of(measure)
      expect measured.count(measures => measures.of(measure) > limit) < k
      expect measured.count(measures => measures.of(measure) >= limit) >= k
    }

    expect one_in * watch.alarming_rows(good).size <= good.size
    alarming = watch.alarming_rows(rows)
    expect alarming.all(at => before.has(at))
    before = alarming
  }
}

test "a row that's clearly over a limit is over, and one that's within it isn't" (
  seed: u32,
  height: Height,
  width: Width,
  percent: Percent,
  scaling: pca.Scaling,
) {
  rows = random_table(seed, height + 30, width)
  model = pca.fit(rows[..height], names_for(width), F64(percent) / 100.0, scaling)
  watch = model.watch(rows[height..height + 11], 2)
  for row in rows {
    verdict = watch.check(row)
    for measure in pca.Measure.all {
      (value, limit) = (verdict.measures.of(measure), watch.limits.of(measure))
      if value <= limit { expect not verdict.over.has(measure) }
      if value > 1.001 * limit + 1e-3 { expect verdict.over.has(measure) }
    }
  }
}

test "no order of the rows, and no constant column, changes a verdict or an explanation" (
  seed: u32,
  height: Height,
  scaling: pca.Scaling,
) {
  var rng = random.new(seed)
  (width, share) = (rng.between(1, 40), each(0.8, 1.0))
  rows = random_table(seed, height + 20, width)
  model = pca.fit(rows[..height], names_for(width), share, scaling)
  watch = model.watch(rows[height..], 2)

  at = rng.below(width + 1)
  wider = rows.map(row => row[..at] + [1e20 * (1.0 + 4e-15 * rng.float())] + row[at..])
  var training = copy wider[..height], good = copy wider[height..], names = names_for(width)
  names.insert(at, "fixed")
  rng.shuffle(edit training)
  rng.shuffle(edit good)
  other_model = pca.fit(training, names, share, scaling)
  other = other_model.watch(good, 2)
  expect other.limits == watch.limits
  for index, row in rows {
    expect other.check(wider[index]) == watch.check(row)
    expect other_model.explain(wider[index], width + 1) == model.explain(row, width)
  }
}

test "one far good row doesn't blind the watch" {
  rows = List.filled_by(6, at => [1.0, 2.0].map(slope => slope * F64(at)))
  watch = pca.fit(rows, ["x", "y"], 0.9).watch(rows + [[1e12, 2e12]], 2)
  expect watch.check([3.0, 6.01]).over == [:distance, :surprise]
}
