// What rounding is excused, and what it mustn't hide, in scores, suspects and watches.

import pca
import random
import ./helpers {
  Height, Source, Width, dot, named, names_for, random_table, repeated, uneven_table, with_offsets,
}

// Scores.

test "rounding alone flags nothing, however far out the table or the row is" (
  seed: u32,
  height: Height,
  width: Width,
  scaling: pca.Scaling,
) {
  (offset, reach) = each((0.0, 1.0), (1e12, 1.0), (0.0, 1e12))
  rows = random_table(seed, height, width).map(row => row.map(value => value + offset))
  model = pca.fit(rows, names_for(width), 1.0, scaling)
  expect model.poor_rows(rows).is_empty()

  var rng = random.new(seed)
  on_the_plane = model.rebuild(model.components.map(_ => reach * rng.normal()))
  expect not model.score(on_the_plane).is_poor()
}

// With a tolerance of 0, only the allowance for rounding keeps a row from being flagged.
test "a rebuilt row is never flagged, however coarse its columns' last digits are" (
  seed: u32,
  height: Height,
  width: Width,
  scaling: pca.Scaling,
) {
  var rng = random.new(seed)
  rows = with_offsets(uneven_table(seed, height, width), 30, edit rng)
  model = pca.fit(rows, names_for(width), each(0.5, 0.999, 1.0), scaling)
  rebuilt = model.rebuild(model.components.map(kept => kept.variance.sqrt() * rng.normal()))
  expect not model.score(rebuilt, 0.0).is_poor()
}

test "if the training rows are rebuilt perfectly, a small departure is flagged" {
  model = pca.fit([[1.0, 2.0], [2.0, 4.0], [4.0, 8.0]], ["x", "y"], 0.9, each(pca.Scaling.all))
  expect model.poor_rows([[3.0, 6.0], [3.0, 6.000001]]) == [1]
}

// The second direction is dropped as noise. The rows that it moves are at the mean, and so their
// own size excuses nothing.
test "a training row isn't flagged for a direction that was dropped as noise" {
  rows: List<List<F64>> = [[-1.0, 0.0], [1.0, 0.0], [0.0, 9e-11], [0.0, -9e-11]]
  model = pca.fit(rows, ["x", "y"], 1.0)
  expect model.all_shares.size == 1 and model.score(rows[2]).distance.is_near(9e-11, 1e-20)
  expect model.poor_rows(rows).is_empty()

  long = pca.fit(repeated(rows, 5), ["x", "y"], 1.0)
  expect long.poor_rows(rows + [[0.0, 2e-10]]) == [4]
}

// Near 1e12, floats are 0.00012 apart.
test "a large row's last digit is excused, but not ten times that" {
  rows: List<List<F64>> = [[1e12, 1e12], [1e12 + 1.0, 1e12 + 1.0], [1e12 + 2.0, 1e12 + 2.0]]
  model = pca.fit(rows, ["x", "y"], 0.9, each(pca.Scaling.all))
  expect model.poor_rows([[1e12, 1e12 + 0.00012], [1e12, 1e12 + 0.0012]]) == [1]
}

// In training, x and y are equal, at 3 and 4 on each side of their mean. Those rows are typically 5
// from it, and they're rebuilt perfectly. The row that's scored has its y 1 above its x.
fn rounding_limit(mean: F64, x: F64, scaling: pca.Scaling) -> F64 {
  rows = [-4.0, -3.0, 3.0, 4.0].map(
    step => List.filled_by(3, at => [mean + step, mean + step, 1e30][at])
  )
  pca.fit(rows, ["x", "y", "fixed"], 1.0, scaling).score([x, x + 1.0, 1e30]).limit
}

test "rounding's allowance has a part for the table, the row's reach and its last digits" {
  scaling = each(pca.Scaling.all)
  (mean, from_mean) = each((0.0, 0.0), (0.0, -1000.0), (1e12, 0.0), (-1e6, 5.0))
  scale = if scaling is :unit_variance { F64(50.0 / 3.0).sqrt() } else { 1.0 }
  x = mean + from_mean
  reach = 5.0 + from_mean.hypot(from_mean + 1.0)
  across_the_line = (x.abs() + (x + 1.0).abs()) / F64(2.0).sqrt()
  expected = (1e-10 * reach + 4.440892098500626e-16 * across_the_line) / scale
  expect rounding_limit(mean, x, scaling).is_near(expected, 1e-12 * expected)
}

const epoch = 1.7e9

fn clocks_at(time: F64, rates: [F64]) -> List<F64> { rates.map(rate => epoch + rate * time) }

test "a later row on two clocks' line isn't poor, and one that's off it is" {
  rates = [1.0, 1.1]
  model = pca.fit(List.filled_by(30, at => clocks_at(F64(at) / 10.0, rates)), ["a", "b"], 0.95)
  expect not model.score([epoch + 600.0, epoch + 660.0]).is_poor()
  expect not model.score([epoch + 100_000.0, epoch + 110_000.0]).is_poor()

  far = model.score([epoch + 600.0, epoch + 660.01])
  expect far.is_poor() and far.distance.is_near(0.0067, 5e-5)
  near = model.score([epoch + 1.5, epoch + 1.65001])
  expect near.is_poor() and near.distance.is_near(6.8e-6, 5e-8)
}

test "nor is a row that's 100 standard deviations along three clocks' line" {
  var rng = random.new(1)
  rates = [1.0, 0.3, -0.7]
  for _ in 0..100 {
    rows = List.filled_by(30, _ => clocks_at(10.0 * rng.normal(), rates))
    expect not pca.fit(rows, names_for(3), 0.95).score(clocks_at(1000.0, rates)).is_poor()
  }
}

// Each column is an offset plus a mix of up to three factors, so the rows lie on a line, a plane or
// a space but for rounding. With a tolerance of 0, the limit is just the allowance for that.
test "a score flags no row that follows the training rows' true relation, and one well off it" (
  seed: u32,
  height: Height,
  width: Width,
  scaling: pca.Scaling,
) {
  var rng = random.new(seed)
  rank = rng.between(1, 3)
  offsets = List.filled_by(width + rank, _ => F64(10.0).powi(rng.below(12)))
  mixes = List.filled_by(width + rank, at => List.filled_by(rank, factor => {
    if at % rank == factor { 1.0 + rng.float() } else { 0.1 * rng.float() }
  }))

  far = each(1.0, 100.0, 1e9)
  var rows = (List.filled(height + 20, 1.0) + [far]).map(size => {
    factors = List.filled_by(rank, _ => size * rng.normal())
    List.filled_by(mixes.size, at => offsets[at] + dot(mixes[at], factors))
  })

  var row = rows.remove(rows.size - 1)
  model = pca.fit(rows, names_for(row.size), 0.999999, scaling)
  expect model.components.size == rank and not model.score(row, 0.0).is_poor()

  row[0] += 0.1 * far
  expect model.score(row).is_poor()
}

test "a scaled column that varies only in its last digits leaves the limit small" {
  // The first is constant but for rounding. The second varies, in a table that isn't short.
  (other, times) = each((0.1 + 0.2, 1), (0.3 + 4e-15, 5))
  rows: List<List<F64>> = [[1.0, 0.3], [2.0, other], [3.0, 0.3], [4.0, other]]
  model = pca.fit(repeated(rows, times), ["x", "barely"], 1.0, :unit_variance)
  expect model.score(rows[0]).limit < 1e-9 and model.poor_rows(rows).is_empty()
}

// The row that's scored has y = -x.
test "a scaled column of last digits hides no poor row, whether it's constant or barely varies" {
  (other, is_constant) = each((0.1 + 0.2, true), (0.3 + 4e-15, false))
  rows: List<List<F64>> = [
    [-1.0, -1.0, 0.3],
    [-1.0, -1.0, other],
    [1.0, 1.0, 0.3],
    [1.0, 1.0, other],
  ]

  // If the column varies, holding out two of just four rows would lose a direction.
  training = repeated(rows, if is_constant { 1 } else { 8 })
  model = pca.fit(training, ["x", "y", "total"], 0.95, :unit_variance)
  expect model.columns[2].is_constant == is_constant and model.poor_rows(rows).is_empty()
  expect model.score([2.0, -2.0, 0.3]).is_poor()
}

// The rows are 1 from the component, and the one that's scored is 25 from it.
test "a long table with a wide column doesn't hide a poor row" {
  block: List<List<F64>> = [[-1e9, 1.0], [-1e9, -1.0], [1e9, 1.0], [1e9, -1.0]]
  model = pca.fit(repeated(block, 25_000), ["dollars", "degrees"], 0.9)
  expect model.score([0.0, 25.0]).is_poor()
}

test "listing every training row more often changes no limit, once the table isn't short" (
  seed: u32,
  height: Height,
  width: Width,
) {
  (rows, names) = (uneven_table(seed, height, width), names_for(width))
  long = pca.fit(repeated(rows, (10 * width).ceil_div(height)), names, 0.9)
  longer = pca.fit(repeated(rows, 200), names, 0.9)
  for row in rows {
    limit = long.score(row).limit
    expect longer.score(row).limit.is_near(limit, 1e-3 * limit)
  }
}

test "a timestamp's last digit doesn't excuse a reading of 500 degrees" {
  rows = List.filled_by(100, at => {
    List.filled_by(2, column => [1.8e18 + 1e6 * F64(at), 20.0 + F64(at % 2)][column])
  })

  model = pca.fit(rows, ["nanoseconds", "degrees"], 0.95)
  expect model.poor_rows([[1.8e18 + 5e7, 21.0], [1.8e18 + 5e7, 500.0]]) == [1]
}

// Each row is listed once with each of the new column's two values, so that column is unrelated to
// the rest. Its values are from 1 to 2^40 floats apart.
test "a column that's rebuilt whole hides nothing in the others" (
  seed: u32,
  height: Height,
  scaling: pca.Scaling,
) {
  var rng = random.new(seed)
  step = F64(2.0).powi(rng.below(20))
  low = step * F64(2.0).powi(52 - rng.below(41))
  var rows = List<List<F64>>()
  for _ in 0..height {
    x = rng.normal()
    rows.push([x, -x, low])
    rows.push([x, -x, low + step])
  }

  // Holding out two of just four rows loses a direction, so those are repeated until none has to
  // be.
  model = pca.fit(repeated(rows, if height == 2 { 8 } else { 1 }), names_for(3), 1.0, scaling)
  miss = 1e-6 * (model.components[0].variance.sqrt() * model.columns[0].scale)
  expect model.poor_rows(rows).is_empty()
  expect model.score([rows[0][0] + miss, rows[0][1] + miss, low]).is_poor()
}

// Suspects.

test "a rebuilt row has no suspects, however far out it is or coarse its last digits are" (
  seed: u32,
  height: Height,
  width: Width,
  scaling: pca.Scaling,
) {
  var rng = random.new(seed)
  (digits, reach) = (each(1, 30), each(0.0, 1.0, 1e12))
  rows = with_offsets(uneven_table(seed, height, width), digits, edit rng)
  model = pca.fit(rows, names_for(width), each(0.5, 0.999, 1.0), scaling)
  rebuilt = model.rebuild(model.components.map(kept => reach * kept.variance.sqrt() * rng.normal()))
  expect named(model, rebuilt).is_empty()
}

// Near 1e12, floats are 0.00012 apart. Its last digit moves the loss in y too.
test "a large value's last digit makes no suspect in any column, but ten times that does" {
  rows = List.filled_by(30, at => [1e12, 0.0].map(offset => offset + F64(at)))
  model = pca.fit(rows, ["x", "y"], 0.9, each(pca.Scaling.all))
  expect named(model, [1e12 + 0.00036, 0.0]).is_empty()
  expect named(model, [1e12 + 0.0012, 0.0]) == ["x", "y"]
}

// The components mix all four columns, but a change in the coarse pair loses nothing in the other.
test "coarse columns hide no loss in columns that they can't move" {
  rows = List.filled_by(40, at => {
    (fine, coarse) = (F64(at), 1e15 + F64(at + 9 * (at % 3)))
    List.filled_by(4, column => [fine, -fine, coarse, coarse][column])
  })

  model = pca.fit(rows, ["x", "y", "start", "end"], 1.0, each(pca.Scaling.all))
  expect named(model, [5.0, -5.000001, 1e15 + 7.0, 1e15 + 7.0]) == ["x", "y"]
}

// Watches.

// The good rows are all the same, so each of its measures is exactly at its limit.
test "a good row's last digits raise no alarm, however coarse they are" (
  seed: u32,
  height: Height,
  width: Width,
  scaling: pca.Scaling,
) {
  var rng = random.new(seed)
  digits = each(1, 16, 30)
  rows = with_offsets(uneven_table(seed, height, width), digits, edit rng)
  model = pca.fit(rows, names_for(width), each(0.5, 0.999, 1.0), scaling)
  for row in [rows[0], model.rebuild(model.project(rows[1]))] {
    watch = model.watch(List.filled(5, row), 2)
    nudged = row.map(value => value * (1.0 + F64(rng.between(-1, 1)) * F64.epsilon()))
    expect not watch.check(nudged).is_alarm()
  }
}

// The good row's loss counts as 0, so the limit is 0. One more last digit makes it a suspect.
test "nor does the last digit that takes a loss past its allowance" {
  rows = List.filled_by(30, at => List.filled(2, 1e12 + F64(at)))
  model = pca.fit(rows, ["x", "y"], 0.9)
  digit = F64(2.0).powi(-13)
  watch = model.watch(List.filled(5, [0.0, 7.0 * digit].map(step => 1e12 + step)), 2)
  verdict = watch.check([1e12, 1e12 + 8.0 * digit])
  expect watch.limits.surprise == 0.0 and verdict.measures.surprise > 0.0 and not verdict.is_alarm()
}

test "a wide or a coarse column hides no reach along a narrow one" {
  (offset, step, y) = each((0.0, 1e9, 1.002), (1e15, 16.0, 1.1))
  var rows = List<List<F64>>()
  for at in 0..40 { rows.push([offset + step * F64(at % 2), F64(at / 2 % 2)]) }
  watch = pca.fit(rows, ["x", "y"], 1.0).watch(rows, 2)
  expect watch.check([offset, y]).over == [:reach]
}

// Several of those together.

// Each column is a rounded offset plus a slope times one factor, like clocks that keep running.
test "the training rows' last digits blame no row on their true line, however far out it is" (
  seed: u32,
  height: Height,
  width: Width,
  scaling: pca.Scaling,
) {
  var rng = random.new(seed)
  offsets = List.filled_by(width, _ => F64(10.0).powi(rng.below(13)))
  slopes = List.filled_by(width, _ => 1.0 + rng.float())
  far = each(3.0, 1e3, 1e9)
  rows = (List.filled_by(height + 5, at => F64(at % 5) + rng.float()) + [far]).map(
    factor => List.filled_by(width, at => offsets[at] + slopes[at] * factor)
  )
  model = pca.fit(rows[..height + 5], names_for(width), 0.9, scaling)
  watch = model.watch(rows[..5], 2)
  var row = copy rows[height + 5]
  expect model.explain(row, width).suspects.is_empty()
  expect watch.check(row).over.all(measure => measure is :reach)

  row[0] += 0.1 * far
  expect width == 1 or watch.check(row).over.filter(measure => measure is not :reach).size == 2
}

// For a share of 1, this model keeps components that are nothing but the last digits.
test "but they don't excuse a broken column" {
  var source = Source.new(1, 50)
  rows = source.draw(11, 0.0).map(row => row.map(value => value + 1e9))
  model = pca.fit(rows[..10], names_for(50), 1.0)
  var broken = copy rows[10]
  broken[7] += each(1.0, 1e-4)
  expect model.components.size == 9 and model.explain(broken, 1).suspects[0].column == "c7"
  expect model.watch(rows[..10], 2).check(broken).over == pca.Measure.all
}

// The good rows are all at the mean, so the watch's limit is about 0. The rows leave the components
// in small steps, from well within the allowance to well beyond it.
test "a score and a watch allow for the same rounding in distance" (
  seed: u32,
  height: Height,
  width: Width,
  scaling: pca.Scaling,
) {
  var rng = random.new(seed)
  rows = with_offsets(random_table(seed, height, width), 16, edit rng)
  model = pca.fit(rows, names_for(width), 0.8, scaling)
  watch = model.watch(List.filled(5, model.columns.map(column => column.mean())), 2)

  far = each(1.0, 1e3, 1e9)
  var row = model.rebuild(model.components.map(kept => far * kept.variance.sqrt() * rng.normal()))
  at = rng.below(width)
  for step in 0..60 {
    row[at] += F64(1e-12).ldexp(step) * far
    (score, is_over) = (model.score(row, 0.0), watch.check(row).over.has(:distance))
    margin = (score.distance - watch.limits.distance) / score.limit
    if margin < 0.999 { expect not is_over }
    if margin > 1.001 { expect is_over }
  }
}

type Wide = Int where 10 <= it <= 150

// Each value is moved by a last digit or two, in whichever direction adds to one column's loss.
test "in a wide table, the worst of last digits make no suspect and raise no alarm" (
  seed: u32,
  height: Height,
  width: Wide,
  scaling: pca.Scaling,
) {
  var rng = random.new(seed), source = Source.new(seed, width)
  powers = each(1, 4, 13)
  offsets = List.filled_by(width, _ => 1e12 * F64(0.1).powi(rng.below(powers)))
  rows = source.draw(height).map(row => List.filled_by(width, at => offsets[at] + row[at]))
  model = pca.fit(rows, names_for(width), each(0.5, 1.0), scaling)
  rebuilt = model.rebuild(model.components.map(_ => rng.normal()))

  target = rng.below(width)
  worst = List.filled_by(width, at => {
    pull = model.components.sum(kept => kept.weights[at] * kept.weights[target])
    rebuilt[at] + (F64.epsilon() * rebuilt[at]).copysign(if at == target { -1.0 } else { pull })
  })

  expect model.explain(worst, 1).suspects.is_empty()
  expect not model.watch(List.filled(5, rebuilt), 2).check(worst).is_alarm()
}

// The components mix the fine columns with the coarse ones, whose last digits are 0.125. But the
// model rebuilds each kind from its own, so those digits move no fine column's loss.
test "in a wide table, a coarse column hides no fault in the others, and nor do a few" (
  seed: u32,
  width: Wide,
  scaling: pca.Scaling,
) {
  var rng = random.new(seed)
  coarse = rng.sample(List.filled_by(width, at => at), each(1, 2, 5))
  rows = List.filled_by(46, at => List.filled_by(width, column => {
    if coarse.has(column) { 1e15 + F64(at + 9 * (at % 3)) } else { F64(at * (1 + column % 3)) }
  }))

  model = pca.fit(rows[..40], names_for(width), 1.0, scaling)
  fine = List.filled_by(width, at => at).filter(at => not coarse.has(at))
  at = fine[rng.below(fine.size)]
  var broken = copy rows[45]
  broken[at] += 1e-5
  expect model.explain(broken, 1).suspects.map(suspect => suspect.column) == ["c{at}"]
  expect model.watch(rows[40..45], 2).check(broken).over.has(:surprise)
}

test "a far wider column hides a fault in the others, unless the table is scaled" {
  rows = List.filled_by(100, at => copy [1.7e18 + 1e12 * F64(at), 21.0 - 2.0 * F64(at % 2)][..])
  (names, row) = (names_for(2), [1.7e18 + 5e13, 2000.0])
  model = pca.fit(rows, names, 0.95)
  score = model.score(row)
  expect score.distance.is_near(1980.0, 0.5) and score.limit.is_near(2937.0, 0.5)
  expect not score.is_poor() and model.explain(row, 2).suspects.is_empty()
  expect not model.watch(rows, 10).check(row).is_alarm()

  scaled = pca.fit(rows, names, 0.95, :unit_variance).watch(rows, 10).check(row)
  expect scaled.measures.reach.is_near(1970.0, 0.5) and scaled.over == [:reach]
}
