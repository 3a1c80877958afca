// Estimates how far new rows will lie from a model, by holding training rows out of it.
//
// A model with few rows for its columns has learned their noise, so their own distances say little.

import ./linear/subspace
import ./linear/svd
import ./linear/vectors
import ./typical { Typical }

// Each group costs another decomposition, and a short table may take five times as long in all.
const group_count = 3

pub fn is_short(row_count: Size, varying_count: Size) -> Bool {
  3 <= row_count < 10 * varying_count
}

// Measures each point against the first `kept` directions of the groups that it isn't in. The
// points are a table's centered and scaled rows, sorted, and aren't all 0.
pub fn measure(points: [List<F64>], kept: Size) -> Typical {
  require points.size >= group_count

  // Measuring in the largest value keeps the squares in range.
  unit = vectors.largest_magnitude(points.map(point => vectors.largest_magnitude(point)))
  var squares = List.filled(points[0].size, 0.0)

  groups = deal(points)
  positions = List.filled_by(points.size, at => at)
  var distances = List<F64>()
  for group in 0..group_count {
    others = positions.filter(at => groups[at] != group)
    center = mean_of(points, others)
    singulars = svd.decompose(others.map(at => minus(points[at], center))).singulars
    directions = singulars.first_items(kept).map(singular => singular.direction)
    for at in positions.filter(at => groups[at] == group) {
      lost = subspace.lost_from(directions, minus(points[at], center))
      distances.push(vectors.length(lost))
      vectors.add_squares(edit squares, lost, 1.0 / unit)
    }
  }

  Typical {
    distance: vectors.root_mean_square(distances, F64(points.size)),
    losses: squares.map(square => unit * (square / F64(points.size)).sqrt()),
  }
}

// Deals sorted points into the groups in turn, and returns each one's group. Equal points go
// together, since one isn't really held out while its copy stays in.
fn deal(points: [List<F64>]) -> List<Int> {
  var groups = List<Int>(), turn = 0
  for at, point in points {
    if at > 0 and point != points[at - 1] { turn += 1 }
    groups.push(turn % group_count)
  }

  if turn >= group_count - 1 { return groups }

  // With just two different points, holding out all of one would leave no direction to find.
  List.filled_by(points.size, at => at % group_count)
}

// Returns the mean of the chosen points. It's measured from one of them, so that rounding can't
// make a direction out of a column in which they're all equal.
fn mean_of(points: [List<F64>], chosen: [Int]) -> List<F64> {
  origin = points[chosen[0]]
  var total = List.filled(origin.size, 0.0)
  for at in chosen {
    vectors.add_scaled(edit total, minus(points[at], origin), 1.0)
  }

  List.filled_by(origin.size, column => origin[column] + total[column] / F64(chosen.size))
}

fn minus(a: [F64], b: [F64]) -> List<F64> { List.filled_by(a.size, at => a[at] - b[at]) }

test deal {
  [[1.0], [2.0], [3.0], [4.0], [5.0]] => [0, 1, 2, 0, 1]
  [[1.0], [1.0], [2.0], [3.0], [3.0]] => [0, 0, 1, 2, 2]
  [[1.0], [1.0], [2.0], [2.0]]        => [0, 1, 2, 0]
}
