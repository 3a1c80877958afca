// Finds the largest of a list's values, again and again as they're cleared, without a search of the
// whole list each time.

// What a cleared value becomes. It's below all the others, even those that are 0.
pub const cleared = -1.0

// A binary tree in a list. Node 1 is the root, and holds the larger of nodes 2 and 3, and so on.
// The last level holds the values, and is filled up with cleared ones.
pub type Peaks { depth: Size, nodes: List<F64> }
  claim @depth <= 60 and @nodes.size == 2 * (1 << @depth)
  claim every peak in @nodes { peak >= cleared }
  claim every node in 1..@nodes.size / 2 { is_peak(@nodes, node) }

spec fn is_peak(nodes: [F64], node: Int) -> Bool {
  1 <= node
    and 2 * node + 1 < nodes.size
    and nodes[node] == max(nodes[2 * node], nodes[2 * node + 1])
}

pub spec fn Peaks.values(self) -> [F64] { @nodes[@nodes.size / 2..] }

pub fn Peaks.new(values: [F64]) -> Peaks {
  proved require every value in values { value >= 0.0 }

  claim result.values().size >= values.size and every at, value in result.values() {
    value == if at < values.size { values[at] } else { cleared }
  }

  depth = values.size.bit_width()
  width = 1 << depth
  var nodes = List.filled(2 * width, cleared)
  for at, value in values { nodes[width + at] = value }
  for node in reverse 1..width {
    invariant every peak in nodes { peak >= cleared }
    invariant every done in node..width { is_peak(nodes, done) }

    nodes[node] = max(nodes[2 * node], nodes[2 * node + 1])
  }

  Peaks { depth, nodes }
}

pub fn Peaks.largest(self) -> F64 {
  claim every value in @values() { value <= result }
  claim any value in @values() { value == result }

  proof root_is_largest(self, @depth)
  @nodes[1]
}

// Every level's largest is at the root.
proof fn root_is_largest(peaks: Peaks, level: Int) {
  require 0 <= level <= peaks.depth
  claim every node in (1 << level)..2 * (1 << level) { peaks.nodes[node] <= peaks.nodes[1] }
  claim any node in (1 << level)..2 * (1 << level) { peaks.nodes[node] == peaks.nodes[1] }

  if level > 0 { root_is_largest(peaks, level - 1) }
}

// Returns the position of the first value that's `floor` or more.
pub fn Peaks.first_reaching(self, floor: F64) -> Int {
  proved require floor <= @largest()

  claim 0 <= result < @values().size and @values()[result] >= floor
  claim every earlier in 0..result { @values()[earlier] < floor }

  var node = 1
  for level in 0..@depth {
    invariant (1 << level) <= node < 2 * (1 << level) and @nodes[node] >= floor
    invariant every earlier in (1 << level)..node { @nodes[earlier] < floor }

    node = if @nodes[2 * node] >= floor { 2 * node } else { 2 * node + 1 }
  }

  node - @width()
}

pub fn Peaks.clear(edit self, at: Int) {
  proved require 0 <= at < @values().size

  claim @values().size == (old self).values().size and every other, value in @values() {
    value == if other == at { cleared } else { (old self).values()[other] }
  }

  var node = @width() + at
  @nodes[node] = cleared
  while node > 1 {
    invariant every other in 1..@nodes.size / 2 { other == node / 2 or is_peak(@nodes, other) }

    node /= 2
    @nodes[node] = max(@nodes[2 * node], @nodes[2 * node + 1])
  }
}

// Returns the positions of the values that haven't been cleared, in order.
pub fn Peaks.uncleared(self) -> List<Int> {
  claim every i, at in result {
    0 <= at < @values().size and @values()[at] != cleared and every j in 0..i { result[j] < at }
  }

  claim every at, value in @values() { value == cleared or result.has(at) }

  List.filled_by(@width(), at => at).filter(at => @nodes[@width() + at] != cleared)
}

fn Peaks.width(self) -> Int { @nodes.size / 2 }
