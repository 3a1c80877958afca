// Finds the largest of a list's values, again and again as they're cleared, without a search of the
// whole list each time.

// A binary tree in a list. Node 1 is the root, and holds the larger of nodes 2 and 3, and so on.
// The last level holds the values, and is filled up with 0s.
pub type Peaks { depth: Size, nodes: List<F64> }

pub fn Peaks.new(values: [F64]) -> Peaks {
  depth = values.size.bit_width()
  width = 1 << depth
  var nodes = List.filled(2 * width, 0.0)
  for at, value in values { nodes[width + at] = value }
  for node in reverse 1..width { nodes[node] = max(nodes[2 * node], nodes[2 * node + 1]) }
  Peaks { depth, nodes }
}

pub fn Peaks.largest(self) -> F64 { @nodes[1] }

// Returns the position of the first value that's `floor` or more. There has to be one.
pub fn Peaks.first_reaching(self, floor: F64) -> Int {
  var node = 1
  for _ in 0..@depth {
    node = if @nodes[2 * node] >= floor { 2 * node } else { 2 * node + 1 }
  }

  node - @width()
}

// Sets the value at `at` to 0.
pub fn Peaks.clear(edit self, at: Int) {
  var node = @width() + at
  @nodes[node] = 0.0
  while node > 1 {
    node /= 2
    @nodes[node] = max(@nodes[2 * node], @nodes[2 * node + 1])
  }
}

fn Peaks.width(self) -> Int { @nodes.size / 2 }
