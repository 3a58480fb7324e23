// The sheet is sampled at the nodes of a square grid, which are half a millimeter apart.
import ./geometry { Point }

pub const width = 20_000
pub const height = 15_000
pub const pitch = 50

pub const columns = width / pitch + 1
pub const rows = height / pitch + 1
pub const node_count = columns * rows

// Nodes are numbered row by row, so node 0 is the top left corner.
pub type Node = Int where 0 <= it < node_count

pub fn column_of(node: Node) -> Int { node % columns }

pub fn row_of(node: Node) -> Int { node / columns }

pub fn position(node: Node) -> Point {
  Point { x: column_of(node) * pitch, y: row_of(node) * pitch }
}

pub fn nearest_column(x: Int) -> Int { (x.clamp(0, width) + pitch / 2) / pitch }

pub fn nearest_row(y: Int) -> Int { (y.clamp(0, height) + pitch / 2) / pitch }

pub fn nearest_node(point: Point) -> Node {
  nearest_row(point.y) * columns + nearest_column(point.x)
}

// Material holds from side to side and from top to bottom. Touching at a corner isn't enough.
pub spec fn are_neighbors(a: Node, b: Node) -> Bool {
  (row_of(a) == row_of(b) and (a == b + 1 or b == a + 1)) or a == b + columns or b == a + columns
}

// The nodes to the left, to the right, above and below. At an edge, the node itself stands in for
// the one that's missing.
pub fn neighbors(node: Node) -> [Node; 4] {
  claim every i in 0..4 { result[i] == node or are_neighbors(node, result[i]) }
  claim every other: Node {
    if are_neighbors(node, other) {
      other == result[0] or other == result[1] or other == result[2] or other == result[3]
    }
  }

  [
    if column_of(node) > 0 { node - 1 } else { node },
    if column_of(node) < columns - 1 { node + 1 } else { node },
    if node >= columns { node - columns } else { node },
    if node < node_count - columns { node + columns } else { node },
  ]
}

// The corners of the grid's square that a point is in, across the top and then across the bottom.
pub fn corners_round(point: Point) -> [Node; 4] {
  first = point.y.clamp(0, height - 1) / pitch * columns + point.x.clamp(0, width - 1) / pitch
  [first, first + 1, first + columns, first + columns + 1]
}

pub fn is_inside(point: Point) -> Bool { 0 <= point.x <= width and 0 <= point.y <= height }

// A block of nodes. The row `bottom` and the column `right` are just outside it.
pub data Window { left: Int, right: Int, top: Int, bottom: Int }
  where 0 <= left <= right <= columns and 0 <= top <= bottom <= rows

pub spec fn Window.has(self, node: Node) -> Bool {
  @left <= column_of(node) < @right and @top <= row_of(node) < @bottom
}

// The nodes that are at most `reach` rows and `reach` columns from this one.
pub fn window_round(node: Node, reach: Int) -> Window {
  require 0 <= reach < node_count

  Window {
    left: max(column_of(node) - reach, 0),
    right: min(column_of(node) + reach + 1, columns),
    top: max(row_of(node) - reach, 0),
    bottom: min(row_of(node) + reach + 1, rows),
  }
}

pub fn steps_between(a: Node, b: Node) -> Int {
  (column_of(a) - column_of(b)).abs() + (row_of(a) - row_of(b)).abs()
}

// Proofs walk from one node to another by these steps, first across and then down.
pub spec fn step_toward(node: Node, goal: Node) -> Node {
  require node != goal
  claim are_neighbors(node, result) and steps_between(result, goal) < steps_between(node, goal)

  if column_of(node) < column_of(goal) { return node + 1 }
  if column_of(node) > column_of(goal) { return node - 1 }
  if node < goal { node + columns } else { node - columns }
}

expect position(nearest_node(Point { x: 124, y: 76 })) == Point { x: 100, y: 100 }
expect nearest_node(Point { x: -500, y: -1 }) == 0
expect nearest_node(Point { x: width + 500, y: height }) == node_count - 1
