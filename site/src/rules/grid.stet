// The sheet is sampled at the nodes of a square grid, which are half a millimeter apart.
import ./geometry { Point }

pub const width = 20_000
pub const height = 15_000
pub const pitch = 50

pub const columns = width / pitch + 1
pub const rows = height / pitch + 1
pub const node_count = columns * rows

// Nodes are numbered row by row, so node 0 is the top left corner.
pub type Node = Int where 0 <= it < node_count

pub fn column_of(node: Node) -> Int { node % columns }

pub fn row_of(node: Node) -> Int { node / columns }

pub fn position(node: Node) -> Point {
  Point { x: column_of(node) * pitch, y: row_of(node) * pitch }
}

pub fn nearest_column(x: Int) -> Int { (x.clamp(0, width) + pitch / 2) / pitch }

pub fn nearest_row(y: Int) -> Int { (y.clamp(0, height) + pitch / 2) / pitch }

pub fn nearest_node(point: Point) -> Node {
  nearest_row(point.y) * columns + nearest_column(point.x)
}

// Material holds from side to side and from top to bottom. Touching at a corner isn't enough.
pub spec fn are_neighbors(a: Node, b: Node) -> Bool {
  (row_of(a) == row_of(b) and (a == b + 1 or b == a + 1)) or a == b + columns or b == a + columns
}

// The nodes to the left, to the right, above and below. At an edge, the node itself stands in for
// the one that's missing.
pub fn neighbors(node: Node) -> [Node; 4] {
  claim every i in 0..4 { result[i] == node or are_neighbors(node, result[i]) }
  claim every other: Node {
    if are_neighbors(node, other) {
      other == result[0] or other == result[1] or other == result[2] or other == result[3]
    }
  }

  [
    if column_of(node) > 0 { node - 1 } else { node },
    if column_of(node) < columns - 1 { node + 1 } else { node },
    if node >= columns { node - columns } else { node },
    if node < node_count - columns { node + columns } else { node },
  ]
}

pub fn is_inside(point: Point) -> Bool { 0 <= point.x <= width and 0 <= point.y <= height }

expect position(nearest_node(Point { x: 124, y: 76 })) == Point { x: 100, y: 100 }
expect nearest_node(Point { x: -500, y: -1 }) == 0
expect nearest_node(Point { x: width + 500, y: height }) == node_count - 1
