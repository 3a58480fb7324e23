// The sheet is sampled at the nodes of a square grid, which are half a millimeter apart.
import ./geometry { Point }

pub const width = 20_000
pub const height = 15_000
pub const pitch = 50

pub const columns = width / pitch + 1
pub const rows = height / pitch + 1
pub const node_count = columns * rows

// Nodes are numbered row by row, so node 0 is the top left corner.
pub type Node = Int where 0 <= it < node_count

pub fn column_of(node: Node) -> Int { node % columns }

pub fn row_of(node: Node) -> Int { node / columns }

pub fn position(node: Node) -> Point {
  Point { x: column_of(node) * pitch, y: row_of(node) * pitch }
}

pub fn nearest_column(x: Int) -> Int { (x.clamp(0, width) + pitch / 2) / pitch }

pub fn nearest_row(y: Int) -> Int { (y.clamp(0, height) + pitch / 2) / pitch }

pub fn nearest_node(point: Point) -> Node {
  nearest_row(point.y) * columns + nearest_column(point.x)
}

pub fn is_inside(point: Point) -> Bool { 0 <= point.x <= width and 0 <= point.y <= height }

expect position(nearest_node(Point { x: 124, y: 76 })) == Point { x: 100, y: 100 }
expect nearest_node(Point { x: -500, y: -1 }) == 0
expect nearest_node(Point { x: width + 500, y: height }) == node_count - 1
