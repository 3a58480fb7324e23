// A lobe is what would come away if the material were cut along a chord. Tongues and slivers are
// both found among them.
import ./geometry { Point }
import ./outline { Outline }

// Its edge is `size` points of one outline, beginning at `first`. It has a head if some of it is
// about twice as wide as the chord.
pub data Lobe { outline: Int, first: Int, size: Int, area: F64, edge_length: F64, has_head: Bool }

pub fn Lobe.edge(self, traced: Outline) -> List<Point> {
  List.filled_by(@size, step => traced.at(@first + step))
}

pub fn Lobe.overlaps(self, other: Lobe, outlines: [Outline]) -> Bool {
  size = outlines[@outline].points.size
  @outline == other.outline
    and ((other.first - @first).floor_mod(size) < @size
      or (@first - other.first).floor_mod(size) < other.size)
}

// The point of its edge that's farthest from the root. With a `stride`, only one point in that many
// is tried.
pub fn Lobe.tip(self, traced: Outline, root: Point, stride: Int = 1) -> Point {
  var tip = traced.at(@first), farthest = 0
  for step in 0..@size by stride {
    point = traced.at(@first + step)
    squared = point.squared_distance(root)
    if squared > farthest { (tip, farthest) = (point, squared) }
  }

  tip
}
