// A lobe is what would come away if the material were cut along a chord. Tongues and slivers are
// both found among them.
import ./geometry { Point }
import ./outline { Outline }

// Its edge is `size` points of one outline, beginning at `first`. It has a head if some of it is
// about twice as wide as the chord.
pub data Lobe { outline: Int, first: Int, size: Int, area: F64, edge_length: F64, has_head: Bool }

pub fn Lobe.edge(self, traced: Outline) -> List<Point> {
  List.filled_by(@size, step => traced.at(@first + step))
}

pub fn Lobe.overlaps(self, other: Lobe, outlines: [Outline]) -> Bool {
  size = outlines[@outline].points.size
  @outline == other.outline
    and ((other.first - @first).floor_mod(size) < @size
      or (@first - other.first).floor_mod(size) < other.size)
}

// The point of its edge that's farthest from the root. With a `stride`, only one point in that many
// is tried.
pub fn Lobe.tip(self, traced: Outline, root: Point, stride: Int = 1) -> Point {
  var tip = traced.at(@first), farthest = 0
  for step in 0..@size by stride {
    point = traced.at(@first + step)
    squared = point.squared_distance(root)
    if squared > farthest { (tip, farthest) = (point, squared) }
  }

  tip
}

// A lobe, and the middle of the chord that cuts it off.
pub data Part { root: Point, lobe: Lobe }

// Every chord along a tongue or a sliver cuts off some of it, so of the parts that overlap, only
// the first that's wanted is kept. `is_wanted` isn't asked about the others, so it may be slow.
pub fn first_of_each(
  parts: [Part],
  outlines: [Outline],
  is_wanted: fn(Part) -> Bool,
) -> List<Part> {
  claim every part in parts {
    if is_wanted(part) {
      any other in result { stands_for(other.lobe, part.lobe, outlines) }
    }
  }

  var kept = List<Part>()
  for part in parts {
    if not kept.any(other => other.lobe.overlaps(part.lobe, outlines)) and is_wanted(part) {
      kept.push(part)
    }
  }

  kept
}

pub spec fn stands_for(flagged: Lobe, part: Lobe, outlines: [Outline]) -> Bool {
  identical(flagged, part)
    or (outlines.get(flagged.outline) is some(traced)
      and not traced.points.is_empty()
      and flagged.overlaps(part, outlines))
}
