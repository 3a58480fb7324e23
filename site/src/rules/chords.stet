// Measures how wide the material is, by straight lines across it from one edge to another.
import ./geometry { Point }
import ./outline { Outline }
import ./sheet { Sheet }

// Material that's wider than this is taken to be stiff.
const longest_chord = 1200

// A point of an outline, with the direction that leads from there into the material.
pub data Edge { outline: Int, index: Int, point: Point, inward_x: F64, inward_y: F64 }

// What would come away if the material were cut along a chord. Its edge is `size` points of one
// outline, beginning at `first`.
pub data Lobe { outline: Int, first: Int, size: Int, area: F64, edge_length: F64 }

// A chord between two different holes cuts nothing off, so it has no lobe.
pub data Chord { middle: Point, length: Int, lobe: Lobe? }

// For each point of the outlines, the shortest chord to an edge that faces it, if there's one.
pub fn chords_of(sheet: Sheet, outlines: [Outline]) -> List<Chord> {
  var squares = Map<(Int, Int), List<Edge>>()
  for number, outline in outlines {
    for index in 0..outline.points.size {
      edge = edge_at(outline, number, index)
      squares.get_or_insert((edge.point.x / longest_chord, edge.point.y / longest_chord), [])
        .push(edge)
    }
  }

  totals = outlines.map(outline => running_totals(outline))
  var chords = List<Chord>()
  for square, edges in squares {
    nearby = geometry.squares_round(square, 1).flat_map(other => squares.get(other) else [])
    for edge in edges {
      opposite = nearest_facing(edge, nearby) else continue
      if not stays_inside(sheet, edge.point, opposite.point) { continue }
      chords.push(Chord {
        middle: edge.point.halfway_to(opposite.point),
        length: edge.point.distance(opposite.point),
        lobe: lobe_between(edge, opposite, totals[edge.outline])
          else lobe_between(opposite, edge, totals[edge.outline]),
      })
    }
  }

  chords
}

fn edge_at(outline: Outline, number: Int, index: Int) -> Edge {
  heading = outline.at(index - 1).angle_to(outline.at(index + 1))
  Edge {
    outline: number,
    index,
    point: outline.at(index),
    inward_x: -heading.sin(),
    inward_y: heading.cos(),
  }
}

fn nearest_facing(edge: Edge, others: [Edge]) -> Edge? {
  var nearest: Edge? = none, least = longest_chord * longest_chord
  for other in others {
    squared = edge.point.squared_distance(other.point)
    if squared < least and face_each_other(edge, other) { (nearest, least) = (other, squared) }
  }

  nearest
}

// The two edges are within 60 degrees of parallel, and each is in front of the other.
fn face_each_other(a: Edge, b: Edge) -> Bool {
  a.inward_x * b.inward_x + a.inward_y * b.inward_y < -0.5
    and is_in_front(a, b.point)
    and is_in_front(b, a.point)
}

fn is_in_front(edge: Edge, point: Point) -> Bool {
  (x, y) = (F64(point.x - edge.point.x), F64(point.y - edge.point.y))
  x * edge.inward_x + y * edge.inward_y > 0.6 * (x * x + y * y).sqrt()
}

fn stays_inside(sheet: Sheet, from: Point, to: Point) -> Bool {
  geometry.dots_between(from, to, geometry.millimeter).all(dot => sheet.depth_at(dot) > -25.0)
}

// The area that's been swept and the length that's been walked, on the way to each point of an
// outline. They go round it twice, so that a lobe may pass its start.
data Totals { areas: List<F64>, lengths: List<F64> }

fn running_totals(traced: Outline) -> Totals {
  var totals = Totals { areas: [0.0], lengths: [0.0] }
  for i in 0..2 * traced.points.size {
    totals.areas.push(totals.areas[i] + outline.swept_area(traced.at(i), traced.at(i + 1)))
    totals.lengths.push(totals.lengths[i] + geometry.to_mm(traced.at(i).distance(traced.at(i + 1))))
  }

  totals
}

// What's enclosed by following the outline from `first` to `last`, if that's material.
fn lobe_between(first: Edge, last: Edge, totals: Totals) -> Lobe? {
  if first.outline != last.outline { return none }
  steps = (last.index - first.index).floor_mod(totals.areas.size / 2)
  (from, to) = (first.index, first.index + steps)
  area = totals.areas[to] - totals.areas[from] + outline.swept_area(last.point, first.point)
  if area <= 0.0 { return none }
  Lobe {
    outline: first.outline,
    first: from,
    size: steps + 1,
    area,
    edge_length: totals.lengths[to] - totals.lengths[from],
  }
}
