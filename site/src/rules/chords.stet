// Measures how wide the material is, by straight lines across it from one edge to another.
import ./bridge { most_width }
import ./geometry { Point }
import ./lobes { Lobe, Part }
import ./outline { Outline }
import ./sheet { Sheet }

// Material that's wider than this is taken to be stiff.
const longest_chord = 1200

// The outlines' points are sorted into squares, so that each is only compared with those that are
// up to two squares away.
const square_size = longest_chord / 2

// A head is twice as wide as its stalk, less a tenth, since it's only measured from some points.
const least_head_ratio = 1.8

// An outline may stray this far from the true edge.
const roughness = 5.0

// A point of an outline, with those on either side of it, and the direction that leads from there
// into the material.
pub data Edge {
  outline: Int,
  index: Int,
  point: Point,
  before: Point,
  after: Point,
  inward_x: F64,
  inward_y: F64,
}

// A chord between two different holes cuts nothing off, so it has no lobe. One that isn't solid
// passes over some other hole, as the root of a tongue may if it has holes in it.
pub data Chord { middle: Point, length: Int, lobe: Lobe?, is_solid: Bool }

pub fn Chord.part(self) -> Part? { Part { root: @middle, lobe: try @lobe } }

// For each point of the outlines, the shortest chord to an edge that faces it, and the shortest to
// such an edge of its own hole. There's a chord across each place where the material is pinched,
// too.
pub fn chords_of(sheet: Sheet, outlines: [Outline]) -> List<Chord> {
  var squares = Map<(Int, Int), List<Edge>>()
  for number, outline in outlines {
    for index in 0..outline.points.size {
      edge = edge_at(outline, number, index)
      squares.get_or_insert((edge.point.x / square_size, edge.point.y / square_size), []).push(edge)
    }
  }

  var surveys = outlines.map(outline => survey_of(outline))
  var pairs = List<(Edge, Edge, Bool)>()
  for square, edges in squares {
    nearby = geometry.squares_round(square, 2).flat_map(other => squares.get(other) else [])
    for edge in edges {
      outlook = outlook_from(edge, nearby)
      surveys[edge.outline].rooms[edge.index] = outlook.room
      for opposite in outlook.opposites {
        is_solid = stays_inside(sheet, edge.point, opposite.point)
        if is_solid or passes_only_other_holes(edge, opposite, nearby) {
          pairs.push((edge, opposite, is_solid))
        }
      }
    }
  }

  // A lobe can only be measured once all of its rooms are known.
  pairs.map(((edge, opposite, is_solid)) => Chord {
    middle: edge.point.halfway_to(opposite.point),
    length: edge.point.distance(opposite.point),
    lobe: lobe_between(edge, opposite, surveys[edge.outline])
      else lobe_between(opposite, edge, surveys[edge.outline]),
    is_solid,
  })
}

fn edge_at(outline: Outline, number: Int, index: Int) -> Edge {
  (before, after) = (outline.at(index - 1), outline.at(index + 1))
  heading = before.angle_to(after)
  Edge {
    outline: number,
    index,
    point: outline.at(index),
    before,
    after,
    inward_x: -heading.sin(),
    inward_y: heading.cos(),
  }
}

// `room` is the diameter of the largest disc of material that touches the outline at a point, and
// `opposites` are where that point's chords end.
data Outlook { room: F64, opposites: List<Edge> }

// Most of the search's time goes here, so it looks at each of the others only once.
fn outlook_from(edge: Edge, others: [Edge]) -> Outlook {
  var room = F64(longest_chord), opposites = List<Edge>()
  var facing: Edge? = none, least = longest_chord * longest_chord
  var own_facing: Edge? = none, own_least = longest_chord * longest_chord
  (here, inward_x, inward_y) = (edge.point, edge.inward_x, edge.inward_y)
  for other in others {
    (x, y) = (other.point.x - here.x, other.point.y - here.y)
    squared = x * x + y * y
    if squared >= longest_chord * longest_chord { continue }

    ahead = F64(x) * inward_x + F64(y) * inward_y
    if room * (ahead - roughness) > F64(squared) { room = F64(squared) / (ahead - roughness) }
    is_own = other.outline == edge.outline
    if squared < (if is_own { own_least } else { least })
        and ahead > 0.0
        and face_each_other(edge, other) {
      if is_own { (own_facing, own_least) = (other, squared) }
      if squared < least { (facing, least) = (other, squared) }
    }

    // A pinch is the same from either end, so it's only looked for from the upper one.
    if squared < most_width * most_width and y >= 0 and pinch(edge, other) { opposites.push(other) }
  }

  if facing is some(other) { opposites.push(other) }
  if own_facing is some(other) and own_least > least { opposites.push(other) }
  Outlook { room, opposites }
}

// The two edges are within 60 degrees of parallel, and each is in front of the other.
fn face_each_other(a: Edge, b: Edge) -> Bool {
  a.inward_x * b.inward_x + a.inward_y * b.inward_y < -0.5
    and is_in_front(a, b.point)
    and is_in_front(b, a.point)
}

fn is_in_front(edge: Edge, point: Point) -> Bool {
  edge.distance_ahead(point) > 0.6 * F64(edge.point.squared_distance(point)).sqrt()
}

fn Edge.distance_ahead(self, point: Point) -> F64 {
  F64(point.x - @point.x) * @inward_x + F64(point.y - @point.y) * @inward_y
}

// Whether the material is at its narrowest between these two. The sharp tip of a cut faces no one
// way, so a neck beside it is only found by this.
fn pinch(a: Edge, b: Edge) -> Bool { is_nearest_to(a, b.point) and is_nearest_to(b, a.point) }

// Whether the point is on the material's side, and no nearer to the outline just before or after.
fn is_nearest_to(edge: Edge, point: Point) -> Bool {
  squared = edge.point.squared_distance(point)
  if edge.before.squared_distance(point) < squared or edge.after.squared_distance(point) < squared {
    return false
  }

  sides = [is_on_right(edge.before, edge.point, point), is_on_right(edge.point, edge.after, point)]
  is_corner_of_material = is_on_right(edge.before, edge.point, edge.after)
  if is_corner_of_material { sides[0] and sides[1] } else { sides[0] or sides[1] }
}

fn is_on_right(from: Point, to: Point, point: Point) -> Bool {
  (to.x - from.x) * (point.y - from.y) > (to.y - from.y) * (point.x - from.x)
}

fn stays_inside(sheet: Sheet, from: Point, to: Point) -> Bool {
  geometry.dots_between(from, to, geometry.millimeter).all(dot => sheet.depth_at(dot) > -25.0)
}

// Whether these are points of one hole, and the line between them keeps out of it.
fn passes_only_other_holes(a: Edge, b: Edge, nearby: [Edge]) -> Bool {
  a.outline == b.outline
    and not nearby.any(other => other.outline == a.outline and goes_across(other, a.point, b.point))
}

// Whether the outline crosses the line from `from` to `to`, between this point and the next.
fn goes_across(edge: Edge, from: Point, to: Point) -> Bool {
  is_on_right(from, to, edge.point) != is_on_right(from, to, edge.after)
    and is_on_right(edge.point, edge.after, from) != is_on_right(edge.point, edge.after, to)
    and not [from, to].any(end => end == edge.point or end == edge.after)
}

// The area that's been swept and the length that's been walked, on the way to each point of an
// outline. They go round it twice, so that a lobe may pass its start. `rooms` has the room at each
// point, for one way round.
data Survey { areas: List<F64>, lengths: List<F64>, rooms: List<F64> }

fn survey_of(traced: Outline) -> Survey {
  var survey = Survey { areas: [0.0], lengths: [0.0], rooms: List.filled(traced.points.size, 0.0) }
  for i in 0..2 * traced.points.size {
    survey.areas.push(survey.areas[i] + outline.swept_area(traced.at(i), traced.at(i + 1)))
    survey.lengths.push(survey.lengths[i] + geometry.to_mm(traced.at(i).distance(traced.at(i + 1))))
  }

  survey
}

// What's enclosed by following the outline from `first` to `last`, if that's material.
fn lobe_between(first: Edge, last: Edge, survey: Survey) -> Lobe? {
  if first.outline != last.outline { return none }
  steps = (last.index - first.index).floor_mod(survey.rooms.size)
  (from, to) = (first.index, first.index + steps)
  area = survey.areas[to] - survey.areas[from] + outline.swept_area(last.point, first.point)
  if area <= 0.0 { return none }
  Lobe {
    outline: first.outline,
    first: from,
    size: steps + 1,
    area,
    edge_length: survey.lengths[to] - survey.lengths[from],
    has_head: survey.has_room(from, to, least_head_ratio * F64(first.point.distance(last.point))),
  }
}

fn Survey.has_room(self, from: Int, to: Int, diameter: F64) -> Bool {
  if diameter > F64(longest_chord) { return false }
  for i in from..=to {
    if @rooms[i % @rooms.size] >= diameter { return true }
  }

  false
}
