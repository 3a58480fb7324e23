// Traces the edges of a sheet's holes. The page draws, measures and saves these same outlines.
import ./geometry { Point, to_mm }
import ./grid { Node, node_count, pitch }
import ./sheet { Sheet, edge_level }

// A closed path that has the material on its right.
pub data Outline { points: List<Point> }

// An index may go round the outline any number of times, either way.
pub fn Outline.at(self, index: Int) -> Point { @points[index.floor_mod(@points.size)] }

table Heading | across: Int | down: Int {
  east        | 1           | 0
  south       | 0           | 1
  west        | -1          | 0
  north       | 0           | -1
}

fn Heading.turned(self, quarters: Int) -> Heading { Heading.all[(Int(self) + quarters) % 4] }

// The frame keeps every cut far from the grid's edge, so this never steps off it.
fn Heading.from(self, node: Node) -> Node { node + @across + @down * grid.columns }

// A place where an outline passes between a node of material and the cut next to it.
data Crossing { node: Node, toward_cut: Heading }

pub fn outlines_of(sheet: Sheet) -> List<Outline> {
  var outlines = List<Outline>()

  // Every outline has some crossing that faces east, so only those are searched for and marked.
  var is_traced = List.filled(node_count, false)
  for node in 0..node_count - 1 {
    if sheet.has(node) and not sheet.has(node + 1) and not is_traced[node] {
      outlines.push(trace_from(sheet, Crossing { node, toward_cut: :east }, edit is_traced))
    }
  }

  outlines
}

fn trace_from(sheet: Sheet, start: Crossing, edit is_traced: List<Bool>) -> Outline {
  var points = List<Point>(), crossing = start
  loop {
    if crossing.toward_cut == :east { is_traced[crossing.node] = true }
    points.push(crossing.point(sheet))
    crossing = crossing.next(sheet)
    if crossing == start { return Outline { points } }
  }
}

// Material that only touches at a corner isn't joined, so the outline passes between.
fn Crossing.next(self, sheet: Sheet) -> Crossing {
  forward = @toward_cut.turned(1)
  ahead = forward.from(@node)
  if not sheet.has(ahead) { return Crossing { node: @node, toward_cut: forward } }

  diagonal = @toward_cut.from(ahead)
  if not sheet.has(diagonal) { return Crossing { node: ahead, toward_cut: @toward_cut } }
  Crossing { node: diagonal, toward_cut: forward.turned(2) }
}

// The levels on either side say where the edge is. It's kept off the nodes themselves, so that no
// two outlines ever touch.
fn Crossing.point(self, sheet: Sheet) -> Point {
  inside = F64(sheet.level(@node))
  outside = F64(sheet.level(@toward_cut.from(@node)))
  offset =
    (F64(pitch) * (inside - edge_level) / (inside - outside)).round().to_int_clamped(1, pitch - 1)
  origin = grid.position(@node)
  Point { x: origin.x + offset * @toward_cut.across, y: origin.y + offset * @toward_cut.down }
}

// In square millimeters. It's positive if the outline goes round material, and negative for a hole.
pub fn Outline.area(self) -> F64 {
  var area = 0.0
  for i, point in @points { area += swept_area(point, @at(i + 1)) }
  area
}

// One term of the shoelace formula, in square millimeters.
pub fn swept_area(from: Point, to: Point) -> F64 {
  F64(from.x * to.y - to.x * from.y) / F64(2 * geometry.millimeter * geometry.millimeter)
}

pub const sheet_area: F64 = to_mm(grid.width) * to_mm(grid.height)

// The square millimeters of material that these outlines leave.
pub fn area_left(outlines: [Outline]) -> F64 {
  sheet_area + outlines.sum(outline => outline.area())
}

// The `d` of an SVG path, in millimeters.
pub fn path_of(outlines: [Outline]) -> Text {
  var path = ""
  for outline in outlines { path.add("{line_through(outline.points)}Z") }
  path
}

// The same, after the edge of the sheet itself.
pub fn material_path(outlines: [Outline]) -> Text {
  "M0 0H{to_mm(grid.width)}V{to_mm(grid.height)}H0Z{path_of(outlines)}"
}

pub fn line_through(points: [Point]) -> Text {
  var path = ""
  for i, point in points {
    path.add("{if i == 0 { "M" } else { "L" }}{to_mm(point.x)} {to_mm(point.y)}")
  }

  path
}
