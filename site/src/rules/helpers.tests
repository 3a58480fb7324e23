// Shapes for the rules' tests to cut. All their lengths are in millimeters.
import random
import ./bridge { Bridge, Width }
import ./brush { Brush }
import ./design { Design }
import ./geometry { Point, from_mm }
import ./grid
import ./outline { Outline }
import ./pieces { Pieces }
import ./sheet { Disc, Sheet }
import ./stencil { Stencil }

pub fn at(x: F64, y: F64) -> Point { Point.from_mm(x, y) }

pub fn cut_line(edit sheet: Sheet, width: F64, points: [Point]) {
  Brush { effect: :cut, width: from_mm(width) }.draw(edit sheet, points)
}

pub fn patch_line(edit sheet: Sheet, width: F64, points: [Point]) {
  Brush { effect: :patch, width: from_mm(width) }.draw(edit sheet, points)
}

pub fn cut_disc(edit sheet: Sheet, center: Point, radius: F64) {
  sheet.cut(Disc { center, radius: from_mm(radius) })
}

pub fn fill_disc(edit sheet: Sheet, center: Point, radius: F64) {
  sheet.fill(Disc { center, radius: from_mm(radius) })
}

// A cut between two circles, which leaves an island of the smaller one's size.
pub fn cut_ring(edit sheet: Sheet, center: Point, inner: F64, outer: F64) {
  cut_disc(edit sheet, center, outer)
  fill_disc(edit sheet, center, inner)
}

pub fn bridge_between(from: Point, to: Point) -> Bridge {
  Bridge { from: grid.nearest_node(from), to: grid.nearest_node(to) }
}

pub fn stencil_of(sheet: Sheet, placed: List<Bridge> = [], width: Width = 300) -> Stencil {
  Stencil(Pieces.of(sheet), placed, width)
}

// Any nine seeds in a row get each of the widths that the slider offers.
pub fn width_for(seed: Int) -> Width { 200 + seed % 9 * 50 }

// A tangle of strokes in one corner, which often cross each other and run into the frame.
pub fn scribble(seed: Int) -> Sheet {
  var rng = random.new(seed), sheet = Sheet()
  for _ in 0..3 {
    points = List.filled_by(6, _ => Point { x: rng.below(9000), y: rng.below(8000) })
    cut_line(edit sheet, 3.0 + 3.0 * rng.float(), points)
  }

  brush.sweep_crumbs(edit sheet)
  sheet
}

// In millimeters, from a point to the nearest place on a straight line that has two ends.
pub fn distance_to_line(point: Point, from: Point, to: Point) -> F64 {
  (x, y) = (F64(point.x - from.x), F64(point.y - from.y))
  (dx, dy) = (F64(to.x - from.x), F64(to.y - from.y))
  along = ((x * dx + y * dy) / max(dx * dx + dy * dy, 1.0)).clamp(0.0, 1.0)
  (x - along * dx).hypot(y - along * dy) / 100.0
}

// Whether a point is inside a closed path, by counting the edges to its left.
pub fn encloses(path: [Point], point: Point) -> Bool {
  var is_inside = false
  for i, a in path {
    b = path[(i + 1) % path.size]
    if (a.y > point.y) == (b.y > point.y) { continue }
    side = (a.x - point.x) * (b.y - a.y) + (b.x - a.x) * (point.y - a.y)
    if (side < 0) == (b.y > a.y) { is_inside = not is_inside }
  }

  is_inside
}

pub fn lines_of(holes: [Outline]) -> List<(Point, Point)> {
  holes.flat_map(hole => List.filled_by(hole.points.size, i => (hole.at(i), hole.at(i + 1))))
}

fn side_of(line: (Point, Point), point: Point) -> Int {
  (from, to) = line
  ((to.x - from.x) * (point.y - from.y) - (to.y - from.y) * (point.x - from.x)).clamp(-1, 1)
}

pub fn cross(a: (Point, Point), b: (Point, Point)) -> Bool {
  side_of(a, b.0) * side_of(a, b.1) < 0 and side_of(b, a.0) * side_of(b, a.1) < 0
}

// Short cuts and patches that crowd into a small space, and leave little heads, threads and cusps.
pub fn doodle(seed: Int) -> Sheet {
  var rng = random.new(seed), sheet = Sheet()
  for _ in 0..30 {
    start = Point { x: 1000 + rng.below(5000), y: 1000 + rng.below(4000) }
    points = [start, start.moved(rng.float() * 6.3, rng.below(1500))]
    width = F64(3 + rng.below(5))
    if rng.below(5) == 0 {
      patch_line(edit sheet, width, points)
    } else {
      cut_line(edit sheet, width, points)
    }
  }

  brush.sweep_crumbs(edit sheet)
  sheet
}

// A U-shaped cut round a tongue, whose root is at the top.
pub fn plain_tongue(width: F64, length: F64) -> Design {
  var design = Design {}
  (left, right, bottom) = (48.0, 52.0 + width, 22.0 + length)
  cut_line(edit design.sheet, 4.0, [
    at(left, 20.0),
    at(left, bottom),
    at(right, bottom),
    at(right, 20.0),
  ])
  design
}

// A long tongue that lies any way round, with dots and slits cut in it.
pub fn decorated_tongue(seed: Int) -> Sheet {
  var rng = random.new(seed), sheet = Sheet()
  (angle, width, length) = (rng.float() * 6.3, 800 + rng.below(250), 7500 + rng.below(2000))
  root = at(100.0, 75.0).moved(angle, -length / 2)
  left = root.moved(angle + 90.0.to_radians(), width / 2 + 200)
  right = root.moved(angle - 90.0.to_radians(), width / 2 + 200)
  cut_line(edit sheet, 4.0, [left, left.moved(angle, length), right.moved(angle, length), right])

  var along = 0
  while along < length - 1000 {
    end = min(along + rng.below(2) * rng.below(3000), length - 1000)
    cut_line(edit sheet, 3.0, [root.moved(angle, along), root.moved(angle, end)])
    along = end + 500 + rng.below(600)
  }

  sheet
}

// A wide hole with specks round its middle, which the ends of a wide bridge cover. They're close
// together or far apart, so bridges may be all that there is of a tongue, or of the hole round it.
pub fn specks(seed: Int) -> Sheet {
  var rng = random.new(seed), sheet = Sheet()
  cut_disc(edit sheet, at(100.0, 75.0), 66.0)
  spread = 500 + rng.below(3000)
  for _ in 0..1 + seed % 4 * rng.below(4) {
    speck = at(100.0, 75.0).moved(rng.float() * 6.3, rng.below(spread))
    fill_disc(edit sheet, speck, 1.2 + 0.2 * rng.float())
  }

  brush.sweep_crumbs(edit sheet)
  sheet
}

// Pairs of strokes that nearly overlap, and are joined at one end. They lie any way round, bend,
// taper and sometimes run into each other, and what they leave is near both of a sliver's limits.
pub fn hairs(seed: Int) -> Sheet {
  var rng = random.new(seed), sheet = Sheet()
  for _ in 0..5 {
    start = Point { x: 2500 + rng.below(9000), y: 2500 + rng.below(6000) }
    (angle, bend, width) =
      (rng.float() * 6.3, rng.below(2) * (rng.below(21) - 10), 300 + rng.below(500))
    (first_gap, last_gap, step) = (30 + rng.below(170), rng.below(160), 100 + rng.below(200))
    var middle = start, left = List<Point>(), right = List<Point>()
    for i in 0..=10 {
      heading = angle + F64(bend * i) / 60.0
      aside = (width + first_gap + (last_gap - first_gap) * i / 10) / 2
      left.push(middle.moved(heading + 90.0.to_radians(), aside))
      right.push(middle.moved(heading - 90.0.to_radians(), aside))
      middle = middle.moved(heading, step)
    }

    cut_line(edit sheet, geometry.to_mm(width), left + right.reversed())
  }

  brush.sweep_crumbs(edit sheet)
  sheet
}
