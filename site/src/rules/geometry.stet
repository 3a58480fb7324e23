// Points and straight lines. Every length is a whole number of hundredths of a millimeter, so that
// the rules can compare lengths exactly.

pub const millimeter = 100

// A position from the sheet's top left corner, or the step from one position to another.
pub data Point { x: Int, y: Int }

pub fn Point.from_mm(x: F64, y: F64) -> Point { Point { x: from_mm(x), y: from_mm(y) } }

pub fn from_mm(length: F64) -> Int { (length * F64(millimeter)).round().to_int_clamped() }

pub fn to_mm(length: Int) -> F64 { F64(length) / F64(millimeter) }

pub fn Point.minus(self, other: Point) -> Point { Point { x: @x - other.x, y: @y - other.y } }

pub fn Point.squared_distance(self, other: Point) -> Int {
  (@x - other.x) * (@x - other.x) + (@y - other.y) * (@y - other.y)
}

pub fn Point.distance(self, other: Point) -> Int {
  F64(@squared_distance(other)).sqrt().round().to_int_clamped()
}

pub fn Point.halfway_to(self, other: Point) -> Point {
  Point { x: (@x + other.x) / 2, y: (@y + other.y) / 2 }
}

// Whether the points are at most `spacing` apart, both across and down.
pub spec fn are_close(a: Point, b: Point, spacing: Int) -> Bool {
  -spacing <= a.x - b.x <= spacing and -spacing <= a.y - b.y <= spacing
}

// Evenly spaced points along a straight line, including both of its ends.
pub fn dots_between(from: Point, to: Point, spacing: Int) -> List<Point> {
  require spacing > 0
  claim result.size >= 2 and result[0] == from and result[result.size - 1] == to
  claim every i in 1..result.size { are_close(result[i - 1], result[i], spacing) }

  span = to.minus(from)
  steps = max(span.x.abs(), span.y.abs()) / spacing + 1
  prove every step in 1..=steps {
    are_close(dot(from, span, step - 1, steps), dot(from, span, step, steps), spacing)
  } by {
    takes_small_steps(span.x, step, steps, spacing)
    takes_small_steps(span.y, step, steps, spacing)
  }

  List.filled_by(steps + 1, step => dot(from, span, step, steps))
}

fn dot(from: Point, span: Point, step: Int, steps: Int) -> Point {
  require steps > 0

  Point {
    x: from.x + (span.x * step).floor_div(steps),
    y: from.y + (span.y * step).floor_div(steps),
  }
}

proof fn takes_small_steps(span: Int, step: Int, steps: Int, spacing: Int) {
  require steps > 0 and -spacing * steps <= span <= spacing * steps
  claim -spacing <= (span * step).floor_div(steps) - (span * (step - 1)).floor_div(steps) <= spacing
}

test "dots are spread evenly from one end to the other" {
  dots = dots_between(Point { x: 100, y: 0 }, Point { x: 10, y: 30 }, 40)
  expect dots.map(dot => (dot.x, dot.y)) == [(100, 0), (70, 10), (40, 20), (10, 30)]
}

expect Point.from_mm(3.0, 0.0).distance(Point.from_mm(0.0, 4.0)) == 500
