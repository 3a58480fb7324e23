// Points and straight lines. Every length is a whole number of hundredths of a millimeter, so that
// the rules can compare lengths exactly.

pub const millimeter = 100

// Ten meters is far beyond the sheet, and keeps every product of two lengths small.
const farthest = 1_000_000

pub type Length = Int where -farthest <= it <= farthest

// A position, measured from the sheet's top left corner.
pub data Point { x: Length, y: Length }

pub fn Point.from_mm(x: F64, y: F64) -> Point { Point { x: from_mm(x), y: from_mm(y) } }

pub fn from_mm(length: F64) -> Length {
  (length * F64(millimeter)).round().to_int_clamped(-farthest, farthest)
}

pub fn to_mm(length: Int) -> F64 { F64(length) / F64(millimeter) }

pub fn Point.squared_distance(self, other: Point) -> Int {
  (@x - other.x) * (@x - other.x) + (@y - other.y) * (@y - other.y)
}

pub fn Point.distance(self, other: Point) -> Int {
  F64(@squared_distance(other)).sqrt().round().to_int_clamped()
}

pub fn Point.halfway_to(self, other: Point) -> Point {
  Point { x: (@x + other.x) / 2, y: (@y + other.y) / 2 }
}

// Angles are in radians, and turn clockwise from the right, since y points down.
pub fn Point.angle_to(self, other: Point) -> F64 { F64(other.y - @y).atan2(F64(other.x - @x)) }

pub fn Point.moved(self, angle: F64, distance: Int) -> Point {
  Point.from_mm(
    to_mm(@x) + to_mm(distance) * angle.cos(),
    to_mm(@y) + to_mm(distance) * angle.sin(),
  )
}

// The squares of a grid that are up to `reach` from this one, which is among them.
pub fn squares_round(square: (Int, Int), reach: Int) -> List<(Int, Int)> {
  var squares = List<(Int, Int)>()
  for down in -reach..=reach {
    for across in -reach..=reach { squares.push((square.0 + across, square.1 + down)) }
  }

  squares
}

// Whether the points are at most `spacing` apart, both across and down.
pub spec fn are_close(a: Point, b: Point, spacing: Int) -> Bool {
  -spacing <= a.x - b.x <= spacing and -spacing <= a.y - b.y <= spacing
}

// Evenly spaced points along a straight line, including both of its ends.
pub fn dots_between(from: Point, to: Point, spacing: Int) -> List<Point> {
  require spacing > 0
  claim result.size >= 2 and result[0] == from and result[result.size - 1] == to
  claim every i in 1..result.size { are_close(result[i - 1], result[i], spacing) }
  claim every dot in result {
    is_between(dot.x, from.x, to.x) and is_between(dot.y, from.y, to.y)
  }

  // The line is straight.
  claim every i, dot in result {
    is_rounded_from(dot.x, from.x, to.x, i, result.size - 1)
      and is_rounded_from(dot.y, from.y, to.y, i, result.size - 1)
  }

  steps = max((to.x - from.x).abs(), (to.y - from.y).abs()) / spacing + 1
  var dots: List<Point> = [from]
  for step in 1..steps + 1 {
    invariant dots[step - 1].x == part_way(from.x, to.x, step - 1, steps)
      and dots[step - 1].y == part_way(from.y, to.y, step - 1, steps)

    invariant dots.size == step and every i, dot in dots {
      is_rounded_from(dot.x, from.x, to.x, i, steps)
        and is_rounded_from(dot.y, from.y, to.y, i, steps)
    }

    proof takes_small_steps(from.x, to.x, step, steps, spacing)
    proof takes_small_steps(from.y, to.y, step, steps, spacing)
    dots.push(Point {
      x: part_way(from.x, to.x, step, steps),
      y: part_way(from.y, to.y, step, steps),
    })
  }

  dots
}

pub spec fn is_between(value: Int, a: Int, b: Int) -> Bool { min(a, b) <= value <= max(a, b) }

// The value is less than one unit from the place that's exactly `step / steps` of the way.
pub spec fn is_rounded_from(value: Int, from: Int, to: Int, step: Int, steps: Int) -> Bool {
  -steps < (value - from) * steps - (to - from) * step < steps
}

fn part_way(from: Length, to: Length, step: Int, steps: Int) -> Length {
  require 0 <= step <= steps and 0 < steps <= 2 * farthest + 1
  claim is_between(result, from, to) and is_rounded_from(result, from, to, step, steps)
  claim if step == 0 { result == from }
  claim if step == steps { result == to }

  from + ((to - from) * step).floor_div(steps)
}

proof fn takes_small_steps(from: Length, to: Length, step: Int, steps: Int, spacing: Int) {
  require 0 < step <= steps <= 2 * farthest + 1 and -spacing * steps <= to - from <= spacing * steps
  claim -spacing <= part_way(from, to, step, steps) - part_way(from, to, step - 1, steps) <= spacing
}

test "dots are spread evenly from one end to the other" {
  dots = dots_between(Point { x: 100, y: 0 }, Point { x: 10, y: 30 }, 40)
  expect dots.map(dot => (dot.x, dot.y)) == [(100, 0), (70, 10), (40, 20), (10, 30)]
}

expect Point.from_mm(3.0, 0.0).distance(Point.from_mm(0.0, 4.0)) == 500
