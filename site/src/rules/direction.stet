// Measuring along a direction. What's far enough apart in any one of them is far enough apart.
import ./brush { Brush }
import ./geometry { Point }
import ./grid { Node }

// The ways to measure the room between two letters. The slanting ones let a V lean over an A. Each
// is a step across and down, whose length is a whole number.
pub table Direction | across: Int | down: Int | length: Int {
  steeply_up        | 24          | -10       | 26
  gently_up         | 24          | -7        | 25
  right             | 24          | 0         | 24
  gently_down       | 24          | 7         | 25
  steeply_down      | 24          | 10        | 26
  below             | 0           | 24        | 24
}

// How far a place is in this direction, times the direction's length.
pub fn Direction.along(self, x: Int, y: Int) -> Int { @across * x + @down * y }

pub spec fn Direction.has_between(self, least: Int, most: Int, point: Point) -> Bool {
  least <= @along(point.x, point.y) <= most
}

// No step goes further in a direction than its own length.
proof fn Direction.is_no_shortcut(self, from: Point, to: Point, distance: Int) {
  require distance >= 0

  spec gain = @along(to.x, to.y) - @along(from.x, from.y)
  claim if to.squared_distance(from) <= distance * distance { gain.abs() <= @length * distance }
  claim if to.squared_distance(from) < distance * distance { gain.abs() < @length * distance }

  (x, y) = (to.x - from.x, to.y - from.y)
  aside = @across * y - @down * x

  // This is Pythagoras, for the parts of the step that go along the direction and aside from it.
  prove gain * gain + aside * aside == @length * @length * (x * x + y * y)
  compare_squares(gain, aside, x * x + y * y, @length, distance)
}

proof fn compare_squares(gain: Int, aside: Int, squared: Int, length: Int, distance: Int) {
  require length > 0 and distance >= 0 and gain * gain + aside * aside == length * length * squared
  claim if squared <= distance * distance { gain.abs() <= length * distance }
  claim if squared < distance * distance { gain.abs() < length * distance }
}

pub proof fn Direction.keeps_apart(self, a: Point, b: Point, distance: Int) {
  require distance >= 0 and @along(a.x, a.y) + @length * distance <= @along(b.x, b.y)
  claim b.squared_distance(a) >= distance * distance

  @is_no_shortcut(a, b, distance)
}

// A stroke goes beyond its points by its radius, and by 0.02 mm more for rounding.
pub proof fn Direction.bounds_a_stroke(
  self,
  least: Int,
  most: Int,
  with_brush: Brush,
  points: [Point],
  node: Node,
) {
  require every point in points { @has_between(least, most, point) }
  require with_brush.covers(points, node)

  spec radius = with_brush.width / 2
  claim @has_between(
    least - @length * (radius + 2),
    most + @length * (radius + 2),
    grid.position(node),
  )

  prove every i in 0..points.size {
    every center in with_brush.centers_up_to(points, i) {
      @has_between(least - 2 * @length, most + 2 * @length, center)
    }
  } by {
    centers = with_brush.centers_up_to(points, i)
    prove every step, dot in centers {
      @has_between(least - 2 * @length, most + 2 * @length, dot)
    } by {
      @bounds_a_dot(least, most, points[max(i - 1, 0)], points[i], dot, step, centers.size - 1)
    }
  }

  at = grid.position(node)
  prove every center: Point {
    if at.squared_distance(center) <= radius * radius {
      (@along(at.x, at.y) - @along(center.x, center.y)).abs() <= @length * radius
    }
  } by {
    @is_no_shortcut(center, at, radius)
  }
}

proof fn Direction.bounds_a_dot(
  self,
  least: Int,
  most: Int,
  from: Point,
  to: Point,
  dot: Point,
  step: Int,
  steps: Int,
) {
  require @has_between(least, most, from) and @has_between(least, most, to) and 0 <= step <= steps
  require geometry.is_rounded_from(dot.x, from.x, to.x, step, steps)
  require geometry.is_rounded_from(dot.y, from.y, to.y, step, steps)
  claim @has_between(least - 2 * @length, most + 2 * @length, dot)

  (start, end) = (@along(from.x, from.y), @along(to.x, to.y))
  (across, down) = (
    (dot.x - from.x) * steps - (to.x - from.x) * step,
    (dot.y - from.y) * steps - (to.y - from.y) * step,
  )
  prove (@along(dot.x, dot.y) - start) * steps - (end - start) * step == @along(across, down)
  prove @along(across, down).abs() <= 2 * @length * steps
  stays_between(start, end, @along(dot.x, dot.y), step, steps, 2 * @length)
}

proof fn stays_between(start: Int, end: Int, value: Int, step: Int, steps: Int, error: Int) {
  require 0 <= step <= steps and steps > 0
  require ((value - start) * steps - (end - start) * step).abs() <= error * steps
  claim min(start, end) - error <= value <= max(start, end) + error
}
