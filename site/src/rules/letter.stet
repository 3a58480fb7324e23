// One character in its place, and how near to another it may stand.
import ./brush { Brush }
import ./font { Stem }
import ./geometry { Point }
import ./grid { Node }
import ./sheet { is_in_frame, is_off_the_frame }

// The ways to measure the room between two letters. The slanting ones let a V lean over an A. Each
// is a step across and down, whose length is a whole number.
pub table Direction | across: Int | down: Int | length: Int {
  steeply_up        | 24          | -10       | 26
  gently_up         | 24          | -7        | 25
  right             | 24          | 0         | 24
  gently_down       | 24          | 7         | 25
  steeply_down      | 24          | 10        | 26
  below             | 0           | 24        | 24
}

// How far a place is in this direction, times the direction's length.
pub fn Direction.along(self, x: Int, y: Int) -> Int { @across * x + @down * y }

data Extent { least: Int, most: Int }

// The lines are measured from (x, y). That isn't a Point, since 200 Ws can run to over 20 meters.
pub type Letter {
  pub readonly lines: List<List<Point>>,
  extents: List<Extent>,  // How far the lines go in each direction.
  pub x: Int,
  pub y: Int,
}

pub fn Letter.new(character: Char, stem: Stem) -> Letter {
  lines = font.lines_of(character, stem)
  extents = Direction.all.map(direction => extent_of(lines, direction))
  Letter { lines, extents, x: 0, y: 0 }
}

fn extent_of(lines: [List<Point>], direction: Direction) -> Extent {
  var found: Extent? = none
  for line in lines {
    for point in line {
      reach = direction.along(point.x, point.y)
      so_far = found else Extent { least: reach, most: reach }
      found = Extent { least: min(so_far.least, reach), most: max(so_far.most, reach) }
    }
  }

  found else Extent { least: 0, most: 0 }
}

pub fn Letter.start(self, direction: Direction) -> Int {
  direction.along(@x, @y) + @extents[Int(direction)].least
}

pub fn Letter.end(self, direction: Direction) -> Int {
  direction.along(@x, @y) + @extents[Int(direction)].most
}

pub fn Letter.left(self) -> Int { @start(:right) / Direction.right.length }

pub fn Letter.right(self) -> Int { @end(:right) / Direction.right.length }

pub fn Letter.top(self) -> Int { @start(:below) / Direction.below.length }

pub fn Letter.bottom(self) -> Int { @end(:below) / Direction.below.length }

pub fn Letter.width(self) -> Int { @right() - @left() }

// Whether its strokes keep off the frame, when it's measured from `origin`.
pub fn Letter.fits_at(self, origin: Point, radius: Int) -> Bool {
  @lines.all(line => line.all(point => {
    is_off_the_frame(origin.x + @x + point.x, origin.y + @y + point.y, radius)
  }))
}

pub fn Letter.lines_at(self, origin: Point) -> List<List<Point>> {
  @lines.map(line => line.map(point => Point {
    x: origin.x + @x + point.x,
    y: origin.y + @y + point.y,
  }))
}

// The node is under one of its strokes.
pub spec fn Letter.covers(self, origin: Point, with_brush: Brush, node: Node) -> Bool {
  any line in @lines_at(origin) { with_brush.covers(line, node) }
}

pub proof fn Letter.misses_the_frame(self, origin: Point, with_brush: Brush, node: Node) {
  require @fits_at(origin, with_brush.width / 2) and @covers(origin, with_brush, node)
  claim not is_in_frame(node)

  prove every line in @lines_at(origin) {
    if with_brush.covers(line, node) { not is_in_frame(node) }
  } by {
    if with_brush.covers(line, node) { with_brush.misses_the_frame(line, node) }
  }
}

// Moves right, if it has to, until its lines are this far from those of a letter before it.
pub fn Letter.keep_clear_of(edit self, earlier: Letter, distance: Int) {
  var step = @step_to_clear(earlier, distance, :right)
  for direction in Direction.all {
    if direction != :below {
      step = min(step, @step_to_clear(earlier, distance, direction))
    }
  }

  @x += max(step, 0)
}

fn Letter.step_to_clear(self, earlier: Letter, distance: Int, direction: Direction) -> Int {
  require direction != :below

  (earlier.end(direction) + direction.length * distance - @start(direction)).ceil_div(
    direction.across
  )
}
