// One character in its place, and how near to another it may stand.
import ./brush { Brush }
import ./direction { Direction }
import ./font { Stem }
import ./geometry { Point }
import ./grid { Node }
import ./sheet { is_in_frame, is_off_the_frame }

data Extent { least: Int, most: Int }

spec fn Extent.holds(self, lines: [List<Point>], way: Direction) -> Bool {
  every line in lines {
    every point in line { way.has_between(@least, @most, point) }
  }
}

// The lines are measured from (x, y). That isn't a Point, since 200 Ws can run to over 20 meters.
pub type Letter {
  pub readonly lines: List<List<Point>>,
  extents: List<Extent>,  // How far the lines go in each direction.
  pub x: Int,
  pub y: Int,
}
  claim @extents.size == Direction.all.size
  claim every way: Direction { @extents[Int(way)].holds(@lines, way) }

pub fn Letter.new(character: Char, stem: Stem) -> Letter {
  claim result.lies_between(0, font.depth(stem))

  lines = font.lines_of(character, stem)
  extents = Direction.all.map(way => extent_of(lines, way))
  Letter { lines, extents, x: 0, y: 0 }
}

fn extent_of(lines: [List<Point>], way: Direction) -> Extent {
  claim result.holds(lines, way)

  reaches = lines.flat_map(line => line.map(point => way.along(point.x, point.y)))
  Extent { least: reaches.min() else 0, most: reaches.max() else 0 }
}

pub fn Letter.start(self, way: Direction) -> Int { way.along(@x, @y) + @extents[Int(way)].least }

pub fn Letter.end(self, way: Direction) -> Int { way.along(@x, @y) + @extents[Int(way)].most }

pub fn Letter.left(self) -> Int { @start(:right) / Direction.right.length }

pub fn Letter.right(self) -> Int { @end(:right) / Direction.right.length }

pub fn Letter.top(self) -> Int { @start(:below) / Direction.below.length }

pub fn Letter.bottom(self) -> Int { @end(:below) / Direction.below.length }

pub fn Letter.width(self) -> Int { @right() - @left() }

// Whether its strokes keep off the frame, when it's measured from `origin`.
pub fn Letter.fits_at(self, origin: Point, radius: Int) -> Bool {
  @lines.all(line => line.all(point => {
    is_off_the_frame(origin.x + @x + point.x, origin.y + @y + point.y, radius)
  }))
}

pub fn Letter.lines_at(self, origin: Point) -> List<List<Point>> {
  @lines.map(line => line.map(point => Point {
    x: origin.x + @x + point.x,
    y: origin.y + @y + point.y,
  }))
}

// The node is under one of its strokes.
pub spec fn Letter.covers(self, origin: Point, with_brush: Brush, node: Node) -> Bool {
  any line in @lines_at(origin) { with_brush.covers(line, node) }
}

pub proof fn Letter.misses_the_frame(self, origin: Point, with_brush: Brush, node: Node) {
  require @fits_at(origin, with_brush.width / 2) and @covers(origin, with_brush, node)
  claim not is_in_frame(node)

  prove every line in @lines_at(origin) {
    if with_brush.covers(line, node) { not is_in_frame(node) }
  } by {
    if with_brush.covers(line, node) { with_brush.misses_the_frame(line, node) }
  }
}

pub spec fn Letter.lies_between(self, top: Int, bottom: Int) -> Bool {
  Direction.below.along(0, top) <= @start(:below)
    and @end(:below) <= Direction.below.along(0, bottom)
}

pub spec fn Letter.is_moved_from(self, before: Letter, across: Int, down: Int) -> Bool {
  @lines == before.lines
    and @extents == before.extents
    and @x == before.x + across
    and @y == before.y + down
}

// In some direction, all of its lines are this far beyond all of the other's.
pub spec fn Letter.is_clear_of(self, earlier: Letter, distance: Int) -> Bool {
  any way: Direction { earlier.end(way) + way.length * distance <= @start(way) }
}

// Moves right, if it has to, until its lines are this far from those of a letter before it.
pub fn Letter.keep_clear_of(edit self, earlier: Letter, distance: Int) {
  claim @is_clear_of(earlier, distance)
  claim @x >= old @x and identical(self, Letter { ..old self, x: @x })

  var step = @step_to_clear(earlier, distance, :right)
  for way in Direction.all {
    if way != :below { step = min(step, @step_to_clear(earlier, distance, way)) }
  }

  @x += max(step, 0)
}

fn Letter.step_to_clear(self, earlier: Letter, distance: Int, way: Direction) -> Int {
  require way != :below

  (earlier.end(way) + way.length * distance - @start(way)).ceil_div(way.across)
}

// Letters whose lines are clear of each other have this gap between their strokes.
pub proof fn Letter.leaves_a_gap(
  self,
  earlier: Letter,
  origin: Point,
  with_brush: Brush,
  gap: Int,
  mine: Node,
  theirs: Node,
) {
  require gap >= 0 and @is_clear_of(earlier, gap + with_brush.width + 4)
  require @covers(origin, with_brush, mine) and earlier.covers(origin, with_brush, theirs)
  claim grid.position(mine).squared_distance(grid.position(theirs)) >= gap * gap

  prove every way: Direction {
    if earlier.end(way) + way.length * (gap + with_brush.width + 4) <= @start(way) {
      grid.position(mine).squared_distance(grid.position(theirs)) >= gap * gap
    }
  } by {
    if earlier.end(way) + way.length * (gap + with_brush.width + 4) <= @start(way) {
      @bounds_its_strokes(way, origin, with_brush, mine)
      earlier.bounds_its_strokes(way, origin, with_brush, theirs)
      way.keeps_apart(grid.position(theirs), grid.position(mine), gap)
    }
  }
}

proof fn Letter.bounds_its_strokes(
  self,
  way: Direction,
  origin: Point,
  with_brush: Brush,
  node: Node,
) {
  require @covers(origin, with_brush, node)

  spec least = way.along(origin.x, origin.y) + @start(way)
  spec most = way.along(origin.x, origin.y) + @end(way)
  spec reach = way.length * (with_brush.width / 2 + 2)
  claim way.has_between(least - reach, most + reach, grid.position(node))

  prove every line in @lines_at(origin) {
    if with_brush.covers(line, node) {
      way.has_between(least - reach, most + reach, grid.position(node))
    }
  } by {
    if with_brush.covers(line, node) { way.bounds_a_stroke(least, most, with_brush, line, node) }
  }
}
