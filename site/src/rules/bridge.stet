// A bridge is a straight strip of material that's laid back across a cut.
import json { Json }
import ./geometry { Point }
import ./grid { Node, columns }
import ./joined { are_joined }
import ./sheet { Disc, Sheet }

pub const least_width = 200
pub const most_width = 600

pub type Width = Int where least_width <= it <= most_width

// A bridge is laid as a row of overlapping discs, which are this far apart at most.
const disc_spacing = 20

// Each disc is a little too large, which makes up for the scallops between them and for rounding.
const spare_radius = 5

pub data Bridge is Json { from: Node, to: Node }

pub fn Bridge.start(self) -> Point { grid.position(@from) }

pub fn Bridge.end(self) -> Point { grid.position(@to) }

pub fn Bridge.middle(self) -> Point { @start().halfway_to(@end()) }

pub fn Bridge.squared_length(self) -> Int {
  // The claims about the shortest bridge all measure by this, so it's checked against the grid.
  spec across = (@from % columns - @to % columns) * 50
  spec down = (@from / columns - @to / columns) * 50
  claim result == across * across + down * down

  @start().squared_distance(@end())
}

pub fn Bridge.length(self) -> Int { @start().distance(@end()) }

pub fn Bridge.center_line(self) -> List<Point> {
  // The claims about a bridge's width all measure from these dots. They run straight from end to
  // end, at most 0.2 mm apart.
  claim result.size >= 2 and result[0] == @start() and result[result.size - 1] == @end()
  claim every i in 1..result.size { geometry.are_close(result[i - 1], result[i], 20) }
  claim every i, dot in result {
    geometry.is_rounded_from(dot.x, @start().x, @end().x, i, result.size - 1)
      and geometry.is_rounded_from(dot.y, @start().y, @end().y, i, result.size - 1)
  }

  geometry.dots_between(@start(), @end(), disc_spacing)
}

// Whether the node is within `reach` of the bridge's center line.
pub spec fn Bridge.is_near(self, node: Node, reach: Int) -> Bool {
  any dot in @center_line() { grid.position(node).squared_distance(dot) <= reach * reach }
}

// The strip that's laid for a bridge reaches this far to each side.
pub fn half_width(width: Width) -> Int {
  claim width <= 2 * result <= width + 10

  width / 2 + spare_radius
}

pub fn Bridge.lay(self, edit sheet: Sheet, width: Width) {
  claim every node: Node {
    sheet.has(node) == ((old sheet).has(node) or @is_near(node, half_width(width)))
  }

  claim are_joined(sheet, @to, @from)
  claim every node: Node {
    if @is_near(node, half_width(width)) { are_joined(sheet, node, @from) }
  }

  radius = half_width(width)
  dots = @center_line()
  for at, center in dots {
    invariant every node: Node {
      sheet.has(node)
        == ((old sheet).has(node)
          or any i in 0..at { Disc { center: dots[i], radius }.covers(node) })
    }

    sheet.fill(Disc { center, radius })
  }

  prove every node: Node {
    if @is_near(node, radius) { are_joined(sheet, node, @from) }
  } by {
    prove every i in 0..dots.size {
      if Disc { center: dots[i], radius }.covers(node) { are_joined(sheet, node, @from) }
    } by {
      row_is_joined(sheet, dots, radius, i)
      disc_is_joined(sheet, Disc { center: dots[i], radius }, node)
    }
  }
}

pub proof fn Bridge.covers_its_center_line(self, dot: Point, width: Width) {
  require @center_line().has(dot)
  claim @is_near(grid.nearest_node(dot), half_width(width))

  covers_what_is_close(Disc { center: dot, radius: half_width(width) }, grid.nearest_node(dot))
}

spec fn has_disc(sheet: Sheet, disc: Disc) -> Bool {
  every node: Node {
    if disc.covers(node) { sheet.has(node) }
  }
}

// Each disc covers the middle of the next, so the middle of any of them is joined to the first.
proof fn row_is_joined(sheet: Sheet, dots: [Point], radius: Int, last: Int) {
  require 0 <= last < dots.size and least_width / 2 <= radius <= most_width
  require every dot in dots {
    grid.is_inside(dot) and has_disc(sheet, Disc { center: dot, radius })
  }

  require every i in 1..dots.size { geometry.are_close(dots[i - 1], dots[i], disc_spacing) }
  claim are_joined(sheet, grid.nearest_node(dots[last]), grid.nearest_node(dots[0]))
  decreases last

  if last > 0 {
    row_is_joined(sheet, dots, radius, last - 1)
    covers_what_is_close(Disc { center: dots[last - 1], radius }, grid.nearest_node(dots[last]))
    disc_is_joined(sheet, Disc { center: dots[last - 1], radius }, grid.nearest_node(dots[last]))
  }
}

proof fn covers_what_is_close(disc: Disc, node: Node) {
  require disc.radius >= least_width / 2
  require geometry.are_close(grid.position(node), disc.center, disc_spacing + grid.pitch / 2)
  claim disc.covers(node)
}

// From any node of a disc, each step toward its middle stays inside it.
proof fn disc_is_joined(sheet: Sheet, disc: Disc, node: Node) {
  require has_disc(sheet, disc) and disc.covers(node) and grid.is_inside(disc.center)
  claim are_joined(sheet, node, grid.nearest_node(disc.center))
  decreases grid.steps_between(node, grid.nearest_node(disc.center))

  if node != grid.nearest_node(disc.center) {
    next = grid.step_toward(node, grid.nearest_node(disc.center))
    disc_is_joined(sheet, disc, next)
    prove are_joined(sheet, node, next)
  }
}
