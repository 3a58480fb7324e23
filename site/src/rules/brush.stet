// What a stroke of the brush does to the sheet.
import ./geometry { Point, millimeter }
import ./grid { Node, node_count }
import ./joined { are_joined }
import ./pieces { Pieces, mainland, pieces_are_apart }
import ./sheet { Disc, Sheet, is_in_frame, is_off_the_frame }

// A loose scrap of under about 4 mm², going by its nodes, is too small to hold. It goes out with
// the waste, and isn't an island.
const least_island_nodes = 4 * millimeter * millimeter / (grid.pitch * grid.pitch)

pub type Effect = cut | patch

pub data Brush { effect: Effect, width: Int } where width > 0

// The middles of the discs that are laid from the point before this one, up to this one.
pub fn Brush.centers_up_to(self, points: [Point], i: Int) -> List<Point> {
  require 0 <= i < points.size

  // Discs that are this close together leave an edge that's smooth to about 0.02 mm.
  geometry.dots_between(points[max(i - 1, 0)], points[i], max(40, @width / 2 / 8))
}

fn Brush.disc_at(self, center: Point) -> Disc { Disc { center, radius: @width / 2 } }

// The node is under a stroke through these points.
pub spec fn Brush.covers(self, points: [Point], node: Node) -> Bool {
  any i in 0..points.size { @covers_any(@centers_up_to(points, i), node) }
}

pub spec fn Brush.covers_any(self, centers: [Point], node: Node) -> Bool {
  any center in centers {
    grid.position(node).squared_distance(center) <= (@width / 2) * (@width / 2)
  }
}

// Whether a node is material after a stroke, given whether it was before.
pub spec fn Effect.leaves(self, node: Node, had: Bool, is_covered: Bool) -> Bool {
  match self {
    :cut => had and (is_in_frame(node) or not is_covered)
    :patch => had or is_covered
  }
}

// Draws straight from each point to the next. A single point leaves a dot.
pub fn Brush.draw(self, edit sheet: Sheet, points: [Point]) {
  claim every node: Node {
    sheet.has(node) == @effect.leaves(node, (old sheet).has(node), @covers(points, node))
  }

  for i in 0..points.size {
    invariant every node: Node {
      sheet.has(node) == @effect.leaves(node, (old sheet).has(node), any done in 0..i {
        @covers_any(@centers_up_to(points, done), node)
      })
    }

    @stamp(edit sheet, @centers_up_to(points, i))
  }
}

fn Brush.stamp(self, edit sheet: Sheet, centers: [Point]) {
  claim every node: Node {
    sheet.has(node) == @effect.leaves(node, (old sheet).has(node), @covers_any(centers, node))
  }

  for center in centers {
    match @effect {
      :cut => sheet.cut(@disc_at(center))
      :patch => sheet.fill(@disc_at(center))
    }
  }
}

// A stroke keeps off the frame all the way, if it does at each of its points.
pub proof fn Brush.misses_the_frame(self, points: [Point], node: Node) {
  require every point in points { is_off_the_frame(point.x, point.y, @width / 2) }
  require @covers(points, node)
  claim not is_in_frame(node)

  prove every center: Point {
    if is_off_the_frame(center.x, center.y, @width / 2) and @disc_at(center).covers(node) {
      not is_in_frame(node)
    }
  } by {
    if is_off_the_frame(center.x, center.y, @width / 2) and @disc_at(center).covers(node) {
      @disc_at(center).misses_the_frame(node)
    }
  }
}

// The node is in a loose piece of under 16 nodes. This is the README's rule, so it has a number of
// its own.
pub spec fn is_in_a_crumb(sheet: Sheet, node: Node) -> Bool {
  sheet.has(node) and not are_joined(sheet, node, 0) and joined.piece_size(sheet, node) < 16
}

// Scribbling leaves specks between its strokes, and each of them would otherwise get a bridge.
pub fn sweep_crumbs(edit sheet: Sheet) {
  claim never panics

  // Every crumb goes, and nothing else changes.
  claim every node: Node {
    sheet.level(node) == if is_in_a_crumb(old sheet, node) { 0 } else { (old sheet).level(node) }
  }

  pieces = Pieces.of(sheet)
  if pieces.count() == 1 { return }

  sizes = pieces.sizes()
  if sizes.all(size => size >= least_island_nodes) { return }
  for node in 0..node_count {
    invariant every other: Node {
      sheet.level(other)
        == if other < node and is_in_a_crumb(old sheet, other) {
          0
        } else {
          (old sheet).level(other)
        }
    }

    proof frame_is_joined(pieces.sheet, node)
    prove if pieces.sheet.has(node) {
      (pieces.at(node) == mainland) == are_joined(pieces.sheet, node, 0)
    } by {
      pieces_are_apart(pieces, node, 0)
    }

    if sheet.has(node)
        and pieces.at(node) != mainland
        and sizes[pieces.at(node)] < least_island_nodes {
      sheet.remove(node)
    }
  }
}

// From anywhere in the frame, there's a way along it to the top left corner.
proof fn frame_is_joined(sheet: Sheet, node: Node) {
  claim if is_in_frame(node) { are_joined(sheet, node, 0) }
  decreases node

  if node > 0 and is_in_frame(node) {
    next = if grid.column_of(node) > 0 and is_in_frame(node - 1) {
      node - 1
    } else {
      node - grid.columns
    }

    frame_is_joined(sheet, next)
  }
}
