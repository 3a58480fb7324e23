// What a stroke of the brush does to the sheet.
import ./geometry { Point, millimeter }
import ./grid { Node, node_count }
import ./joined { are_joined }
import ./pieces { Pieces, mainland, pieces_are_apart }
import ./sheet { Disc, Sheet, is_in_frame }

// A loose scrap of under about 4 mm², going by its nodes, is too small to hold. It goes out with
// the waste, and isn't an island.
const least_island_nodes = 4 * millimeter * millimeter / (grid.pitch * grid.pitch)

pub type Effect = cut | patch

pub data Brush { effect: Effect, width: Int } where width > 0

// Draws straight from each point to the next. A single point leaves a dot.
pub fn Brush.draw(self, edit sheet: Sheet, points: [Point]) {
  radius = @width / 2

  // Discs that are this close together leave an edge that's smooth to about 0.02 mm.
  spacing = max(40, radius / 8)
  for i, point in points {
    for center in geometry.dots_between(points[max(i - 1, 0)], point, spacing) {
      match @effect {
        :cut => sheet.cut(Disc { center, radius })
        :patch => sheet.fill(Disc { center, radius })
      }
    }
  }
}

// The node is in a loose piece of under 16 nodes. This is the README's rule, so it has a number of
// its own.
pub spec fn is_in_a_crumb(sheet: Sheet, node: Node) -> Bool {
  sheet.has(node) and not are_joined(sheet, node, 0) and joined.piece_size(sheet, node) < 16
}

// Scribbling leaves specks between its strokes, and each of them would otherwise get a bridge.
pub fn sweep_crumbs(edit sheet: Sheet) {
  claim never panics

  // Every crumb goes, and nothing else changes.
  claim every node: Node {
    sheet.level(node) == if is_in_a_crumb(old sheet, node) { 0 } else { (old sheet).level(node) }
  }

  pieces = Pieces.of(sheet)
  if pieces.count() == 1 { return }

  sizes = pieces.sizes()
  if sizes.all(size => size >= least_island_nodes) { return }
  for node in 0..node_count {
    invariant every other: Node {
      sheet.level(other)
        == if other < node and is_in_a_crumb(old sheet, other) {
          0
        } else {
          (old sheet).level(other)
        }
    }

    proof frame_is_joined(pieces.sheet, node)
    prove if pieces.sheet.has(node) {
      (pieces.at(node) == mainland) == are_joined(pieces.sheet, node, 0)
    } by {
      pieces_are_apart(pieces, node, 0)
    }

    if sheet.has(node)
        and pieces.at(node) != mainland
        and sizes[pieces.at(node)] < least_island_nodes {
      sheet.remove(node)
    }
  }
}

// From anywhere in the frame, there's a way along it to the top left corner.
proof fn frame_is_joined(sheet: Sheet, node: Node) {
  claim if is_in_frame(node) { are_joined(sheet, node, 0) }
  decreases node

  if node > 0 and is_in_frame(node) {
    next = if grid.column_of(node) > 0 and is_in_frame(node - 1) {
      node - 1
    } else {
      node - grid.columns
    }

    frame_is_joined(sheet, next)
  }
}
