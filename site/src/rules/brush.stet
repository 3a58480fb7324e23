// What a stroke of the brush does to the sheet.
import ./geometry { Point, millimeter }
import ./grid { node_count }
import ./pieces { Pieces, mainland }
import ./sheet { Disc, Sheet }

// A loose scrap of under about 4 mm², going by its nodes, is too small to hold. It goes out with
// the waste, and isn't an island.
const least_island_nodes = 4 * millimeter * millimeter / (grid.pitch * grid.pitch)

pub type Effect = cut | patch

pub data Brush { effect: Effect, width: Int } where width > 0

// Draws straight from each point to the next. A single point leaves a dot.
pub fn Brush.draw(self, edit sheet: Sheet, points: [Point]) {
  radius = @width / 2

  // Discs that are this close together leave an edge that's smooth to about 0.02 mm.
  spacing = max(40, radius / 8)
  for i, point in points {
    for center in geometry.dots_between(points[max(i - 1, 0)], point, spacing) {
      match @effect {
        :cut => sheet.cut(Disc { center, radius })
        :patch => sheet.fill(Disc { center, radius })
      }
    }
  }
}

// Scribbling leaves specks between its strokes, and each of them would otherwise get a bridge.
pub fn sweep_crumbs(edit sheet: Sheet) {
  pieces = Pieces.of(sheet)
  if pieces.count() == 1 { return }

  var sizes = List.filled(pieces.count(), 0)
  for node in 0..node_count {
    if sheet.has(node) { sizes[pieces.at(node)] += 1 }
  }

  if sizes.all(size => size >= least_island_nodes) { return }
  for node in 0..node_count {
    if sheet.has(node)
        and pieces.at(node) != mainland
        and sizes[pieces.at(node)] < least_island_nodes {
      sheet.remove(node)
    }
  }
}
