// A slow model of where a sheet has slivers, which shares nothing with the search for them. It
// tries a root between every two of an outline's points.
import ./geometry { Point }
import ./helpers { cross, lines_of }
import ./outline { Outline }
import ./sheet { Sheet }

// `root` is the middle of its root.
pub data ModelSliver { root: Point, edge: List<Point> }

// The parts that reach at least `reach` from a root that's under `limit` wide. The defaults are the
// README's, with no margin.
pub fn model_slivers(sheet: Sheet, reach: Int = 1000, limit: Int = 150) -> List<ModelSliver> {
  var parts = List<ModelSliver>()
  for hole in outline.outlines_of(sheet) {
    lines = lines_of([hole])
    for first, from in hole.points {
      for steps in 2..hole.points.size {
        to = hole.at(first + steps)
        if from.squared_distance(to) >= limit * limit { continue }
        part = ModelSliver {
          root: from.halfway_to(to),
          edge: List.filled_by(steps + 1, i => hole.at(first + i)),
        }

        if part.edge.any(point => point.squared_distance(part.root) >= reach * reach)
            and Outline { points: part.edge }.area() > 0.0
            and not lines.any(line => cross(line, (from, to))) {
          parts.push(part)
        }
      }
    }
  }

  parts
}
