// A slow model of where a sheet has tongues, which shares nothing with the search for them. It
// tries a root between every two of an outline's points, taking one point in three.
import ./geometry { Point }
import ./helpers { cross, lines_of }
import ./outline { Outline }
import ./sheet { Sheet }

pub data ModelTongue { root: (Point, Point), edge: List<Point> }

// The parts that are a tenth past each of the README's limits for a tongue.
pub fn model_tongues(sheet: Sheet) -> List<ModelTongue> {
  var parts = List<ModelTongue>()
  for hole in outline.outlines_of(sheet) {
    lines = lines_of([hole])
    for first in 0..hole.points.size by 3 {
      for steps in 3..hole.points.size by 3 {
        (from, to) = (hole.at(first), hole.at(first + steps))
        if from.squared_distance(to) > 1080 * 1080 { continue }
        edge = List.filled_by(steps + 1, i => hole.at(first + i))
        needed = max(3300, from.distance(to) * 66 / 10)
        if edge.any(point => point.squared_distance(from.halfway_to(to)) >= needed * needed)
            and Outline { points: edge }.area() > 0.0
            and not lines.any(line => cross(line, (from, to))) {
          parts.push(ModelTongue { root: (from, to), edge })
        }
      }
    }
  }

  parts
}
