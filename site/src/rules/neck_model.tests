// A slow model of where a sheet has necks, which shares nothing with chords.stet or necks.stet. It
// tries every pair of points on the outlines.
import ./geometry { Point }
import ./helpers { encloses }
import ./outline { Outline }
import ./sheet { Sheet }

// A disc of this radius covers 4 mm², like the smallest island.
const least_head_radius = 113

pub data ModelNeck { middle: Point, width: Int }

// The places that are narrower than `limit`, and are either a wall between two holes, or hold a
// head that's at least twice their width.
pub fn model_necks(sheet: Sheet, limit: Int) -> List<ModelNeck> {
  outlines = outline.outlines_of(sheet)
  edge = outlines.flat_map(it => it.points)
  var places = List<ModelNeck>()
  for number, here in outlines {
    for other_number in number..outlines.size {
      for (i, j) in pinches(here, outlines[other_number], limit) {
        (from, to) = (here.points[i], outlines[other_number].points[j])
        place = ModelNeck { middle: from.halfway_to(to), width: from.distance(to) }
        is_in_a_hole = outlines.any(hole => encloses(hole.points, place.middle))
        if is_in_a_hole or not is_clear(edge, place.middle, place.width / 2 - 2) { continue }
        if number != other_number
            or has_head(
              sheet,
              edge,
              part_between(here, i, j),
              max(place.width, least_head_radius),
            ) {
          places.push(place)
        }
      }
    }
  }

  places
}

// The pairs of points, one from each outline, that are nearer than the pairs on either side.
fn pinches(a: Outline, b: Outline, limit: Int) -> List<(Int, Int)> {
  var pairs = List<(Int, Int)>()
  for i, from in a.points {
    for j, to in b.points {
      gap = from.squared_distance(to)
      if gap == 0 or gap > (limit - 1) * (limit - 1) { continue }
      if [-1, 0, 1].all(
        s => [-1, 0, 1].all(t => a.at(i + s).squared_distance(b.at(j + t)) >= gap)
      ) {
        pairs.push((i, j))
      }
    }
  }

  pairs
}

// The material that the outline goes round on its way from one point to another, if it does.
fn part_between(hole: Outline, first: Int, last: Int) -> List<Point> {
  part = Outline {
    points: List.filled_by((last - first).floor_mod(hole.points.size) + 1, i => hole.at(first + i)),
  }

  if part.area() > 0.0 { part.points } else { [] }
}

// Whether a disc of material with this radius has its middle in the part.
fn has_head(sheet: Sheet, edge: [Point], part: [Point], radius: Int) -> Bool {
  (across, down) = (part.map(point => point.x), part.map(point => point.y))
  for y in (down.min() else 0)..(down.max() else 0) by 25 {
    for x in (across.min() else 0)..(across.max() else 0) by 25 {
      center = Point { x, y }
      if sheet.has_point(center) and encloses(part, center) and is_clear(edge, center, radius) {
        return true
      }
    }
  }

  false
}

fn is_clear(edge: [Point], center: Point, radius: Int) -> Bool {
  edge.all(point => point.squared_distance(center) >= radius * radius)
}
