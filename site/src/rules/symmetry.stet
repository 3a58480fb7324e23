// Repeats a line across the middle of the sheet, or round it.
import math { pi }
import ./geometry { Point }
import ./grid

pub const center = Point { x: grid.width / 2, y: grid.height / 2 }

pub table Symmetry | label: Str {
  single           | "Single"
  mirror           | "Mirror"
  sixfold          | "Sixfold"
}

// The line itself comes first.
pub fn Symmetry.copies(self, line: [Point]) -> List<List<Point>> {
  match self {
    :single => [line]
    :mirror => [line, mirrored(line, center.x)]
    :sixfold =>
      List.filled_by(6, sixths => line.map(point => turned(point, pi * F64(sixths) / 3.0)))
  }
}

pub fn mirrored(line: [Point], axis: Int) -> List<Point> {
  line.map(point => Point { ..point, x: 2 * axis - point.x })
}

fn turned(point: Point, angle: F64) -> Point {
  (x, y) = (geometry.to_mm(point.x - center.x), geometry.to_mm(point.y - center.y))
  Point.from_mm(
    geometry.to_mm(center.x) + x * angle.cos() - y * angle.sin(),
    geometry.to_mm(center.y) + x * angle.sin() + y * angle.cos(),
  )
}

test "a point is repeated in the mirror, or every 60 degrees" {
  line = [Point.from_mm(140.0, 75.0)]
  expect Symmetry.mirror.copies(line).map(it => it[0].x) == [14000, 6000]
  expect Symmetry.sixfold.copies(line).map(it => (it[0].x, it[0].y))
    == [(14000, 7500), (12000, 10964), (8000, 10964), (6000, 7500), (8000, 4036), (12000, 4036)]
}
