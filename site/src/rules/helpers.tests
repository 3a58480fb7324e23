// Shapes for the rules' tests to cut. All their lengths are in millimeters.
import ./brush { Brush }
import ./geometry { Point, from_mm }
import ./sheet { Disc, Sheet }

pub fn at(x: F64, y: F64) -> Point { Point.from_mm(x, y) }

pub fn cut_line(edit sheet: Sheet, width: F64, points: [Point]) {
  Brush { effect: :cut, width: from_mm(width) }.draw(edit sheet, points)
}

pub fn patch_line(edit sheet: Sheet, width: F64, points: [Point]) {
  Brush { effect: :patch, width: from_mm(width) }.draw(edit sheet, points)
}

pub fn cut_disc(edit sheet: Sheet, center: Point, radius: F64) {
  sheet.cut(Disc { center, radius: from_mm(radius) })
}

pub fn fill_disc(edit sheet: Sheet, center: Point, radius: F64) {
  sheet.fill(Disc { center, radius: from_mm(radius) })
}
