import ./helpers { at }
import ./sheet { Disc }

test "an uncut sheet is one piece, and so is one with a hole" {
  var sheet = Sheet()
  expect Pieces.of(sheet).count() == 1
  sheet.cut(Disc { center: at(50.0, 50.0), radius: 1000 })
  expect Pieces.of(sheet).count() == 1
}

test "material in the middle of a hole is an island" {
  var sheet = Sheet()
  sheet.cut(Disc { center: at(50.0, 50.0), radius: 1000 })
  sheet.fill(Disc { center: at(50.0, 50.0), radius: 300 })
  pieces = Pieces.of(sheet)
  expect pieces.count() == 2
  expect pieces.at(grid.nearest_node(at(50.0, 50.0))) == 1
  expect pieces.at(grid.nearest_node(at(150.0, 100.0))) == mainland
}

test "material that touches only at a corner is two pieces" {
  var sheet = Sheet()
  sheet.cut(Disc { center: at(50.0, 50.0), radius: 1000 })
  sheet.fill(Disc { center: at(50.0, 50.0), radius: 0 })
  sheet.fill(Disc { center: at(50.5, 50.5), radius: 0 })
  expect Pieces.of(sheet).count() == 3
}
