import ./helpers { at }

test "a cut removes the disc, and nothing round it" {
  var sheet = Sheet()
  sheet.cut(Disc { center: at(50.0, 50.0), radius: 500 })
  expect not sheet.has_point(at(50.0, 50.0)) and not sheet.has_point(at(53.0, 54.0))
  expect sheet.has_point(at(55.5, 50.0)) and sheet.has_point(at(54.0, 54.0))
}

test "a fill puts material back" {
  var sheet = Sheet()
  sheet.cut(Disc { center: at(50.0, 50.0), radius: 1000 })
  sheet.fill(Disc { center: at(50.0, 50.0), radius: 300 })
  expect sheet.has_point(at(53.0, 50.0)) and not sheet.has_point(at(53.5, 50.0))
}

test "the frame can't be cut, even by a disc that's centered off the sheet" {
  var sheet = Sheet()
  sheet.cut(Disc { center: at(-5.0, 50.0), radius: 3000 })
  expect sheet.has_point(at(0.0, 50.0)) and sheet.has_point(at(8.0, 50.0))
  expect not sheet.has_point(at(8.5, 50.0))
}
