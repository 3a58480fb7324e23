import ./helpers { at, cut_disc, cut_line, fill_disc, patch_line }

test "a stroke cuts all the way between its points, and is as wide as the brush" {
  var sheet = Sheet()
  cut_line(edit sheet, 6.4, [at(30.0, 50.0), at(150.0, 50.0)])
  for x in 30..=150 {
    expect not sheet.has_point(at(F64(x), 47.0)) and not sheet.has_point(at(F64(x), 53.0))
    expect sheet.has_point(at(F64(x), 46.5)) and sheet.has_point(at(F64(x), 53.5))
  }
}

test "a single point leaves a dot, and a patch covers it again" {
  var sheet = Sheet()
  cut_line(edit sheet, 4.0, [at(30.0, 50.0)])
  expect not sheet.has_point(at(31.5, 50.0))
  patch_line(edit sheet, 5.0, [at(30.0, 50.0)])
  expect node_count.all_below(node => sheet.has(node))
}

test "a crumb is swept away, but an island of the smallest brush's size stays" {
  var sheet = Sheet()
  cut_disc(edit sheet, at(50.0, 50.0), 20.0)
  fill_disc(edit sheet, at(45.0, 50.0), 1.0)
  fill_disc(edit sheet, at(55.0, 50.0), 1.5)
  sweep_crumbs(edit sheet)
  expect not sheet.has_point(at(45.0, 50.0))
  expect sheet.has_point(at(55.0, 50.0)) and Pieces.of(sheet).count() == 2
}

// A block that's four nodes wide, filled row by row from its top left corner.
fn fill_nodes(edit sheet: Sheet, corner: Point, count: Int) {
  for i in 0..count {
    fill_disc(edit sheet, Point { x: corner.x + i % 4 * 50, y: corner.y + i / 4 * 50 }, 0.0)
  }
}

test "a loose piece of 15 grid points is a crumb, and one of 16 is an island" {
  var sheet = Sheet()
  cut_disc(edit sheet, at(50.0, 50.0), 20.0)
  fill_nodes(edit sheet, at(55.0, 50.0), 16)
  without_crumb = copy sheet
  fill_nodes(edit sheet, at(45.0, 50.0), 15)
  expect Pieces.of(sheet).sizes()[1..] == [15, 16]

  sweep_crumbs(edit sheet)
  expect node_count.all_below(node => sheet.has(node) == without_crumb.has(node))
}

test "two crumbs that touch only at a corner don't add up to an island" {
  var sheet = Sheet()
  cut_disc(edit sheet, at(50.0, 50.0), 20.0)
  fill_nodes(edit sheet, at(50.0, 50.0), 12)
  fill_nodes(edit sheet, at(52.0, 51.5), 12)
  expect Pieces.of(sheet).count() == 3
  sweep_crumbs(edit sheet)
  expect Pieces.of(sheet).count() == 1
}
