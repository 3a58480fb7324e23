import ./helpers { at, cut_disc, cut_line, fill_disc, patch_line }

test "a stroke cuts all the way between its points, and is as wide as the brush" {
  var sheet = Sheet()
  cut_line(edit sheet, 6.4, [at(30.0, 50.0), at(150.0, 50.0)])
  for x in 30..=150 {
    expect not sheet.has_point(at(F64(x), 47.0)) and not sheet.has_point(at(F64(x), 53.0))
    expect sheet.has_point(at(F64(x), 46.5)) and sheet.has_point(at(F64(x), 53.5))
  }
}

test "a single point leaves a dot, and a patch covers it again" {
  var sheet = Sheet()
  cut_line(edit sheet, 4.0, [at(30.0, 50.0)])
  expect not sheet.has_point(at(31.5, 50.0))
  patch_line(edit sheet, 5.0, [at(30.0, 50.0)])
  expect node_count.all_below(node => sheet.has(node))
}

test "a crumb is swept away, but an island of the smallest brush's size stays" {
  var sheet = Sheet()
  cut_disc(edit sheet, at(50.0, 50.0), 20.0)
  fill_disc(edit sheet, at(45.0, 50.0), 1.0)
  fill_disc(edit sheet, at(55.0, 50.0), 1.5)
  sweep_crumbs(edit sheet)
  expect not sheet.has_point(at(45.0, 50.0))
  expect sheet.has_point(at(55.0, 50.0)) and Pieces.of(sheet).count() == 2
}
