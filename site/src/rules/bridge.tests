import ./helpers { at, cut_disc, fill_disc }
import ./pieces { Pieces }

test "a bridge is a strip of the chosen width, which joins its ends" {
  var sheet = Sheet()
  cut_disc(edit sheet, at(50.0, 50.0), 20.0)
  fill_disc(edit sheet, at(50.0, 50.0), 5.0)
  bridge = Bridge { from: grid.nearest_node(at(55.0, 50.0)), to: grid.nearest_node(at(70.5, 50.0)) }
  bridge.lay(edit sheet, 400)

  expect Pieces.of(sheet).count() == 1 and bridge.length() == 1550
  expect sheet.has_point(at(62.0, 48.0)) and sheet.has_point(at(62.0, 52.0))
  expect not sheet.has_point(at(62.0, 47.5)) and not sheet.has_point(at(62.0, 52.5))
}
