import ./helpers { at, cut_disc, cut_line, fill_disc }

// The shortest bridge from the first island to anything else.
fn way_out(sheet: Sheet) -> Bridge {
  found = Pieces.of(sheet)
  is_chosen = List.filled_by(found.count(), piece => piece == 1)
  shortest_way_out(found, shore.index_of(sheet), is_chosen, Bridge {
    from: found.first_nodes[1],
    to: 0,
  })
}

test "an island that's off center is bridged on its nearest side" {
  var sheet = Sheet()
  cut_disc(edit sheet, at(50.0, 50.0), 20.0)
  fill_disc(edit sheet, at(50.0, 58.0), 5.0)
  bridge = way_out(sheet)
  expect bridge.start() == at(50.0, 63.0) and bridge.end().y == 7000 and bridge.length() == 702
}

test "of equally short bridges, one that's clear of the corners is chosen" {
  var sheet = Sheet()
  corners = [at(40.0, 40.0), at(80.0, 40.0), at(80.0, 80.0), at(40.0, 80.0), at(40.0, 40.0)]
  cut_line(edit sheet, 6.4, corners)
  bridge = way_out(sheet)
  expect bridge.length() <= 700
  expect corners.all(corner => corner.distance(bridge.start()) > 700)
}
