import ./helpers { at, cut_disc, cut_line, cut_ring, patch_line, stencil_of }
import ./outline
import ./sheet { Sheet }

fn necks_in(sheet: Sheet, width: Width = 300) -> List<Neck> {
  bridged = stencil_of(sheet, width: width).sheet
  necks_among(chords.chords_of(bridged, outline.outlines_of(bridged)), width)
}

test "a wall between two holes is a neck if it's narrower than a bridge" {
  var sheet = Sheet()
  cut_disc(edit sheet, at(40.0, 50.0), 10.0)
  cut_disc(edit sheet, at(62.4, 50.0), 10.0)
  expect necks_in(sheet, width: 200).is_empty()
  [neck] = necks_in(sheet) else panic("there should be one neck")
  expect neck.center.distance(at(51.2, 50.0)) < 60 and (neck.width - 240).abs() <= 3
}

test "a long wall is one neck, however thin it is and whichever way it runs" {
  gap = each(80, 150, 250)
  angle = F64(each(0, 20, 45, 90, 130)).to_radians()
  var sheet = Sheet()
  for start in [at(100.0, 75.0), at(100.0, 75.0).moved(angle + 90.0.to_radians(), 600 + gap)] {
    cut_line(edit sheet, 6.0, [start, start.moved(angle, 4000)])
  }

  [neck] = necks_in(sheet) else panic("there should be one neck")
  expect (neck.width - gap).abs() <= 15
}

test "a thin stalk that holds a head is a neck" {
  var sheet = Sheet()
  cut_ring(edit sheet, at(50.0, 50.0), 6.0, 14.0)
  patch_line(edit sheet, 1.5, [at(50.0, 50.0), at(70.0, 50.0)])
  [neck] = necks_in(sheet) else panic("there should be one neck")
  expect 5600 <= neck.center.x <= 6400 and (neck.width - 150).abs() <= 6
}

test "bridges and the points of wedges aren't necks" {
  var sheet = Sheet()
  cut_ring(edit sheet, at(50.0, 50.0), 6.0, 14.0)
  cut_line(edit sheet, 4.0, [at(160.0, 90.0), at(90.0, 100.0), at(160.0, 110.0)])
  expect necks_in(sheet, width: each(200, 300, 600)).is_empty()
}

test "a small middle that hangs by a thread is a neck, at every width of bridge" {
  var sheet = Sheet()
  cut_line(edit sheet, 6.0, [at(50.0, 50.0), at(50.0, 61.0), at(61.0, 61.0), at(61.0, 50.0)])
  for x in [52.4, 58.6] { cut_line(edit sheet, 6.0, [at(x, 50.0)]) }

  necks = necks_in(sheet, width: 200 + 50 * each(0..9))
  expect necks.map(neck => (neck.center, neck.width)) == [(at(55.5, 50.0), 20)]
}

test "a wall is a neck once it's over 0.3 mm narrower than the bridges, at every width" {
  width = 200 + 50 * each(0..9)
  for (shortfall, count) in [(25, 0), (35, 1)] {
    var sheet = Sheet()
    cut_disc(edit sheet, at(40.0, 50.0), 10.0)
    cut_disc(edit sheet, at(60.0 + to_mm(width - shortfall), 50.0), 10.0)
    expect necks_in(sheet, width: width).size == count
  }
}
