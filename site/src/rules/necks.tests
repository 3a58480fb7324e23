import ./helpers { at, cut_disc, cut_line, cut_ring, doodle, patch_line, stencil_of }
import ./neck_model { model_necks }
import ./outline
import ./sheet { Sheet }

fn necks_in(sheet: Sheet, width: Width = 300) -> List<Neck> {
  bridged = stencil_of(sheet, width: width).sheet
  necks_among(chords.chords_of(bridged, outline.outlines_of(bridged)), width)
}

test "a wall between two holes is a neck if it's narrower than a bridge" {
  var sheet = Sheet()
  cut_disc(edit sheet, at(40.0, 50.0), 10.0)
  cut_disc(edit sheet, at(62.4, 50.0), 10.0)
  expect necks_in(sheet, width: 200).is_empty()
  [neck] = necks_in(sheet) else panic("there should be one neck")
  expect neck.center.distance(at(51.2, 50.0)) < 60 and (neck.width - 240).abs() <= 3
}

test "a long wall is one neck, however thin it is and whichever way it runs" {
  gap = each(80, 150, 250)
  angle = F64(each(0, 20, 45, 90, 130)).to_radians()
  var sheet = Sheet()
  for start in [at(100.0, 75.0), at(100.0, 75.0).moved(angle + 90.0.to_radians(), 600 + gap)] {
    cut_line(edit sheet, 6.0, [start, start.moved(angle, 4000)])
  }

  [neck] = necks_in(sheet) else panic("there should be one neck")
  expect (neck.width - gap).abs() <= 15
}

test "a thin stalk that holds a head is a neck" {
  var sheet = Sheet()
  cut_ring(edit sheet, at(50.0, 50.0), 6.0, 14.0)
  patch_line(edit sheet, 1.5, [at(50.0, 50.0), at(70.0, 50.0)])
  [neck] = necks_in(sheet) else panic("there should be one neck")
  expect 5600 <= neck.center.x <= 6400 and (neck.width - 150).abs() <= 6
}

test "bridges and the points of wedges aren't necks" {
  var sheet = Sheet()
  cut_ring(edit sheet, at(50.0, 50.0), 6.0, 14.0)
  cut_line(edit sheet, 4.0, [at(160.0, 90.0), at(90.0, 100.0), at(160.0, 110.0)])
  expect necks_in(sheet, width: each(200, 300, 600)).is_empty()
}

test "a small middle that hangs by a thread is a neck, at every width of bridge" {
  var sheet = Sheet()
  cut_line(edit sheet, 6.0, [at(50.0, 50.0), at(50.0, 61.0), at(61.0, 61.0), at(61.0, 50.0)])
  for x in [52.4, 58.6] { cut_line(edit sheet, 6.0, [at(x, 50.0)]) }

  necks = necks_in(sheet, width: 200 + 50 * each(0..9))
  expect necks.map(neck => (neck.center, neck.width)) == [(at(55.5, 50.0), 20)]
}

test "a wall is a neck once it's over 0.3 mm narrower than the bridges, at every width" {
  width = 200 + 50 * each(0..9)
  for (shortfall, count) in [(25, 0), (35, 1)] {
    var sheet = Sheet()
    cut_disc(edit sheet, at(40.0, 50.0), 10.0)
    cut_disc(edit sheet, at(60.0 + to_mm(width - shortfall), 50.0), 10.0)
    expect necks_in(sheet, width: width).size == count
  }
}

test "a stalk is a neck even if its head has a long thin tail" {
  var sheet = Sheet()
  cut_disc(edit sheet, at(70.0, 50.0), 30.0)
  patch_line(edit sheet, 1.5, [at(38.0, 50.0), at(46.0, 50.0)])
  patch_line(edit sheet, 4.0, [at(46.0, 50.0)])
  patch_line(edit sheet, 1.0, [at(46.0, 50.0), at(70.0, 50.0)])
  [neck] = necks_in(sheet) else panic("there should be one neck")
  expect 4000 <= neck.center.x <= 4450 and (neck.width - 150).abs() <= 6
}

test "a thin tongue that never widens isn't a neck" {
  var sheet = Sheet()
  cut_disc(edit sheet, at(70.0, 50.0), 30.0)
  patch_line(edit sheet, each(1.5, 3.0), [at(38.0, 50.0), at(60.0, each(50.0, 57.0))])
  expect necks_in(sheet, width: 600).is_empty()
}

// Returns how many of the model's places were checked.
fn expect_the_models_necks(sheet: Sheet, width: Width) -> Int {
  places = model_necks(stencil_of(sheet, width: width).sheet, width - 30)
  middles = necks_in(sheet, width: width).flat_map(neck => neck.middles)
  expect places.filter(place => middles.all(dot => dot.distance(place.middle) > 50)) == []
  places.size
}

test "every thin place that holds something is flagged, at every width" {
  set_time_limit(120s)
  width = 200 + 50 * each(0..9)
  var checked = 0
  for seed in 0..6 { checked += expect_the_models_necks(doodle(seed), width) }
  expect checked >= 6
}

// Each of these is a doodle's seed, and a width.
test "necks that were once missed are flagged" {
  between_sharp_tips = [(24, 500), (132, 500), (144, 200)]
  beside_a_nearer_edge = [(179, 600), (483, 500)]
  under_a_ragged_head = [(134, 600), (403, 550), (614, 300)]
  for (seed, width) in between_sharp_tips[..] + beside_a_nearer_edge + under_a_ragged_head {
    expect expect_the_models_necks(doodle(seed), width) > 0
  }
}
