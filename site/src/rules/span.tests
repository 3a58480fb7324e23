import ./helpers { at, cut_line, cut_ring }

fn letter_o() -> Pieces {
  var sheet = Sheet()
  cut_ring(edit sheet, at(50.0, 50.0), 5.0, 11.0)
  Pieces.of(sheet)
}

test "anywhere on an O, or just beside it, the bridge goes straight across to the middle" {
  pieces = letter_o()
  for degrees in 0..360 by 25 {
    for radius in [400, 530, 800, 1070, 1200] {
      angle = F64(degrees).to_radians()
      bridge = bridge_at(pieces, at(50.0, 50.0).moved(angle, radius)) else panic("no bridge")
      expect pieces.at(bridge.from) != pieces.at(bridge.to) and bridge.length() < 720
      expect bridge.middle().distance(at(50.0, 50.0).moved(angle, 800)) < 250
    }
  }
}

test "there's no bridge far from a cut, or off the sheet" {
  expect bridge_at(letter_o(), at(50.0, 50.0)) is none
  expect bridge_at(letter_o(), at(-3.0, 50.0)) is none
}

test "a slit is crossed at a right angle" {
  var sheet = Sheet()
  cut_line(edit sheet, 6.4, [at(30.0, 50.0), at(90.0, 50.0)])
  bridge = bridge_at(Pieces.of(sheet), at(60.0, 51.0)) else panic("no bridge")
  expect (bridge.start(), bridge.end()) == (at(60.0, 46.5), at(60.0, 53.5))
}
