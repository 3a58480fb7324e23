import random
import ./helpers { at, cut_disc, cut_line, cut_ring }

fn letter_o() -> Pieces {
  var sheet = Sheet()
  cut_ring(edit sheet, at(50.0, 50.0), 5.0, 11.0)
  Pieces.of(sheet)
}

test "anywhere on an O, or just beside it, the bridge goes straight across to the middle" {
  pieces = letter_o()
  for degrees in 0..360 by 25 {
    for radius in [400, 530, 800, 1070, 1200] {
      angle = F64(degrees).to_radians()
      bridge = bridge_at(pieces, at(50.0, 50.0).moved(angle, radius)) else panic("no bridge")
      expect pieces.at(bridge.from) != pieces.at(bridge.to) and bridge.length() < 720
      expect bridge.middle().distance(at(50.0, 50.0).moved(angle, 800)) < 250
    }
  }
}

test "there's no bridge far from a cut, or off the sheet" {
  expect bridge_at(letter_o(), at(50.0, 50.0)) is none
  expect bridge_at(letter_o(), at(-3.0, 50.0)) is none
}

test "a slit is crossed at a right angle" {
  var sheet = Sheet()
  cut_line(edit sheet, 6.4, [at(30.0, 50.0), at(90.0, 50.0)])
  bridge = bridge_at(Pieces.of(sheet), at(60.0, 51.0)) else panic("no bridge")
  expect (bridge.start(), bridge.end()) == (at(60.0, 46.5), at(60.0, 53.5))
}

// What the far end of a straight cut comes to.
type Ending = round | frame | wide_hole | crossbar

test "anywhere on a straight cut, a bridge is at most three times as long as the cut is wide" {
  set_time_limit(4m)
  (width, ending) = (each(1.5, 3.0, 3.4, 4.0, 6.0, 12.0), each(Ending.all))
  var rng = random.new(geometry.from_mm(width))
  for turn in 0..8 {
    angle = if turn < 4 { F64(turn) * pi / 2.0 } else { rng.float() * 2.0 * pi }
    length = if ending == :frame { 15_000 } else { geometry.from_mm(4.0 * width) + rng.below(4000) }
    start = at(100.0 + rng.float(), 75.0 + rng.float())
    end = start.moved(angle, length)
    var sheet = Sheet()
    cut_line(edit sheet, width, [start, end])
    match ending {
      :round | :frame => {}
      :wide_hole => cut_disc(edit sheet, end.moved(angle, 3000), 30.0)
      :crossbar =>
        cut_line(edit sheet, width, [-2000, 2000].map(aside => end.moved(angle + pi / 2.0, aside)))
    }

    // Half of the clicks are round the near end, and a click may miss the cut by 2 mm.
    pieces = Pieces.of(sheet)
    radius = geometry.from_mm(width / 2.0)
    clear = if ending == :wide_hole { length - 2 * radius - 200 } else { length }
    for click in 0..120 {
      along = if click % 2 == 0 { 0 } else { rng.below(clear) }
      point = start.moved(angle, along).moved(rng.float() * 2.0 * pi, rng.below(radius + 200))
      if bridge_at(pieces, point) is some(bridge) {
        expect bridge.length() <= 3 * geometry.from_mm(width)
      } else {
        expect sheet.has_point(point) or [start, end].any(it => it.distance(point) < radius + 100)
      }
    }
  }
}
