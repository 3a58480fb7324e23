import ./brush { Brush }
import ./design { Design }
import ./pieces { Pieces }

const characters = "ABCDEFGHIJKLMNOPQRSTUVWXYZ0123456789.,!?-':/"

// How many islands the character should leave. This list doesn't come from the font.
fn middles_of(character: Char) -> Int {
  match character {
    'B' | '8' => 2
    'A' | 'D' | 'O' | 'P' | 'Q' | 'R' | '0' | '4' | '6' | '9' => 1
    else => 0
  }
}

// Cuts a copy of the character with its top left corner at each point, and counts the islands.
fn islands_of(character: Char, height: Int, thickness: Int, corners: [Point]) -> Int {
  lines = lines_of(character, height - thickness)
  var design = Design {}
  design.draw(
    Brush { effect: :cut, width: thickness },
    corners.flat_map(corner => lines.map(line => line.map(point => Point {
      x: corner.x + point.x,
      y: corner.y + point.y,
    }))),
  )

  Pieces.of(design.sheet).count() - 1
}

test "an I is one upright line, and a space has none" {
  expect lines_of('I', 2400) == [[Point { x: 0, y: 0 }, Point { x: 0, y: 2400 }]]
  expect lines_of(' ', 2400).is_empty() and not has('É') and not has('a')
}

test "every letter and digit is as tall as an I, but for the tail of a Q" {
  for character in characters[..36].chars {
    heights = lines_of(character, 10_000).flat_map(line => line.map(point => point.y))
    expect (character, (heights.min() else 99) < 5) == (character, true)
    expect (character, (heights.max() else 0) > 9995) == (character, true)
    expect ((heights.max() else 0) > 10_000) == (character == 'Q')
  }
}

test "each character has its middles, with the thinnest strokes and the thickest" {
  set_time_limit(3m)
  (height, thickness) = each((1500, 300), (3000, 300), (3000, 600), (10_000, 300), (10_000, 2000))
  for character in characters.chars {
    expect (character, islands_of(character, height, thickness, [Point { x: 2000, y: 2000 }]))
      == (character, middles_of(character))
  }
}

// Middles are smallest here, and whether one is a crumb depends on the nodes that fall in it.
test "at the least height, no character gains or loses a middle, however it lies on the grid" {
  set_time_limit(3m)
  corners = List.filled_by(49, i => Point { x: 1200 + i % 7 * 2007, y: 1200 + i / 7 * 1807 })
  for character in characters.chars {
    expect (character, islands_of(character, 1500, 300, corners))
      == (character, 49 * middles_of(character))
  }
}
