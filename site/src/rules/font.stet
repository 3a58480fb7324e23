// The shapes of the characters, as lines for a round brush to follow. They're worked out when the
// page is built, so they're the same on every device.
import ./geometry { Point }

// Each is drawn from its top left corner, in hundredths of the length of an I's line. What's kept
// is a hundred times finer.
const full_length = 10_000

// The tails of a Q and a comma hang lowest, and a W is widest.
const farthest = 11_200

type Coordinate = Int where 0 <= it <= farthest
type Line = List<(Coordinate, Coordinate)>

// The length of an I's line, which is its height without its two round ends.
pub type Stem = Int where 0 <= it <= 12_000

const glyphs: Map<Char, List<Line>> = Map.of(
  "ABCDEFGHIJKLMNOPQRSTUVWXYZ0123456789.,!?-':/".chars.list(),
  character => (character, draw(character)),
)

pub fn has(character: Char) -> Bool { glyphs.has(character) }

// There are none for a character that the font doesn't have, such as the space.
pub fn lines_of(character: Char, stem: Stem) -> List<List<Point>> {
  claim every line in result {
    every point in line { 0 <= point.y <= depth(stem) }
  }

  lines = glyphs.get(character) else return []
  lines.map(line => line.map(((x, y)) => Point { x: scaled(x, stem), y: scaled(y, stem) }))
}

// No line goes lower than this.
pub fn depth(stem: Stem) -> Int { scaled(farthest, stem) }

fn scaled(coordinate: Coordinate, stem: Stem) -> Int { coordinate * stem / full_length }

// The thickest strokes are 25 wide here. So lines that mustn't meet are well over 25 apart, and
// each middle is roomy enough not to be swept away as a crumb at the least height.
table draw(character: Char) -> List<Line> {
  'A'  => [through([(0, 100), (31, 0), (43, 0), (74, 100)]), through([(8, 74), (66, 74)])]
  'B'  => [upright(0), bowl(0, 48, 53), bowl(48, 100, 57)]
  'C'  => [arc(33, 50, 33, 50, 42, 318)]
  'D'  => [upright(0), through([(0, 0)]) + arc(16, 50, 43, 50, -90, 90) + through([(0, 100)])]
  'E'  => [through([(48, 0), (0, 0), (0, 100), (48, 100)]), through([(0, 50), (40, 50)])]
  'F'  => [through([(48, 0), (0, 0), (0, 100)]), through([(0, 50), (40, 50)])]
  'G'  => [arc(32, 50, 32, 50, 314, 90) + arc(32, 66, 32, 34, 90, 0) + through([(64, 56), (38, 56)])]
  'H'  => [upright(0), upright(54), through([(0, 50), (54, 50)])]
  'I'  => [upright(0)]
  'J'  => [through([(44, 0)]) + arc(22, 75, 22, 25, 0, 175)]
  'K'  => [upright(0), through([(52, 0), (0, 62)]), through([(17, 42), (55, 100)])]
  'L'  => [through([(0, 0), (0, 100), (46, 100)])]
  'M'  => [through([(0, 100), (0, 0), (39, 68), (78, 0), (78, 100)])]
  'N'  => [through([(0, 100), (0, 0), (58, 100), (58, 0)])]
  'O'  => [arc(32, 50, 32, 50, 0, 360)]
  'P'  => [upright(0), bowl(0, 56, 55)]
  'Q'  => [arc(32, 50, 32, 50, 0, 360), through([(39, 79), (64, 112)])]
  'R'  => [upright(0), bowl(0, 54, 55), through([(27, 54), (56, 100)])]
  'S'  => [arc(29, 24, 26, 24, -25, -245) + arc(28, 75, 28, 25, -65, 155)]
  'T'  => [through([(0, 0), (60, 0)]), upright(30)]
  'U'  => [through([(56, 0)]) + arc(28, 70, 28, 30, 0, 180) + through([(0, 0)])]
  'V'  => [through([(0, 0), (34, 100), (68, 0)])]
  'W'  => [through([(0, 0), (25, 100), (53, 14), (81, 100), (106, 0)])]
  'X'  => [through([(0, 0), (60, 100)]), through([(60, 0), (0, 100)])]
  'Y'  => [through([(0, 0), (32, 55), (64, 0)]), through([(32, 55), (32, 100)])]
  'Z'  => [through([(2, 0), (54, 0), (0, 100), (55, 100)])]
  '0'  => [arc(26, 30, 26, 30, 180, 360) + arc(26, 70, 26, 30, 0, 180) + through([(0, 30)])]
  '1'  => [through([(0, 22), (26, 0), (26, 100)])]
  '2'  => [arc(26, 26, 25, 26, 195, 400) + through([(0, 100), (53, 100)])]
  '3'  => [arc(25, 24, 24, 24, -155, 90), arc(25, 74, 28, 26, -90, 153)]
  '4'  => [through([(56, 100), (56, 0), (44, 0), (0, 75), (70, 75)])]
  '5'  => [through([(49, 0), (7, 0)]) + arc(23, 69, 31, 31, -130, 137)]
  '6'  => [arc(29, 71, 29, 29, 0, 360), through([(36, 0), (3, 58)])]
  '7'  => [through([(0, 0), (54, 0), (17, 100)])]
  '8'  => [arc(29, 24, 26, 24, 0, 360), arc(29, 74, 29, 26, 0, 360)]
  '9'  => [arc(29, 29, 29, 29, 0, 360), through([(22, 100), (55, 42)])]
  '.'  => [through([(0, 100)])]
  ','  => [through([(8, 92), (0, 112)])]
  '!'  => [through([(0, 0), (0, 51)]), through([(0, 100)])]
  '?'  => [arc(24, 20, 24, 20, 185, 415) + arc(37, 51, 14, 13, 240, 180), through([(23, 100)])]
  '-'  => [through([(0, 56), (32, 56)])]
  '\'' => [through([(0, 0), (0, 24)])]
  ':'  => [through([(0, 36)]), through([(0, 100)])]
  '/'  => [through([(40, 0), (0, 100)])]
  else => panic("there's no glyph for {character}")
}

fn through(corners: [(Int, Int)]) -> Line {
  corners.map(((x, y)) => (Coordinate(100 * x), Coordinate(100 * y)))
}

fn upright(x: Int) -> Line { through([(x, 0), (x, 100)]) }

// Out from an upright at the left, round a half circle, and back.
fn bowl(top: Int, bottom: Int, right: Int) -> Line {
  radius = (bottom - top) / 2
  through([(0, top)])
    + arc(right - radius, top + radius, radius, radius, -90, 90)
    + through([(0, bottom)])
}

// Part of an ellipse round (x, y). Its angles are in degrees, clockwise from the right.
fn arc(x: Int, y: Int, half_width: Int, half_height: Int, from: Int, to: Int) -> Line {
  steps = (to - from).abs().ceil_div(5)
  List.filled_by(steps + 1, step => {
    angle = (F64(from) + F64((to - from) * step) / F64(steps)).to_radians()
    (fine(F64(x) + F64(half_width) * angle.cos()), fine(F64(y) + F64(half_height) * angle.sin()))
  })
}

fn fine(hundredths: F64) -> Coordinate { Coordinate((100.0 * hundredths).round().to_int_clamped()) }
