// Words that have been set in letters of some size, ready to be put on the sheet.
import ./bridge { Width }
import ./brush { Brush, Effect }
import ./design { Design }
import ./font { Stem }
import ./geometry { Point, millimeter }
import ./grid { Node }
import ./letter { Letter }
import ./sheet { is_in_frame }
import ./symmetry
import ./words { Words }

pub const least_height_mm = 15
pub const most_height_mm = 120

pub type Height = Int where least_height_mm <= it <= most_height_mm

// The gaps are a little wider than they have to be, which makes up for rounding.
const spare_gap = 10

// The gap between letters, in fourteenths of their height. Normal is as in the owl's HOOT.
pub table Spacing | label: Str | fourteenths: Int {
  tight           | "Tight"    | 1
  normal          | "Normal"   | 2
  wide            | "Wide"     | 4
}

pub data Style { height_mm: Height, brush_mm: Int, spacing: Spacing, bridge_width: Width }
  where brush_mm > 0

fn Style.height(self) -> Int { @height_mm * millimeter }

pub fn Style.thickness(self) -> Int {
  if @brush_mm <= @height_mm / 5 { @brush_mm * millimeter } else { @height() / 5 }
}

fn Style.brush(self, effect: Effect) -> Brush { Brush { effect, width: @thickness() } }

fn Style.stem(self) -> Stem { @height() - @thickness() }

// The sheet that's left between two letters. Even a tight gap is as wide as the bridges.
fn Style.gap(self) -> Int {
  max(@height() * @spacing.fourteenths / 14, @bridge_width) + spare_gap
}

// The same gap, from the center of one stroke to the center of the other.
fn Style.distance(self) -> Int { @gap() + @thickness() }

// Lines are the normal distance apart, whatever the spacing within them.
fn Style.line_distance(self) -> Int { Style { ..self, spacing: :normal }.distance() }

// How near two letters may come, on one line or two.
spec fn Style.least_distance(self) -> Int { min(@distance(), @line_distance()) }

// What a space adds to the gap.
fn Style.space(self) -> Int { @gap() + @height() / 4 }

// The letters are in reading order, and are measured from the middle of them all.
pub type Lettering {
  pub readonly letters: List<Letter>,
  pub readonly style: Style,
  pub readonly unknown: Text?,
}
  claim are_spaced(@letters, @style.least_distance())

spec fn are_spaced(letters: [Letter], distance: Int) -> Bool {
  every later in 0..letters.size {
    every earlier in 0..later { letters[later].is_clear_of(letters[earlier], distance) }
  }
}

// No character comes nearer to another than the bridges' width.
pub proof fn Lettering.keeps_its_letters_apart(
  self,
  middle: Point,
  effect: Effect,
  first: Int,
  second: Int,
  a: Node,
  b: Node,
) {
  require 0 <= first < second < @letters.size
  require @letters[first].covers(middle, @style.brush(effect), a)
  require @letters[second].covers(middle, @style.brush(effect), b)
  claim grid.position(b).squared_distance(grid.position(a))
    >= @style.bridge_width * @style.bridge_width

  @letters[second].leaves_a_gap(
    @letters[first],
    middle,
    @style.brush(effect),
    @style.bridge_width,
    b,
    a,
  )
}

pub fn Lettering.new(words: Words, style: Style) -> Lettering {
  claim result.style == style and result.unknown == words.unknown

  var letters = List<Letter>(), y = 0
  for characters in words.lines {
    invariant y >= 0 and are_spaced(letters, style.least_distance())
    invariant every it in letters { it.lies_between(0, y - style.line_distance()) }

    var line = line_of(characters, style)
    shift(edit line, -middle_across(line), y)
    letters.append(line)
    y += font.depth(style.stem()) + style.line_distance()
  }

  shift(edit letters, 0, -middle_down(letters))
  Lettering { letters, style, unknown: words.unknown }
}

pub fn Lettering.fits_at(self, middle: Point) -> Bool {
  @letters.all(it => it.fits_at(middle, @style.thickness() / 2))
}

pub fn Lettering.can_be_drawn_at(self, middle: Point) -> Bool {
  not @letters.is_empty() and @unknown is none and @fits_at(middle)
}

// Lettering as it lies on the sheet, without the settings that led to it. Several can give the same
// strokes, as every spacing does for a lone letter.
pub type Imprint { letters: List<Letter>, thickness: Int, middle: Point }

pub fn Lettering.imprint_at(self, middle: Point) -> Imprint {
  Imprint { letters: @letters, thickness: @style.thickness(), middle }
}

// Cuts or patches every stroke, or else none of them.
pub fn Lettering.draw(self, edit design: Design, effect: Effect, middle: Point) {
  claim if @unknown is not none or not @fits_at(middle) { identical(design, old design) }

  // No letter is clipped: all that's under its strokes is cut away.
  claim if effect == :cut and @unknown is none and @fits_at(middle) {
    every it in @letters {
      every node: Node {
        if it.covers(middle, @style.brush(:cut), node) { not design.sheet.has(node) }
      }
    }
  }

  if not @can_be_drawn_at(middle) { return }
  prove every it in @letters {
    every node: Node {
      if it.covers(middle, @style.brush(effect), node) { not is_in_frame(node) }
    }
  } by {
    if it.covers(middle, @style.brush(effect), node) {
      it.misses_the_frame(middle, @style.brush(effect), node)
    }
  }

  design.draw(@style.brush(effect), @letters.flat_map(it => it.lines_at(middle)))
}

// The greatest height at which the words fit in the sheet's middle, or else the least there is.
// Taller letters never take less room, so the range is halved until one height is left.
pub fn fitted_height(words: Words, style: Style) -> Height {
  claim result == 15 or fits_when_centered(words, style, result)
  claim result == 120 or not fits_when_centered(words, style, result + 1)

  var low = least_height_mm, high = most_height_mm
  while low < high {
    invariant 15 <= low <= high <= 120
    invariant low == 15 or fits_when_centered(words, style, low)
    invariant high == 120 or not fits_when_centered(words, style, high + 1)

    tried = (low + high + 1) / 2
    if fits_when_centered(words, style, tried) { low = tried } else { high = tried - 1 }
  }

  low
}

fn fits_when_centered(words: Words, style: Style, height_mm: Height) -> Bool {
  Lettering(words, Style { ..style, height_mm }).fits_at(symmetry.center)
}

fn line_of(characters: [Char], style: Style) -> List<Letter> {
  claim are_spaced(result, style.distance())
  claim every it in result { it.lies_between(0, font.depth(style.stem())) }

  var line = List<Letter>(), spaces = 0
  for character in characters {
    invariant are_spaced(line, style.distance())
    invariant every it in line { it.lies_between(0, font.depth(style.stem())) }

    if character == ' ' {
      spaces += 1
      continue
    }

    var next = Letter(character, style.stem())
    if line.last() is some(last) {
      // Within a word, a letter may lean over the one before it, but only by half of either.
      extra = if spaces > 0 { spaces * style.space() } else { -min(last.width(), next.width()) / 2 }
      next.x = last.right() + style.distance() + extra - next.left()
    }

    for at, earlier in line {
      invariant next.lies_between(0, font.depth(style.stem()))
      invariant every i in 0..at { next.is_clear_of(line[i], style.distance()) }

      next.keep_clear_of(earlier, style.distance())
    }

    line.push(next)
    spaces = 0
  }

  line
}

fn shift(edit letters: List<Letter>, across: Int, down: Int) {
  claim letters.size == (old letters).size
  claim every i, it in letters { it.is_moved_from((old letters)[i], across, down) }

  for edit moved in letters {
    moved.x += across
    moved.y += down
  }
}

fn middle_across(letters: [Letter]) -> Int {
  halfway(letters.map(it => it.left()), letters.map(it => it.right()))
}

fn middle_down(letters: [Letter]) -> Int {
  halfway(letters.map(it => it.top()), letters.map(it => it.bottom()))
}

fn halfway(starts: [Int], ends: [Int]) -> Int { ((starts.min() else 0) + (ends.max() else 0)) / 2 }
