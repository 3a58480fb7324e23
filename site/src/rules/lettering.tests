import codec
import random
import sha256
import ./geometry { to_mm }
import ./helpers { at, cut_line, distance_to_line }
import ./outline { Outline }
import ./weak_spots

const characters = "ABCDEFGHIJKLMNOPQRSTUVWXYZ0123456789.,!?-':/"

fn set(
  typed: Str,
  height_mm: Height = 30,
  brush_mm: Int = 6,
  bridges: Width = 300,
  spacing: Spacing = :normal,
) -> Lettering {
  Lettering(Words.of(typed), Style { height_mm, brush_mm, spacing, bridge_width: bridges })
}

fn lines_in_place(it: Letter) -> List<List<Point>> { it.lines_at(Point { x: 0, y: 0 }) }

// The left, top, right and bottom of these letters' strokes, in millimeters.
fn box_round(letters: [Letter], thickness: Int) -> (F64, F64, F64, F64) {
  points = letters.flat_map(it => lines_in_place(it).flat_map(line => line))
  (xs, ys) = (points.map(point => point.x).sorted(), points.map(point => point.y).sorted())
  radius = thickness / 2
  (
    to_mm(xs[0] - radius),
    to_mm(ys[0] - radius),
    to_mm(xs[xs.size - 1] + radius),
    to_mm(ys[ys.size - 1] + radius),
  )
}

fn box_of(lettering: Lettering) -> (F64, F64, F64, F64) {
  box_round(lettering.letters, lettering.style.thickness())
}

// The slow model: the sheet between two letters, from every point of each to every line of the
// other.
fn gap_between(lettering: Lettering, first: Int, second: Int) -> F64 {
  var least = 1e9
  for (from, to) in [(first, second), (second, first)] {
    points = lines_in_place(lettering.letters[from]).flat_map(line => line)
    for line in lines_in_place(lettering.letters[to]) {
      for i, end in line {
        for point in points {
          least = min(least, distance_to_line(point, line[max(i - 1, 0)], end))
        }
      }
    }
  }

  least - to_mm(lettering.style.thickness())
}

test "an I is as tall as the height, and as thick as the brush or a fifth of the height" {
  expect box_of(set("I")) == (-3.0, -15.0, 3.0, 15.0)
  expect box_of(set("I", height_mm: 15)) == (-1.5, -7.5, 1.5, 7.5)
  expect box_of(set("I", height_mm: 100, brush_mm: 3)) == (-1.5, -50.0, 1.5, 50.0)
  expect box_of(set("I", height_mm: 101, brush_mm: 24)) == (-10.1, -50.5, 10.1, 50.5)
}

test "the middle is the middle of the strokes, and each line is centered on it" {
  expect box_of(set(".")) == (-3.0, -3.0, 3.0, 3.0)

  lettering = set("  WAX\n\n1, \nJQ")
  (_, top, _, bottom) = box_of(lettering)
  expect (top + bottom).abs() < 0.02
  for (from, to) in [(0, 3), (3, 5), (5, 7)] {
    (left, _, right, _) = box_round(lettering.letters[from..to], 600)
    expect (left + right).abs() < 0.02
  }
}

test "an empty line between two others takes up as much room as a full one" {
  expect box_of(set("I\n\nI")) == box_of(set("I\nI\nI"))
}

test "letters that lean are spaced like upright ones, and words are plainly apart" {
  upright = gap_between(set("HI"), 0, 1)
  for pair in ["OO", "HO", "AV", "VA", "LT", "AT", "AY", "WA", "7A", "LL", "TT"] {
    expect (pair, 0.99 < gap_between(set(pair), 0, 1) / upright < 1.5) == (pair, true)
  }

  for (height, bridges) in [(15, 200), (15, 600), (30, 300), (120, 200)] {
    for (first, second) in [("H", "I"), ("A", "V")] {
      within = gap_between(set(first + second, height_mm: height, bridges: bridges), 0, 1)
      between = gap_between(set("{first} {second}", height_mm: height, bridges: bridges), 0, 1)
      expect between > 2.5 * within
    }
  }
}

// How far a gap may be over what's asked for, in millimeters.
fn is_just_over(gap: F64, least: F64) -> Bool { least <= gap <= least + 0.25 }

test "the gap is a fourteenth, a seventh or two sevenths of the height, unless the bridges are wider" {
  (spacing, share) =
    each((Spacing.tight, 1.0 / 14.0), (Spacing.normal, 1.0 / 7.0), (Spacing.wide, 2.0 / 7.0))
  bridges: Width = each(200, 300, 450, 600)
  for height_mm in 15..=120 {
    lettering = set("HI I", height_mm: height_mm, bridges: bridges, spacing: spacing)
    gap = max(share * F64(height_mm), to_mm(bridges))
    expect is_just_over(gap_between(lettering, 0, 1), gap)
    expect is_just_over(gap_between(lettering, 1, 2), 2.0 * gap + F64(height_mm) / 4.0)
  }
}

test "a V leans over an A with any spacing, and the gap between them changes as any other does" {
  (spacing, gap) = each((Spacing.tight, 5.0), (Spacing.normal, 10.0), (Spacing.wide, 20.0))
  pair = set("AV", height_mm: 70, spacing: spacing)
  (a, v) = (box_round(pair.letters[..1], 600), box_round(pair.letters[1..], 600))
  expect v.0 - a.2 < gap - 10.0
  normal = gap_between(set("AV", height_mm: 70), 0, 1)
  expect (gap_between(pair, 0, 1) - normal - (gap - 10.0)).abs() < 0.1
}

test "any two characters side by side are in order, and a bridge's width apart" {
  set_time_limit(3m)
  spacing = each(Spacing.all)
  (height, brush, bridges) = each((15, 3, 600), (30, 24, 450), (120, 3, 200))
  for first in characters.chars {
    for second in characters.chars {
      pair = set(
        "{first}{second}",
        height_mm: height,
        brush_mm: brush,
        bridges: bridges,
        spacing: spacing,
      )
      expect gap_between(pair, 0, 1) >= to_mm(bridges)
      expect pair.letters[0].left() < pair.letters[1].left()
      expect pair.letters[0].right() < pair.letters[1].right()
    }
  }
}

// Small marks come up often, since the letters on either side of one could meet over it.
fn jumble(seed: Int, spacing: Spacing) -> (Words, Style) {
  var rng = random.new(seed), typed = ""
  choices = "{characters}..,,''--QQTTLL  \n\n\n\n\n\n"
  for _ in 0..14 { typed.push(choices[rng.below(choices.size)]) }
  style = Style {
    height_mm: 15 + rng.below(25),
    brush_mm: 3 + rng.below(6),
    spacing,
    bridge_width: 200 + 50 * rng.below(9),
  }

  (Words.of(typed), style)
}

test "no two characters of a jumble are nearer than a bridge's width, on one line or two" {
  set_time_limit(3m)
  (words, style) = jumble(each(0..40), each(Spacing.all))
  lettering = Lettering(words, style)
  for second in 0..lettering.letters.size {
    for first in 0..second {
      expect gap_between(lettering, first, second) >= to_mm(lettering.style.bridge_width)
    }
  }
}

test "the spacing only moves letters across, and leaves their shapes and the lines as they are" {
  (words, style) = jumble(each(0..40), each(Spacing.tight, Spacing.wide))
  (spaced, normal) =
    (Lettering(words, style), Lettering(words, Style { ..style, spacing: :normal }))
  expect spaced.letters.map(it => (it.lines, it.y)) == normal.letters.map(it => (it.lines, it.y))
  expect spaced.style.thickness() == normal.style.thickness()
}

fn cut(lettering: Lettering, middle: Point = symmetry.center) -> Design {
  var design = Design {}
  lettering.draw(edit design, :cut, middle)
  design
}

fn digest_of(lettering: Lettering) -> Text {
  outlines = outline.outlines_of(cut(lettering).stencil(lettering.style.bridge_width).sheet)
  expect not outlines.is_empty()
  codec.hex(sha256.sha256(outline.material_path(outlines))[..8])
}

// These digests were taken before there was a choice of spacing.
test "the normal spacing gives exactly the outlines that it always has" {
  set_time_limit(3m)
  alphabet = "ABCDEFGHIJK\nLMNOPQRSTUV\nWXYZ 012345\n6789.,!?-':/"
  expect [
    digest_of(set(alphabet, height_mm: 17, brush_mm: 3, bridges: 200)),
    digest_of(set("AV TO\n\nQ,  7A", height_mm: 23, brush_mm: 24, bridges: 600)),
    digest_of(set("OPEN\n9-5")),
    digest_of(set("WAY", height_mm: 61, brush_mm: 9, bridges: 450)),
  ] == ["b6985bef0244588b", "d8a899e48d63f2bd", "5e7b7aa3d40d4426", "b344de1bbdeb17e2"]
}

test "each character alone gives as many islands as it has middles" {
  set_time_limit(3m)
  (height, brush) = (each(15, 30, 100), each(3, 24))
  for character in characters.chars {
    stencil = cut(set("{character}", height_mm: height, brush_mm: brush)).stencil(300)
    middles = "ABBDOPQR046889".chars.list().count(it => it == character)
    expect (character, stencil.island_count(), stencil.automatic.size)
      == (character, middles, middles)
    expect not outline.outlines_of(stencil.sheet).is_empty()
  }
}

test "HILL is four holes, with no island and no weak spot" {
  stencil = cut(set("HILL", height_mm: each(15, 30, 50), brush_mm: each(3, 6, 24))).stencil(300)
  expect outline.outlines_of(stencil.sheet).size == 4 and stencil.island_count() == 0
  expect weak_spots.weak_spots_of(stencil).is_empty()
}

test "tight letters leave no weak spot between them, even where a fourteenth would be a neck" {
  bridges: Width = each(200, 300, 600)
  design = cut(set("HILL", height_mm: each(15, 30, 50), bridges: bridges, spacing: :tight))
  expect outline.outlines_of(design.sheet).size == 4
  expect weak_spots.weak_spots_of(design.stencil(bridges)).is_empty()
}

test "the sheet over a dot is wide enough not to be a neck, even at the least height" {
  stencil = cut(set("! ? :", height_mm: each(15, 20, 30))).stencil(300)
  expect weak_spots.weak_spots_of(stencil).is_empty()
}

test "the outlines of any two characters are a bridge's width apart" {
  set_time_limit(3m)
  design = cut(set("AV,Q\nLTJ7", height_mm: 15, bridges: 600, spacing: each(Spacing.all)))
  holes: List<Outline> = outline.outlines_of(design.sheet).filter(it => it.area() < 0.0)
  expect holes.size == 8
  for second, hole in holes {
    for other in holes[..second] {
      expect hole.points.all(a => other.points.all(b => a.squared_distance(b) >= 600 * 600))
    }
  }
}

test "lettering that so much as touches the frame doesn't fit, and none of it is cut or patched" {
  lettering = set("I")
  for (x, y) in [(100.0, 23.0), (100.0, 127.0), (11.0, 75.0), (189.0, 75.0), (-50.0, 75.0)] {
    expect not lettering.fits_at(at(x, y)) and cut(lettering, middle: at(x, y)) == Design {}
  }

  for (x, y) in [(100.0, 23.01), (100.0, 126.99), (11.01, 75.0), (188.99, 75.0)] {
    expect lettering.fits_at(at(x, y)) and cut(lettering, middle: at(x, y)) != Design {}
  }

  var slit = Design {}
  cut_line(edit slit.sheet, 10.0, [at(20.0, 75.0), at(180.0, 75.0)])
  var patched = copy slit
  set("HOLES THAT HOLD").draw(edit patched, :patch, symmetry.center)
  expect patched == slit
}

test "words with an unknown character aren't cut, even in part" {
  expect cut(set("CAFÉ")) == Design {} and cut(set("CAF")) != Design {}
}

test "every stroke of every character is patched into a hole, even the smallest dot" {
  set_time_limit(3m)
  var open = Design {}
  cut_line(edit open.sheet, 60.0, [symmetry.center])
  for i, character in characters.chars.list() {
    var design = copy open
    set("{character}", height_mm: 15).draw(edit design, :patch, at(100.0 + F64(i) / 100.0, 75.25))
    parts = if character is '!' | '?' | ':' { 2 } else { 1 }
    expect (character, design.stencil(300).island_count()) == (character, parts)
  }
}

fn fitted(typed: Str) -> Height { fitted_height(Words.of(typed), set("").style) }

test "the fitted height is the greatest that keeps off the frame, or else the least" {
  expect fitted("I") == 120 and fitted("W".repeat(40)) == 15
  expect not set("W".repeat(40), height_mm: 15).fits_at(symmetry.center)
  for typed in ["WELCOME", "OPEN\n9-5", "Q,\n'", "A\nB\nC\nD\nE"] {
    (_, _, right, bottom) = box_of(set(typed, height_mm: fitted(typed)))
    expect right < 92.0 and bottom < 67.0
    (_, _, wider, taller) = box_of(set(typed, height_mm: fitted(typed) + 1))
    expect wider >= 92.0 or taller >= 67.0
  }
}

test "the fitted height is the one that trying every height finds" {
  set_time_limit(3m)
  (words, style) = jumble(each(0..100), each(Spacing.all))
  var greatest = 15
  for height_mm in 15..=120 {
    (_, _, right, bottom) = box_of(Lettering(words, Style { ..style, height_mm }))
    if right < 92.0 and bottom < 67.0 { greatest = height_mm }
  }

  expect fitted_height(words, style) == greatest
}

test "the widest and the tallest words that the box takes are refused, and nothing overflows" {
  for typed in ["W".repeat(200), "I{" ".repeat(198)}I", "I{"\n".repeat(198)}I"] {
    for spacing in Spacing.all {
      expect cut(set(typed, height_mm: 120, brush_mm: 24, bridges: 600, spacing: spacing))
        == Design {}
    }
  }
}
