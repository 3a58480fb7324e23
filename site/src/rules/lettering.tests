import random
import ./geometry { Point, to_mm }
import ./helpers { distance_to_line }

const characters = "ABCDEFGHIJKLMNOPQRSTUVWXYZ0123456789.,!?-':/"

fn set(typed: Str, height_mm: Height = 30, brush_mm: Int = 6, bridges: Width = 300) -> Lettering {
  Lettering(Words.of(typed), Style { height_mm, brush_mm, bridge_width: bridges })
}

fn lines_in_place(it: Letter) -> List<List<Point>> {
  it.lines.map(line => line.map(point => Point { x: it.x + point.x, y: it.y + point.y }))
}

// The left, top, right and bottom of these letters' strokes, in millimeters.
fn box_round(letters: [Letter], thickness: Int) -> (F64, F64, F64, F64) {
  points = letters.flat_map(it => lines_in_place(it).flat_map(line => line))
  (xs, ys) = (points.map(point => point.x).sorted(), points.map(point => point.y).sorted())
  radius = thickness / 2
  (
    to_mm(xs[0] - radius),
    to_mm(ys[0] - radius),
    to_mm(xs[xs.size - 1] + radius),
    to_mm(ys[ys.size - 1] + radius),
  )
}

fn box_of(lettering: Lettering) -> (F64, F64, F64, F64) {
  box_round(lettering.letters, lettering.style.thickness())
}

// The slow model: the sheet between two letters, from every point of each to every line of the
// other.
fn gap_between(lettering: Lettering, first: Int, second: Int) -> F64 {
  var least = 1e9
  for (from, to) in [(first, second), (second, first)] {
    points = lines_in_place(lettering.letters[from]).flat_map(line => line)
    for line in lines_in_place(lettering.letters[to]) {
      for i, end in line {
        for point in points {
          least = min(least, distance_to_line(point, line[max(i - 1, 0)], end))
        }
      }
    }
  }

  least - to_mm(lettering.style.thickness())
}

test "an I is as tall as the height, and as thick as the brush or a fifth of the height" {
  expect box_of(set("I")) == (-3.0, -15.0, 3.0, 15.0)
  expect box_of(set("I", height_mm: 15)) == (-1.5, -7.5, 1.5, 7.5)
  expect box_of(set("I", height_mm: 100, brush_mm: 3)) == (-1.5, -50.0, 1.5, 50.0)
  expect box_of(set("I", height_mm: 101, brush_mm: 24)) == (-10.1, -50.5, 10.1, 50.5)
}

test "the middle is the middle of the strokes, and each line is centered on it" {
  expect box_of(set(".")) == (-3.0, -3.0, 3.0, 3.0)

  lettering = set("  WAX\n\n1, \nJQ")
  (_, top, _, bottom) = box_of(lettering)
  expect (top + bottom).abs() < 0.02
  for (from, to) in [(0, 3), (3, 5), (5, 7)] {
    (left, _, right, _) = box_round(lettering.letters[from..to], 600)
    expect (left + right).abs() < 0.02
  }
}

test "an empty line between two others takes up as much room as a full one" {
  expect box_of(set("I\n\nI")) == box_of(set("I\nI\nI"))
}

test "letters that lean are spaced like upright ones, and words are plainly apart" {
  upright = gap_between(set("HI"), 0, 1)
  for pair in ["OO", "HO", "AV", "VA", "LT", "AT", "AY", "WA", "7A", "LL", "TT"] {
    expect (pair, 0.99 < gap_between(set(pair), 0, 1) / upright < 1.5) == (pair, true)
  }

  for (height, bridges) in [(15, 200), (15, 600), (30, 300), (120, 200)] {
    for (first, second) in [("H", "I"), ("A", "V")] {
      within = gap_between(set(first + second, height_mm: height, bridges: bridges), 0, 1)
      between = gap_between(set("{first} {second}", height_mm: height, bridges: bridges), 0, 1)
      expect between > 2.5 * within
    }
  }
}

test "any two characters side by side are in order, and a bridge's width apart" {
  set_time_limit(3m)
  (height, brush, bridges) = each((15, 3, 600), (30, 24, 450), (120, 3, 200))
  for first in characters.chars {
    for second in characters.chars {
      pair = set("{first}{second}", height_mm: height, brush_mm: brush, bridges: bridges)
      expect gap_between(pair, 0, 1) >= to_mm(bridges)
      expect pair.letters[0].left() < pair.letters[1].left()
      expect pair.letters[0].right() < pair.letters[1].right()
    }
  }
}

// Small marks come up often, since the letters on either side of one could meet over it.
fn jumble(seed: Int) -> Lettering {
  var rng = random.new(seed), typed = ""
  choices = "{characters}..,,''--QQTTLL  \n\n\n\n\n\n"
  for _ in 0..14 { typed.push(choices[rng.below(choices.size)]) }
  set(
    typed,
    height_mm: 15 + rng.below(25),
    brush_mm: 3 + rng.below(6),
    bridges: 200 + 50 * rng.below(9),
  )
}

test "no two characters of a jumble are nearer than a bridge's width, on one line or two" {
  set_time_limit(3m)
  lettering = jumble(each(0..40))
  for second in 0..lettering.letters.size {
    for first in 0..second {
      expect gap_between(lettering, first, second) >= to_mm(lettering.style.bridge_width)
    }
  }
}
