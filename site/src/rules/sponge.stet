// The sponge, its paints, and the marks that it leaves.
import math { pi }
import random
import ./geometry { Point }
import ./grid
import ./outline

pub const radius = 1700

pub table Paint | label: Str | hue: Int | saturation: Int | lightness: Int {
  rainbow       | "Rainbow"  | 0        | 72              | 48
  poppy         | "Poppy"    | 4        | 78              | 52
  ochre         | "Ochre"    | 38       | 90              | 50
  fern          | "Fern"     | 150      | 55              | 34
  cobalt        | "Cobalt"   | 218      | 72              | 44
  ink           | "Ink"      | 250      | 20              | 16
}

// `turn` is in degrees. A sponge never lands the same way twice, so its pores fill in.
pub data Dab { key center: Point, paint: Paint, turn: Int }

// The rainbow runs from blue at the top left, through purple and red, to gold.
pub fn Dab.hue(self) -> Int {
  if @paint != :rainbow { return @paint.hue }
  (175 + 240 * (2 * @center.x + @center.y) / (2 * grid.width + grid.height)).floor_mod(360)
}

// A dab hides any that's almost under it, which keeps the list short however long someone paints.
pub fn add(edit dabs: List<Dab>, dab: Dab) {
  dabs.retain(earlier => earlier.center.distance(dab.center) > radius / 3)
  dabs.push(dab)
}

// Places to dab so that all the sheet is covered, back and forth from the top.
pub fn all_over() -> List<Point> {
  var places = List<Point>()
  for row in 0..10 {
    for step in 0..12 {
      column = if row % 2 == 0 { step } else { 11 - step }
      places.push(Point { x: 800 + 1600 * column + 800 * (row % 2), y: 1000 + 1450 * row })
    }
  }

  places
}

// The sponge's face as an SVG path round the origin: a ragged disc that's full of pores, with some
// spatter outside it. The even-odd rule makes a speck a pore or a spot, by where it falls.
pub fn face() -> Text {
  var rng = random.new(7)
  origin = Point { x: 0, y: 0 }
  var path = blob(edit rng, origin, radius * 9 / 10, corners: 60, roughness: 0.1)
  for _ in 0..320 {
    // The specks crowd toward the rim, so that a dab fades there.
    distance = F64(radius) * 1.08 * rng.float().pow(0.36)
    center = origin.moved(2.0 * pi * rng.float(), distance.to_int_clamped())
    path.add(blob(edit rng, center, 18 + rng.below(8) * rng.below(9), corners: 5, roughness: 0.35))
  }

  path
}

fn blob(
  edit rng: random.Rng,
  center: Point,
  size: Int,
  corners: Size = 6,
  roughness: F64 = 0.0,
) -> Text {
  points = List.filled_by(corners, corner => {
    distance = F64(size) * (1.0 + roughness * (2.0 * rng.float() - 1.0))
    center.moved(2.0 * pi * F64(corner) / F64(corners), distance.to_int_clamped())
  })

  "{outline.line_through(points)}Z"
}

test "dabbing all over reaches everywhere that can be cut with the solid part of the sponge" {
  places = all_over()
  for y in 8..=142 {
    for x in 8..=192 {
      expect places.any(place => place.distance(Point.from_mm(F64(x), F64(y))) < radius * 4 / 5)
    }
  }
}

test "dabbing one place over and over keeps only the latest dab" {
  var dabs = List<Dab>()
  for i in 0..50 {
    add(edit dabs, Dab { center: Point { x: 5000 + i, y: 5000 }, paint: :fern, turn: i })
  }

  expect dabs.map(dab => dab.turn) == [49]
}
