// Designs to start from. They're cut with the same brush that a person uses, and get their bridges
// in the same way. Every number here is in millimeters or degrees.
import ./brush { Brush }
import ./design { Design }
import ./geometry { Point }
import ./symmetry { Symmetry, mirrored }

type Line = List<Point>

pub table Pattern | label: Str {
  owl             | "Owl"
  fish            | "Fish"
  flower          | "Flower"
}

pub fn Pattern.design(self) -> Design {
  var design = Design {}
  match self {
    :owl => {
      cut_owl(edit design)
      cut_hoot(edit design)
    }
    :fish => cut_fish(edit design)
    :flower => cut_flower(edit design)
  }

  design
}

// Whether replacing this design would lose something that no button can bring back.
pub fn is_own_work(design: Design) -> Bool {
  design.differs_from(Design {})
    and Pattern.all.all(pattern => design.differs_from(pattern.design()))
}

fn cut_owl(edit design: Design) {
  body = curve(at(56.0, 31.0), at(42.0, 31.0), at(26.0, 20.0))
    + curve(at(26.0, 20.0), at(27.0, 30.0), at(24.0, 42.0))
    + curve(at(24.0, 42.0), at(8.0, 120.0), at(56.0, 120.0))
  wing = curve(at(22.0, 74.0), at(42.0, 82.0), at(34.0, 111.0))
  beak: Line = [at(56.0, 76.0), at(53.0, 69.0), at(56.0, 69.0)]
  half: List<Line> = [
    body,
    wing,
    arc(at(42.0, 52.0), 9.0),
    beak,
    [at(47.0, 120.0), at(46.0, 130.0)],
  ]
  cut(edit design, 4.0, half.flat_map(line => [line, mirrored(line, 5600)]))
  cut(edit design, 7.0, [[at(42.0, 52.0)], [at(70.0, 52.0)]])

  feathers = [at(49.0, 84.0), at(63.0, 84.0), at(56.0, 94.0), at(49.0, 104.0), at(63.0, 104.0)]
  cut(edit design, 3.0, feathers.map(center => arc(center, 4.0, from: 20.0, to: 160.0)))
  cut(edit design, 5.0, [curve(at(15.0, 133.0), at(100.0, 127.0), at(184.0, 134.0))])
  cut(edit design, 3.0, [
    leaf(at(128.0, 128.0), at(148.0, 108.0)), leaf(at(160.0, 129.0), at(183.0, 113.0)),
  ])
}

fn cut_hoot(edit design: Design) {
  h: List<Line> = [
    [at(104.0, 64.0), at(104.0, 90.0)],
    [at(117.0, 64.0), at(117.0, 90.0)],
    [at(104.0, 77.0), at(117.0, 77.0)],
  ]
  t: List<Line> = [[at(171.0, 64.0), at(186.0, 64.0)], [at(178.5, 64.0), at(178.5, 90.0)]]
  cut(edit design, 4.0, h + t)
  cut(
    edit design,
    4.0,
    [at(133.0, 77.0), at(156.0, 77.0)].map(center => arc(center, 7.5, stretch: 1.75)),
  )

  // The moon is a disc with a patch over most of it.
  cut(edit design, 32.0, [[at(160.0, 32.0)]])
  design.draw(Brush { effect: :patch, width: 2800 }, [[at(152.0, 27.0)]])
  cut(edit design, 4.0, [
    [at(112.0, 24.0)],
    [at(128.0, 42.0)],
    [at(137.0, 19.0)],
    [at(184.0, 17.0)],
  ])
}

fn cut_fish(edit design: Design) {
  back = curve(at(22.0, 75.0), at(75.0, 10.0), at(145.0, 75.0))
  belly = curve(at(22.0, 75.0), at(75.0, 140.0), at(145.0, 75.0))
  tail = [at(145.0, 75.0)]
    + curve(at(182.0, 44.0), at(168.0, 75.0), at(182.0, 106.0))
    + [at(145.0, 75.0)]
  gill = curve(at(56.0, 50.0), at(72.0, 75.0), at(56.0, 100.0))
  fin = curve(at(72.0, 43.0), at(90.0, 20.0), at(118.0, 24.0)) + [at(110.0, 50.0)]
  cut(edit design, 4.5, [back, belly, tail, gill, fin])
  cut(edit design, 8.0, [[at(46.0, 69.0)]])

  scales = [
    at(77.0, 60.0), at(77.0, 75.0), at(77.0, 90.0), at(93.0, 67.0), at(93.0, 83.0), at(109.0, 75.0),
  ]
  cut(edit design, 3.0, scales.map(center => arc(center, 5.0, from: -60.0, to: 60.0)))
  cut(edit design, 3.0, [arc(at(22.0, 48.0), 4.5), arc(at(31.0, 25.0), 7.5)])

  waves = List.filled_by(6, i => arc(at(30.0 + 28.0 * F64(i), 118.0), 14.0, from: 25.0, to: 155.0))
  cut(edit design, 4.0, waves)
}

fn cut_flower(edit design: Design) {
  petal = leaf(at(100.0, 55.0), at(100.0, 13.0))
  vein: Line = [at(100.0, 42.0), at(100.0, 28.0)]
  cut(edit design, 3.5, [petal, vein].flat_map(line => Symmetry.sixfold.copies(line)))
  cut(edit design, 4.0, Symmetry.sixfold.copies(arc(at(152.0, 75.0), 6.0)))
  cut(edit design, 6.0, Symmetry.sixfold.copies([at(135.0, 75.0)]))
  cut(edit design, 5.0, [arc(symmetry.center, 11.0)])
}

fn cut(edit design: Design, width: F64, lines: [Line]) {
  design.draw(Brush { effect: :cut, width: geometry.from_mm(width) }, lines)
}

fn at(x: F64, y: F64) -> Point { Point.from_mm(x, y) }

const curve_steps = 48

// Part of a circle, clockwise from the right. `stretch` makes it taller.
fn arc(center: Point, radius: F64, from: F64 = 0.0, to: F64 = 360.0, stretch: F64 = 1.0) -> Line {
  List.filled_by(curve_steps + 1, step => {
    angle = (from + (to - from) * F64(step) / F64(curve_steps)).to_radians()
    offset = at(radius * angle.cos(), radius * stretch * angle.sin())
    Point { x: center.x + offset.x, y: center.y + offset.y }
  })
}

// A quadratic Bézier curve.
fn curve(from: Point, toward: Point, to: Point) -> Line {
  List.filled_by(curve_steps + 1, step => {
    left = curve_steps - step
    Point {
      x: (from.x * left * left + 2 * toward.x * left * step + to.x * step * step)
        / (curve_steps * curve_steps),
      y: (from.y * left * left + 2 * toward.y * left * step + to.y * step * step)
        / (curve_steps * curve_steps),
    }
  })
}

fn leaf(stalk: Point, tip: Point) -> Line {
  side = stalk.angle_to(tip) + 90.0.to_radians()
  bulge = stalk.distance(tip) / 2
  middle = stalk.halfway_to(tip)
  curve(stalk, middle.moved(side, bulge), tip) + curve(tip, middle.moved(side, -bulge), stalk)
}
