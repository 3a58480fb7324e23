import ./brush { Brush }
import ./design { Design }
import ./grid
import ./helpers { at, cut_ring, doodle, hairs, patch_line, scribble, width_for }
import ./patterns { Pattern }
import ./sliver_model { ModelSliver, model_slivers }
import ./weak_spots { WeakSpot, weak_spots_of }

// A cut round a strip that starts at x = 60, and ends 3 mm short of `x`.
fn cut_hairpin(edit design: Design, x: F64, y: F64 = 75.0, gap: F64 = 1.0) {
  (top, bottom) = (y - 3.0 - gap / 2.0, y + 3.0 + gap / 2.0)
  line: List<Point> = [at(60.0, top), at(x, top), at(x, bottom), at(60.0, bottom)]
  design.draw(Brush { effect: :cut, width: 600 }, [line])
}

fn hairpin(x: F64, gap: F64 = 1.0) -> Design {
  var design = Design {}
  cut_hairpin(edit design, x, gap: gap)
  design
}

// Each spot's kind, and its length to the nearest millimeter.
fn rows_of(design: Design, width: Width = 300) -> List<Text> {
  weak_spots_of(design.stencil(width)).map(spot => match spot {
    :neck(_) => "neck"
    :tongue(tongue) => "tongue {(tongue.reach + 50) / 100}"
    :sliver(sliver) => "sliver {(sliver.reach + 50) / 100}"
  })
}

test "a sliver has to reach 10 mm, from a root under 1.5 mm wide, whatever the bridges' width" {
  width = 200 + 50 * each(0..9)

  // The root is at x = 58.8, where the round ends of the cut are 1.5 mm apart.
  for x in [70.0, 71.5] { expect rows_of(hairpin(x), width: width) == [] }
  expect rows_of(hairpin(72.0), width: width) == ["sliver 10"]
  expect rows_of(hairpin(74.0), width: width) == ["sliver 12"]
  expect rows_of(hairpin(88.0, gap: 1.4), width: width) == ["sliver 26"]
  for gap in [1.5, 2.0] { expect rows_of(hairpin(88.0, gap: gap), width: width) == [] }
}

test "neither a narrow bridge nor any example has a sliver" {
  width = each(200, 300, 600)
  var ring = Design {}
  cut_ring(edit ring.sheet, at(100.0, 75.0), 7.0, 13.0)
  for design in [ring] + Pattern.all.map(pattern => pattern.design()) {
    expect not weak_spots_of(design.stencil(width)).any(spot => spot is :sliver(_))
  }
}

test "a hair that's a tongue, or the stalk of a head, gets no second row" {
  expect rows_of(hairpin(98.0)) == ["tongue 35"]
  var headed = hairpin(88.0)
  patch_line(edit headed.sheet, 3.0, [at(84.0, 75.0)])
  expect rows_of(headed) == ["neck"]
}

test "a hair on an island has its own row, unless the island is a tongue" {
  for (radius, kind) in [(5.0, "sliver"), (20.0, "tongue")] {
    var design = Design {}
    cut_ring(edit design.sheet, at(100.0, 75.0), radius, radius + 16.0)
    patch_line(edit design.sheet, 8.0, [at(100.0, 75.0), at(83.0 - radius, 75.0)])
    patch_line(edit design.sheet, 1.0, [at(100.0, 75.0), at(111.5 + radius, 75.0)])
    expect rows_of(design).map(row => row.cut(' ').0) == [kind]
  }
}

test "slivers come after the necks and tongues, longest first" {
  var design = Design {}
  for (x, y) in [(74.0, 20.0), (88.0, 40.0), (98.0, 60.0), (80.0, 80.0), (88.0, 100.0)] {
    cut_hairpin(edit design, x, y: y)
  }

  patch_line(edit design.sheet, 3.0, [at(84.0, 100.0)])
  expect rows_of(design) == ["neck", "tongue 35", "sliver 26", "sliver 18", "sliver 12"]
}

// The part's root is in a neck or a sliver, or it shares some edge with a tongue.
fn is_flagged_by(spot: WeakSpot, part: ModelSliver) -> Bool {
  match spot {
    :neck(neck) => neck.middles.any(middle => middle.distance(part.root) <= 150)
    :tongue(tongue) => part.edge.any(point => tongue.edge.has(point))
    :sliver(sliver) => sliver.middles.any(middle => middle.distance(part.root) <= 150)
  }
}

// Returns how many of the model's parts were checked.
fn expect_the_models_slivers(design: Design, width: Width) -> Int {
  stencil = design.stencil(width)
  spots = weak_spots_of(stencil)
  parts = model_slivers(stencil.sheet)
  missed = parts.first_where(part => not spots.any(spot => is_flagged_by(spot, part)))
  expect missed.map(part => part.root) == none
  parts.size
}

test "every sliver is flagged, as a sliver or as part of a neck or a tongue, at every width" {
  set_time_limit(4m)
  var checked = 0
  for seed in 0..18 {
    for sheet in [hairs(seed), doodle(seed), scribble(seed)] {
      if expect_the_models_slivers(Design { sheet }, width_for(seed)) > 0 { checked += 1 }
    }
  }

  expect checked >= 18
}

test "each sliver that's flagged is one of the model's, is about as long, and has just one row" {
  set_time_limit(4m)
  var checked = 0
  for seed in 0..18 {
    stencil = Design { sheet: hairs(seed) }.stencil(width_for(seed))
    spots = weak_spots_of(stencil)

    // The model's roots only end at the outline's points, so it's given a little slack.
    parts = model_slivers(stencil.sheet, reach: 950, limit: 155)
    for spot in spots {
      :sliver(sliver) = spot else continue
      expect parts.any(
        part => part.edge.has(sliver.tip)
          and (part.root.distance(sliver.tip) - sliver.reach).abs() <= 50
      )
      expect spots.count(other => match other {
        :neck(Neck { middles, .. }) | :sliver(Sliver { middles, .. }) =>
          middles.any(middle => middle.distance(sliver.tip) <= 100)
        :tongue(tongue) => tongue.edge.has(sliver.tip)
      }) == 1

      checked += 1
    }
  }

  expect checked >= 18
}

test "Widen makes a hair as wide as the bridges from root to tip, whichever way it lies" {
  set_time_limit(120s)
  step = each(0..18)
  (width, angle, gap) = (width_for(step), F64(step * 23).to_radians(), 90 + step % 4 * 15)

  // The wide brush leaves a long flare behind the root, which mustn't be left as a neck.
  radius = 500 + step % 2 * 700
  root = at(100.0, 75.0)
  sides = [90.0, -90.0].map(turn => root.moved(angle + turn.to_radians(), radius + gap / 2))
  ends = sides.map(side => side.moved(angle, 1500 + radius))
  line: List<Point> = [sides[0], ends[0], ends[1], sides[1]]
  var design = Design {}
  design.draw(Brush { effect: :cut, width: 2 * radius }, [line])

  spots = weak_spots_of(design.stencil(width))
  expect spots is [:sliver(_)]
  weak_spots.strengthen(edit design, spots, width)
  expect rows_of(design, width: width) == []
  for hole in outline.outlines_of(design.stencil(width).sheet) {
    for point in hole.points {
      expect helpers.distance_to_line(point, root, root.moved(angle, 1450))
        >= geometry.to_mm(width) / 2.0
    }
  }
}

test "Strengthen all leaves no sliver or other weak spot, and only adds sheet" {
  set_time_limit(120s)
  seed = each(0..18)
  width = width_for(seed)
  before = hairs(seed)
  var design = Design { sheet: before }
  weak_spots.strengthen_all(edit design, width)
  expect rows_of(design, width: width) == [] and model_slivers(design.stencil(width).sheet) == []
  expect grid.node_count.all_below(node => design.sheet.has(node) or not before.has(node))
}
