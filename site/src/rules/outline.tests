import math { pi }
import ./helpers {
  at, cut_disc, cut_ring, distance_to_line, fill_disc, scribble, stencil_of, width_for,
}

test "an uncut sheet has no outlines, and all of its area" {
  expect outlines_of(Sheet()).is_empty() and area_left([]) == 30000.0
}

test "a round hole's outline is within 0.02 mm of the circle" {
  var sheet = Sheet()
  center = at(50.13, 49.87)
  cut_disc(edit sheet, center, 10.0)
  outlines = outlines_of(sheet)
  expect outlines.size == 1
  expect outlines[0].points.all(point => (point.distance(center) - 1000).abs() <= 2)
  expect area_left(outlines).is_near(30000.0 - pi * 100.0, 0.5)
}

test "an island has an outline of its own until it's bridged" {
  var sheet = Sheet()
  cut_ring(edit sheet, at(50.0, 50.0), 10.0, 20.0)
  expect outlines_of(sheet).map(outline => outline.area().round()) == [-1256.0, 314.0]

  // The bridge is 10 mm by 3.1 mm.
  bridged = outlines_of(stencil_of(sheet).sheet)
  expect bridged.size == 1 and bridged[0].area().is_near(-(pi * 300.0 - 31.0), 1.5)
}

test "material that touches only at a corner gets separate outlines" {
  var sheet = Sheet()
  cut_disc(edit sheet, at(50.0, 50.0), 10.0)
  fill_disc(edit sheet, at(50.0, 50.0), 0.1)
  fill_disc(edit sheet, at(50.5, 50.5), 0.1)
  expect outlines_of(sheet).count(outline => outline.area() > 0.0) == 2
}

test "a stencil's outlines free nothing but waste, and keep clear of each bridge's full width" {
  seed = each(0..20)
  width = width_for(seed)
  stencil = stencil_of(scribble(seed), width: width)
  outlines = outlines_of(stencil.sheet)
  expect not stencil.automatic.is_empty()
  expect outlines.all(outline => outline.area() < 0.0)

  for outline in outlines {
    for i, point in outline.points {
      between = point.halfway_to(outline.points[(i + 1) % outline.points.size])
      for bridge in stencil.automatic {
        expect distance_to_line(point, bridge.start(), bridge.end()) >= to_mm(width) / 2.0
        expect distance_to_line(between, bridge.start(), bridge.end()) >= to_mm(width) / 2.0
      }
    }
  }
}

test "a path closes each outline, and is in millimeters" {
  triangle = Outline { points: [at(1.0, 2.0), at(3.25, 2.0), at(1.0, 4.5)] }
  expect path_of([triangle, triangle]) == "M1 2L3.25 2L1 4.5Z".repeat(2)
}
