// Widening necks, and Strengthen all. Each kind of weak spot has its own tests, and so do braces.
import ./grid
import ./helpers { at, cut_disc, doodle, scribble, width_for }
import ./neck_model { model_necks }

pub fn spots_in(design: Design, width: Width = 300) -> List<WeakSpot> {
  weak_spots_of(design.stencil(width))
}

test "a neck is widened to a bridge's width, and the holes beside it stay open" {
  var design = Design {}
  cut_disc(edit design.sheet, at(40.0, 50.0), 10.0)
  cut_disc(edit design.sheet, at(61.0, 50.0), 10.0)
  strengthen(edit design, spots_in(design, width: 400), 400)
  expect design.sheet.has_point(at(48.5, 50.0)) and design.sheet.has_point(at(52.5, 50.0))
  expect not design.sheet.has_point(at(47.5, 50.0)) and not design.sheet.has_point(at(53.5, 50.0))
  expect spots_in(design, width: 400).is_empty()
}

test "strengthening a scribble leaves no weak spots, and removes no material" {
  seed = each(0..20)
  width = 200 + seed % 5 * 100
  var design = Design { sheet: scribble(seed) }
  before = copy design.sheet
  strengthen_all(edit design, width)
  expect spots_in(design, width: width).is_empty()
  expect grid.node_count.all_below(node => design.sheet.has(node) or not before.has(node))
}

test "strengthening a doodle leaves no thin place that holds anything, at every width" {
  set_time_limit(120s)
  seed = each(0..18)
  width = width_for(seed)
  var design = Design { sheet: doodle(seed) }
  strengthen_all(edit design, width)
  expect model_necks(design.stencil(width).sheet, width - 30) == []
}
