import ./helpers {
  at, bridge_between, cut_disc, cut_line, cut_ring, decorated_tongue, doodle, fill_disc, patch_line,
  scribble, specks, width_for,
}
import ./tongue_model { model_tongues }
import ./grid
import ./patterns { Pattern }
import ./neck_model { model_necks }

fn spots_in(design: Design, width: Width = 300) -> List<WeakSpot> {
  weak_spots_of(design.stencil(width))
}

// A U-shaped cut round a tongue, whose root is at the top.
fn tongue_of(width: F64, length: F64) -> Design {
  var design = Design {}
  (left, right, bottom) = (48.0, 52.0 + width, 22.0 + length)
  cut_line(edit design.sheet, 4.0, [
    at(left, 20.0),
    at(left, bottom),
    at(right, bottom),
    at(right, 20.0),
  ])
  design
}

test "a tongue is floppy only if it's both long and slender" {
  expect spots_in(tongue_of(4.0, 25.0)).is_empty()
  expect spots_in(tongue_of(10.0, 50.0)).is_empty()
  expect spots_in(tongue_of(20.0, 110.0)).is_empty()
  [:tongue(tongue)] = spots_in(tongue_of(10.0, 70.0)) else panic("there should be one tongue")
  expect (tongue.reach - 7000).abs() < 150 and tongue.tip.y > 8900
}

test "a tongue has to reach 30 mm and six times its root, which is under 12 mm" {
  for (width, length) in [(4.0, 29.0), (10.0, 58.0), (12.5, 100.0)] {
    expect spots_in(tongue_of(width, length)).is_empty()
  }

  for (width, length) in [(4.0, 31.0), (10.0, 62.0), (11.5, 100.0)] {
    expect spots_in(tongue_of(width, length)) is [:tongue(_)]
  }
}

test "a tongue is strengthened by one short brace near its tip" {
  var design = tongue_of(6.0, 60.0)
  strengthen(edit design, spots_in(design), 300)
  [brace] = design.stencil(300).bridges() else panic("there should be one bridge")
  expect brace.length() <= 520 and brace.middle().y > 7500
  expect spots_in(design).is_empty()
}

test "a large island gets a second bridge opposite its first, which it keeps" {
  var design = Design {}
  cut_ring(edit design.sheet, at(60.0, 60.0), 25.0, 30.0)
  first = design.stencil(300).automatic[0]
  strengthen(edit design, spots_in(design), 300)
  bridges = design.stencil(300).bridges()
  expect bridges.size == 2 and bridges.has(first)
  expect bridges[0].middle().distance(bridges[1].middle()) > 5000 and spots_in(design).is_empty()
}

test "a small island is fine on one bridge" {
  var design = Design {}
  cut_ring(edit design.sheet, at(60.0, 60.0), 8.0, 13.0)
  expect spots_in(design).is_empty()
}

test "a neck is widened to a bridge's width, and the holes beside it stay open" {
  var design = Design {}
  cut_disc(edit design.sheet, at(40.0, 50.0), 10.0)
  cut_disc(edit design.sheet, at(61.0, 50.0), 10.0)
  strengthen(edit design, spots_in(design, width: 400), 400)
  expect design.sheet.has_point(at(48.5, 50.0)) and design.sheet.has_point(at(52.5, 50.0))
  expect not design.sheet.has_point(at(47.5, 50.0)) and not design.sheet.has_point(at(53.5, 50.0))
  expect spots_in(design, width: 400).is_empty()
}

test "a spiral is braced until none of it flaps" {
  var design = Design {}
  cut_line(
    edit design.sheet,
    4.0,
    List.filled_by(300, i => at(100.0, 75.0).moved(F64(i) / 10.0, 500 + 17 * i)),
  )
  expect not spots_in(design).is_empty()
  strengthen_all(edit design, 300)
  expect spots_in(design).is_empty() and design.pins.size <= 8
}

test "strengthening a scribble leaves no weak spots, and removes no material" {
  seed = each(0..20)
  width = 200 + seed % 5 * 100
  var design = Design { sheet: scribble(seed) }
  before = copy design.sheet
  strengthen_all(edit design, width)
  expect spots_in(design, width: width).is_empty()
  expect grid.node_count.all_below(node => design.sheet.has(node) or not before.has(node))
}

test "strengthening a doodle leaves no thin place that holds anything, at every width" {
  set_time_limit(120s)
  seed = each(0..18)
  width = width_for(seed)
  var design = Design { sheet: doodle(seed) }
  strengthen_all(edit design, width)
  expect model_necks(design.stencil(width).sheet, width - 30) == []
}

test "bracing the fish's tongue leaves the bridge of its head automatic" {
  var design = Pattern.fish.design()
  head = design.stencil(300).automatic.filter(bridge => bridge.middle() == at(63.75, 70.75))
  strengthen(edit design, spots_in(design)[..1], 300)
  expect head.size == 1 and not design.stencil(300).placed.has(head[0])
}

// Returns how many automatic bridges the braces made the person's.
fn expect_no_needless_pins(design: Design, width: Width) -> Int {
  before = design.stencil(width)
  var pinned = 0
  for spot in weak_spots_of(before).filter(it => it is :tongue(_)) {
    var braced = copy design
    strengthen(edit braced, [spot], width)
    after = braced.stencil(width)

    // The brace is one more bridge, and doesn't take the place of another.
    expect after.bridges().size == before.bridges().size + 1

    // Each bridge that was pinned would have gone, with no other in its place.
    for bridge in after.placed.filter(it => before.automatic.has(it)) {
      var without = copy braced
      without.take_off(bridge)
      expect without.stencil(width).automatic.size == after.automatic.size
      pinned += 1
    }
  }

  pinned
}

test "a brace pins the automatic bridges that it would replace, and no others" {
  set_time_limit(120s)
  var pinned = 0
  for seed in 0..24 {
    pinned += expect_no_needless_pins(Design { sheet: scribble(seed) }, width_for(seed))
  }

  expect pinned >= 24
}

test "a tongue is still floppy with a row of holes or a slit along it" {
  var dotted = tongue_of(11.0, 90.0), slit = tongue_of(11.0, 90.0)
  for y in 20..108 by 8 { cut_disc(edit dotted.sheet, at(55.5, F64(y)), 1.5) }
  cut_line(edit slit.sheet, 3.0, [at(55.5, 20.0), at(55.5, 105.0)])
  for design in [dotted, slit] {
    [:tongue(tongue)] = spots_in(design) else panic("there should be one tongue")
    expect (tongue.reach - 9000).abs() < 150 and tongue.tip.y > 10900
  }
}

// Each of the model's floppy parts has to share some edge with a tongue that's flagged. Returns how
// many there were.
fn expect_the_models_tongues(design: Design, width: Width) -> Int {
  edges = spots_in(design, width: width)
    .filter_map(spot => if spot is :tongue(tongue) { tongue.edge } else { none })
  flagged = Set.of(edges.flat_map(edge => edge))
  parts = model_tongues(design.stencil(width).sheet)
  missed = parts.first_where(part => not part.edge.any(point => flagged.has(point)))
  expect missed.map(part => part.root) == none
  parts.size
}

test "every floppy part of a scribble is flagged" {
  set_time_limit(4m)
  var checked = 0
  for seed in 0..6 {
    checked += expect_the_models_tongues(Design { sheet: scribble(seed) }, 200 + seed % 5 * 100)
  }

  expect checked >= 6
}

test "a decorated tongue is flagged, and can be mended" {
  set_time_limit(120s)
  seed = each(0..18)
  width = width_for(seed)
  var design = Design { sheet: decorated_tongue(seed) }
  expect expect_the_models_tongues(design, width) > 0
  strengthen_all(edit design, width)
  expect spots_in(design, width: width).is_empty()
    and model_tongues(design.stencil(width).sheet).is_empty()
}

test "every floppy part that's made of bridges and specks is flagged and mended, at every width" {
  set_time_limit(4m)
  width = 200 + 50 * each(0..9)
  var checked = 0
  for seed in 0..10 {
    var design = Design { sheet: specks(seed) }
    checked += expect_the_models_tongues(design, width)
    strengthen_all(edit design, width)
    expect spots_in(design, width: width).is_empty()
      and model_tongues(design.stencil(width).sheet).is_empty()
  }

  expect checked >= 10
}

test "a tongue in a hole that has only bridges round it is braced across that hole" {
  var design = Design {}
  corners = [at(151.0, 75.0), at(100.0, 126.0), at(49.0, 75.0), at(100.0, 24.0)]
  cut_disc(edit design.sheet, at(100.0, 75.0), 60.0)
  for speck in corners[..] + [at(121.0, 60.0), at(100.5, 77.5)] {
    fill_disc(edit design.sheet, speck, 1.25)
  }

  pieces = Pieces.of(design.sheet)
  for i, corner in corners {
    design.place(pieces, bridge_between(corner, corners[(i + 1) % 4]))
  }

  width = each(500, 600)
  expect expect_the_models_tongues(design, width) > 0
  strengthen_all(edit design, width)
  expect spots_in(design, width: width).is_empty()
    and model_tongues(design.stencil(width).sheet).is_empty()
}

// A comb on a stem that's 10 mm wide. Only its middle tooth comes near to 60 mm from the root.
fn comb_of(reach: F64, teeth_aside: Int) -> Design {
  var design = Design {}
  cut_line(edit design.sheet, 120.0, [at(60.0, 40.0), at(140.0, 40.0)])
  patch_line(edit design.sheet, 10.0, [at(100.0, 0.0), at(100.0, 40.0)])
  patch_line(edit design.sheet, 14.0, [at(72.0, 40.0), at(128.0, 40.0)])
  for tooth in 0..teeth_aside {
    for x in [90.0 - 4.0 * F64(tooth), 110.0 + 4.0 * F64(tooth)] {
      patch_line(edit design.sheet, 3.0, [at(x, 14.0), at(x, 56.0)])
    }
  }

  patch_line(edit design.sheet, 3.0, [at(100.0, 40.0), at(100.0, 6.5 + reach)])
  design
}

test "a tongue is measured to its very tip, however long its edge is" {
  set_time_limit(120s)
  teeth_aside = each(3..=6)
  expect spots_in(comb_of(59.0, teeth_aside)).is_empty()
  for reach in [61.0, 61.5, 62.0, 62.5, 63.0] {
    expect (reach, spots_in(comb_of(reach, teeth_aside)) is [:tongue(_)]) == (reach, true)
  }
}
