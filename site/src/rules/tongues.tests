import ./bridge { Width }
import ./design { Design }
import ./helpers {
  at, bridge_between, cut_disc, cut_line, cut_ring, decorated_tongue, fill_disc, patch_line,
  plain_tongue, scribble, specks, width_for,
}
import ./pieces { Pieces }
import ./tongue_model { model_tongues }
import ./weak_spots { spots_in, strengthen_all }

test "a tongue is floppy only if it's both long and slender" {
  expect spots_in(plain_tongue(4.0, 25.0)).is_empty()
  expect spots_in(plain_tongue(10.0, 50.0)).is_empty()
  expect spots_in(plain_tongue(20.0, 110.0)).is_empty()
  [:tongue(tongue)] = spots_in(plain_tongue(10.0, 70.0)) else panic("there should be one tongue")
  expect (tongue.reach - 7000).abs() < 150 and tongue.tip.y > 8900
}

test "a tongue has to reach 30 mm and six times its root, which is under 12 mm" {
  for (width, length) in [(4.0, 29.0), (10.0, 58.0), (12.5, 100.0)] {
    expect spots_in(plain_tongue(width, length)).is_empty()
  }

  for (width, length) in [(4.0, 31.0), (10.0, 62.0), (11.5, 100.0)] {
    expect spots_in(plain_tongue(width, length)) is [:tongue(_)]
  }
}

test "a small island is fine on one bridge" {
  var design = Design {}
  cut_ring(edit design.sheet, at(60.0, 60.0), 8.0, 13.0)
  expect spots_in(design).is_empty()
}

test "a tongue is still floppy with a row of holes or a slit along it" {
  var dotted = plain_tongue(11.0, 90.0), slit = plain_tongue(11.0, 90.0)
  for y in 20..108 by 8 { cut_disc(edit dotted.sheet, at(55.5, F64(y)), 1.5) }
  cut_line(edit slit.sheet, 3.0, [at(55.5, 20.0), at(55.5, 105.0)])
  for design in [dotted, slit] {
    [:tongue(tongue)] = spots_in(design) else panic("there should be one tongue")
    expect (tongue.reach - 9000).abs() < 150 and tongue.tip.y > 10900
  }
}

// A comb on a stem that's 10 mm wide. Only its middle tooth comes near to 60 mm from the root.
fn comb_of(reach: F64, teeth_aside: Int) -> Design {
  var design = Design {}
  cut_line(edit design.sheet, 120.0, [at(60.0, 40.0), at(140.0, 40.0)])
  patch_line(edit design.sheet, 10.0, [at(100.0, 0.0), at(100.0, 40.0)])
  patch_line(edit design.sheet, 14.0, [at(72.0, 40.0), at(128.0, 40.0)])
  for tooth in 0..teeth_aside {
    for x in [90.0 - 4.0 * F64(tooth), 110.0 + 4.0 * F64(tooth)] {
      patch_line(edit design.sheet, 3.0, [at(x, 14.0), at(x, 56.0)])
    }
  }

  patch_line(edit design.sheet, 3.0, [at(100.0, 40.0), at(100.0, 6.5 + reach)])
  design
}

test "a tongue is measured to its very tip, however long its edge is" {
  set_time_limit(120s)
  teeth_aside = each(3..=6)
  expect spots_in(comb_of(59.0, teeth_aside)).is_empty()
  for reach in [61.0, 61.5, 62.0, 62.5, 63.0] {
    expect (reach, spots_in(comb_of(reach, teeth_aside)) is [:tongue(_)]) == (reach, true)
  }
}

// Each of the model's floppy parts has to share some edge with a tongue that's flagged. Returns how
// many there were.
fn expect_the_models_tongues(design: Design, width: Width) -> Int {
  edges = spots_in(design, width: width)
    .filter_map(spot => if spot is :tongue(tongue) { tongue.edge } else { none })
  flagged = Set.of(edges.flat_map(edge => edge))
  parts = model_tongues(design.stencil(width).sheet)
  missed = parts.first_where(part => not part.edge.any(point => flagged.has(point)))
  expect missed.map(part => part.root) == none
  parts.size
}

test "every floppy part of a scribble is flagged" {
  set_time_limit(4m)
  var checked = 0
  for seed in 0..6 {
    checked += expect_the_models_tongues(Design { sheet: scribble(seed) }, 200 + seed % 5 * 100)
  }

  expect checked >= 6
}

test "a decorated tongue is flagged, and can be mended" {
  set_time_limit(120s)
  seed = each(0..18)
  width = width_for(seed)
  var design = Design { sheet: decorated_tongue(seed) }
  expect expect_the_models_tongues(design, width) > 0
  strengthen_all(edit design, width)
  expect spots_in(design, width: width).is_empty()
    and model_tongues(design.stencil(width).sheet).is_empty()
}

test "every floppy part that's made of bridges and specks is flagged and mended, at every width" {
  set_time_limit(4m)
  width = 200 + 50 * each(0..9)
  var checked = 0
  for seed in 0..10 {
    var design = Design { sheet: specks(seed) }
    checked += expect_the_models_tongues(design, width)
    strengthen_all(edit design, width)
    expect spots_in(design, width: width).is_empty()
      and model_tongues(design.stencil(width).sheet).is_empty()
  }

  expect checked >= 10
}

test "a tongue in a hole that has only bridges round it is braced across that hole" {
  var design = Design {}
  corners = [at(151.0, 75.0), at(100.0, 126.0), at(49.0, 75.0), at(100.0, 24.0)]
  cut_disc(edit design.sheet, at(100.0, 75.0), 60.0)
  for speck in corners[..] + [at(121.0, 60.0), at(100.5, 77.5)] {
    fill_disc(edit design.sheet, speck, 1.25)
  }

  pieces = Pieces.of(design.sheet)
  for i, corner in corners {
    design.place(pieces, bridge_between(corner, corners[(i + 1) % 4]))
  }

  width = each(500, 600)
  expect expect_the_models_tongues(design, width) > 0
  strengthen_all(edit design, width)
  expect spots_in(design, width: width).is_empty()
    and model_tongues(design.stencil(width).sheet).is_empty()
}
