import ./helpers {
  at, bridge_between, cut_disc, cut_line, cut_ring, distance_to_line, fill_disc, patch_line,
  width_for,
}
import ./sessions { session, session_count }

// An O with a bridge that's placed on its right.
fn pinned_o() -> Design {
  var design = Design {}
  cut_ring(edit design.sheet, at(50.0, 50.0), 10.0, 16.0)
  design.place(Pieces.of(design.sheet), bridge_between(at(60.0, 50.0), at(66.5, 50.0)))
  design
}

fn ends(design: Design) -> List<(Point, Point)> {
  design.stencil(300).bridges().map(bridge => (bridge.start(), bridge.end()))
}

test "a placed bridge stretches when its cut is widened" {
  var design = pinned_o()
  expect ends(design) == [(at(60.0, 50.0), at(66.5, 50.0))]
  cut_ring(edit design.sheet, at(50.0, 50.0), 8.0, 20.0)
  expect ends(design) == [(at(58.0, 50.0), at(70.5, 50.0))]
}

test "a placed bridge goes with its island, and doesn't come back with the next one" {
  var design = pinned_o()
  cut_disc(edit design.sheet, at(50.0, 50.0), 12.0)
  expect ends(design).is_empty()
  design.tidy()
  cut_ring(edit design.sheet, at(50.0, 50.0), 10.0, 16.0)
  expect design.stencil(300).placed.is_empty()
}

test "a placed bridge goes when a patch joins its island on" {
  var design = pinned_o()
  patch_line(edit design.sheet, 4.0, [at(50.0, 50.0), at(50.0, 70.0)])
  expect ends(design).is_empty()
}

test "an island may have several placed bridges, but not the same one twice" {
  var design = pinned_o()
  left = bridge_between(at(40.0, 50.0), at(33.5, 50.0))
  design.place(Pieces.of(design.sheet), left)
  design.place(Pieces.of(design.sheet), left)
  expect ends(design).size == 2
}

test "a brace stays until its cut is patched, or one of its ends is cut away" {
  var design = Design {}
  cut_line(edit design.sheet, 6.0, [at(30.0, 50.0), at(90.0, 50.0)])
  design.place(Pieces.of(design.sheet), bridge_between(at(60.0, 46.5), at(60.0, 53.5)))
  expect ends(design).size == 1

  var patched = copy design
  patch_line(edit patched.sheet, 10.0, [at(60.0, 50.0)])
  cut_disc(edit design.sheet, at(60.0, 54.0), 2.0)
  expect ends(patched).is_empty() and ends(design).is_empty()
}

test "an end stretches by 10 mm, but no further" {
  var design = pinned_o()
  cut_ring(edit design.sheet, at(50.0, 50.0), 10.0, 26.4)
  expect ends(design) == [(at(60.0, 50.0), at(76.5, 50.0))]
  cut_ring(edit design.sheet, at(50.0, 50.0), 10.0, 26.6)
  expect design.stencil(300).placed.is_empty() and ends(design).size == 1
}

test "a slanting end doesn't stretch past 10 mm either" {
  var design = Design {}
  cut_ring(edit design.sheet, at(50.0, 50.0), 10.0, 16.0)
  design.place(Pieces.of(design.sheet), bridge_between(at(59.5, 51.5), at(66.5, 53.0)))

  // On that line, (76, 55) is 9.7 mm from the end, and the next node is 10.2 mm from it.
  cut_ring(edit design.sheet, at(50.0, 50.0), 10.0, 26.4)
  expect ends(design) == [(at(59.5, 51.5), at(76.0, 55.0))]
  cut_ring(edit design.sheet, at(50.0, 50.0), 10.0, 26.5)
  expect design.stencil(300).placed.is_empty()
}

test "a brace holds an island that's cut loose under it, and stays when that's joined on again" {
  var design = Design {}
  cut_line(edit design.sheet, 6.0, [at(30.0, 50.0), at(90.0, 50.0)])
  design.place(Pieces.of(design.sheet), bridge_between(at(60.0, 46.5), at(60.0, 53.5)))
  cut_line(edit design.sheet, 6.0, [at(30.0, 50.0), at(60.0, 90.0), at(90.0, 50.0)])
  design.tidy()
  expect design.stencil(300).island_count() == 1
  expect ends(design) == [(at(60.0, 46.5), at(60.0, 53.5))]

  fill_disc(edit design.sheet, at(45.0, 70.0), 6.0)
  expect design.stencil(300).island_count() == 0
  expect ends(design) == [(at(60.0, 46.5), at(60.0, 53.5))]
}

test "tidying changes nothing that's shown, and a stroke leaves no crumbs" {
  set_time_limit(120s)
  seed = each(0..session_count)
  for design in session(seed, width_for(seed)).designs() {
    var tidied = copy design
    tidied.tidy()
    expect tidied.stencil(300) == design.stencil(300)
    expect Pieces.of(design.sheet).sizes().all(size => size >= 16)
  }
}

test "whichever way a bridge lies, it stretches along its own line" {
  angle = F64(15 * each(0..24)).to_radians()
  center = at(50.0, 50.0)
  var design = Design {}
  cut_ring(edit design.sheet, center, 10.0, 16.0)
  placed = bridge_between(center.moved(angle, 950), center.moved(angle, 1650))
  design.place(Pieces.of(design.sheet), placed)
  cut_ring(edit design.sheet, center, 7.0, 22.0)

  [bridge] = design.stencil(300).placed else panic("the bridge should stay")
  expect 1500 <= bridge.length() <= 1650
  for end in [placed.start(), placed.end()] {
    expect distance_to_line(end, bridge.start(), bridge.end()) < 0.36
  }
}

test "an island that's patched onto a placed bridge gets no second bridge" {
  var design = Design {}
  cut_disc(edit design.sheet, at(60.0, 60.0), 20.0)
  design.place(Pieces.of(design.sheet), bridge_between(at(39.5, 60.0), at(80.5, 60.0)))
  patch_line(edit design.sheet, 8.0, [at(60.0, 62.0)])
  expect design.stencil(300).island_count() == 1
  expect ends(design) == [(at(39.5, 60.0), at(80.5, 60.0))]
}
