import ./bridge { Width }
import ./design { Design }
import ./helpers { at, cut_line, cut_ring, plain_tongue, scribble, width_for }
import ./patterns { Pattern }
import ./weak_spots { spots_in, strengthen, strengthen_all, weak_spots_of }

test "a tongue is strengthened by one short brace near its tip" {
  var design = plain_tongue(6.0, 60.0)
  strengthen(edit design, spots_in(design), 300)
  [brace] = design.stencil(300).bridges() else panic("there should be one bridge")
  expect brace.length() <= 520 and brace.middle().y > 7500
  expect spots_in(design).is_empty()
}

test "a large island gets a second bridge opposite its first, which it keeps" {
  var design = Design {}
  cut_ring(edit design.sheet, at(60.0, 60.0), 25.0, 30.0)
  first = design.stencil(300).automatic[0]
  strengthen(edit design, spots_in(design), 300)
  bridges = design.stencil(300).bridges()
  expect bridges.size == 2 and bridges.has(first)
  expect bridges[0].middle().distance(bridges[1].middle()) > 5000 and spots_in(design).is_empty()
}

test "a spiral is braced until none of it flaps" {
  var design = Design {}
  cut_line(
    edit design.sheet,
    4.0,
    List.filled_by(300, i => at(100.0, 75.0).moved(F64(i) / 10.0, 500 + 17 * i)),
  )
  expect not spots_in(design).is_empty()
  strengthen_all(edit design, 300)
  expect spots_in(design).is_empty() and design.pins.size <= 8
}

test "bracing the fish's tongue leaves the bridge of its head automatic" {
  var design = Pattern.fish.design()
  head = design.stencil(300).automatic.filter(bridge => bridge.middle() == at(63.75, 70.75))
  strengthen(edit design, spots_in(design)[..1], 300)
  expect head.size == 1 and not design.stencil(300).placed.has(head[0])
}

// Returns how many automatic bridges the braces made the person's.
fn expect_no_needless_pins(design: Design, width: Width) -> Int {
  before = design.stencil(width)
  var pinned = 0
  for spot in weak_spots_of(before).filter(it => it is :tongue(_)) {
    var braced = copy design
    strengthen(edit braced, [spot], width)
    after = braced.stencil(width)

    // The brace is one more bridge, and doesn't take the place of another.
    expect after.bridges().size == before.bridges().size + 1

    // Each bridge that was pinned would have gone, with no other in its place.
    for bridge in after.placed.filter(it => before.automatic.has(it)) {
      var without = copy braced
      without.take_off(bridge)
      expect without.stencil(width).automatic.size == after.automatic.size
      pinned += 1
    }
  }

  pinned
}

test "a brace pins the automatic bridges that it would replace, and no others" {
  set_time_limit(120s)
  var pinned = 0
  for seed in 0..24 {
    pinned += expect_no_needless_pins(Design { sheet: scribble(seed) }, width_for(seed))
  }

  expect pinned >= 24
}
