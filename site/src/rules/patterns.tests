import ./helpers { bridge_between }

fn starting_points() -> List<Design> { [Design {}] + Pattern.all.map(pattern => pattern.design()) }

test "a blank sheet and the examples are nobody's work, until they're cut or get a bridge" {
  for start in starting_points() {
    expect not is_own_work(start)

    var dotted = copy start
    cut(edit dotted, 3.0, [[at(12.0, 12.0)]])
    expect is_own_work(dotted)

    var pinned = copy start
    pinned.place(start.stencil(300).pieces, bridge_between(at(100.0, 70.0), at(108.0, 70.0)))
    expect is_own_work(pinned)
  }
}

test "a cut that's been patched over isn't work, though it leaves a trace in the levels" {
  var design = Design {}
  cut(edit design, 6.0, [[at(50.0, 50.0)]])
  design.draw(Brush { effect: :patch, width: 600 }, [[at(50.0, 50.0)]])
  expect design != Design {} and not is_own_work(design)
}
