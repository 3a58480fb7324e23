import ./helpers {
  at, bridge_between, cut_disc, cut_ring, fill_disc, patch_line, scribble, stencil_of, width_for,
}
import ./sessions { session, session_count }

fn letter_o() -> Sheet {
  var sheet = Sheet()
  cut_ring(edit sheet, at(50.0, 50.0), 10.0, 16.0)
  sheet
}

test "a sheet with no islands gets no bridges" {
  var sheet = Sheet()
  expect stencil_of(sheet).bridges().is_empty()
  cut_disc(edit sheet, at(50.0, 50.0), 10.0)
  expect stencil_of(sheet).bridges().is_empty()
}

test "the middle of an O gets one bridge, straight across the cut" {
  stencil = stencil_of(letter_o())
  expect stencil.island_count() == 1 and stencil.automatic.size == 1
  expect 600 <= stencil.automatic[0].length() <= 625
  expect Pieces.of(stencil.sheet).count() == 1
}

test "a bridge that the person placed replaces the automatic one, however long it is" {
  placed = bridge_between(at(50.0, 50.0), at(80.0, 50.0))
  expect stencil_of(letter_o(), placed: [placed]).bridges() == [placed]
}

test "a placed bridge between two islands still leaves them needing one to the mainland" {
  var sheet = Sheet()
  cut_disc(edit sheet, at(60.0, 60.0), 30.0)
  fill_disc(edit sheet, at(50.0, 60.0), 5.0)
  fill_disc(edit sheet, at(80.0, 60.0), 5.0)
  stencil = stencil_of(sheet, placed: [bridge_between(at(55.0, 60.0), at(75.0, 60.0))])
  expect stencil.automatic.map(bridge => bridge.start()) == [at(85.0, 60.0)]
}

test "a bridge goes when its island is cut away, or joined by a patch" {
  var emptied = letter_o(), patched = letter_o()
  cut_disc(edit emptied, at(50.0, 50.0), 12.0)
  patch_line(edit patched, 4.0, [at(50.0, 50.0), at(50.0, 70.0)])
  expect stencil_of(emptied).bridges().is_empty() and stencil_of(patched).bridges().is_empty()
}

test "an island inside an island is held too" {
  var sheet = Sheet()
  cut_ring(edit sheet, at(60.0, 60.0), 30.0, 34.0)
  cut_ring(edit sheet, at(60.0, 60.0), 10.0, 18.0)
  stencil = stencil_of(sheet)
  expect stencil.automatic.map(bridge => bridge.length() / 100).sorted() == [4, 8]
  expect Pieces.of(stencil.sheet).count() == 1
}

// The squared gap between each two pieces, found by trying every pair of nodes beside a cut.
fn gaps_between(found: Pieces) -> List<List<Int>> {
  var edge = List<Node>()
  for node in grid.columns..grid.node_count - grid.columns {
    beside = [node - 1, node + 1, node - grid.columns, node + grid.columns]
    if found.sheet.has(node) and beside.any(other => not found.sheet.has(other)) { edge.push(node) }
  }

  var gaps = List.filled(found.count(), List.filled(found.count(), Int.max_value()))
  places = edge.map(node => (found.at(node), grid.position(node)))
  for (a, here) in places {
    for (b, there) in places {
      if a != b { gaps[a][b] = min(gaps[a][b], here.squared_distance(there)) }
    }
  }

  gaps
}

// The gaps that Prim's algorithm crosses, as it grows outward from the mainland.
fn least_tree(gaps: [List<Int>]) -> List<Int> {
  var held: List<Int> = [0], lengths = List<Int>()
  while held.size < gaps.size {
    var best = (Int.max_value(), 0)
    for from in held {
      for to in 0..gaps.size {
        if not held.has(to) and gaps[from][to] < best.0 { best = (gaps[from][to], to) }
      }
    }

    lengths.push(best.0)
    held.push(best.1)
  }

  lengths.sorted()
}

// The squared length of the shortest automatic bridge that has an end on this island.
fn shortest_from(stencil: Stencil, island: Int) -> Int? {
  own = stencil.automatic.filter(
    bridge => stencil.pieces.at(bridge.from) == island or stencil.pieces.at(bridge.to) == island
  )
  own.map(bridge => bridge.squared_length()).min()
}

test "in a scribble, each island has its shortest bridge, and no set of bridges is shorter" {
  seed = each(0..12)
  stencil = stencil_of(scribble(seed))
  gaps = gaps_between(stencil.pieces)
  expect stencil.island_count() >= 2
  expect stencil.automatic.map(bridge => bridge.squared_length()).sorted() == least_tree(gaps)

  for island in 1..gaps.size { expect shortest_from(stencil, island) == gaps[island].min() }
}

test "with placed bridges, the automatic ones are the least that would hold the rest" {
  set_time_limit(120s)
  seed = each(0..session_count)
  for design in session(seed, width_for(seed)).designs() {
    stencil = design.stencil(width_for(seed))
    var gaps = gaps_between(stencil.pieces)

    // A gap that the person has bridged costs nothing to cross.
    for bridge in stencil.placed {
      a = stencil.pieces.at(bridge.from)
      for dot in bridge.center_line().filter(it => design.sheet.has_point(it)) {
        b = stencil.pieces.at(grid.nearest_node(dot))
        if a != b { (gaps[a][b], gaps[b][a]) = (0, 0) }
      }
    }

    expect stencil.automatic.map(bridge => bridge.squared_length()).sorted()
      == least_tree(gaps).filter(gap => gap > 0)
    for island in 1..gaps.size {
      if not gaps[island].has(0) { expect shortest_from(stencil, island) == gaps[island].min() }
    }
  }
}
