// A stencil is a cut sheet with its bridges laid. The claims on its type are the page's rules, and
// the page only draws, counts and saves what it gets from one.
import ./bridge { Bridge, Width, half_width }
import ./fewest
import ./geometry { Point, millimeter }
import ./grid { Node }
import ./joined { are_joined, is_one_piece, lifts_out }
import ./joining
import ./links { Link, end_to_end, placed_links_of, with_bridges }
import ./pieces { Pieces }
import ./sheet { Sheet }

pub type Stencil {
  pub readonly pieces: Pieces,  // What the cuts would leave if there were no bridges.
  pub readonly width: Width,
  pub readonly placed: List<Bridge>,
  pub readonly automatic: List<Bridge>,
  pub readonly sheet: Sheet,
}
  // The remaining sheet is exactly one piece.
  claim is_one_piece(@sheet)
  // Nothing that the person left is lost, every bridge is there at its full width, and nothing else
  // gets in the way of the paint.
  claim is_bridged(@sheet, @pieces.sheet, @placed + @automatic, @width)
  // Each automatic bridge holds something that's still loose without it, and is the shortest that
  // could.
  claim every i in 0..@automatic.size {
    joining.is_called_for(
      @pieces,
      with_bridges(placed_links_of(@pieces, @placed), @automatic[..i]),
      @automatic[i],
    )
  }
  // Each island, and each group of islands, has the shortest bridge there is, unless the person has
  // placed one from it or through it.
  claim fewest.are_shortest(@pieces, placed_links_of(@pieces, @placed), @automatic)
  // No automatic bridge could be left out, even with all the others there.
  claim every i in 0..@automatic.size {
    fewest.is_needed(@pieces, placed_links_of(@pieces, @placed), @automatic, i)
  }

spec fn is_bridged(sheet: Sheet, cut: Sheet, bridges: [Bridge], width: Width) -> Bool {
  every node: Node {
    sheet.has(node)
      == (cut.has(node) or any bridge in bridges { bridge.is_near(node, half_width(width)) })
  }
}

pub fn Stencil.new(take pieces: Pieces, take placed: List<Bridge>, width: Width) -> Stencil {
  require every bridge in placed { joining.stands_on(pieces, bridge) }
  claim result.pieces == old pieces and result.placed == old placed and result.width == width

  placed_links = placed_links_of(pieces, placed)
  automatic = joining.automatic_bridges(pieces, placed_links)
  proof fewest.are_the_least(pieces, placed_links, automatic)
  bridges = placed + automatic
  var sheet = copy pieces.sheet
  for at, bridge in bridges {
    // Laying a bridge only adds material, so it can't undo the work of an earlier one.
    invariant every i in 0..at { holds_fast(sheet, bridges[i], width) }

    bridge.lay(edit sheet, width)
  }

  prove every link in placed_links { are_joined(sheet, link.to, link.from) } by {
    prove every bridge in placed {
      if links.is_link_of(pieces, bridge, link) { are_joined(sheet, link.to, link.from) }
    } by {
      holds_along_its_length(sheet, bridge, width)
    }
  }

  prove every node: Node {
    if sheet.has(node) { are_joined(sheet, node, 0) }
  } by {
    reaches_the_corner(sheet, pieces, bridges, with_bridges(placed_links, automatic), width, node)
  }

  Stencil { pieces, width, placed, automatic, sheet }
}

pub fn Stencil.bridges(self) -> List<Bridge> { @placed + @automatic }

pub fn Stencil.island_count(self) -> Int { @pieces.count() - 1 }

// The placed bridge that's under a pointer, which may miss it by a millimeter.
pub fn Stencil.placed_at(self, point: Point) -> Bridge? {
  reach = @width / 2 + millimeter
  @placed.last_where(bridge => bridge.center_line().any(dot => dot.distance(point) <= reach))
}

// SPEC.md's own rule, for one island: whatever `other` bridge could hold it, the island has one of
// the person's leading off it or through it, or an automatic one that's no longer.
pub proof fn each_island_has_its_shortest(stencil: Stencil, island: Int, other: Bridge) {
  require leaves(stencil.pieces, island, end_to_end(other))
  claim (any link in placed_links_of(stencil.pieces, stencil.placed) {
    leaves(stencil.pieces, island, link)
  })
    or any bridge in stencil.automatic {
      leaves(stencil.pieces, island, end_to_end(bridge))
        and bridge.squared_length() <= other.squared_length()
    }

  sides = List.filled_by(stencil.pieces.count(), piece => piece == island)
  prove every bridge: Bridge {
    fewest.crosses(stencil.pieces, sides, bridge)
      == leaves(stencil.pieces, island, end_to_end(bridge))
  }
}

// The link has one end on the island, and the other on another piece.
spec fn leaves(pieces: Pieces, island: Int, link: Link) -> Bool {
  link.stands_on(pieces) and (pieces.at(link.from) == island) != (pieces.at(link.to) == island)
}

// The whole of the bridge is joined to its first end.
spec fn holds_fast(sheet: Sheet, bridge: Bridge, width: Width) -> Bool {
  are_joined(sheet, bridge.to, bridge.from) and every node: Node {
    if bridge.is_near(node, half_width(width)) { are_joined(sheet, node, bridge.from) }
  }
}

proof fn holds_along_its_length(sheet: Sheet, bridge: Bridge, width: Width) {
  require holds_fast(sheet, bridge, width)
  claim every dot in bridge.center_line() {
    are_joined(sheet, grid.nearest_node(dot), bridge.from)
  } by {
    bridge.covers_its_center_line(dot, width)
  }
}

proof fn reaches_the_corner(
  sheet: Sheet,
  pieces: Pieces,
  bridges: [Bridge],
  all_links: [Link],
  width: Width,
  node: Node,
) {
  require is_bridged(sheet, pieces.sheet, bridges, width) and joining.are_enough(pieces, all_links)
  require every link in all_links { are_joined(sheet, link.to, link.from) }
  require every bridge in bridges {
    joining.stands_on(pieces, bridge) and holds_fast(sheet, bridge, width)
  }

  require sheet.has(node)
  claim are_joined(sheet, node, 0)

  prove every part: Set<Node> {
    if lifts_out(sheet, part) { part.has(node) == part.has(0) }
  } by {
    prove every kept: Node {
      if pieces.sheet.has(kept) { part.has(kept) == part.has(0) }
    }
  }
}
