// The bridges that a person has placed, and what becomes of them as the cuts change.
import json { Json }
import ./bridge { Bridge }
import ./geometry { Point }
import ./grid { Node, pitch }
import ./joined { are_joined }
import ./joining { stands_on }
import ./pieces { Pieces, pieces_are_apart }
import ./sheet { Sheet }
import ./span

// When a stroke widens the cut under a bridge, each end may stretch this far to find the new edge.
const most_stretch = 1000

// A brace was placed between two parts of one piece, to stiffen it and not to hold an island.
pub data Pin is Json { bridge: Bridge, is_brace: Bool }

pub fn Pin.new(pieces: Pieces, bridge: Bridge) -> Pin {
  claim result.bridge == bridge and result.is_brace == not holds_an_island(pieces, bridge)

  Pin { bridge, is_brace: not holds_an_island(pieces, bridge) }
}

pub fn holds_an_island(pieces: Pieces, bridge: Bridge) -> Bool {
  claim result == joins_two_pieces(pieces.sheet, bridge)

  if not stands_on(pieces, bridge) { return false }
  proof pieces_are_apart(pieces, bridge.from, bridge.to)
  pieces.at(bridge.from) != pieces.at(bridge.to)
}

spec fn has_ends(sheet: Sheet, bridge: Bridge) -> Bool {
  sheet.has(bridge.from) and sheet.has(bridge.to)
}

spec fn joins_two_pieces(sheet: Sheet, bridge: Bridge) -> Bool {
  has_ends(sheet, bridge) and not are_joined(sheet, bridge.from, bridge.to)
}

// The pin has to stay just where it is. Either it holds an island, or it's a brace that still has
// both of its ends, and a cut under its center line.
pub spec fn Pin.must_stay(self, sheet: Sheet) -> Bool {
  joins_two_pieces(sheet, @bridge)
    or (@is_brace
      and has_ends(sheet, @bridge)
      and any dot in @bridge.center_line() { not sheet.has_point(dot) })
}

// The pin could be laid as this bridge. A brace never moves, and has to have a cut under its center
// line or within a grid step of it. Any other pin has to hold an island, and may stretch to do so.
pub spec fn Pin.may_become(self, sheet: Sheet, bridge: Bridge) -> Bool {
  if @is_brace {
    bridge == @bridge
      and has_ends(sheet, bridge)
      and (joins_two_pieces(sheet, bridge) or passes_a_cut(sheet, bridge))
  } else {
    joins_two_pieces(sheet, bridge)
      and may_move(sheet, @bridge.from, bridge.from)
      and may_move(sheet, @bridge.to, bridge.to)
  }
}

// Refitting would leave the pin as it is.
pub spec fn Pin.is_settled(self, sheet: Sheet) -> Bool {
  joins_two_pieces(sheet, @bridge)
    or (@is_brace and has_ends(sheet, @bridge) and crosses_a_cut(sheet, @bridge))
}

spec fn passes_a_cut(sheet: Sheet, bridge: Bridge) -> Bool {
  any dot in bridge.center_line() {
    any node: Node {
      not sheet.has(node) and geometry.are_close(grid.position(node), dot, pitch)
    }
  }
}

// An end moves only if it's been cut away, and then by at most 10 mm.
spec fn may_move(sheet: Sheet, end: Node, moved: Node) -> Bool {
  moved == end
    or (not sheet.has(end) and Bridge { from: end, to: moved }.squared_length() <= 1000 * 1000)
}

// The pin as it is on these pieces, or none if it no longer has anything to do.
pub fn Pin.refitted(self, pieces: Pieces) -> Pin? {
  claim if @must_stay(pieces.sheet) or @is_settled(pieces.sheet) { result == self }
  claim if result is some(pin) {
    pin.is_brace == @is_brace
      and @may_become(pieces.sheet, pin.bridge)
      and pin.is_settled(pieces.sheet)
  }

  if holds_an_island(pieces, @bridge) { return self }
  if @is_brace {
    if not stands_on(pieces, @bridge) or not crosses_a_cut(pieces.sheet, @bridge) { return none }
    return self
  }

  from = try stretched(pieces.sheet, @bridge.from, @bridge.end())
  to = try stretched(pieces.sheet, @bridge.to, @bridge.start())
  bridge = Bridge { from, to }
  if not holds_an_island(pieces, bridge) { return none }
  Pin { ..self, bridge }
}

// Looking at every corner finds even a hairline, where two nodes only touch diagonally.
fn crosses_a_cut(sheet: Sheet, bridge: Bridge) -> Bool {
  bridge.center_line().any(dot => grid.corners_round(dot).any(node => not sheet.has(node)))
}

fn stretched(sheet: Sheet, end: Node, other_end: Point) -> Node? {
  if sheet.has(end) { return end }
  origin = grid.position(end)
  found = try span.landing(sheet, origin, other_end.angle_to(origin), most_stretch)

  // Rounding to a node can carry a slanting end a little too far.
  if grid.position(found.node).squared_distance(origin) > most_stretch * most_stretch {
    return none
  }

  found.node
}
