// The bridges that a person has placed, and what becomes of them as the cuts change.
import json { Json }
import ./bridge { Bridge }
import ./geometry { Point }
import ./grid { Node }
import ./joining { stands_on }
import ./pieces { Pieces }
import ./sheet { Sheet }
import ./span

// When a stroke widens the cut under a bridge, each end may stretch this far to find the new edge.
const most_stretch = 1000

// A brace was placed between two parts of one piece, to stiffen it and not to hold an island.
pub data Pin is Json { bridge: Bridge, is_brace: Bool }

pub fn Pin.new(pieces: Pieces, bridge: Bridge) -> Pin {
  Pin { bridge, is_brace: not holds_an_island(pieces, bridge) }
}

pub fn holds_an_island(pieces: Pieces, bridge: Bridge) -> Bool {
  stands_on(pieces, bridge) and pieces.at(bridge.from) != pieces.at(bridge.to)
}

// The pin as it is on these pieces, or none if it no longer has anything to do.
pub fn Pin.refitted(self, pieces: Pieces) -> Pin? {
  claim if holds_an_island(pieces, @bridge) { result == self }
  claim if result is some(pin) {
    pin.is_brace == @is_brace
      and stands_on(pieces, pin.bridge)
      and (pin.is_brace or holds_an_island(pieces, pin.bridge))
  }

  if holds_an_island(pieces, @bridge) { return self }
  if @is_brace {
    if not stands_on(pieces, @bridge) or not crosses_a_cut(pieces.sheet, @bridge) { return none }
    return self
  }

  from = try stretched(pieces.sheet, @bridge.from, @bridge.end())
  to = try stretched(pieces.sheet, @bridge.to, @bridge.start())
  bridge = Bridge { from, to }
  if not holds_an_island(pieces, bridge) { return none }
  Pin { ..self, bridge }
}

// Looking at every corner finds even a hairline, where two nodes only touch diagonally.
fn crosses_a_cut(sheet: Sheet, bridge: Bridge) -> Bool {
  bridge.center_line().any(dot => grid.corners_round(dot).any(node => not sheet.has(node)))
}

fn stretched(sheet: Sheet, end: Node, other_end: Point) -> Node? {
  origin = grid.position(end)
  (try span.landing(sheet, origin, other_end.angle_to(origin), most_stretch)).node
}
