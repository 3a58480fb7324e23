// Chooses the bridges that the page adds by itself. Pieces that are already bridged to each other
// form a group, and each loose group in turn gets its shortest bridge, until there's only one.
import ./bridge { Bridge }
import ./grid { Node }
import ./joined { lifts_out }
import ./pieces { Pieces, mainland }
import ./shore
import ./shortest

pub fn automatic_bridges(pieces: Pieces, placed: [Bridge]) -> List<Bridge> {
  require every bridge in placed { stands_on(pieces, bridge) }
  claim every bridge in result { stands_on(pieces, bridge) }
  claim are_enough(pieces, placed + result)
  claim every i in 0..result.size { is_called_for(pieces, placed + result[..i], result[i]) }

  var groups = List.filled_by(pieces.count(), piece => piece)
  for at, bridge in placed {
    invariant are_groups(pieces, placed[..at], groups)

    merge(pieces, proof_only(placed[..at]), edit groups, bridge)
  }

  prove groups.size == pieces.count()
  var bridges = List<Bridge>()
  if groups.all(group => group == groups[mainland]) { return bridges }

  shore_index = shore.index_of(pieces.sheet)
  while smallest_loose_group(groups) is some(loose) {
    invariant are_groups(pieces, placed + bridges, groups)

    decreases group_count(groups)

    prove groups.size == pieces.count()
    is_chosen = groups.map(group => group == groups[loose])
    first_try = straight_up(pieces, is_chosen, pieces.first_nodes[loose])
    bridge = shortest.shortest_way_out(pieces, shore_index, is_chosen, first_try)
    merge(pieces, proof_only(placed + bridges), edit groups, bridge)
    bridges.push(bridge)
  }

  bridges
}

// Some way out to begin the search with. The shorter it is, the less there is to search.
fn straight_up(pieces: Pieces, is_chosen: [Bool], from: Node) -> Bridge {
  proved require is_chosen.size == pieces.count()

  for rows in 1..=grid.row_of(from) {
    bridge = Bridge { from, to: from - rows * grid.columns }
    if shortest.leads_out(pieces, is_chosen, bridge) { return bridge }
  }

  Bridge { from, to: 0 }
}

pub fn stands_on(pieces: Pieces, bridge: Bridge) -> Bool {
  pieces.sheet.has(bridge.from) and pieces.sheet.has(bridge.to)
}

// A placed bridge holds every piece that its center line passes over, and not just those at its
// ends. So it counts as a bridge from its first end to each node of material along the way.
pub fn holds_of(pieces: Pieces, placed: [Bridge]) -> List<Bridge> {
  claim every bridge in placed { has_holds_of(pieces, bridge, result) }
  claim every hold in result {
    any bridge in placed { is_hold_of(pieces, bridge, hold) }
  }

  var holds = List<Bridge>()
  for bridge in placed { holds.append(holds_along(pieces, bridge)) }

  holds
}

fn holds_along(pieces: Pieces, bridge: Bridge) -> List<Bridge> {
  claim has_holds_of(pieces, bridge, result)
  claim every hold in result { is_hold_of(pieces, bridge, hold) }

  var holds = List<Bridge>()
  for dot in bridge.center_line() {
    if pieces.sheet.has_point(dot) { holds.push(bridge.as_far_as(dot)) }
  }

  holds
}

spec fn has_holds_of(pieces: Pieces, bridge: Bridge, holds: [Bridge]) -> Bool {
  every dot in bridge.center_line() {
    if pieces.sheet.has_point(dot) { holds.has(bridge.as_far_as(dot)) }
  }
}

pub spec fn is_hold_of(pieces: Pieces, bridge: Bridge, hold: Bridge) -> Bool {
  pieces.sheet.has(hold.to) and any dot in bridge.center_line() { hold == bridge.as_far_as(dot) }
}

// Whatever is lifted out without tearing a piece or a bridge takes every piece, or none.
pub spec fn are_enough(pieces: Pieces, bridges: [Bridge]) -> Bool {
  every part: Set<Node> {
    if tears_nothing(pieces, bridges, part) {
      every first in pieces.first_nodes { part.has(first) == part.has(0) }
    }
  }
}

pub spec fn tears_nothing(pieces: Pieces, bridges: [Bridge], part: Set<Node>) -> Bool {
  lifts_out(pieces.sheet, part)
    and every bridge in bridges { part.has(bridge.from) == part.has(bridge.to) }
}

// Some pieces would still be loose after the earlier bridges, and this is their shortest way out.
pub spec fn is_called_for(pieces: Pieces, earlier: [Bridge], bridge: Bridge) -> Bool {
  any is_chosen: List<Bool> {
    is_cut_off(pieces, earlier, is_chosen)
      and shortest.is_shortest_way_out(pieces, is_chosen, bridge)
  }
}

// The chosen pieces are all islands, and no bridge joins one of them to a piece that isn't chosen.
pub spec fn is_cut_off(pieces: Pieces, bridges: [Bridge], is_chosen: [Bool]) -> Bool {
  is_chosen.size == pieces.count() and not is_chosen[mainland] and every bridge in bridges {
    stands_on(pieces, bridge)
      and is_chosen[pieces.at(bridge.from)] == is_chosen[pieces.at(bridge.to)]
  }
}

// Each piece's group is named after one of its members, to which these bridges join that piece.
spec fn are_groups(pieces: Pieces, bridges: [Bridge], groups: [Int]) -> Bool {
  groups.size == pieces.count()
    and (every group in groups { 0 <= group < groups.size and groups[group] == group })
    and (every bridge in bridges {
      stands_on(pieces, bridge) and groups[pieces.at(bridge.from)] == groups[pieces.at(bridge.to)]
    })
    and every part: Set<Node> {
      if tears_nothing(pieces, bridges, part) {
        every piece in 0..groups.size {
          part.has(pieces.first_nodes[piece]) == part.has(pieces.first_nodes[groups[piece]])
        }
      }
    }
}

spec fn group_count(groups: [Int]) -> Int {
  range_list(0, groups.size).count(piece => groups[piece] == piece)
}

fn merge(pieces: Pieces, earlier: ProofOnly<List<Bridge>>, edit groups: List<Int>, bridge: Bridge) {
  proved require are_groups(pieces, earlier, groups) and stands_on(pieces, bridge)
  claim are_groups(pieces, earlier + [bridge], groups)
  claim if (old groups)[pieces.at(bridge.from)] != (old groups)[pieces.at(bridge.to)] {
    group_count(groups) < group_count(old groups)
  }

  absorbed = groups[pieces.at(bridge.from)]
  kept = groups[pieces.at(bridge.to)]
  groups = groups.map(group => if group == absorbed { kept } else { group })
}

// A piece from the smallest group that isn't the mainland's. Taking the small ones first gives each
// lone island its own shortest bridge, and keeps the searches short.
fn smallest_loose_group(groups: [Int]) -> Int? {
  proved require groups.size > 0 and every group in groups { 0 <= group < groups.size }
  claim if result is some(piece) {
    0 <= piece < groups.size and groups[piece] != groups[mainland]
  }

  claim if result is none {
    every group in groups { group == groups[mainland] }
  }

  var sizes = List.filled(groups.size, 0)
  for group in groups { sizes[group] += 1 }

  var smallest: Int? = none
  for piece, group in groups {
    if group == groups[mainland] { continue }
    if smallest is some(other) and sizes[groups[other]] <= sizes[group] { continue }
    smallest = piece
  }

  smallest
}
