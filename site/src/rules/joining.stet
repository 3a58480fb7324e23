// Chooses the bridges that the page adds by itself. Pieces that are already bridged to each other
// form a group, and each loose group in turn gets its shortest bridge, until there's only one.
import ./bridge { Bridge }
import ./grid { Node }
import ./joined { lifts_out }
import ./links { Link, end_to_end, with_bridges }
import ./pieces { Pieces, mainland }
import ./shore
import ./shortest

// `placed_links` are what the person's bridges already hold together.
pub fn automatic_bridges(pieces: Pieces, placed_links: [Link]) -> List<Bridge> {
  require every link in placed_links { link.stands_on(pieces) }
  claim every bridge in result { stands_on(pieces, bridge) }
  claim are_enough(pieces, with_bridges(placed_links, result))
  claim every i in 0..result.size {
    is_called_for(pieces, with_bridges(placed_links, result[..i]), result[i])
  }

  var groups = List.filled_by(pieces.count(), piece => piece)
  for at, link in placed_links {
    invariant are_groups(pieces, placed_links[..at], groups)

    merge(pieces, proof_only(placed_links[..at]), edit groups, link)
  }

  prove groups.size == pieces.count()
  var bridges = List<Bridge>()
  if groups.all(group => group == groups[mainland]) { return bridges }

  shore_index = shore.index_of(pieces.sheet)
  while smallest_loose_group(groups) is some(loose) {
    invariant are_groups(pieces, with_bridges(placed_links, bridges), groups)

    decreases group_count(groups)

    prove groups.size == pieces.count()
    is_chosen = groups.map(group => group == groups[loose])
    first_try = straight_up(pieces, is_chosen, pieces.first_nodes[loose])
    bridge = shortest.shortest_way_out(pieces, shore_index, is_chosen, first_try)
    merge(pieces, proof_only(with_bridges(placed_links, bridges)), edit groups, end_to_end(bridge))
    bridges.push(bridge)
  }

  bridges
}

// Some way out to begin the search with. The shorter it is, the less there is to search.
fn straight_up(pieces: Pieces, is_chosen: [Bool], from: Node) -> Bridge {
  proved require is_chosen.size == pieces.count()

  for rows in 1..=grid.row_of(from) {
    bridge = Bridge { from, to: from - rows * grid.columns }
    if shortest.leads_out(pieces, is_chosen, bridge) { return bridge }
  }

  Bridge { from, to: 0 }
}

pub fn stands_on(pieces: Pieces, bridge: Bridge) -> Bool {
  pieces.sheet.has(bridge.from) and pieces.sheet.has(bridge.to)
}

// Whatever is lifted out without tearing a piece or a link takes every piece, or none.
pub spec fn are_enough(pieces: Pieces, links: [Link]) -> Bool {
  every part: Set<Node> {
    if tears_nothing(pieces, links, part) {
      every first in pieces.first_nodes { part.has(first) == part.has(0) }
    }
  }
}

pub spec fn tears_nothing(pieces: Pieces, links: [Link], part: Set<Node>) -> Bool {
  lifts_out(pieces.sheet, part) and every link in links { part.has(link.from) == part.has(link.to) }
}

// Some pieces would still be loose with just the earlier links, and this is their shortest way out.
pub spec fn is_called_for(pieces: Pieces, earlier: [Link], bridge: Bridge) -> Bool {
  any is_chosen: List<Bool> {
    is_cut_off(pieces, earlier, is_chosen)
      and shortest.is_shortest_way_out(pieces, is_chosen, bridge)
  }
}

// The chosen pieces are all islands, and no link joins one of them to a piece that isn't chosen.
pub spec fn is_cut_off(pieces: Pieces, links: [Link], is_chosen: [Bool]) -> Bool {
  is_chosen.size == pieces.count() and not is_chosen[mainland] and every link in links {
    link.stands_on(pieces) and is_chosen[pieces.at(link.from)] == is_chosen[pieces.at(link.to)]
  }
}

// Each piece's group is named after one of its members, to which these links join that piece.
spec fn are_groups(pieces: Pieces, links: [Link], groups: [Int]) -> Bool {
  groups.size == pieces.count()
    and (every group in groups { 0 <= group < groups.size and groups[group] == group })
    and (every link in links {
      link.stands_on(pieces) and groups[pieces.at(link.from)] == groups[pieces.at(link.to)]
    })
    and every part: Set<Node> {
      if tears_nothing(pieces, links, part) {
        every piece in 0..groups.size {
          part.has(pieces.first_nodes[piece]) == part.has(pieces.first_nodes[groups[piece]])
        }
      }
    }
}

spec fn group_count(groups: [Int]) -> Int {
  range_list(0, groups.size).count(piece => groups[piece] == piece)
}

fn merge(pieces: Pieces, earlier: ProofOnly<List<Link>>, edit groups: List<Int>, link: Link) {
  proved require are_groups(pieces, earlier, groups) and link.stands_on(pieces)
  claim are_groups(pieces, earlier + [link], groups)
  claim if (old groups)[pieces.at(link.from)] != (old groups)[pieces.at(link.to)] {
    group_count(groups) < group_count(old groups)
  }

  absorbed = groups[pieces.at(link.from)]
  kept = groups[pieces.at(link.to)]
  groups = groups.map(group => if group == absorbed { kept } else { group })
}

// A piece from the smallest group that isn't the mainland's. Taking the small ones first gives each
// lone island its own shortest bridge, and keeps the searches short.
fn smallest_loose_group(groups: [Int]) -> Int? {
  proved require groups.size > 0 and every group in groups { 0 <= group < groups.size }
  claim if result is some(piece) {
    0 <= piece < groups.size and groups[piece] != groups[mainland]
  }

  claim if result is none {
    every group in groups { group == groups[mainland] }
  }

  var sizes = List.filled(groups.size, 0)
  for group in groups { sizes[group] += 1 }

  var smallest: Int? = none
  for piece, group in groups {
    if group == groups[mainland] { continue }
    if smallest is some(other) and sizes[groups[other]] <= sizes[group] { continue }
    smallest = piece
  }

  smallest
}
