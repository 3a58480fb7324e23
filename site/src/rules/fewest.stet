// The automatic bridges are chosen one at a time. This file proves what that comes to for all of
// them together: none could be shorter, and none could be left out. It has no code that runs.
import ./bridge { Bridge }
import ./grid { node_count }
import ./joining { are_enough, is_called_for, is_cut_off, stands_on }
import ./links { Link, with_bridges }
import ./pieces { Pieces }
import ./shortest { is_shortest_way_out, leads_out }

// `sides` divides the pieces in two, and the bridge has an end on each side.
pub spec fn crosses(pieces: Pieces, sides: [Bool], bridge: Bridge) -> Bool {
  sides.size == pieces.count()
    and stands_on(pieces, bridge)
    and sides[pieces.at(bridge.from)] != sides[pieces.at(bridge.to)]
}

spec fn none_cross(pieces: Pieces, sides: [Bool], links: [Link]) -> Bool {
  sides.size == pieces.count() and every link in links {
    if link.stands_on(pieces) { sides[pieces.at(link.from)] == sides[pieces.at(link.to)] }
  }
}

// However the pieces are divided in two, if no placed bridge links the two sides, then an automatic
// one crosses between that's as short as any could be. One side may be a single island.
pub spec fn are_shortest(pieces: Pieces, placed_links: [Link], automatic: [Bridge]) -> Bool {
  every sides: List<Bool> {
    every other: Bridge {
      if none_cross(pieces, sides, placed_links) and crosses(pieces, sides, other) {
        has_short_crossing(pieces, automatic, sides, other)
      }
    }
  }
}

spec fn has_short_crossing(
  pieces: Pieces,
  automatic: [Bridge],
  sides: [Bool],
  other: Bridge,
) -> Bool {
  any bridge in automatic {
    crosses(pieces, sides, bridge) and bridge.squared_length() <= other.squared_length()
  }
}

// Some pieces hang by this automatic bridge, and by no other of either kind.
pub spec fn is_needed(
  pieces: Pieces,
  placed_links: [Link],
  automatic: [Bridge],
  index: Int,
) -> Bool {
  any sides: List<Bool> {
    hangs_by(pieces, placed_links, automatic, sides, index, automatic.size)
  }
}

// Of the placed links and the automatic bridges before `end`, only the one at `index` crosses.
spec fn hangs_by(
  pieces: Pieces,
  placed_links: [Link],
  automatic: [Bridge],
  sides: [Bool],
  index: Int,
  end: Int,
) -> Bool {
  0 <= index < end <= automatic.size
    and none_cross(pieces, sides, placed_links)
    and every i in 0..end { crosses(pieces, sides, automatic[i]) == (i == index) }
}

spec fn are_chosen_in_turn(pieces: Pieces, placed_links: [Link], automatic: [Bridge]) -> Bool {
  (every link in placed_links { link.stands_on(pieces) })
    and (every bridge in automatic { stands_on(pieces, bridge) })
    and every i in 0..automatic.size {
      is_called_for(pieces, with_bridges(placed_links, automatic[..i]), automatic[i])
    }
}

pub proof fn are_the_least(pieces: Pieces, placed_links: [Link], automatic: [Bridge]) {
  require are_chosen_in_turn(pieces, placed_links, automatic)
    and are_enough(pieces, with_bridges(placed_links, automatic))
  claim are_shortest(pieces, placed_links, automatic)
  claim every i in 0..automatic.size { is_needed(pieces, placed_links, automatic, i) }

  prove every sides: List<Bool> {
    every other: Bridge {
      if none_cross(pieces, sides, placed_links) and crosses(pieces, sides, other) {
        has_short_crossing(pieces, automatic, sides, other)
      }
    }
  } by {
    a_short_one_crosses(pieces, placed_links, automatic, sides, other, 0)
  }

  prove every i in 0..automatic.size { is_needed(pieces, placed_links, automatic, i) } by {
    prove every loose: List<Bool> {
      if was_chosen_for(pieces, placed_links, automatic, i, loose) {
        is_needed(pieces, placed_links, automatic, i)
      }
    } by {
      stays_needed(pieces, placed_links, automatic, loose, i, i + 1)
    }
  }
}

// The bridge at `index` is the shortest way out of the pieces that were `loose` in its turn.
spec fn was_chosen_for(
  pieces: Pieces,
  placed_links: [Link],
  automatic: [Bridge],
  index: Int,
  loose: [Bool],
) -> Bool {
  0 <= index < automatic.size
    and is_cut_off(pieces, with_bridges(placed_links, automatic[..index]), loose)
    and is_shortest_way_out(pieces, loose, automatic[index])
}

proof fn only_it_crosses(
  pieces: Pieces,
  placed_links: [Link],
  automatic: [Bridge],
  index: Int,
  loose: [Bool],
) {
  require was_chosen_for(pieces, placed_links, automatic, index, loose)
  claim hangs_by(pieces, placed_links, automatic, loose, index, index + 1)
  claim every other: Bridge {
    if crosses(pieces, loose, other) { automatic[index].squared_length() <= other.squared_length() }
  } by {
    is_shortest_either_way(pieces, loose, automatic[index], other)
  }
}

proof fn is_shortest_either_way(pieces: Pieces, loose: [Bool], bridge: Bridge, other: Bridge) {
  require is_shortest_way_out(pieces, loose, bridge) and crosses(pieces, loose, other)
  claim bridge.squared_length() <= other.squared_length()

  back = Bridge { from: other.to, to: other.from }
  prove back.squared_length() == other.squared_length()

  // A bridge that leads in is one that leads out, turned round.
  prove leads_out(pieces, loose, other) or leads_out(pieces, loose, back)
}

// Both proofs below get a bridge out of the way by moving the pieces that it was chosen for to the
// other side. No earlier bridge notices, and nor does any shorter one.
spec fn moved_over(sides: [Bool], loose: [Bool]) -> List<Bool> {
  require sides.size == loose.size
  claim result.size == sides.size
    and every i in 0..sides.size { result[i] == (sides[i] != loose[i]) }

  range_list(0, sides.size).map(i => sides[i] != loose[i])
}

proof fn a_short_one_crosses(
  pieces: Pieces,
  placed_links: [Link],
  automatic: [Bridge],
  sides: [Bool],
  other: Bridge,
  next: Int,
) {
  require are_chosen_in_turn(pieces, placed_links, automatic)
    and are_enough(pieces, with_bridges(placed_links, automatic))
  require 0 <= next <= automatic.size and crosses(pieces, sides, other)
  require none_cross(pieces, sides, placed_links)
    and every i in 0..next { not crosses(pieces, sides, automatic[i]) }
  claim has_short_crossing(pieces, automatic, sides, other)
  decreases automatic.size - next

  if next == automatic.size {
    prove joining.tears_nothing(
      pieces,
      with_bridges(placed_links, automatic),
      pieces.nodes_of(sides, node_count),
    )
  } else if not crosses(pieces, sides, automatic[next]) {
    a_short_one_crosses(pieces, placed_links, automatic, sides, other, next + 1)
  } else if automatic[next].squared_length() > other.squared_length() {
    prove every loose: List<Bool> {
      if was_chosen_for(pieces, placed_links, automatic, next, loose) {
        has_short_crossing(pieces, automatic, sides, other)
      }
    } by {
      only_it_crosses(pieces, placed_links, automatic, next, loose)
      a_short_one_crosses(
        pieces,
        placed_links,
        automatic,
        moved_over(sides, loose),
        other,
        next + 1,
      )
    }
  }
}

proof fn stays_needed(
  pieces: Pieces,
  placed_links: [Link],
  automatic: [Bridge],
  sides: [Bool],
  index: Int,
  next: Int,
) {
  require are_chosen_in_turn(pieces, placed_links, automatic)
  require hangs_by(pieces, placed_links, automatic, sides, index, next)
  claim is_needed(pieces, placed_links, automatic, index)
  decreases automatic.size - next

  if next == automatic.size { return }
  if not crosses(pieces, sides, automatic[next]) {
    stays_needed(pieces, placed_links, automatic, sides, index, next + 1)
  } else {
    prove every loose: List<Bool> {
      if was_chosen_for(pieces, placed_links, automatic, next, loose) {
        is_needed(pieces, placed_links, automatic, index)
      }
    } by {
      stays_needed(pieces, placed_links, automatic, moved_over(sides, loose), index, next + 1)
    }
  }
}
