// Finds the shortest bridge from a group of pieces to any other.
import ./bridge { Bridge }
import ./geometry { Point }
import ./grid { Node, node_count }
import ./pieces { Pieces }
import ./sheet { Sheet }

// The nodes of material that are next to a cut, in order. A shortest bridge has both ends there.
pub fn shore_of(sheet: Sheet) -> List<Node> {
  claim is_shore(sheet, result)

  var shore = List<Node>()
  for node in 0..node_count {
    invariant every found in shore { found < node and sheet.has(found) }
    invariant is_in_order(shore)
    invariant every done in 0..node {
      if is_on_shore(sheet, done) { shore.has(done) }
    }

    if is_on_shore(sheet, node) { shore.push(node) }
  }

  shore
}

fn is_on_shore(sheet: Sheet, node: Node) -> Bool {
  sheet.has(node) and grid.neighbors(node).any(other => not sheet.has(other))
}

spec fn is_in_order(nodes: [Node]) -> Bool {
  every j in 0..nodes.size {
    every i in 0..j { nodes[i] < nodes[j] }
  }
}

pub spec fn is_shore(sheet: Sheet, shore: [Node]) -> Bool {
  is_in_order(shore)
    and (every node in shore { sheet.has(node) })
    and (every node: Node {
      if is_on_shore(sheet, node) { shore.has(node) }
    })
}

// Whether the bridge goes from a piece that's chosen to one that isn't.
pub fn leads_out(pieces: Pieces, is_chosen: [Bool], bridge: Bridge) -> Bool {
  require is_chosen.size == pieces.count()

  pieces.sheet.has(bridge.from)
    and pieces.sheet.has(bridge.to)
    and is_chosen[pieces.at(bridge.from)]
    and not is_chosen[pieces.at(bridge.to)]
}

pub spec fn is_shortest_way_out(pieces: Pieces, is_chosen: [Bool], bridge: Bridge) -> Bool {
  is_chosen.size == pieces.count()
    and leads_out(pieces, is_chosen, bridge)
    and every other: Bridge {
      if leads_out(pieces, is_chosen, other) { bridge.squared_length() <= other.squared_length() }
    }
}

// Improves on `known`, which is any bridge at all that leads out, until none is shorter.
pub fn shortest_way_out(pieces: Pieces, shore: [Node], is_chosen: [Bool], known: Bridge) -> Bridge {
  proved require is_shore(pieces.sheet, shore) and is_chosen.size == pieces.count()
  proved require leads_out(pieces, is_chosen, known)
  claim is_shortest_way_out(pieces, is_chosen, result)

  var best = known
  for at, from in shore {
    invariant leads_out(pieces, is_chosen, best)
    invariant every i in 0..at { beats_all_from(pieces, shore, is_chosen, best, shore[i]) }

    if is_chosen[pieces.at(from)] { best = best_from(pieces, shore, is_chosen, from, best) }
  }

  prove every other: Bridge {
    if leads_out(pieces, is_chosen, other) { best.squared_length() <= other.squared_length() }
  } by {
    shore_is_enough(pieces, shore, is_chosen, best, other)
  }

  best
}

fn best_from(
  pieces: Pieces,
  shore: [Node],
  is_chosen: [Bool],
  from: Node,
  known: Bridge,
) -> Bridge {
  proved require is_shore(pieces.sheet, shore) and is_chosen.size == pieces.count()
  proved require leads_out(pieces, is_chosen, known)
    and pieces.sheet.has(from)
    and is_chosen[pieces.at(from)]
  claim leads_out(pieces, is_chosen, result) and result.squared_length() <= known.squared_length()
  claim beats_all_from(pieces, shore, is_chosen, result, from)

  // Only the nearby rows can have a shorter bridge than the one that's known.
  reach = grid.steps_between(known.from, known.to)
  first = shore.partition_point(node => grid.row_of(node) < grid.row_of(from) - reach)
  end = shore.partition_point(node => grid.row_of(node) <= grid.row_of(from) + reach)

  var best = known
  for at in first..end {
    invariant leads_out(pieces, is_chosen, best) and best.squared_length() <= known.squared_length()
    invariant every i in first..at {
      beats(pieces, is_chosen, best, Bridge { from, to: shore[i] })
    }

    if is_chosen[pieces.at(shore[at])] { continue }
    candidate = Bridge { from, to: shore[at] }
    if is_better(pieces.sheet, candidate, best) { best = candidate }
  }

  prove every i in 0..shore.size {
    beats(pieces, is_chosen, best, Bridge { from, to: shore[i] })
  } by {
    if i < first or i >= end { far_rows_are_longer(known, Bridge { from, to: shore[i] }) }
  }

  best
}

// Along an even stroke, many bridges are equally short. The one on the broadest footing is best.
fn is_better(sheet: Sheet, candidate: Bridge, best: Bridge) -> Bool {
  if candidate.squared_length() != best.squared_length() {
    return candidate.squared_length() < best.squared_length()
  }

  footing(sheet, candidate.from) + footing(sheet, candidate.to)
    > footing(sheet, best.from) + footing(sheet, best.to)
}

// How many of 49 places round the node have material. They're 1.5 mm apart.
fn footing(sheet: Sheet, node: Node) -> Int {
  center = grid.position(node)
  var count = 0
  for y in -450..=450 by 150 {
    for x in -450..=450 by 150 {
      if sheet.has_point(Point { x: center.x + x, y: center.y + y }) { count += 1 }
    }
  }

  count
}

spec fn beats(pieces: Pieces, is_chosen: [Bool], best: Bridge, other: Bridge) -> Bool {
  is_chosen.size == pieces.count()
    and if leads_out(pieces, is_chosen, other) { best.squared_length() <= other.squared_length() }
}

spec fn beats_all_from(
  pieces: Pieces,
  shore: [Node],
  is_chosen: [Bool],
  best: Bridge,
  from: Node,
) -> Bool {
  every to in shore { beats(pieces, is_chosen, best, Bridge { from, to }) }
}

proof fn far_rows_are_longer(known: Bridge, other: Bridge) {
  require (grid.row_of(other.from) - grid.row_of(other.to)).abs()
    > grid.steps_between(known.from, known.to)
  claim known.squared_length() <= other.squared_length()

  (a, b) = (known.start(), known.end())
  outruns_both(a.x - b.x, a.y - b.y, other.start().y - other.end().y)
}

proof fn outruns_both(across: Int, down: Int, far: Int) {
  require across.abs() + down.abs() <= far.abs()
  claim across * across + down * down <= far * far
}

// An end that isn't on the shore can take a step toward the other, and stay on its piece.
proof fn shore_is_enough(
  pieces: Pieces,
  shore: [Node],
  is_chosen: [Bool],
  best: Bridge,
  other: Bridge,
) {
  require is_shore(pieces.sheet, shore) and is_chosen.size == pieces.count()
  require every from in shore { beats_all_from(pieces, shore, is_chosen, best, from) }
  require leads_out(pieces, is_chosen, other)
  claim best.squared_length() <= other.squared_length()
  decreases grid.steps_between(other.from, other.to)

  if not is_on_shore(pieces.sheet, other.from) {
    from = grid.step_toward(other.from, other.to)
    step_is_safe(pieces, other.from, other.to)
    shore_is_enough(pieces, shore, is_chosen, best, Bridge { ..other, from })
  } else if not is_on_shore(pieces.sheet, other.to) {
    to = grid.step_toward(other.to, other.from)
    step_is_safe(pieces, other.to, other.from)
    shore_is_enough(pieces, shore, is_chosen, best, Bridge { ..other, to })
  }
}

proof fn step_is_safe(found: Pieces, node: Node, goal: Node) {
  require node != goal and found.sheet.has(node) and not is_on_shore(found.sheet, node)

  spec next = grid.step_toward(node, goal)
  claim found.sheet.has(next) and found.at(next) == found.at(node)
  claim Bridge { from: next, to: goal }.squared_length()
    <= Bridge { from: node, to: goal }.squared_length()
  claim Bridge { from: goal, to: next }.squared_length()
    <= Bridge { from: goal, to: node }.squared_length()

  pieces.neighbors_share_a_piece(found, node, next)
  prove grid.nearest_node(grid.position(goal)) == goal
  grid.step_comes_closer(node, grid.position(goal))
}
