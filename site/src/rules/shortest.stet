// Finds the shortest bridge from a group of pieces to any other.
import ./bridge { Bridge }
import ./grid { Node, columns, node_count }
import ./pieces { Pieces }
import ./sheet { Sheet }
import ./shore { Place, is_index, is_on_shore }

// Whether the bridge goes from a piece that's chosen to one that isn't.
pub fn leads_out(pieces: Pieces, is_chosen: [Bool], bridge: Bridge) -> Bool {
  require is_chosen.size == pieces.count()

  pieces.sheet.has(bridge.from)
    and pieces.sheet.has(bridge.to)
    and is_chosen[pieces.at(bridge.from)]
    and not is_chosen[pieces.at(bridge.to)]
}

pub spec fn is_shortest_way_out(pieces: Pieces, is_chosen: [Bool], bridge: Bridge) -> Bool {
  is_chosen.size == pieces.count()
    and leads_out(pieces, is_chosen, bridge)
    and every other: Bridge {
      if leads_out(pieces, is_chosen, other) { bridge.squared_length() <= other.squared_length() }
    }
}

// Improves on `known`, which is any bridge at all that leads out, until none is shorter.
pub fn shortest_way_out(pieces: Pieces, next: [Place], is_chosen: [Bool], known: Bridge) -> Bridge {
  proved require is_index(pieces.sheet, next) and is_chosen.size == pieces.count()
  proved require leads_out(pieces, is_chosen, known)
  claim is_shortest_way_out(pieces, is_chosen, result)

  var best = known, from = next[0]
  while from < node_count {
    invariant leads_out(pieces, is_chosen, best) and (from == node_count or pieces.sheet.has(from))
    invariant every done in 0..from {
      if is_on_shore(pieces.sheet, done) { beats_all_from(pieces, is_chosen, best, done) }
    }

    if is_chosen[pieces.at(from)] { best = best_from(pieces, next, is_chosen, from, best) }
    from = next[from + 1]
  }

  prove every other: Bridge {
    if leads_out(pieces, is_chosen, other) { best.squared_length() <= other.squared_length() }
  } by {
    shore_is_enough(pieces, is_chosen, best, other)
  }

  best
}

fn best_from(
  pieces: Pieces,
  next: [Place],
  is_chosen: [Bool],
  from: Node,
  known: Bridge,
) -> Bridge {
  proved require is_index(pieces.sheet, next) and is_chosen.size == pieces.count()
  proved require leads_out(pieces, is_chosen, known)
    and pieces.sheet.has(from)
    and is_chosen[pieces.at(from)]
  claim leads_out(pieces, is_chosen, result) and result.squared_length() <= known.squared_length()
  claim beats_all_from(pieces, is_chosen, result, from)

  // Only the nearby rows and columns can have a shorter bridge than the one that's known.
  nearby = grid.window_round(from, grid.steps_between(known.from, known.to))
  var best = known
  for row in nearby.top..nearby.bottom {
    invariant leads_out(pieces, is_chosen, best) and best.squared_length() <= known.squared_length()
    invariant every done in 0..row * columns {
      if nearby.has(done) { beats(pieces, is_chosen, best, Bridge { from, to: done }) }
    }

    var to = next[row * columns + nearby.left]
    while to < row * columns + nearby.right {
      invariant leads_out(pieces, is_chosen, best)
        and best.squared_length() <= known.squared_length()
      invariant to >= row * columns + nearby.left and (to == node_count or pieces.sheet.has(to))
      invariant every done in 0..min(to, row * columns + nearby.right) {
        if nearby.has(done) { beats(pieces, is_chosen, best, Bridge { from, to: done }) }
      }

      candidate = Bridge { from, to }
      if not is_chosen[pieces.at(to)] and is_better(pieces.sheet, candidate, best) {
        best = candidate
      }

      to = next[to + 1]
    }
  }

  prove every to: Node { beats(pieces, is_chosen, best, Bridge { from, to }) } by {
    if not nearby.has(to) { far_off_is_longer(known, Bridge { from, to }) }
  }

  best
}

// Along an even stroke, many bridges are equally short. The one on the broadest footing is best.
fn is_better(sheet: Sheet, candidate: Bridge, best: Bridge) -> Bool {
  extra = candidate.squared_length() - best.squared_length()
  if extra != 0 { return extra < 0 }
  sheet.footing(candidate.from) + sheet.footing(candidate.to)
    > sheet.footing(best.from) + sheet.footing(best.to)
}

spec fn beats(pieces: Pieces, is_chosen: [Bool], best: Bridge, other: Bridge) -> Bool {
  is_chosen.size == pieces.count()
    and if leads_out(pieces, is_chosen, other) and is_on_shore(pieces.sheet, other.to) {
      best.squared_length() <= other.squared_length()
    }
}

spec fn beats_all_from(pieces: Pieces, is_chosen: [Bool], best: Bridge, from: Node) -> Bool {
  every to: Node { beats(pieces, is_chosen, best, Bridge { from, to }) }
}

proof fn far_off_is_longer(known: Bridge, other: Bridge) {
  spec across = (grid.column_of(other.from) - grid.column_of(other.to)).abs()
  spec down = (grid.row_of(other.from) - grid.row_of(other.to)).abs()

  require max(across, down) > grid.steps_between(known.from, known.to)

  claim known.squared_length() <= other.squared_length()

  (a, b, c, d) = (known.start(), known.end(), other.start(), other.end())
  outruns_both(a.x - b.x, a.y - b.y, if across > down { c.x - d.x } else { c.y - d.y })
}

proof fn outruns_both(across: Int, down: Int, far: Int) {
  require across.abs() + down.abs() <= far.abs()
  claim across * across + down * down <= far * far
}

// An end that isn't on the shore can take a step toward the other, and stay on its piece.
proof fn shore_is_enough(pieces: Pieces, is_chosen: [Bool], best: Bridge, other: Bridge) {
  require is_chosen.size == pieces.count()
  require every from: Node {
    if is_on_shore(pieces.sheet, from) { beats_all_from(pieces, is_chosen, best, from) }
  }

  require leads_out(pieces, is_chosen, other)
  claim best.squared_length() <= other.squared_length()
  decreases grid.steps_between(other.from, other.to)

  if not is_on_shore(pieces.sheet, other.from) {
    from = grid.step_toward(other.from, other.to)
    shore_is_enough(pieces, is_chosen, best, Bridge { ..other, from })
  } else if not is_on_shore(pieces.sheet, other.to) {
    to = grid.step_toward(other.to, other.from)
    shore_is_enough(pieces, is_chosen, best, Bridge { ..other, to })
  }
}
