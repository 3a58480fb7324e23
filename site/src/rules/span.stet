// Works out the bridge that a person means when they point at a cut.
import math { pi }
import ./bridge { Bridge }
import ./geometry { Point }
import ./grid { Node, pitch }
import ./joining { stands_on }
import ./pieces { Pieces }
import ./sheet { Sheet }

const directions_tried = 60

// A finger can miss a narrow cut by this much.
const farthest_miss = 200

// A line that has material this close beside it only skims the edge of a cut.
const least_clearance = 100

// A line that's longer than this many times the width of a cut runs along it, and not across.
const most_widths = 2.5

// The shortest bridge across the cut at this point, or none if there's no cut to cross there.
pub fn bridge_at(pieces: Pieces, point: Point) -> Bridge? {
  claim if result is some(bridge) { stands_on(pieces, bridge) }

  if not grid.is_inside(point) { return none }
  origin = try cut_near(pieces.sheet, point)
  var best: (F64, Bridge)? = none
  for i in 0..directions_tried {
    angle = pi * F64(i) / F64(directions_tried)
    ahead = landing(pieces.sheet, origin, angle, grid.width) else continue
    behind = landing(pieces.sheet, origin, angle + pi, grid.width) else continue
    bridge = Bridge { from: behind.node, to: ahead.node }
    cost = cost_of(pieces, bridge, angle, ahead.distance + behind.distance)
    if best is none or (best is some((least, _)) and cost < least) { best = (cost, bridge) }
  }

  // At the very end of a thin cut every short line skims, so the best one may run along it.
  (_, chosen) = try best
  if F64(chosen.length()) > most_widths * width_of_cut(pieces.sheet, grid.nearest_node(origin)) {
    return none
  }

  chosen
}

// The shortest line across a cut through this node, or near an edge, where that line only skims,
// the radius of the largest quarter circle that fits. Neither is wider than a straight cut, even at
// its end.
fn width_of_cut(sheet: Sheet, node: Node) -> F64 {
  (quarter, half, whole) = (6, 12, 24)
  rays = List.filled_by(whole, i => {
    found = landing(sheet, grid.position(node), pi * F64(i) / F64(half), grid.width)
    found?.distance else F64(grid.width)
  })

  var shortest_line = F64(grid.width), largest_radius = 0.0
  for i, ray in rays {
    shortest_line = min(shortest_line, ray + rays[(i + half) % whole])
    var radius = ray
    for turn in 1..=quarter { radius = min(radius, rays[(i + turn) % whole]) }
    largest_radius = max(largest_radius, radius)
  }

  max(shortest_line, largest_radius)
}

// Near a curved edge, the shortest line of all would run along that edge, and hold nothing. So such
// a line comes last, and one that holds an island is preferred to a brace that's a little shorter.
fn cost_of(pieces: Pieces, bridge: Bridge, angle: F64, length: F64) -> F64 {
  beside =
    [angle - pi / 2.0, angle + pi / 2.0].map(side => bridge.middle().moved(side, least_clearance))
  if beside.any(point => pieces.sheet.has_point(point)) { return length + F64(grid.width) }
  if pieces.at(bridge.from) == pieces.at(bridge.to) { 1.5 * length } else { length }
}

fn cut_near(sheet: Sheet, point: Point) -> Point? {
  for distance in 0..=farthest_miss by pitch {
    for eighth in 0..8 {
      nearby = point.moved(pi * F64(eighth) / 4.0, distance)
      if not sheet.has_point(nearby) { return nearby }
    }
  }

  none
}

pub data Landing { node: Node, distance: F64 }

// The first material that's met on a straight line from `origin`, if it's within `reach`.
pub fn landing(sheet: Sheet, origin: Point, angle: F64, reach: Int) -> Landing? {
  claim if result is some(found) { sheet.has(found.node) }

  for distance in 0..=reach by pitch / 2 {
    point = origin.moved(angle, distance)
    node = grid.nearest_node(point)
    if sheet.has(node) {
      return Landing { node, distance: F64(distance) - sheet.depth_at(point) }
    }
  }

  none
}
