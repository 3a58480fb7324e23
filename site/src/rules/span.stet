// Works out the bridge that a person means when they point at a cut.
import math { pi }
import ./bridge { Bridge }
import ./geometry { Point }
import ./grid { Node, pitch }
import ./joining { stands_on }
import ./pieces { Pieces }
import ./sheet { Sheet }

const directions_tried = 60

// A finger can miss a narrow cut by this much.
const farthest_miss = 200

// A ray is followed this far in search of material.
const longest_ray = 20_000

// A line that has material this close beside it only skims the edge of a cut.
const least_clearance = 100

// A line that skims is ranked as if it were this much longer, so that it's a last resort.
const skimming_penalty = 20_000.0

// A line that holds an island is preferred to a brace, unless it's this many times as long.
const brace_weight = 1.5

// A line that's longer than this many times the width of a cut runs along it. README.md promises
// three, and this leaves a margin, since `width_of_cut` can come out a little too large.
const most_widths = 2.5

const rays_in_a_turn = 24
const rays_in_a_half_turn = rays_in_a_turn / 2
const rays_in_a_quarter_turn = rays_in_a_turn / 4

// The shortest bridge across the cut at this point, or none if there's no cut to cross there.
pub fn bridge_at(pieces: Pieces, point: Point) -> Bridge? {
  claim if result is some(bridge) { stands_on(pieces, bridge) }

  if not grid.is_inside(point) { return none }
  origin = try cut_near(pieces.sheet, point)
  best = try best_line_through(pieces, origin)

  // The ranking only compares lines with each other. At the very end of a thin cut every short one
  // skims, so the winner may be the one that runs its whole length.
  if runs_along_the_cut(pieces.sheet, best, origin) { return none }
  best
}

fn best_line_through(pieces: Pieces, origin: Point) -> Bridge? {
  var best: (F64, Bridge)? = none
  for i in 0..directions_tried {
    angle = pi * F64(i) / F64(directions_tried)
    ahead = landing(pieces.sheet, origin, angle, longest_ray) else continue
    behind = landing(pieces.sheet, origin, angle + pi, longest_ray) else continue
    bridge = Bridge { from: behind.node, to: ahead.node }
    cost = cost_of(pieces, bridge, angle, ahead.distance + behind.distance)
    if best is none or (best is some((least, _)) and cost < least) { best = (cost, bridge) }
  }

  (_, chosen) = try best
  chosen
}

fn cost_of(pieces: Pieces, bridge: Bridge, angle: F64, length: F64) -> F64 {
  if skims_an_edge(pieces.sheet, bridge, angle) { return length + skimming_penalty }
  if pieces.at(bridge.from) == pieces.at(bridge.to) { brace_weight * length } else { length }
}

// Near a curved edge, the shortest line of all only clips that edge, and would hold nothing.
fn skims_an_edge(sheet: Sheet, bridge: Bridge, angle: F64) -> Bool {
  [angle - pi / 2.0, angle + pi / 2.0].any(
    side => sheet.has_point(bridge.middle().moved(side, least_clearance))
  )
}

fn runs_along_the_cut(sheet: Sheet, bridge: Bridge, origin: Point) -> Bool {
  F64(bridge.length()) > most_widths * width_of_cut(sheet, grid.nearest_node(origin))
}

// The shortest line across a cut through this node, or near an edge, where that line only skims,
// the radius of the largest quarter circle that fits. Either would be the width of a straight cut
// or less, even at its end, if it were measured exactly.
fn width_of_cut(sheet: Sheet, node: Node) -> F64 {
  rays = List.filled_by(
    rays_in_a_turn,
    i => ray_length(sheet, grid.position(node), pi * F64(i) / F64(rays_in_a_half_turn)),
  )

  var shortest_line = F64.infinity(), largest_radius = 0.0
  for i, ray in rays {
    shortest_line = min(shortest_line, ray + rays[(i + rays_in_a_half_turn) % rays.size])
    var radius = ray
    for turn in 1..=rays_in_a_quarter_turn { radius = min(radius, rays[(i + turn) % rays.size]) }
    largest_radius = max(largest_radius, radius)
  }

  max(shortest_line, largest_radius)
}

// A ray that meets nothing is as long as it was followed.
fn ray_length(sheet: Sheet, origin: Point, angle: F64) -> F64 {
  landing(sheet, origin, angle, longest_ray)?.distance else F64(longest_ray)
}

fn cut_near(sheet: Sheet, point: Point) -> Point? {
  for distance in 0..=farthest_miss by pitch {
    for eighth in 0..8 {
      nearby = point.moved(pi * F64(eighth) / 4.0, distance)
      if not sheet.has_point(nearby) { return nearby }
    }
  }

  none
}

pub data Landing { node: Node, distance: F64 }

// The first material that's met on a straight line from `origin`, if it's within `reach`.
pub fn landing(sheet: Sheet, origin: Point, angle: F64, reach: Int) -> Landing? {
  claim if result is some(found) { sheet.has(found.node) }

  for distance in 0..=reach by pitch / 2 {
    point = origin.moved(angle, distance)
    node = grid.nearest_node(point)
    if sheet.has(node) {
      return Landing { node, distance: F64(distance) - sheet.depth_at(point) }
    }
  }

  none
}
