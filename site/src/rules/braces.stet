// Designs the brace for a tongue, which is a bridge from its far end to the sheet across the cut.
import ./bridge { Bridge }
import ./geometry { Point }
import ./grid { Node }
import ./sheet { Sheet }
import ./stencil { Stencil }

// The shortest brace is best, but it may be 1 mm longer for each 4 mm that it's farther out along
// the tongue, and 0.6 mm longer for each point of Sheet.footing. On the very point of a tongue, it
// would only make a neck.
const distance_per_length = 4
const length_per_footing = 60

// `edge` is the tongue's part of a hole's outline, and `bank` is the rest. This is none if either
// has nothing far enough from the root for a brace to stand on.
pub fn best_brace(
  stencil: Stencil,
  root: Point,
  reach: Int,
  edge: [Point],
  bank: [Point],
) -> Bridge? {
  far_end = footholds(stencil, edge, bank, point => point.distance(root) >= reach * 2 / 3)
  far_bank = footholds(stencil, bank, edge, point => point.distance(root) >= reach / 3)
  braces = far_end.filter_map(from => {
    to = try far_bank.min_by(node => Bridge { from, to: node }.squared_length())
    Bridge { from, to }
  })

  braces.min_by(brace => cost_of(brace, root, stencil.pieces.sheet))
}

fn cost_of(brace: Bridge, root: Point, cut: Sheet) -> Int {
  distance = brace.start().distance(root)
  footing = cut.footing(brace.from) + cut.footing(brace.to)
  brace.length() - distance / distance_per_length - footing * length_per_footing
}

// The nodes that a brace could stand on, along the far part of one side of a hole. It can't stand
// on another bridge, so if that part is all bridges, it stands where they do.
fn footholds(
  stencil: Stencil,
  side: [Point],
  other_side: [Point],
  is_far: fn(Point) -> Bool,
) -> List<Node> {
  on_sheet = nodes_beside(side.filter(is_far), stencil.pieces.sheet)
  if on_sheet.is_empty() { bridge_ends_along(stencil, side, other_side, is_far) } else { on_sheet }
}

fn nodes_beside(points: [Point], cut: Sheet) -> List<Node> {
  points.filter_map(point => grid.corners_round(point).first_where(node => cut.has(node)))
}

// A bridge's end lies inside the material, so it belongs to whichever side it's nearer.
fn bridge_ends_along(
  stencil: Stencil,
  side: [Point],
  other_side: [Point],
  is_far: fn(Point) -> Bool,
) -> List<Node> {
  stencil.bridges().flat_map(bridge => [bridge.from, bridge.to]).filter(node => {
    end = grid.position(node)
    is_far(end) and is_nearer(end, side, other_side)
  })
}

fn is_nearer(point: Point, side: [Point], other_side: [Point]) -> Bool {
  least = side.map(it => it.squared_distance(point)).min() else return false
  other_side.all(it => it.squared_distance(point) > least)
}
