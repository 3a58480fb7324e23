// The material that's left, and the two things that can be done to it: a disc can be cut out, or
// filled in.
import json { Json }
import ./geometry { Length, Point }
import ./grid { Node, Window, columns, node_count, pitch }

// No brush cuts this close to the sheet's edge, so there's always a frame to hold on to.
pub const frame_width = 800

// A node's level says how far inside the material it is, in hundredths of a millimeter. That lets
// an outline be drawn between the nodes, far more finely than the grid.
const least_solid_level = 128
pub const edge_level: F64 = F64(least_solid_level) - 0.5

pub type Sheet { levels: List<u8> }
  claim @levels.size == node_count
  claim every node in 0..node_count {
    if is_in_frame(node) { @levels[node] >= least_solid_level }
  }

pub Sheet is Json

pub fn Sheet.new() -> Sheet {
  claim every node: Node { result.has(node) }

  Sheet { levels: List.filled(node_count, u8(255)) }
}

pub fn Sheet.level(self, node: Node) -> Int { @levels[node] }

pub fn Sheet.has(self, node: Node) -> Bool { @levels[node] >= least_solid_level }

pub fn Sheet.has_point(self, point: Point) -> Bool { @has(grid.nearest_node(point)) }

// How far inside the material a point is, which is negative in a cut. It's only right near an edge.
pub fn Sheet.depth_at(self, point: Point) -> F64 {
  corners = grid.corners_round(point)
  origin = grid.position(corners[0])
  (across, down) = ((point.x - origin.x).clamp(0, pitch), (point.y - origin.y).clamp(0, pitch))
  above = @level(corners[0]) * (pitch - across) + @level(corners[1]) * across
  below = @level(corners[2]) * (pitch - across) + @level(corners[3]) * across
  F64(above * (pitch - down) + below * down) / F64(pitch * pitch) - edge_level
}

// How well a bridge could stand on this node: the number of places that have material, out of 25
// round it that are 2.5 mm apart.
pub fn Sheet.footing(self, node: Node) -> Int {
  center = grid.position(node)
  var count = 0
  for y in -500..=500 by 250 {
    for x in -500..=500 by 250 {
      if @has_point(Point { x: center.x + x, y: center.y + y }) { count += 1 }
    }
  }

  count
}

pub fn is_in_frame(node: Node) -> Bool { distance_from_edge(node) <= frame_width }

fn distance_from_edge(node: Node) -> Int {
  at = grid.position(node)
  min(min(at.x, grid.width - at.x), min(at.y, grid.height - at.y))
}

// Whether a disc round this place keeps off the frame, without even touching it.
pub fn is_off_the_frame(x: Int, y: Int, radius: Int) -> Bool {
  margin = frame_width + radius
  margin < x < grid.width - margin and margin < y < grid.height - margin
}

pub data Disc { center: Point, radius: Length } where radius >= 0

pub fn Disc.covers(self, node: Node) -> Bool {
  grid.position(node).squared_distance(@center) <= @radius * @radius
}

// The level that a node would have if this disc were the only material.
fn Disc.level(self, node: Node) -> u8 {
  claim (result >= least_solid_level) == @covers(node)

  distance = F64(grid.position(node).squared_distance(@center)).sqrt()
  level = F64(least_solid_level + @radius) - distance
  if @covers(node) {
    u8(level.to_int_clamped(least_solid_level, 255))
  } else {
    u8(level.to_int_clamped(0, least_solid_level - 1))
  }
}

// The rows and columns that a disc can affect, which include the nodes just outside its edge.
fn Disc.bounds(self) -> Window {
  claim every node: Node {
    if @covers(node) { result.has(node) }
  } by {
    fits_its_square(self, node)
  }

  reach = @radius + pitch
  Window {
    left: grid.nearest_column(@center.x - reach),
    right: grid.nearest_column(@center.x + reach) + 1,
    top: grid.nearest_row(@center.y - reach),
    bottom: grid.nearest_row(@center.y + reach) + 1,
  }
}

proof fn fits_its_square(disc: Disc, node: Node) {
  require disc.covers(node)
  claim geometry.are_close(grid.position(node), disc.center, disc.radius)
}

pub proof fn Disc.misses_the_frame(self, node: Node) {
  require is_off_the_frame(@center.x, @center.y, @radius) and @covers(node)
  claim not is_in_frame(node)

  fits_its_square(self, node)
}

pub fn Sheet.fill(edit self, disc: Disc) {
  claim every node: Node { @has(node) == ((old self).has(node) or disc.covers(node)) }

  bounds = disc.bounds()
  for row in bounds.top..bounds.bottom {
    invariant is_filled_up_to(old @levels, @levels, disc, row * columns)

    for column in bounds.left..bounds.right {
      node = row * columns + column
      @levels[node] = max(@levels[node], disc.level(node))
    }
  }
}

spec fn is_filled_up_to(before: [u8], now: [u8], disc: Disc, end: Int) -> Bool {
  before.size == node_count and now.size == node_count and every node: Node {
    (now[node] >= least_solid_level)
      == (before[node] >= least_solid_level or (node < end and disc.covers(node)))
  }
}

pub fn Sheet.cut(edit self, disc: Disc) {
  claim every node: Node {
    @has(node) == ((old self).has(node) and (is_in_frame(node) or not disc.covers(node)))
  }

  bounds = disc.bounds()
  for row in bounds.top..bounds.bottom {
    invariant is_cut_up_to(old @levels, @levels, disc, row * columns)

    for column in bounds.left..bounds.right {
      node = row * columns + column
      @levels[node] = min(@levels[node], max(255 - disc.level(node), frame_level(node)))
    }
  }
}

spec fn is_cut_up_to(before: [u8], now: [u8], disc: Disc, end: Int) -> Bool {
  before.size == node_count and now.size == node_count and every node: Node {
    (now[node] >= least_solid_level)
      == (before[node] >= least_solid_level
        and (node >= end or is_in_frame(node) or not disc.covers(node)))
  }
}

pub fn Sheet.remove(edit self, node: Node) {
  require not is_in_frame(node)

  @levels[node] = 0
}

// The level that a node would have if the frame were the only material.
fn frame_level(node: Node) -> u8 {
  u8((least_solid_level + frame_width - distance_from_edge(node)).clamp(0, 255))
}
