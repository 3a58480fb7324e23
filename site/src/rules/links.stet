// What a bridge holds together. A placed bridge holds every piece that its center line passes over,
// and not just those at its ends, so one bridge makes many links.
import ./bridge { Bridge }
import ./geometry { Point }
import ./grid { Node }
import ./pieces { Pieces }

// Two nodes that some bridge holds together. A link is never laid, drawn or measured.
pub data Link { from: Node, to: Node }

pub fn Link.stands_on(self, pieces: Pieces) -> Bool {
  pieces.sheet.has(@from) and pieces.sheet.has(@to)
}

// An automatic bridge only counts as holding what its two ends stand on.
pub fn end_to_end(bridge: Bridge) -> Link { Link { from: bridge.from, to: bridge.to } }

// A link from each placed bridge's first end to each node of material along its center line.
pub fn placed_links_of(pieces: Pieces, placed: [Bridge]) -> List<Link> {
  claim every bridge in placed { has_links_of(pieces, bridge, result) }
  claim every link in result {
    any bridge in placed { is_link_of(pieces, bridge, link) }
  }

  var links = List<Link>()
  for bridge in placed { links.append(links_along(pieces, bridge)) }

  links
}

fn links_along(pieces: Pieces, bridge: Bridge) -> List<Link> {
  claim has_links_of(pieces, bridge, result)
  claim every link in result { is_link_of(pieces, bridge, link) }

  var links = List<Link>()
  for dot in bridge.center_line() {
    if pieces.sheet.has_point(dot) { links.push(as_far_as(bridge, dot)) }
  }

  links
}

fn as_far_as(bridge: Bridge, dot: Point) -> Link {
  Link { from: bridge.from, to: grid.nearest_node(dot) }
}

spec fn has_links_of(pieces: Pieces, bridge: Bridge, links: [Link]) -> Bool {
  every dot in bridge.center_line() {
    if pieces.sheet.has_point(dot) { links.has(as_far_as(bridge, dot)) }
  }
}

pub spec fn is_link_of(pieces: Pieces, bridge: Bridge, link: Link) -> Bool {
  pieces.sheet.has(link.to) and any dot in bridge.center_line() { link == as_far_as(bridge, dot) }
}

// These links, and one more for each of the automatic bridges.
pub spec fn with_bridges(links: [Link], automatic: [Bridge]) -> [Link] {
  links + automatic.map(bridge => end_to_end(bridge))
}
