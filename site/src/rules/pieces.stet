// Finds the separate pieces that a sheet would fall into.
import ./grid { Node, are_neighbors, node_count }
import ./joined { are_joined }
import ./sheet { Sheet }

// The piece that has the frame. Every other piece is an island.
pub const mainland = 0

// The label of a node that's in no piece.
const unlabeled = -1

pub type Pieces {
  pub readonly sheet: Sheet,
  labels: List<Int>,
  pub readonly first_nodes: List<Node>,
}
  claim @first_nodes.size > 0 and @first_nodes[mainland] == 0
  claim is_sound(@sheet, @labels, @first_nodes) and are_firsts(@labels, @first_nodes)
  claim every node: Node {
    if @sheet.has(node) { has_spread(@sheet, @labels, node) }
  }

// Only material has a label, and it's joined to the first node of the piece that the label names.
spec fn is_sound(sheet: Sheet, labels: [Int], first_nodes: [Node]) -> Bool {
  labels.size == node_count and every node: Node {
    if labels[node] != unlabeled {
      sheet.has(node)
        and 0 <= labels[node] < first_nodes.size
        and are_joined(sheet, node, first_nodes[labels[node]])
    }
  }
}

spec fn are_firsts(labels: [Int], first_nodes: [Node]) -> Bool {
  labels.size == node_count and every piece, first in first_nodes { labels[first] == piece }
}

// The node has a label, and all the material next to it has the same one.
spec fn has_spread(sheet: Sheet, labels: [Int], node: Node) -> Bool {
  labels.size == node_count and labels[node] != unlabeled and every other: Node {
    if are_neighbors(node, other) and sheet.has(other) { labels[other] == labels[node] }
  }
}

pub fn Pieces.of(take sheet: Sheet) -> Pieces {
  claim result.sheet == old sheet

  var labels = List.filled(node_count, unlabeled)
  var first_nodes = List<Node>()
  for node in 0..node_count {
    invariant is_sound(sheet, labels, first_nodes) and has_spread_but_from(sheet, labels, [])
    invariant every done in 0..node {
      if sheet.has(done) { labels[done] != unlabeled }
    }

    if labels[node] == unlabeled and sheet.has(node) {
      first_nodes.push(node)
      flood(sheet, edit labels, first_nodes)
    }
  }

  Pieces { sheet, labels, first_nodes }
}

// Labels the whole of the piece that was found last.
fn flood(sheet: Sheet, edit labels: List<Int>, first_nodes: [Node]) {
  proved require first_nodes.size > 0 and is_sound(sheet, labels, first_nodes)
  proved require has_spread_but_from(sheet, labels, [])
  proved require first_nodes.last() is some(first)
    and sheet.has(first)
    and labels[first] == unlabeled
  claim is_sound(sheet, labels, first_nodes) and has_spread_but_from(sheet, labels, [])
  claim labels[first_nodes[first_nodes.size - 1]] == first_nodes.size - 1
  claim keeps_labels(old labels, labels, first_nodes.size - 1)

  label = first_nodes.size - 1
  var waiting: List<Node> = [first_nodes[label]]
  labels[first_nodes[label]] = label
  while waiting.pop() is some(node) {
    invariant is_sound(sheet, labels, first_nodes) and keeps_labels(old labels, labels, label)
    invariant labels[first_nodes[label]] == label
    invariant every next in waiting { labels[next] == label and (old labels)[next] == unlabeled }
    invariant has_spread_but_from(sheet, labels, waiting)
    decreases work_left(labels, waiting)

    spec work = work_left(labels, waiting)
    for at, other in grid.neighbors(node) {
      invariant is_sound(sheet, labels, first_nodes) and keeps_labels(old labels, labels, label)
      invariant labels[first_nodes[label]] == label and labels[node] == label
      invariant work_left(labels, waiting) == work
      invariant every next in waiting { labels[next] == label and (old labels)[next] == unlabeled }
      invariant every done: Node {
        if labels[done] != unlabeled {
          done == node or waiting.has(done) or has_spread(sheet, labels, done)
        }
      }

      invariant every i in 0..at {
        if sheet.has(grid.neighbors(node)[i]) { labels[grid.neighbors(node)[i]] == label }
      }

      if labels[other] == unlabeled and sheet.has(other) {
        labels[other] = label
        waiting.push(other)
      }
    }
  }
}

spec fn has_spread_but_from(sheet: Sheet, labels: [Int], waiting: [Node]) -> Bool {
  labels.size == node_count and every node: Node {
    if labels[node] != unlabeled { waiting.has(node) or has_spread(sheet, labels, node) }
  }
}

spec fn work_left(labels: [Int], waiting: [Node]) -> Int {
  labels.count(label => label == unlabeled) + waiting.size
}

// The only change is that some nodes that had no label now have this one.
spec fn keeps_labels(before: [Int], now: [Int], label: Int) -> Bool {
  before.size == node_count and now.size == node_count and every node: Node {
    now[node] == before[node] or (before[node] == unlabeled and now[node] == label)
  }
}

pub fn Pieces.count(self) -> Int { @first_nodes.size }

// The piece that a node of material belongs to.
pub fn Pieces.at(self, node: Node) -> Int {
  require @sheet.has(node)
  claim 0 <= result < @count() and are_joined(@sheet, node, @first_nodes[result])

  @labels[node]
}

// How many nodes each piece has.
pub fn Pieces.sizes(self) -> List<Int> {
  claim result.size == @count()
  claim every node: Node {
    if @sheet.has(node) { result[@at(node)] == joined.piece_size(@sheet, node) }
  }

  var sizes = List.filled(@count(), 0)
  for node in 0..node_count {
    invariant sizes.size == @count()
      and every piece in 0..sizes.size { sizes[piece] == @size_before(piece, node) }

    if @sheet.has(node) { sizes[@at(node)] += 1 }
  }

  prove every node: Node {
    if @sheet.has(node) {
      @size_before(@at(node), node_count) == joined.piece_size(@sheet, node)
    }
  } by {
    prove every other: Node {
      if @sheet.has(other) { (@at(other) == @at(node)) == are_joined(@sheet, other, node) }
    } by {
      pieces_are_apart(self, other, node)
    }
  }

  sizes
}

spec fn Pieces.size_before(self, piece: Int, end: Int) -> Int {
  require 0 <= end <= node_count

  range_list(0, end).count(node => @sheet.has(node) and @at(node) == piece)
}

// Two nodes of material are in the same piece exactly when they're joined.
pub proof fn pieces_are_apart(pieces: Pieces, a: Node, b: Node) {
  require pieces.sheet.has(a) and pieces.sheet.has(b)
  claim (pieces.at(a) == pieces.at(b)) == are_joined(pieces.sheet, a, b)

  is_chosen = List.filled_by(pieces.count(), piece => piece == pieces.at(a))
  prove joined.lifts_out(pieces.sheet, pieces.nodes_of(is_chosen, node_count))
}

// The material in the chosen pieces, as far as the node `end`.
pub spec fn Pieces.nodes_of(self, is_chosen: [Bool], end: Int) -> Set<Node> {
  require is_chosen.size == @count() and 0 <= end <= node_count
  claim result.size <= end
  claim every node: Node {
    result.has(node) == (node < end and @sheet.has(node) and is_chosen[@at(node)])
  }

  decreases end

  if end == 0 { return Set<Node>() }
  var nodes = @nodes_of(is_chosen, end - 1)
  if @sheet.has(end - 1) and is_chosen[@at(end - 1)] { nodes.add(end - 1) }
  nodes
}
