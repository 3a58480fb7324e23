// What it means for a sheet to hold together. This file has no code that runs.
import ./grid { Node, are_neighbors, node_count }
import ./sheet { Sheet }

// Whether these nodes could be lifted out without tearing any material.
pub spec fn lifts_out(sheet: Sheet, part: Set<Node>) -> Bool {
  every a: Node {
    every b: Node {
      if are_neighbors(a, b) and sheet.has(a) and sheet.has(b) { part.has(a) == part.has(b) }
    }
  }
}

// Whatever is lifted out has either both of these nodes or neither.
pub spec fn are_joined(sheet: Sheet, a: Node, b: Node) -> Bool {
  every part: Set<Node> {
    if lifts_out(sheet, part) { part.has(a) == part.has(b) }
  }
}

// The top left corner is there, and all the other material is joined to it.
pub spec fn is_one_piece(sheet: Sheet) -> Bool {
  sheet.has(0) and every node: Node {
    if sheet.has(node) { are_joined(sheet, node, 0) }
  }
}

// How many nodes of material are joined to this one, counting itself.
pub spec fn piece_size(sheet: Sheet, node: Node) -> Int {
  range_list(0, node_count).count(other => sheet.has(other) and are_joined(sheet, other, node))
}
