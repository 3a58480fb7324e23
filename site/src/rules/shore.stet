// The shore is the material that's next to a cut. A shortest bridge has both of its ends there.
import ./grid { Node, node_count }
import ./sheet { Sheet }

// A node, or else the place just past the last one.
pub type Place = Int where 0 <= it <= node_count

pub fn is_on_shore(sheet: Sheet, node: Node) -> Bool {
  sheet.has(node) and grid.neighbors(node).any(other => not sheet.has(other))
}

// For each place, the first node of the shore that's there or after it. A search can then skip
// straight from one to the next.
pub fn index_of(sheet: Sheet) -> List<Place> {
  claim is_index(sheet, result)

  var next: List<Place> = List.filled(node_count + 1, node_count)
  for node in reverse 0..node_count {
    invariant next.size == node_count + 1 and next[node_count] == node_count
    invariant every place in node..node_count { is_next(sheet, place, next[place]) }

    next[node] = if is_on_shore(sheet, node) { node } else { next[node + 1] }
  }

  next
}

pub spec fn is_index(sheet: Sheet, next: [Place]) -> Bool {
  next.size == node_count + 1
    and every place in 0..=node_count { is_next(sheet, place, next[place]) }
}

spec fn is_next(sheet: Sheet, place: Place, found: Place) -> Bool {
  place <= found
    and (found == node_count or sheet.has(found))
    and every skipped in place..found { not is_on_shore(sheet, skipped) }
}
