// A tongue is a part that sticks out a long way from a narrow root, so that a sponge would lift it.
// A large island on a single bridge is one too.
import ./braces
import ./bridge { Bridge }
import ./chords { Chord }
import ./geometry { Point, to_mm }
import ./grid
import ./lobes { Lobe, Part }
import ./outline { Outline }
import ./stencil { Stencil }

// To be floppy, a tongue has to reach this far, and this many times the width of its root.
const least_reach = 3000
const least_slenderness = 6

// However long a lobe's edge is, about this many of its points are plenty to rank it by.
const ranking_points = 100

// `brace` is a bridge that would tie down its far end. A tongue is flagged even if none is found.
pub data Tongue { lobe: Lobe, tip: Point, reach: Int, edge: List<Point>, brace: Bridge? }

// Of the floppy parts along one tongue, the floppiest is the one that's flagged.
data Candidate { part: Part, floppiness: Int }

pub fn tongues_among(found: [Chord], outlines: [Outline], stencil: Stencil) -> List<Tongue> {
  // Whatever is found to be floppy shares some of its edge with a tongue that's flagged.
  claim every floppy in found.filter_map(chord => floppy_part(chord, outlines)) {
    any tongue in result { lobes.stands_for(tongue.lobe, floppy.part.lobe, outlines) }
  }

  var candidates = found.filter_map(chord => floppy_part(chord, outlines))
  candidates.sort_by(it => -it.floppiness)
  kept = lobes.first_of_each(candidates.map(it => it.part), outlines, _ => true)
  kept.map(part => tongue_of(part, outlines[part.lobe.outline], stencil))
}

// This runs for every chord, so it takes short cuts. Only a tongue that's kept has its reach
// measured in full.
fn floppy_part(chord: Chord, outlines: [Outline]) -> Candidate? {
  part = try chord.part()
  (lobe, root) = (part.lobe, part.root)
  slender_reach = least_slenderness * chord.length
  needed = max(least_reach, slender_reach)
  if lobe.edge_length / 2.0 < to_mm(needed) { return none }
  traced = outlines[lobe.outline]
  if not reaches(lobe, traced, root, needed) { return none }

  // The farther it goes past what its root could keep stiff, the floppier it is.
  rough_tip = lobe.tip(traced, root, stride: lobe.size / ranking_points + 1)
  Candidate { part, floppiness: max(needed, rough_tip.distance(root)) - slender_reach }
}

// Whether any of the lobe's edge is this far from the root. An outline's points are under two grid
// steps apart, so those just after one that falls well short can be skipped.
fn reaches(lobe: Lobe, traced: Outline, root: Point, needed: Int) -> Bool {
  var step = 0
  while step < lobe.size {
    shortfall = needed - traced.at(lobe.first + step).distance(root)
    if shortfall <= 0 { return true }
    step += shortfall / (2 * grid.pitch) + 1
  }

  false
}

fn tongue_of(part: Part, traced: Outline, stencil: Stencil) -> Tongue {
  (lobe, root) = (part.lobe, part.root)
  edge = lobe.edge(traced)
  bank =
    List.filled_by(traced.points.size - lobe.size, step => traced.at(lobe.first + lobe.size + step))
  tip = lobe.tip(traced, root)
  reach = tip.distance(root)
  Tongue { lobe, tip, reach, edge, brace: braces.best_brace(stencil, root, reach, edge, bank) }
}
