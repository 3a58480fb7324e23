// The places where a stencil would tear or flap, and how each is strengthened.
import graph
import ./bridge { Bridge, Width }
import ./brush { Brush }
import ./chords
import ./design { Design }
import ./geometry { Point }
import ./links { Link, end_to_end, placed_links_of }
import ./necks { Neck }
import ./outline
import ./pieces { Pieces }
import ./slivers { Sliver }
import ./stencil { Stencil }
import ./tongues { Tongue }

// A neck or a sliver is widened to a little more than a bridge's width, so that it's clearly
// mended.
const spare_width = 40

// One repair can show up another, as on each turn of a spiral, so they're made in rounds.
const most_rounds = 12

pub type WeakSpot = neck(Neck) | tongue(Tongue) | sliver(Sliver)

// Necks come first, with the narrowest at the top, then the tongues and then the slivers, each
// longest first.
pub fn weak_spots_of(stencil: Stencil) -> List<WeakSpot> {
  outlines = outline.outlines_of(stencil.sheet)
  found = chords.chords_of(stencil.sheet, outlines)
  narrow = necks.necks_among(found, stencil.width).sorted_by(neck => neck.width)
  floppy = tongues.tongues_among(found, outlines, stencil).sorted_by(tongue => -tongue.reach)
  thin = slivers.slivers_among(found, outlines, stencil.width, narrow, floppy)
    .sorted_by(sliver => -sliver.reach)
  narrow.map(neck => WeakSpot.neck(neck))
    + floppy.map(tongue => WeakSpot.tongue(tongue))
    + thin.map(sliver => WeakSpot.sliver(sliver))
}

// These spots have to have been found on this design, at this width.
pub fn strengthen(edit design: Design, spots: [WeakSpot], width: Width) {
  var braces = List<Bridge>(), dots = List<List<Point>>()
  for spot in spots {
    match spot {
      :neck(Neck { middles, .. }) | :sliver(Sliver { middles, .. }) =>
        dots.append(middles.map(middle => [middle]))
      :tongue(tongue) => if tongue.brace is some(brace) { braces.push(brace) }
    }
  }

  if not dots.is_empty() {
    design.draw(Brush { effect: :patch, width: width + spare_width }, dots)
  }

  // A patch can join two pieces, and a bridge that was placed between them first would then go.
  if not braces.is_empty() { add_braces(edit design, braces, width) }
  design.tidy()
}

// A placed bridge would replace an automatic one, and the island would still hang by one thread.
// So the automatic bridges that a brace makes a loop with are pinned in place too.
fn add_braces(edit design: Design, braces: [Bridge], width: Width) {
  before = design.stencil(width)
  all_links =
    placed_links_of(before.pieces, before.placed + braces) + before.automatic.map(end_to_end)
  spare = before.automatic.filter(it => is_in_a_loop(before.pieces, all_links, end_to_end(it)))
  for bridge in braces + spare { design.place(before.pieces, bridge) }
}

// Whether the other links join the pieces at this one's two ends.
fn is_in_a_loop(pieces: Pieces, all_links: [Link], link: Link) -> Bool {
  var groups = graph.UnionFind.new()
  for other in all_links {
    if other != link { _ = groups.union(pieces.at(other.from), pieces.at(other.to)) }
  }

  groups.find(pieces.at(link.from)) == groups.find(pieces.at(link.to))
}

pub fn strengthen_all(edit design: Design, width: Width) {
  for _ in 0..most_rounds {
    spots = weak_spots_of(design.stencil(width))
    if spots.is_empty() { return }

    // Widening a neck often stiffens a tongue, which then needs no brace.
    narrow = spots.filter(spot => spot is not :tongue(_))
    strengthen(edit design, if narrow.is_empty() { spots } else { narrow }, width)
  }
}
