// A sliver is a hair of material, which a sponge would bend or tear off even though it's short.
import ./bridge { Width }
import ./chords { Chord }
import ./geometry { Point }
import ./lobes { Lobe, Part }
import ./necks { Neck }
import ./outline { Outline }
import ./tongues { Tongue }

// A sliver reaches at least this far, from a root that's narrower than this.
const least_reach = 1000
const root_limit = 150

// A chord may be a little too long to be a root, and still have one beside it.
const chord_limit = root_limit + 20

// A root is looked for along this many points of the outline, behind each end of a chord.
const root_search = 4

// `middles` are dotted all along it, and along whatever narrow material it stands on.
pub data Sliver { tip: Point, reach: Int, middles: List<Point> }

// What's already flagged, as part of one of these necks or tongues, is left out.
pub fn slivers_among(
  found: [Chord],
  outlines: [Outline],
  width: Width,
  flagged_necks: [Neck],
  flagged_tongues: [Tongue],
) -> List<Sliver> {
  in_necks = Set.of(flagged_necks.flat_map(neck => neck.middles))
  on_tongues = Set.of(flagged_tongues.flat_map(tongue => tongue.edge))
  narrow = found.filter(chord => necks.is_narrow(chord, width) and not in_necks.has(chord.middle))

  // Of the parts along one sliver, the one that has most of it is kept.
  thin = narrow.filter(chord => chord.length < chord_limit).filter_map(chord => chord.part())
  kept = lobes.first_of_each(thin.sorted_by(part => -part.lobe.size), outlines, part => {
    traced = outlines[part.lobe.outline]
    keeps_off(part.lobe, traced, on_tongues) and is_long_enough(part, traced)
  })

  kept.map(part => sliver_of(part, found, narrow, outlines))
}

fn keeps_off(lobe: Lobe, traced: Outline, points: Set<Point>) -> Bool {
  lobe.size.all_below(step => not points.has(traced.at(lobe.first + step)))
}

fn is_long_enough(part: Part, traced: Outline) -> Bool {
  tip = part.lobe.tip(traced, part.root)

  // Most lobes are mere corners, which no root would make long enough.
  tip.distance(part.root) >= least_reach / 2 and reach_to(tip, part.lobe, traced) >= least_reach
}

// A chord only ends at an outline's points, so the root that a sliver reaches farthest from may be
// a little way behind it. This is 0 if there's no root that's narrow enough.
fn reach_to(tip: Point, lobe: Lobe, traced: Outline) -> Int {
  last = lobe.first + lobe.size - 1
  far_side = dots_along(traced, last - 1, last + root_search)
  var reach = 0
  for from in dots_along(traced, lobe.first - root_search, lobe.first + 1) {
    for to in far_side {
      if from.squared_distance(to) < root_limit * root_limit {
        reach = max(reach, from.halfway_to(to).distance(tip))
      }
    }
  }

  reach
}

fn dots_along(traced: Outline, first: Int, last: Int) -> List<Point> {
  var dots = List<Point>()
  for i in first..last {
    dots.append(geometry.dots_between(traced.at(i), traced.at(i + 1), 10))
  }

  dots
}

fn sliver_of(part: Part, found: [Chord], narrow: [Chord], outlines: [Outline]) -> Sliver {
  (lobe, traced) = (part.lobe, outlines[part.lobe.outline])
  tip = lobe.tip(traced, part.root)

  // If only the sliver were widened, the narrow material behind its root would become a neck.
  along =
    found.filter(it => it.is_solid and it.lobe is some(inner) and holds(lobe, inner, outlines))
  behind = narrow.filter(it => it.lobe is some(outer) and holds(outer, lobe, outlines))
  Sliver { tip, reach: reach_to(tip, lobe, traced), middles: (along + behind).map(it => it.middle) }
}

fn holds(outer: Lobe, inner: Lobe, outlines: [Outline]) -> Bool {
  outer.size >= inner.size and outer.overlaps(inner, outlines)
}
