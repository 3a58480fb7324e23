// A sliver is a hair of material, which a sponge would bend or tear off even though it's short.
import ./bridge { Width, least_width }
import ./chords { Chord }
import ./geometry { Point }
import ./lobes { Lobe }
import ./necks { Neck }
import ./outline { Outline }
import ./tongues { Tongue }

// A sliver reaches at least this far, from a root that's narrower than this.
const least_reach = 1000
const root_limit = 150

// A root is looked for along this many points of the outline, behind each end of a chord.
const root_search = 4

// `middles` are dotted all along it, and along whatever narrow material it stands on.
pub data Sliver { tip: Point, reach: Int, middles: List<Point> }

// What's already flagged, as part of one of these necks or tongues, is left out.
pub fn slivers_among(
  found: [Chord],
  outlines: [Outline],
  width: Width,
  flagged_necks: [Neck],
  flagged_tongues: [Tongue],
) -> List<Sliver> {
  in_necks = Set.of(flagged_necks.flat_map(neck => neck.middles))
  on_tongues = Set.of(flagged_tongues.flat_map(tongue => tongue.edge))
  narrow = found.filter(chord => necks.is_narrow(chord, width) and not in_necks.has(chord.middle))

  // A chord may be a little too long to be a root, and still have one beside it.
  thinnest = narrow.filter(chord => necks.is_narrow(chord, least_width))

  // Every chord along a sliver cuts off some of it, so only the one that cuts off most is kept.
  var slivers = List<Sliver>(), kept = List<Lobe>()
  for lobe in thinnest.filter_map(chord => chord.lobe).sorted_by(it => -it.size) {
    traced = outlines[lobe.outline]
    if kept.any(other => other.overlaps(lobe, outlines))
        or not lobe.size.all_below(step => not on_tongues.has(traced.at(lobe.first + step))) {
      continue
    }

    (tip, reach) = tip_and_reach(lobe, traced) else continue
    kept.push(lobe)

    // If only the sliver were widened, the narrow material behind its root would become a neck.
    along =
      found.filter(it => it.is_solid and it.lobe is some(part) and holds(lobe, part, outlines))
    behind = narrow.filter(it => it.lobe is some(whole) and holds(whole, lobe, outlines))
    slivers.push(Sliver { tip, reach, middles: (along + behind).map(chord => chord.middle) })
  }

  slivers
}

fn holds(whole: Lobe, part: Lobe, outlines: [Outline]) -> Bool {
  whole.size >= part.size and whole.overlaps(part, outlines)
}

// A chord only ends at an outline's points, so the root that a sliver reaches farthest from may be
// a little way behind it. This is none if the lobe isn't a sliver.
fn tip_and_reach(lobe: Lobe, traced: Outline) -> (Point, Int)? {
  last = lobe.first + lobe.size - 1
  middle = traced.at(lobe.first).halfway_to(traced.at(last))
  tip = lobe.tip(traced, middle)

  // Most lobes are mere corners, which no root would make long enough.
  if tip.distance(middle) < least_reach / 2 { return none }

  var reach = 0
  far_side = dots_along(traced, last - 1, last + root_search)
  for from in dots_along(traced, lobe.first - root_search, lobe.first + 1) {
    for to in far_side {
      if from.squared_distance(to) < root_limit * root_limit {
        reach = max(reach, from.halfway_to(to).distance(tip))
      }
    }
  }

  if reach < least_reach { return none }
  (tip, reach)
}

fn dots_along(traced: Outline, first: Int, last: Int) -> List<Point> {
  var dots = List<Point>()
  for i in first..last {
    dots.append(geometry.dots_between(traced.at(i), traced.at(i + 1), 10))
  }

  dots
}
