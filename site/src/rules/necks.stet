// A neck is a place where the material is narrower than a bridge, and has something to hold.
import graph
import ./bridge { Width }
import ./chords { Chord }
import ./geometry { Point, millimeter, to_mm }

// Material that's only this much narrower than a bridge isn't worth a warning.
const tolerance = 30

// In square millimeters. Whatever would be an island if it tore off is worth holding, however wide
// the bridges are.
const least_load = 4.0

// `center` is where it's narrowest, and `middles` are dotted all along it.
pub data Neck { center: Point, width: Int, middles: List<Point> }

pub fn necks_among(chords: [Chord], width: Width) -> List<Neck> {
  var squares = Map<(Int, Int), List<Chord>>()
  for chord in chords {
    if is_narrow(chord, width) {
      squares.get_or_insert((chord.middle.x / millimeter, chord.middle.y / millimeter), [])
        .push(chord)
    }
  }

  // Narrow chords that are within about 2 mm of each other belong to one neck.
  var necks = List<Neck>(), seen = Set<(Int, Int)>()
  for square, _ in squares {
    if seen.has(square) { continue }
    var narrow = List<Chord>()
    for member in graph.reachable(
      [square],
      it => geometry.squares_round(it, 2).filter(other => squares.has(other)),
    ) {
      seen.add(member)
      narrow.extend(squares.get(member) else [])
    }

    narrowest =
      narrow.filter(chord => bears_a_load(chord)).min_by(chord => chord.length) else continue
    necks.push(Neck {
      center: narrowest.middle,
      width: narrowest.length,
      middles: narrow.map(chord => chord.middle),
    })
  }

  necks
}

pub fn is_narrow(chord: Chord, width: Width) -> Bool {
  chord.is_solid and chord.length < width - tolerance
}

// A wall between two holes does, and so does a stalk that widens, on the whole or into one head.
// The point of a wedge doesn't, since it only gets narrower.
fn bears_a_load(chord: Chord) -> Bool {
  lobe = chord.lobe else return true
  mean_width = lobe.area / (lobe.edge_length / 2.0)
  lobe.area > least_load and (lobe.has_head or mean_width > 1.2 * to_mm(chord.length))
}
