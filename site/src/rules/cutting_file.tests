// These read the saved file back, since its lines are what gets cut.
import ./design { Design }
import ./geometry { Point }
import ./helpers { cross, distance_to_line, encloses, hairs, lines_of, width_for }
import ./necks { Neck }
import ./outline { Outline }
import ./sessions { session, session_count }
import ./sheet { Sheet }
import ./slivers { Sliver }
import ./weak_spots

fn holes_in(file: Str) -> List<Outline> {
  (path, _) = (file.cut_text(` d="`).1 else "").cut('"')
  holes = path.strip_prefix("M0 0H200V150H0Z") else panic("the sheet's edge should come first")
  holes.split('Z').list().filter(part => not part.is_empty()).map(part => Outline {
    points: part[1..].split('L').list().map(pair => {
      numbers = pair.split(' ').list().filter_map(word => word.to_float())
      Point.from_mm(numbers[0], numbers[1])
    }),
  })
}

// In millimeters, from a strip's center line to the nearest cut. It's 0 if that line is in a hole.
fn clearance(holes: [Outline], from: Point, to: Point) -> F64 {
  if holes.any(hole => encloses(hole.points, from)) { return 0.0 }
  var least = 1000.0
  for (a, b) in lines_of(holes) {
    if cross((a, b), (from, to)) { return 0.0 }
    least = min(least, min(distance_to_line(a, from, to), distance_to_line(b, from, to)))
    least = min(least, min(distance_to_line(from, a, b), distance_to_line(to, a, b)))
  }

  least
}

// Each outline goes round a hole, and none touches or crosses itself or another.
fn expect_only_waste_is_freed(holes: [Outline]) {
  expect not holes.is_empty() and holes.all(hole => hole.area() < 0.0)
  lines = lines_of(holes)
  expect Set.of(lines.map(line => line.0)).size == lines.size
  for i, line in lines { expect not lines[..i].any(other => cross(line, other)) }
}

// Along each row, the material stops and starts just where the lines cross it.
fn expect_the_grid_is_followed(holes: [Outline], sheet: Sheet) {
  lines = lines_of(holes)
  for y in 0..=grid.height by grid.pitch {
    crossing = lines.filter(((a, b)) => (a.y > y) != (b.y > y))
    edges = crossing.map(((a, b)) => a.x + (b.x - a.x) * (y - a.y) / (b.y - a.y))
    for x in 0..=grid.width by grid.pitch {
      expect sheet.has_point(Point { x, y }) == (edges.count(edge => edge < x) % 2 == 0)
    }
  }
}

test "the file frees only waste, and keeps the full width of every kind of bridge" {
  set_time_limit(120s)
  seed = each(0..session_count)
  width = width_for(seed)
  for design in session(seed, width).designs() {
    stencil = design.stencil(width)
    holes = holes_in(text_of(stencil))
    expect_only_waste_is_freed(holes)
    expect_the_grid_is_followed(holes, stencil.sheet)
    for bridge in stencil.bridges() {
      expect clearance(holes, bridge.start(), bridge.end()) >= to_mm(width) / 2.0
    }
  }
}

fn expect_repairs_to_be_wide(seed: Int) {
  width = width_for(seed)
  worked = session(seed, width)
  holes = holes_in(text_of(worked.mended.stencil(width)))
  for spot in worked.spots {
    match spot {
      :neck(Neck { middles, .. }) | :sliver(Sliver { middles, .. }) => for middle in middles {
        expect clearance(holes, middle, middle) >= to_mm(width) / 2.0
      }
      :tongue(tongue) => {
        brace = tongue.brace else panic("every tongue should have a brace")

        // Widening a neck may patch the gap, and then there's no brace to lay.
        if brace.center_line().all(dot => worked.mended.sheet.has_point(dot)) { continue }
        expect clearance(holes, brace.start(), brace.end()) >= to_mm(width) / 2.0
      }
    }
  }
}

test "in the file, a mended neck is as wide as a bridge, and so is a tongue's brace" {
  set_time_limit(120s)
  expect_repairs_to_be_wide(each(0..session_count))
}

test "a brace isn't lost when a neck's repair joins the two pieces that it stands on" {
  expect_repairs_to_be_wide(each(53, 107, 138))
}

test "after each repair of a sheet of hairs, the file is one piece with bridges of full width" {
  set_time_limit(120s)
  seed = each(0..9)
  width = width_for(seed)
  design = Design { sheet: hairs(seed) }
  for spot in weak_spots.weak_spots_of(design.stencil(width)) {
    var mended = copy design
    weak_spots.strengthen(edit mended, [spot], width)
    stencil = mended.stencil(width)
    holes = holes_in(text_of(stencil))
    expect_only_waste_is_freed(holes)
    for bridge in stencil.bridges() {
      expect clearance(holes, bridge.start(), bridge.end()) >= to_mm(width) / 2.0
    }
  }
}
