// Steps and questions that the page tests share. All their lengths are in millimeters.
import test_tabs { BrowserTab, css, open_blank_tab }

pub const board = css(".board")

pub fn open_blank_sheet(has_touch_screen: Bool = false) -> BrowserTab {
  tab = open_blank_tab()
  if has_touch_screen { tab.add_touch_screen() }
  tab.store(:local, "design", `{}`)
  tab.visit("/")
  tab
}

pub fn open_phone() -> BrowserTab {
  tab = open_blank_sheet(has_touch_screen: true)
  tab.resize(390, 800)
  tab
}

// All but the frame has been cut away, and the brush is still 24 mm wide.
pub fn open_empty_frame() -> BrowserTab {
  tab = open_blank_sheet()
  tab.type("Brush", "24")
  for y in 15..=135 by 20 { stroke(tab, [(0.0, F64(y)), (200.0, F64(y))]) }
  expect tab.is_visible("17.8%")
  tab
}

pub type Pointer = mouse | finger

// A click or a tap. On any target but the board, `x` and `y` are pixels from its top left corner.
pub fn press_at(tab: BrowserTab, pointer: Pointer, x: F64, y: F64, target: Str = board) {
  match pointer {
    :mouse => {
      tab.point_at(target, x, y)
      tab.pointer_down()
      tab.pointer_up()
    }
    :finger => {
      tab.finger_down(target, x, y)
      tab.finger_up()
    }
  }
}

// Presses at the first point and moves through the rest, but doesn't let go.
pub fn begin_stroke(tab: BrowserTab, points: [(F64, F64)]) {
  for i, (x, y) in points {
    tab.point_at(board, x, y)
    if i == 0 { tab.pointer_down() }
  }
}

pub fn stroke(tab: BrowserTab, points: [(F64, F64)]) {
  begin_stroke(tab, points)
  tab.pointer_up()
}

// With the first brush, which is 6 mm wide, this leaves an island that's 6 mm smaller than `side`.
pub fn square(x: F64, y: F64, side: F64) -> List<(F64, F64)> {
  [(x, y), (x + side, y), (x + side, y + side), (x, y + side), (x, y)]
}

pub fn ring(x: F64, y: F64, radius: F64) -> List<(F64, F64)> {
  List.filled_by(25, step => {
    angle = F64(15 * step).to_radians()
    (x + radius * angle.cos(), y + radius * angle.sin())
  })
}

// The place on the sheet that's at this pixel of the window.
pub fn millimeters_at(tab: BrowserTab, x: F64, y: F64) -> (F64, F64) {
  box = tab.bounding_box(css(".sheet"))
  ((x - box.x) * 200.0 / box.width, (y - box.y) * 150.0 / box.height)
}

// Presses Blank sheet, or chooses the example of that name.
pub fn ask_for(tab: BrowserTab, label: Str) {
  if label != "Blank sheet" { tab.click("Examples") }
  tab.click(label)
}

pub fn number_of(tab: BrowserTab, target: Str, attribute: Str) -> F64 {
  (tab.attribute(target, attribute) else "").to_float() else panic("{attribute} isn't a number")
}

pub fn sheet_path(tab: BrowserTab) -> Text { tab.attribute(css(".sheet"), "d") else "" }

// The closed outlines of an SVG path that has only straight lines.
pub fn polygons_in(path: Str) -> List<List<(F64, F64)>> {
  var polygons = List<List<(F64, F64)>>()
  for part in path.split('Z') {
    if part.is_empty() or part.has('H') { continue }
    polygons.push(part[1..].split('L').list().map(pair => {
      numbers = pair.split(' ').list().filter_map(word => word.to_float())
      (numbers[0], numbers[1])
    }))
  }

  polygons
}

pub fn hole_count(tab: BrowserTab) -> Int { polygons_in(sheet_path(tab)).size }

// Whether the path leaves a hole at this point, by counting the edges to its left.
pub fn has_hole_at(path: Str, x: F64, y: F64) -> Bool {
  var crossings = 0
  for polygon in polygons_in(path) {
    for i, (x1, y1) in polygon {
      (x2, y2) = polygon[(i + 1) % polygon.size]
      if (y1 > y) != (y2 > y) and x1 + (x2 - x1) * (y - y1) / (y2 - y1) < x { crossings += 1 }
    }
  }

  crossings % 2 == 1
}

pub fn is_cut_at(tab: BrowserTab, x: F64, y: F64) -> Bool { has_hole_at(sheet_path(tab), x, y) }

pub fn middle_of(tab: BrowserTab, line: Str) -> (F64, F64) {
  (
    (number_of(tab, line, "x1") + number_of(tab, line, "x2")) / 2.0,
    (number_of(tab, line, "y1") + number_of(tab, line, "y2")) / 2.0,
  )
}

pub fn legend(tab: BrowserTab) -> List<Text> { tab.texts(css(".legend li")) }

// The left, top, right and bottom of something, in millimeters.
pub type Box = (F64, F64, F64, F64)

pub fn are_alike(a: Box, b: Box, within: F64 = 0.1) -> Bool {
  [a.0 - b.0, a.1 - b.1, a.2 - b.2, a.3 - b.3].all(error => error.abs() <= within)
}

fn box_round(points: [(F64, F64)]) -> Box {
  (xs, ys) = (points.map(point => point.0), points.map(point => point.1))
  (xs.min() else 0.0, ys.min() else 0.0, xs.max() else 0.0, ys.max() else 0.0)
}

pub fn box_round_holes(tab: BrowserTab) -> Box {
  box_round(polygons_in(sheet_path(tab)).flat_map(polygon => polygon))
}

pub fn hole_boxes(tab: BrowserTab) -> List<Box> {
  polygons_in(sheet_path(tab)).map(polygon => box_round(polygon))
}

// Each hole is within 0.3 mm of one of these boxes.
pub fn has_just_these_holes(tab: BrowserTab, boxes: [Box]) -> Bool {
  holes = hole_boxes(tab)
  holes.size == boxes.size
    and boxes.all(box => holes.any(hole => are_alike(hole, box, within: 0.3)))
}
