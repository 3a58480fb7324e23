import test_tabs { BrowserTab, css }
import ./page_helpers {
  begin_stroke, board, has_hole_at, hole_count, is_cut_at, middle_of, number_of, open_blank_sheet,
  sheet_path, square, stroke,
}

with test_tabs

test "a stroke cuts under the pointer, as wide as the brush" {
  tab = open_blank_sheet()
  expect hole_count(tab) == 0
  tab.type("Brush", "10")
  stroke(tab, [(40.0, 60.0), (120.0, 60.0)])
  expect is_cut_at(tab, 80.0, 55.4) and is_cut_at(tab, 80.0, 64.6) and is_cut_at(tab, 124.6, 60.0)
  expect not is_cut_at(tab, 80.0, 54.6) and not is_cut_at(tab, 80.0, 65.4)

  tab.point_at(board, 120.0, 100.0)
  expect not is_cut_at(tab, 120.0, 90.0)
}

test "a bridge appears as soon as a loop closes, before the stroke ends" {
  tab = open_blank_sheet()
  begin_stroke(tab, square(40.0, 40.0, 20.0)[..4])
  expect tab.count(css(".bridge")) == 0
  tab.point_at(board, 40.0, 40.0)
  expect tab.count(css(".bridge")) == 1 and hole_count(tab) == 1
  (x, y) = middle_of(tab, css(".bridge"))
  expect not is_cut_at(tab, x, y)
}

test "a bridge disappears when its island is cut away or patched on" {
  tab = open_blank_sheet()
  stroke(tab, square(40.0, 40.0, 20.0))
  stroke(tab, square(100.0, 40.0, 20.0))
  expect tab.count(css(".bridge")) == 2

  tab.type("Brush", "24")
  stroke(tab, [(50.0, 50.0)])
  expect tab.count(css(".bridge")) == 1

  tab.click("Patch")
  stroke(tab, [(110.0, 60.0)])
  expect tab.count(css(".bridge")) == 0 and not is_cut_at(tab, 110.0, 60.0)
}

test "a stroke right across the sheet leaves its frame" {
  tab = open_blank_sheet()
  stroke(tab, [(-5.0, 60.0), (230.0, 60.0)])
  expect is_cut_at(tab, 8.5, 60.0) and is_cut_at(tab, 191.5, 60.0)
  expect not is_cut_at(tab, 7.5, 60.0) and not is_cut_at(tab, 192.5, 60.0)
}

test "Escape takes back a stroke, and the rest of that drag does nothing" {
  tab = open_blank_sheet()
  begin_stroke(tab, [(40.0, 60.0), (80.0, 60.0)])
  expect hole_count(tab) == 1
  tab.press("escape")
  tab.point_at(board, 100.0, 60.0)
  tab.pointer_up()
  expect hole_count(tab) == 0
}

test "a second finger doesn't disturb a stroke, and a touch that's interrupted cuts nothing" {
  tab = open_blank_sheet()
  tab.finger_down(board, 40.0, 60.0)
  tab.finger_move(board, 50.0, 60.0)
  tab.finger_down(board, 150.0, 120.0, finger: 2)
  tab.finger_move(board, 150.0, 100.0, finger: 2)
  tab.finger_up(finger: 2)
  tab.finger_move(board, 80.0, 60.0)
  tab.finger_up()
  expect hole_count(tab) == 1 and is_cut_at(tab, 70.0, 60.0) and not is_cut_at(tab, 150.0, 110.0)

  tab.finger_down(board, 40.0, 100.0)
  expect hole_count(tab) == 2
  tab.cancel_touch()
  expect hole_count(tab) == 1
}

// A square loop of 40 mm, with the bridge tool in hand.
fn open_loop_to_bridge() -> BrowserTab {
  tab = open_blank_sheet()
  stroke(tab, square(40.0, 40.0, 40.0))
  tab.click("Bridge")
  tab
}

test "a placed bridge replaces the automatic one, which returns when it's taken off" {
  tab = open_loop_to_bridge()
  tab.point_at(board, 81.0, 70.0)
  expect middle_of(tab, css(".proposed")) == (80.0, 70.0) and is_cut_at(tab, 80.0, 70.0)

  stroke(tab, [(81.0, 70.0)])
  expect tab.count(css(".bridge")) == 1 and middle_of(tab, css(".bridge.placed")) == (80.0, 70.0)
  expect not is_cut_at(tab, 80.0, 70.0)

  stroke(tab, [(80.0, 70.5)])
  expect tab.count(css(".bridge")) == 1 and tab.count(css(".bridge.automatic")) == 1
  expect is_cut_at(tab, 80.0, 70.0)
}

test "a placed bridge can be dragged round its island, and stays on the cut" {
  tab = open_loop_to_bridge()
  stroke(tab, [(80.0, 70.0)])
  stroke(tab, [(80.0, 70.0), (60.0, 80.0), (60.0, 120.0)])
  expect middle_of(tab, css(".bridge")) == (60.0, 80.0)

  begin_stroke(tab, [(60.0, 80.0), (40.0, 60.0)])
  expect middle_of(tab, css(".bridge")) == (40.0, 60.0)
  tab.press("escape")
  tab.pointer_up()
  expect middle_of(tab, css(".bridge")) == (60.0, 80.0)
}

test "the bridge tool does nothing on uncut sheet" {
  tab = open_loop_to_bridge()
  before = sheet_path(tab)
  stroke(tab, [(150.0, 100.0), (160.0, 100.0)])
  expect sheet_path(tab) == before and tab.count(css(".proposed")) == 0
}

fn ends_of(tab: BrowserTab, line: Str) -> List<F64> {
  ["x1", "y1", "x2", "y2"].map(name => number_of(tab, line, name))
}

fn expect_none_longer(tab: BrowserTab, line: Str, most: F64) {
  if tab.count(line) == 0 { return }
  ends = ends_of(tab, line)
  expect (ends[2] - ends[0]).hypot(ends[3] - ends[1]) <= most
}

test "a click or a drag to the end of a thin I doesn't fill it, and its middle is bridged across" {
  set_time_limit(3m)
  tab = open_blank_sheet()
  tab.click("Letters")
  for (field, text) in [("Brush", "3"), ("Height", "100"), ("Words", "HI")] {
    tab.type(field, text)
  }

  tab.click("Cut letters")
  tab.click("Bridge")
  placed = css(".bridge.placed")
  for (x, y) in [(134.5, 25.0), (135.0, 25.5), (134.5, 125.0)] {
    tab.point_at(board, x, y)
    expect_none_longer(tab, css(".proposed"), 9.0)
    for points in [[(x, y), (x, y)], [(134.5, 75.0), (x, y)]] {
      stroke(tab, points)
      expect_none_longer(tab, placed, 9.0)
      path = sheet_path(tab)
      for down in 40..=110 by 10 { expect has_hole_at(path, 134.7, F64(down)) }
      if tab.count(placed) > 0 { tab.click("Undo") }
    }
  }

  stroke(tab, [(134.5, 75.0)])
  expect ends_of(tab, placed) == [133.0, 75.0, 136.5, 75.0]
}

test "a wide hole gets the long bridge that it needs" {
  tab = open_blank_sheet()
  tab.type("Brush", "24")
  for y in [60.0, 75.0, 90.0] { stroke(tab, [(40.0, y), (160.0, y)]) }
  tab.click("Bridge")
  stroke(tab, [(100.0, 75.0)])
  expect ends_of(tab, css(".bridge.placed")) == [100.0, 48.0, 100.0, 102.0]
}

test "a mirrored half closes into a loop, and a sixfold dot makes six holes" {
  tab = open_blank_sheet()
  tab.click("Mirror")
  stroke(tab, [(100.0, 15.0), (85.0, 25.0), (100.0, 35.0)])
  expect is_cut_at(tab, 115.0, 25.0) and tab.count(css(".bridge")) == 1

  tab.click("Sixfold")
  stroke(tab, [(130.0, 75.0)])
  expect hole_count(tab) == 7 and is_cut_at(tab, 85.0, 101.0) and tab.count(css(".brush")) == 6
}

test "a placed bridge goes with its island, and a new island there doesn't bring it back" {
  tab = open_blank_sheet()
  stroke(tab, square(40.0, 40.0, 20.0))
  tab.click("Bridge")
  stroke(tab, [(60.0, 50.0)])
  tab.click("Cut")
  tab.type("Brush", "24")
  stroke(tab, [(50.0, 50.0)])
  expect tab.count(css(".bridge")) == 0

  tab.click("Patch")
  tab.type("Brush", "12")
  stroke(tab, [(50.0, 50.0)])
  expect tab.count(css(".bridge")) == 1 and tab.count(css(".bridge.automatic")) == 1
}

test "a brace goes when its gap is patched, and a new cut there doesn't bring it back" {
  tab = open_blank_sheet()
  stroke(tab, [(40.0, 50.0), (80.0, 50.0)])
  tab.click("Bridge")
  stroke(tab, [(60.0, 50.0)])
  expect tab.count(css(".bridge.placed")) == 1

  tab.click("Patch")
  stroke(tab, [(60.0, 45.0), (60.0, 55.0)])
  expect tab.count(css(".bridge")) == 0

  tab.click("Cut")
  stroke(tab, [(40.0, 50.0), (80.0, 50.0)])
  expect tab.count(css(".bridge")) == 0 and is_cut_at(tab, 60.0, 50.0)
}

test "a loop that's so tight that it leaves only a crumb gets no bridge" {
  tab = open_blank_sheet()
  stroke(tab, square(40.0, 40.0, 7.0))
  expect tab.count(css(".bridge")) == 0 and is_cut_at(tab, 43.5, 43.5)
  stroke(tab, square(80.0, 40.0, 9.0))
  expect tab.count(css(".bridge")) == 1 and not is_cut_at(tab, 84.5, 44.5)
}
