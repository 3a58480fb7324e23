// The Bridge tool, and what becomes of the bridges that it places.
import test_tabs { BrowserTab, css }
import ./page_helpers {
  begin_stroke, board, has_hole_at, is_cut_at, legend, middle_of, number_of, open_blank_sheet,
  sheet_path, square, stroke,
}

with test_tabs

// A square loop of 40 mm, with the bridge tool in hand.
fn open_loop_to_bridge() -> BrowserTab {
  tab = open_blank_sheet()
  stroke(tab, square(40.0, 40.0, 40.0))
  tab.click("Bridge")
  tab
}

fn ends_of(tab: BrowserTab, line: Str) -> List<F64> {
  ["x1", "y1", "x2", "y2"].map(name => number_of(tab, line, name))
}

fn expect_none_longer(tab: BrowserTab, line: Str, most: F64) {
  if tab.count(line) == 0 { return }
  ends = ends_of(tab, line)
  expect (ends[2] - ends[0]).hypot(ends[3] - ends[1]) <= most
}

test "a placed bridge replaces the automatic one, which returns when it's taken off" {
  tab = open_loop_to_bridge()
  tab.point_at(board, 81.0, 70.0)
  expect middle_of(tab, css(".proposed")) == (80.0, 70.0) and is_cut_at(tab, 80.0, 70.0)

  stroke(tab, [(81.0, 70.0)])
  expect tab.count(css(".bridge")) == 1 and middle_of(tab, css(".bridge.placed")) == (80.0, 70.0)
  expect not is_cut_at(tab, 80.0, 70.0)

  stroke(tab, [(80.0, 70.5)])
  expect tab.count(css(".bridge")) == 1 and tab.count(css(".bridge.automatic")) == 1
  expect is_cut_at(tab, 80.0, 70.0)
}

test "a placed bridge can be dragged round its island, and stays on the cut" {
  tab = open_loop_to_bridge()
  stroke(tab, [(80.0, 70.0)])
  stroke(tab, [(80.0, 70.0), (60.0, 80.0), (60.0, 120.0)])
  expect middle_of(tab, css(".bridge")) == (60.0, 80.0)

  begin_stroke(tab, [(60.0, 80.0), (40.0, 60.0)])
  expect middle_of(tab, css(".bridge")) == (40.0, 60.0)
  tab.press("escape")
  tab.pointer_up()
  expect middle_of(tab, css(".bridge")) == (60.0, 80.0)
}

test "a press that slips by half a millimeter takes a bridge off, and one that goes 2 mm moves it" {
  tab = open_loop_to_bridge()
  placed = css(".bridge.placed")
  stroke(tab, [(80.0, 60.0)])
  expect ends_of(tab, placed) == [77.0, 60.0, 83.0, 60.0]

  stroke(tab, [(80.0, 60.0), (80.0, 60.5)])
  expect legend(tab) == ["1 island", "1 automatic", "0 yours"]
  tab.click("Undo")
  stroke(tab, [(80.0, 60.0), (80.0, 62.0)])
  expect ends_of(tab, placed) == [77.0, 62.0, 83.0, 62.0]
}

test "the bridge tool does nothing on uncut sheet" {
  tab = open_loop_to_bridge()
  before = sheet_path(tab)
  stroke(tab, [(150.0, 100.0), (160.0, 100.0)])
  expect sheet_path(tab) == before and tab.count(css(".proposed")) == 0
}

test "a click or a drag to the end of a thin I doesn't fill it, and its middle is bridged across" {
  set_time_limit(3m)
  tab = open_blank_sheet()
  tab.click("Letters")
  for (field, text) in [("Brush", "3"), ("Height", "100"), ("Words", "HI")] {
    tab.type(field, text)
  }

  tab.click("Cut letters")
  tab.click("Bridge")
  placed = css(".bridge.placed")
  for (x, y) in [(134.5, 25.0), (135.0, 25.5), (134.5, 125.0)] {
    tab.point_at(board, x, y)
    expect_none_longer(tab, css(".proposed"), 9.0)
    for points in [[(x, y), (x, y)], [(134.5, 75.0), (x, y)]] {
      stroke(tab, points)
      expect_none_longer(tab, placed, 9.0)
      path = sheet_path(tab)
      for down in 40..=110 by 10 { expect has_hole_at(path, 134.7, F64(down)) }
      if tab.count(placed) > 0 { tab.click("Undo") }
    }
  }

  stroke(tab, [(134.5, 75.0)])
  expect ends_of(tab, placed) == [133.0, 75.0, 136.5, 75.0]
}

test "a wide hole gets the long bridge that it needs" {
  tab = open_blank_sheet()
  tab.type("Brush", "24")
  for y in [60.0, 75.0, 90.0] { stroke(tab, [(40.0, y), (160.0, y)]) }
  tab.click("Bridge")
  stroke(tab, [(100.0, 75.0)])
  expect ends_of(tab, css(".bridge.placed")) == [100.0, 48.0, 100.0, 102.0]
}

test "a placed bridge goes with its island, and a new island there doesn't bring it back" {
  tab = open_blank_sheet()
  stroke(tab, square(40.0, 40.0, 20.0))
  tab.click("Bridge")
  stroke(tab, [(60.0, 50.0)])
  tab.click("Cut")
  tab.type("Brush", "24")
  stroke(tab, [(50.0, 50.0)])
  expect tab.count(css(".bridge")) == 0

  tab.click("Patch")
  tab.type("Brush", "12")
  stroke(tab, [(50.0, 50.0)])
  expect tab.count(css(".bridge")) == 1 and tab.count(css(".bridge.automatic")) == 1
}

test "a brace goes when its gap is patched, and a new cut there doesn't bring it back" {
  tab = open_blank_sheet()
  stroke(tab, [(40.0, 50.0), (80.0, 50.0)])
  tab.click("Bridge")
  stroke(tab, [(60.0, 50.0)])
  expect tab.count(css(".bridge.placed")) == 1

  tab.click("Patch")
  stroke(tab, [(60.0, 45.0), (60.0, 55.0)])
  expect tab.count(css(".bridge")) == 0

  tab.click("Cut")
  stroke(tab, [(40.0, 50.0), (80.0, 50.0)])
  expect tab.count(css(".bridge")) == 0 and is_cut_at(tab, 60.0, 50.0)
}
