// Strokes of Cut and Patch, and the bridges that the page adds for them.
import test_tabs { css }
import ./page_helpers {
  begin_stroke, board, has_just_these_holes, hole_count, is_cut_at, middle_of, open_blank_sheet,
  square, stroke,
}

with test_tabs

test "a stroke cuts under the pointer, as wide as the brush" {
  tab = open_blank_sheet()
  expect hole_count(tab) == 0
  tab.type("Brush", "10")
  stroke(tab, [(40.0, 60.0), (120.0, 60.0)])
  expect is_cut_at(tab, 80.0, 55.4) and is_cut_at(tab, 80.0, 64.6) and is_cut_at(tab, 124.6, 60.0)
  expect not is_cut_at(tab, 80.0, 54.6) and not is_cut_at(tab, 80.0, 65.4)

  tab.point_at(board, 120.0, 100.0)
  expect not is_cut_at(tab, 120.0, 90.0)
}

test "a bridge appears as soon as a loop closes, before the stroke ends" {
  tab = open_blank_sheet()
  begin_stroke(tab, square(40.0, 40.0, 20.0)[..4])
  expect tab.count(css(".bridge")) == 0
  tab.point_at(board, 40.0, 40.0)
  expect tab.count(css(".bridge")) == 1 and hole_count(tab) == 1
  (x, y) = middle_of(tab, css(".bridge"))
  expect not is_cut_at(tab, x, y)
}

test "a bridge disappears when its island is cut away or patched on" {
  tab = open_blank_sheet()
  stroke(tab, square(40.0, 40.0, 20.0))
  stroke(tab, square(100.0, 40.0, 20.0))
  expect tab.count(css(".bridge")) == 2

  tab.type("Brush", "24")
  stroke(tab, [(50.0, 50.0)])
  expect tab.count(css(".bridge")) == 1

  tab.click("Patch")
  stroke(tab, [(110.0, 60.0)])
  expect tab.count(css(".bridge")) == 0 and not is_cut_at(tab, 110.0, 60.0)
}

test "a loop that's so tight that it leaves only a crumb gets no bridge" {
  tab = open_blank_sheet()
  stroke(tab, square(40.0, 40.0, 7.0))
  expect tab.count(css(".bridge")) == 0 and is_cut_at(tab, 43.5, 43.5)
  stroke(tab, square(80.0, 40.0, 9.0))
  expect tab.count(css(".bridge")) == 1 and not is_cut_at(tab, 84.5, 44.5)
}

test "a stroke right across the sheet leaves its frame" {
  tab = open_blank_sheet()
  stroke(tab, [(-5.0, 60.0), (230.0, 60.0)])
  expect is_cut_at(tab, 8.5, 60.0) and is_cut_at(tab, 191.5, 60.0)
  expect not is_cut_at(tab, 7.5, 60.0) and not is_cut_at(tab, 192.5, 60.0)
}

test "a mirrored half closes into a loop, and a sixfold dot makes six holes" {
  tab = open_blank_sheet()
  tab.click("Mirror")
  stroke(tab, [(100.0, 15.0), (85.0, 25.0), (100.0, 35.0)])
  expect is_cut_at(tab, 115.0, 25.0) and tab.count(css(".bridge")) == 1

  tab.click("Sixfold")
  stroke(tab, [(130.0, 75.0)])
  expect hole_count(tab) == 7 and is_cut_at(tab, 85.0, 101.0) and tab.count(css(".brush")) == 6
}

test "a mirrored patch is made on both sides, in one step for Undo" {
  tab = open_blank_sheet()
  stroke(tab, [(40.0, 75.0), (160.0, 75.0)])
  for label in ["Patch", "Mirror"] { tab.click(label) }
  stroke(tab, [(70.0, 65.0), (70.0, 85.0)])
  expect has_just_these_holes(tab, [
    (37.0, 72.0, 67.0, 78.0),
    (73.0, 72.0, 127.0, 78.0),
    (133.0, 72.0, 163.0, 78.0),
  ])

  tab.click("Undo")
  expect has_just_these_holes(tab, [(37.0, 72.0, 163.0, 78.0)])
}
