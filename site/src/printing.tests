import test_tabs { BrowserTab, css, wait }
import ./page_helpers { begin_stroke, has_hole_at, open_blank_sheet, sheet_path, square, stroke }

with test_tabs

fn open_test_print() -> BrowserTab {
  tab = open_blank_sheet()
  stroke(tab, square(40.0, 40.0, 20.0))
  tab.click("Bridge")
  stroke(tab, [(60.0, 50.0)])
  tab.click("Test dab")
  tab
}

fn shows_print(tab: BrowserTab) -> Bool { tab.count(css(".stencil.lifted")) == 1 }

fn dab_count(tab: BrowserTab) -> Int { tab.count(css(".print use")) }

test "a test dab covers the sheet and lifts it, and the paint is kept off the island and its bridge" {
  set_time_limit(120s)
  tab = open_test_print()
  expect not shows_print(tab)
  wait(2s)
  expect shows_print(tab) and dab_count(tab) == 120

  expect tab.attribute(css(".print"), "clip-path") == "url(#holes)"
  painted = tab.attribute(css("#holes path"), "d") else ""
  expect has_hole_at(painted, 40.0, 50.0) and has_hole_at(painted, 60.0, 44.0)
  expect not has_hole_at(painted, 50.0, 50.0) and not has_hole_at(painted, 60.0, 50.0)
}

test "Dab all over covers fresh paper in the chosen paint, and cuts nothing" {
  set_time_limit(120s)
  tab = open_blank_sheet()
  stroke(tab, square(40.0, 40.0, 20.0))
  tab.type("Width", "4.5")
  before = sheet_path(tab)
  for label in ["Test dab", "Fresh paper", "Poppy", "Dab all over"] { tab.click(label) }
  wait(3s)
  expect dab_count(tab) == 120 and tab.count(css(`.print use[fill="hsl(4 78% 52%)"]`)) == 120
  expect shows_print(tab) and sheet_path(tab) == before
}

test "dabbing by hand uses the chosen paint, holds the stencil down, and cuts nothing" {
  set_time_limit(120s)
  tab = open_test_print()
  before = sheet_path(tab)
  tab.click("Fresh paper")
  wait(2s)
  expect dab_count(tab) == 0 and not shows_print(tab)

  tab.click("Cobalt")
  begin_stroke(tab, [(40.0, 50.0)])
  wait(2s)
  expect not shows_print(tab) and tab.attribute(css(".print use"), "fill") == "hsl(218 72% 44%)"
  expect (tab.attribute(css(".print use"), "transform") else "").starts_with("translate(40 50)")
  tab.pointer_up()
  wait(1s)
  expect shows_print(tab)

  stroke(tab, [(100.0, 50.0), (140.0, 50.0)])
  expect dab_count(tab) == 5 and not shows_print(tab) and sheet_path(tab) == before
}

test "going back to cutting, even partway through a dab, leaves the stencil down and clean" {
  set_time_limit(120s)
  tab = open_test_print()
  wait(each(300ms, 1300ms, 3s))
  tab.click("Cut")
  wait(3s)
  expect not shows_print(tab) and tab.count(css("use")) == 0 and tab.count(css(".bridge")) == 1
}
