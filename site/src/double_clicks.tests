// A double click on something that its first press takes away, so that the second meets the sheet.
import test_tabs { BrowserTab, css, wait }
import ./page_helpers { board, hole_count, is_cut_at, open_blank_sheet, ring, sheet_path, stroke }

with test_tabs

// Redo would bring back a dot at (150, 30).
fn open_ring() -> BrowserTab {
  tab = open_blank_sheet()
  tab.resize(1300, 850)
  stroke(tab, ring(60.0, 60.0, 20.0))
  stroke(tab, [(150.0, 30.0)])
  tab.click("Undo")
  tab
}

// Clicks the target, and then wherever that has left the pointer.
fn click_twice(tab: BrowserTab, target: Str, pause: Duration) {
  tab.click(target)
  wait(pause)
  tab.pointer_down()
  tab.pointer_up()
}

test "a double click on Keep it or on Help's Close changes neither the design nor Redo" {
  set_time_limit(3m)
  (opener, closer) = each(("Blank sheet", "Keep it"), ("Help", "Close"))
  tab = open_ring()
  before = sheet_path(tab)
  for pause in [50ms, 150ms, 300ms] {
    tab.click(opener)
    click_twice(tab, closer, pause)
    expect tab.is_visible("97.5%") and sheet_path(tab) == before
  }

  tab.click("Redo")
  expect is_cut_at(tab, 150.0, 30.0)
}

test "a double click on Replace leaves a blank sheet, and is one step for Undo" {
  set_time_limit(3m)
  tab = open_ring()
  before = sheet_path(tab)
  for pause in [50ms, 150ms, 300ms] {
    tab.click("Blank sheet")
    click_twice(tab, "Replace", pause)
    expect hole_count(tab) == 0 and tab.is_visible("100.0%")
    tab.click("Undo")
    expect sheet_path(tab) == before
  }
}

test "after Keep it, a click somewhere else or a second later cuts" {
  set_time_limit(120s)
  tab = open_ring()
  tab.click("Blank sheet")
  tab.click("Keep it")
  stroke(tab, [(30.0, 120.0)])
  expect hole_count(tab) == 2 and is_cut_at(tab, 30.0, 120.0)

  tab.click("Blank sheet")
  click_twice(tab, "Keep it", 1s)
  expect hole_count(tab) == 3 and is_cut_at(tab, 155.3, 78.5)
}
