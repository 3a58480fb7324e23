// Blank sheet and the examples, which replace the only design that's kept.
import test_tabs { BrowserTab, css }
import ./page_helpers { ask_for, is_cut_at, open_blank_sheet, ring, sheet_path, stroke }

with test_tabs

fn is_asking(tab: BrowserTab) -> Bool { tab.is_visible("Replace your design?") }

test "Blank sheet and an example ask first, and Escape or Keep it changes nothing" {
  set_time_limit(120s)
  tab = open_blank_sheet()
  stroke(tab, ring(60.0, 60.0, 20.0))
  with_ring = sheet_path(tab)
  stroke(tab, [(150.0, 30.0)])
  with_dot = sheet_path(tab)
  tab.click("Undo")
  tab.click("Patch")

  ask_for(tab, "Blank sheet")
  expect is_asking(tab) and tab.has_text(css("dialog"), "Only one design is kept")
  expect tab.texts(css("dialog button")) == ["Keep it", "Replace"] and tab.is_focused("Keep it")
  tab.press("escape")
  expect not is_asking(tab) and sheet_path(tab) == with_ring
  expect tab.attribute("Patch", "aria-pressed") == "true"
  tab.click("Redo")
  expect sheet_path(tab) == with_dot

  ask_for(tab, "Fish")
  expect is_asking(tab) and tab.is_focused("Keep it")
  tab.click("Keep it")
  tab.reload()
  expect sheet_path(tab) == with_dot and is_cut_at(tab, 150.0, 30.0)
}
