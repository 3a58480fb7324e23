import test_tabs { BrowserTab }
import ./page_helpers { board, hole_count, is_cut_at, open_blank_sheet, polygons_in, sheet_path }

with test_tabs

fn open_phone() -> BrowserTab {
  tab = open_blank_sheet(has_touch_screen: true)
  tab.resize(390, 800)
  tab
}

fn tap_at(tab: BrowserTab, x: F64, y: F64) {
  tab.finger_down(board, x, y)
  tab.finger_up()
}

test "a pinch cuts nothing and keeps Redo, and a finger that lands later is ignored" {
  set_time_limit(120s)
  tab = open_phone()
  tap_at(tab, 30.0, 30.0)
  tab.click("Undo")
  tab.finger_down(board, 90.0, 75.0)
  tab.finger_down(board, 110.0, 75.0, finger: 2)
  tab.finger_move(board, 45.0, 75.0)
  tab.finger_move(board, 155.0, 75.0, finger: 2)
  tab.finger_up(finger: 2)
  tab.finger_move(board, 45.0, 100.0)
  tab.finger_up()
  expect tab.is_visible("100.0%") and tab.is_disabled("Undo")
  tab.click("Redo")
  expect hole_count(tab) == 1 and is_cut_at(tab, 30.0, 30.0)

  tab.finger_down(board, 40.0, 120.0)
  tab.finger_move(board, 80.0, 120.0)
  tab.finger_down(board, 150.0, 40.0, finger: 2)
  tab.finger_move(board, 120.0, 120.0)
  tab.finger_up()
  tab.finger_up(finger: 2)
  [_, slot] = polygons_in(sheet_path(tab)) else panic("there should be a dot and a slot")
  across = slot.map(point => point.0.round())
  expect (across.min(), across.max()) == (some(37.0), some(123.0))
    and not is_cut_at(tab, 150.0, 40.0)
}
