// Working the tool by mouse, touch and keyboard. pinches.tests and double_clicks.tests have more.
import test_tabs { css }
import ./page_helpers {
  board, has_just_these_holes, hole_count, is_cut_at, open_blank_sheet, press_at, sheet_path,
  stroke,
}

with test_tabs

test "only the left mouse button cuts" {
  tab = open_blank_sheet()
  tab.point_at(board, 50.0, 50.0)
  tab.right_click(board)
  expect hole_count(tab) == 0 and tab.is_disabled("Undo")
  press_at(tab, :mouse, 50.0, 50.0)
  expect has_just_these_holes(tab, [(47.0, 47.0, 53.0, 53.0)]) and tab.is_visible("99.9%")
}

// A test's browser has no middle button to press.
expect [0, 1, 2].map(button => is_main_button(PointerEvent { button })) == [true, false, false]

test "a second finger doesn't disturb a stroke, and a touch that's interrupted cuts nothing" {
  tab = open_blank_sheet()
  tab.finger_down(board, 40.0, 60.0)
  tab.finger_move(board, 50.0, 60.0)
  tab.finger_down(board, 150.0, 120.0, finger: 2)
  tab.finger_move(board, 150.0, 100.0, finger: 2)
  tab.finger_up(finger: 2)
  tab.finger_move(board, 80.0, 60.0)
  tab.finger_up()
  expect hole_count(tab) == 1 and is_cut_at(tab, 70.0, 60.0) and not is_cut_at(tab, 150.0, 110.0)

  tab.finger_down(board, 40.0, 100.0)
  expect hole_count(tab) == 2
  tab.cancel_touch()
  expect hole_count(tab) == 1
}

test "a loop can be cut with the keyboard alone, and leaving the sheet finishes the stroke" {
  tab = open_blank_sheet()
  tab.focus(board)
  tab.press("space")
  for arrow in ["right", "right", "down", "down", "left", "left", "up", "up"] {
    tab.press("shift+{arrow}")
  }

  tab.press("space")
  expect is_cut_at(tab, 120.0, 95.0) and tab.count(css(".bridge")) == 1

  for key in ["shift+left", "shift+left", "space", "up", "tab"] { tab.press(key) }
  tab.reload()
  expect hole_count(tab) == 2 and is_cut_at(tab, 80.0, 70.5) and not is_cut_at(tab, 90.0, 75.0)
}

test "the keyboard can reach any point of the grid, as the mouse can" {
  tab = open_blank_sheet()
  tab.focus(board)
  for key in ["alt+right", "alt+down", "alt+down", "alt+down", "space", "space"] { tab.press(key) }
  by_keyboard = sheet_path(tab)
  tab.click("Undo")
  stroke(tab, [(100.5, 76.5)])
  expect by_keyboard == sheet_path(tab)
}

test "a keyboard stroke that's under way survives a reload" {
  tab = open_blank_sheet()
  tab.focus(board)
  for key in ["space", "shift+right"] { tab.press(key) }
  tab.reload()
  expect is_cut_at(tab, 105.0, 75.0)
}
