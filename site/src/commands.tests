import test_tabs { css, role }
import ./page_helpers { begin_stroke, board, hole_count, is_cut_at, open_blank_sheet, stroke }

with test_tabs

test "keys choose the tool and the brush, which stays within its limits" {
  tab = open_blank_sheet()
  tab.press("]")
  expect tab.value("Brush") == "7"
  for _ in 0..6 { tab.press("[") }
  expect tab.value("Brush") == "3"
  tab.press("p")
  expect tab.attribute("Patch", "aria-pressed") == "true"
}

test "Escape takes back a stroke, and the rest of that drag does nothing" {
  tab = open_blank_sheet()
  begin_stroke(tab, [(40.0, 60.0), (80.0, 60.0)])
  expect hole_count(tab) == 1
  tab.press("escape")
  tab.point_at(board, 100.0, 60.0)
  tab.pointer_up()
  expect hole_count(tab) == 0
}

test "Undo in the middle of a stroke takes back only that stroke" {
  tab = open_blank_sheet()
  stroke(tab, [(40.0, 40.0)])
  begin_stroke(tab, [(80.0, 40.0)])
  tab.press("ctrl+z")
  tab.pointer_up()
  expect hole_count(tab) == 1 and is_cut_at(tab, 40.0, 40.0)
  tab.press("ctrl+z")
  expect hole_count(tab) == 0
  tab.press("ctrl+shift+z")
  expect hole_count(tab) == 1
}

test "changing tools in the middle of a stroke ends it there" {
  tab = open_blank_sheet()
  begin_stroke(tab, [(80.0, 40.0)])
  tab.press("b")
  tab.point_at(board, 90.0, 40.0)
  tab.pointer_up()
  expect hole_count(tab) == 1 and not is_cut_at(tab, 90.0, 40.0) and tab.count(css(".bridge")) == 0
  tab.click("Undo")
  expect hole_count(tab) == 0 and tab.is_disabled("Undo")
}

test "of all the shortcuts, only Escape and Undo take back a stroke that's under way" {
  set_time_limit(120s)
  tab = open_blank_sheet()
  is_by_keyboard = each(true, false)
  for command in list() {
    has_work = hole_count(tab) > 0
    tab.click("Blank sheet")
    if has_work { tab.click("Replace") }
    tab.point_at(board, 80.0, 40.0)
    tab.focus(board)
    if is_by_keyboard { tab.press("space") } else { tab.pointer_down() }
    tab.press(command.keys.replace("mod", "ctrl"))
    if not is_by_keyboard { tab.pointer_up() }
    if command.id == :show_help { tab.click("Close") }
    expect (command.label, is_cut_at(tab, 80.0, 40.0))
      == (command.label, command.id is not :cancel | :undo)
  }
}

test "the help opens and closes" {
  tab = open_blank_sheet()
  tab.click("Help")
  expect tab.has_text(role(:dialog), "Larger brush")
  tab.click("Close")
  expect tab.count(role(:dialog)) == 0
}
