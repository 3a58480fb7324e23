// The preview of the letters, and how it's sized and placed.
import test_tabs { css }
import ./letter_helpers { misfit, open_letters, preview_box, preview_lines }
import ./page_helpers { are_alike, begin_stroke, board, hole_count, open_blank_sheet, stroke }

with test_tabs

const red = css(".preview.misfit")

test "the preview starts in the sheet's middle, follows the height and the brush, and cuts nothing" {
  tab = open_letters("i")
  expect tab.value("Height") == "30" and are_alike(preview_box(tab), (97.0, 60.0, 103.0, 90.0))
  tab.type("Height", "15")
  expect are_alike(preview_box(tab), (98.5, 67.5, 101.5, 82.5))
  tab.type("Height", "100")
  tab.type("Brush", "3")
  expect are_alike(preview_box(tab), (98.5, 25.0, 101.5, 125.0))
  expect tab.is_visible("100.0%") and hole_count(tab) == 0 and tab.is_disabled("Undo")
}

test "L chooses Letters, and typing in its box sets off no shortcut" {
  tab = open_blank_sheet()
  tab.press("l")
  tab.focus("Words")
  for key in ["c", "p", "b", "t", "space", "?", "enter", "[", "]", "]", "l"] { tab.press(key) }
  expect tab.value("Words") == "cpbt ?\n[]]l" and tab.attribute("Words", "maxlength") == "200"
  expect tab.attribute("Letters", "aria-pressed") == "true" and tab.value("Brush") == "6"
  expect tab.count(css("dialog")) == 0 and not tab.is_visible("Mirror")
}

test "a click, a drag or a finger takes the preview's middle along, and hovering doesn't" {
  tab = open_letters("I")
  stroke(tab, [(40.0, 50.0)])
  tab.point_at(board, 150.0, 100.0)
  expect are_alike(preview_box(tab), (37.0, 35.0, 43.0, 65.0))

  begin_stroke(tab, [(60.0, 60.0), (80.0, 100.0)])
  expect are_alike(preview_box(tab), (77.0, 85.0, 83.0, 115.0))
  tab.pointer_up()

  tab.finger_down(board, 120.0, 40.0)
  tab.finger_move(board, 130.0, 45.0)
  tab.finger_down(board, 20.0, 100.0, finger: 2)
  tab.finger_up(finger: 2)
  tab.finger_up()
  expect are_alike(preview_box(tab), (127.0, 30.0, 133.0, 60.0))
  expect hole_count(tab) == 0 and tab.is_disabled("Undo")
}

test "the arrows move the preview from where it is, and Space and Enter do nothing to it" {
  tab = open_letters("I")
  tab.point_at(board, 150.0, 100.0)
  tab.focus(board)
  for key in ["right", "space", "shift+up", "alt+left", "enter", "down"] { tab.press(key) }
  expect are_alike(preview_box(tab), (98.5, 52.0, 104.5, 82.0))
  expect hole_count(tab) == 0 and tab.is_disabled("Undo")
}

test "a preview on the frame turns red and says so, without moving the sheet" {
  tab = open_letters("I")
  before = tab.bounding_box(board)
  stroke(tab, [(100.0, 22.0)])
  expect tab.count(red) == 1 and tab.is_visible(misfit)
  tab.type("Words", "É\n".repeat(5) + "I".repeat(60))
  expect tab.is_visible("Can't cut É") and tab.is_visible(misfit)
  expect tab.bounding_box(board) == before

  tab.type("Words", "I")
  stroke(tab, [(100.0, 24.0)])
  expect tab.count(preview_lines) == 1 and tab.count(red) == 0 and not tab.is_visible(misfit)
}

test "Fit centers the preview, at the greatest height that keeps it off the frame" {
  set_time_limit(120s)
  tab = open_letters("I")
  stroke(tab, [(100.0, 24.0)])
  tab.click("Fit")
  expect tab.value("Height") == "120" and are_alike(preview_box(tab), (97.0, 15.0, 103.0, 135.0))

  tab.type("Words", "WELCOME")
  tab.click("Fit")
  expect not tab.is_visible(misfit)
  tab.type("Height", "{(tab.value("Height").to_int() else 0) + 1}")
  expect tab.is_visible(misfit)

  tab.type("Words", "W".repeat(40))
  tab.click("Fit")
  expect tab.value("Height") == "15" and tab.is_visible(misfit)
}

test "the words, their height and their place outlast a change of tool, but not a reload" {
  tab = open_letters("I")
  tab.type("Height", "40")
  stroke(tab, [(50.0, 60.0)])
  tab.click("Bridge")
  stroke(tab, [(150.0, 100.0)])
  expect tab.count(preview_lines) == 0
  tab.click("Letters")
  expect tab.value("Words") == "I" and are_alike(preview_box(tab), (47.0, 40.0, 53.0, 80.0))

  tab.reload()
  tab.click("Letters")
  expect tab.value("Words") == "" and tab.value("Height") == "30" and tab.count(preview_lines) == 0
}
