import test_tabs { css, open_tab }
import ./letter_helpers {
  disabled_buttons, misfit, open_letters, preview_box, preview_lines, preview_note,
}
import ./page_helpers {
  are_alike, ask_for, begin_stroke, board, hole_count, holes_box, legend, middle_of,
  open_blank_sheet, open_empty_frame, ring, sheet_path, stroke,
}

with test_tabs

const red = css(".preview.misfit")

test "the preview starts in the sheet's middle, follows the height and the brush, and cuts nothing" {
  tab = open_letters("i")
  expect tab.value("Height") == "30" and are_alike(preview_box(tab), (97.0, 60.0, 103.0, 90.0))
  tab.type("Height", "15")
  expect are_alike(preview_box(tab), (98.5, 67.5, 101.5, 82.5))
  tab.type("Height", "100")
  tab.type("Brush", "3")
  expect are_alike(preview_box(tab), (98.5, 25.0, 101.5, 125.0))
  expect tab.is_visible("100.0%") and hole_count(tab) == 0 and tab.is_disabled("Undo")
}

test "L chooses Letters, and typing in its box sets off no shortcut" {
  tab = open_blank_sheet()
  tab.press("l")
  tab.focus("Words")
  for key in ["c", "p", "b", "t", "space", "?", "enter", "[", "]", "]", "l"] { tab.press(key) }
  expect tab.value("Words") == "cpbt ?\n[]]l" and tab.attribute("Words", "maxlength") == "200"
  expect tab.attribute("Letters", "aria-pressed") == "true" and tab.value("Brush") == "6"
  expect tab.count(css("dialog")) == 0 and not tab.is_visible("Mirror")
}

test "a click, a drag or a finger takes the preview's middle along, and hovering doesn't" {
  tab = open_letters("I")
  stroke(tab, [(40.0, 50.0)])
  tab.point_at(board, 150.0, 100.0)
  expect are_alike(preview_box(tab), (37.0, 35.0, 43.0, 65.0))

  begin_stroke(tab, [(60.0, 60.0), (80.0, 100.0)])
  expect are_alike(preview_box(tab), (77.0, 85.0, 83.0, 115.0))
  tab.pointer_up()

  tab.finger_down(board, 120.0, 40.0)
  tab.finger_move(board, 130.0, 45.0)
  tab.finger_down(board, 20.0, 100.0, finger: 2)
  tab.finger_up(finger: 2)
  tab.finger_up()
  expect are_alike(preview_box(tab), (127.0, 30.0, 133.0, 60.0))
  expect hole_count(tab) == 0 and tab.is_disabled("Undo")
}

test "the arrows move the preview from where it is, and Space and Enter do nothing to it" {
  tab = open_letters("I")
  tab.point_at(board, 150.0, 100.0)
  tab.focus(board)
  for key in ["right", "space", "shift+up", "alt+left", "enter", "down"] { tab.press(key) }
  expect are_alike(preview_box(tab), (98.5, 52.0, 104.5, 82.0))
  expect hole_count(tab) == 0 and tab.is_disabled("Undo")
}

test "a preview on the frame turns red and says so, without moving the sheet" {
  tab = open_letters("I")
  before = tab.bounding_box(board)
  stroke(tab, [(100.0, 22.0)])
  expect tab.count(red) == 1 and tab.is_visible(misfit)
  tab.type("Words", "É\n".repeat(5) + "I".repeat(60))
  expect tab.is_visible("Can't cut É") and tab.is_visible(misfit)
  expect tab.bounding_box(board) == before

  tab.type("Words", "I")
  stroke(tab, [(100.0, 24.0)])
  expect tab.count(preview_lines) == 1 and tab.count(red) == 0 and not tab.is_visible(misfit)
}

test "Fit centers the preview, at the greatest height that keeps it off the frame" {
  set_time_limit(120s)
  tab = open_letters("I")
  stroke(tab, [(100.0, 24.0)])
  tab.click("Fit")
  expect tab.value("Height") == "120" and are_alike(preview_box(tab), (97.0, 15.0, 103.0, 135.0))

  tab.type("Words", "WELCOME")
  tab.click("Fit")
  expect not tab.is_visible(misfit)
  tab.type("Height", "{(tab.value("Height").to_int() else 0) + 1}")
  expect tab.is_visible(misfit)

  tab.type("Words", "W".repeat(40))
  tab.click("Fit")
  expect tab.value("Height") == "15" and tab.is_visible(misfit)
}

test "the words, their height and their place outlast a change of tool, but not a reload" {
  tab = open_letters("I")
  tab.type("Height", "40")
  stroke(tab, [(50.0, 60.0)])
  tab.click("Bridge")
  stroke(tab, [(150.0, 100.0)])
  expect tab.count(preview_lines) == 0
  tab.click("Letters")
  expect tab.value("Words") == "I" and are_alike(preview_box(tab), (47.0, 40.0, 53.0, 80.0))

  tab.reload()
  tab.click("Letters")
  expect tab.value("Words") == "" and tab.value("Height") == "30" and tab.count(preview_lines) == 0
}

test "Cut letters cuts an I where its preview was, and the preview goes" {
  set_time_limit(120s)
  tab = open_letters("i")
  tab.click("Cut letters")
  expect hole_count(tab) == 1 and are_alike(holes_box(tab), (97.0, 60.0, 103.0, 90.0))
  expect tab.is_visible("99.4%") and tab.count(preview_lines) == 0 and disabled_buttons(tab) == 2

  for (height, brush, box) in [
    ("15", "6", (98.5, 67.5, 101.5, 82.5)), ("100", "3", (98.5, 25.0, 101.5, 125.0)),
  ] {
    tab.press("ctrl+z")
    tab.type("Height", height)
    tab.type("Brush", brush)
    tab.click("Cut letters")
    expect hole_count(tab) == 1 and are_alike(holes_box(tab), box)
  }
}

test "two lines are cut as they're previewed, with no mirror, in one step for Undo" {
  set_time_limit(120s)
  tab = open_blank_sheet()
  tab.click("Mirror")
  tab.click("Letters")
  tab.type("Words", "open\n9-5")
  previewed = preview_box(tab)
  tab.click("Cut letters")
  expect legend(tab) == ["3 islands", "3 automatic", "0 yours"] and hole_count(tab) == 7
  expect are_alike(holes_box(tab), previewed)
  with_mirror = sheet_path(tab)

  tab.click("Undo")
  expect tab.is_visible("100.0%") and tab.is_disabled("Undo")
  expect tab.value("Words") == "open\n9-5" and are_alike(preview_box(tab), previewed)
  tab.click("Redo")
  tab.reload()
  expect sheet_path(tab) == with_mirror

  ask_for(tab, "Blank sheet")
  tab.click("Replace")
  expect tab.attribute("Single", "aria-pressed") == "true"
  tab.click("Letters")
  tab.type("Words", "open\n9-5")
  tab.click("Cut letters")
  expect sheet_path(tab) == with_mirror
}

test "the buttons are disabled on the frame, for an unknown character, and for nothing at all" {
  set_time_limit(120s)
  tab = open_letters("CAFÉ & CO")
  expect tab.texts(css(".status-lines p")) == ["Can't cut É"] and disabled_buttons(tab) == 2
  tab.type("Words", "   ")
  expect tab.count(css(".status-lines p")) == 0 and disabled_buttons(tab) == 2

  tab.type("Words", "I")
  stroke(tab, [(100.0, 22.0)])
  expect disabled_buttons(tab) == 2
  stroke(tab, [(100.0, 24.0)])
  expect disabled_buttons(tab) == 0
  tab.click("Cut letters")
  expect are_alike(holes_box(tab), (97.0, 9.0, 103.0, 39.0))
}

test "spaces at the ends, small letters and a curly apostrophe make no difference to the cut" {
  tab = open_letters(" it’s ")
  tab.click("Cut letters")
  first = sheet_path(tab)
  tab.click("Undo")
  tab.type("Words", "IT'S")
  tab.click("Cut letters")
  expect sheet_path(tab) == first and hole_count(tab) == 4
}

test "Patch letters leaves islands in a sheet that's all hole, in one step for Undo" {
  set_time_limit(120s)
  tab = open_empty_frame()
  tab.click("Letters")
  tab.type("Brush", "6")
  tab.type("Words", "HI!")
  tab.click("Patch letters")
  expect legend(tab) == ["4 islands", "4 automatic", "0 yours"] and tab.count(preview_lines) == 0
  tab.click("Undo")
  expect tab.is_visible("17.8%") and tab.is_visible("0 islands")
}

test "a letter that splits an island leaves its placed bridge, and bridges the other half" {
  set_time_limit(120s)
  tab = open_blank_sheet()
  stroke(tab, ring(100.0, 75.0, 20.0))
  tab.click("Bridge")
  stroke(tab, [(80.0, 75.0)])
  placed = middle_of(tab, css(".bridge.placed"))
  tab.click("Letters")
  tab.type("Words", "I")
  tab.type("Height", "60")
  tab.click("Cut letters")
  expect legend(tab) == ["2 islands", "1 automatic", "1 yours"]
  expect middle_of(tab, css(".bridge.placed")) == placed
}

test "letters that change nothing leave no step for Undo, as with any other stroke" {
  tab = open_letters("I")
  tab.click("Patch letters")
  expect tab.is_disabled("Undo") and hole_count(tab) == 0
}

test "a preview isn't saved, listed as weak or asked about, and letters that are cut are" {
  set_time_limit(120s)
  tab = open_tab("/")
  (owl, panel) = (sheet_path(tab), tab.texts(css("aside")))
  tab.click("Letters")
  tab.type("Words", "HI")
  tab.click("Save outlines")
  expect tab.downloads()[0].text().contains(`d="` + owl + `"`) and tab.texts(css("aside")) == panel
  expect tab.has_text(css(".toast"), "It still has 3 weak spots. {preview_note}")

  ask_for(tab, "Fish")
  expect tab.is_visible("6 islands") and tab.count(css("dialog")) == 0
  tab.click("Letters")
  expect tab.value("Words") == "HI"
  tab.click("Cut letters")
  ask_for(tab, "Blank sheet")
  expect tab.is_visible("Replace your design?")
}

test "saving speaks of the preview just when it shows, even if there's nothing to save" {
  set_time_limit(120s)
  tab = open_letters("HI")
  (first, second, is_showing, start) = each(
    ("Cut", "Letters", true, "There's nothing to save yet."),
    ("Fit", "Cut", false, "There's nothing to save yet."),
    ("Fit", "Cut letters", false, "Saved stencil.svg."),
    ("Cut letters", "Fit", true, "Saved stencil.svg."),
  )
  tab.click(first)
  tab.click(second)
  tab.press("ctrl+s")
  expect tab.has_text(css(".toast"), start)
    and tab.has_text(css(".toast"), preview_note) == is_showing
}

test "saving doesn't call letters uncut when an Undo has brought back their preview" {
  set_time_limit(120s)
  tab = open_letters("HI")
  tab.click("Cut letters")
  outlines = sheet_path(tab)
  tab.click("Cut")
  stroke(tab, [(30.0, 30.0)])
  for label in ["Undo", "Letters", "Save outlines"] { tab.click(label) }
  expect tab.count(preview_lines) == 1 and tab.downloads()[0].text().contains(outlines)
  expect not tab.has_text(css(".toast"), "aren't cut yet")
  expect tab.has_text(css(".toast"), preview_note)
}

test "however the preview came to show, saving says only what's true of it, cut or not" {
  set_time_limit(3m)
  (steps, is_showing) = each(
    ("Cut letters", false),
    ("Cut letters, Normal", true),
    ("Cut letters, Fit", true),
    ("Cut letters, Undo, Wide, Redo, Normal", true),
    ("Cut letters, Wide, Cut letters, Undo", true),
    ("Cut letters, Normal, Cut", false),
  )
  tab = open_letters("II")
  tab.type("Brush", "3")
  tab.type("Height", "15")
  for label in steps.split_text(", ") { tab.click(label) }
  tab.click("Save outlines")
  note = if is_showing { " {preview_note}" } else { "" }
  expect (tab.count(preview_lines) == 1) == is_showing
  expect tab.texts(css(".toast")) == ["Saved stencil.svg. Cut or print it at 100%.{note} ×"]
}

test "letters are cut into the design that another tab has just saved" {
  set_time_limit(120s)
  tab = open_letters("I")
  other = open_tab("/")
  stroke(other, [(30.0, 30.0)])
  expect hole_count(other) == 1 and other.count(preview_lines) == 0
  tab.click("Cut letters")
  expect hole_count(tab) == 2 and sheet_path(other) == sheet_path(tab)
}

test "the most words that the box takes can be fitted and dragged, and the fullest sheet is cut" {
  set_time_limit(3m)
  tab = open_letters("8".repeat(200))
  tab.type("Height", "120")
  stroke(tab, [(50.0, 50.0), (60.0, 60.0), (70.0, 70.0)])
  expect tab.count(css(".preview path")) == 200
  tab.click("Fit")
  expect tab.value("Height") == "15" and tab.is_visible(misfit)

  tab.type("Words", "{"8".repeat(14)}\n".repeat(6))
  expect not tab.is_visible(misfit)
  tab.click("Cut letters")
  expect legend(tab) == ["168 islands", "168 automatic", "0 yours"]
}
