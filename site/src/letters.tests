// What Cut letters and Patch letters do to the sheet.
import test_tabs { css, open_tab }
import ./letter_helpers { disabled_buttons, misfit, open_letters, preview_box, preview_lines }
import ./page_helpers {
  are_alike, ask_for, box_round_holes, hole_count, legend, middle_of, open_blank_sheet,
  open_empty_frame, ring, sheet_path, stroke,
}

with test_tabs

test "Cut letters cuts an I where its preview was, and the preview goes" {
  set_time_limit(120s)
  tab = open_letters("i")
  tab.click("Cut letters")
  expect hole_count(tab) == 1 and are_alike(box_round_holes(tab), (97.0, 60.0, 103.0, 90.0))
  expect tab.is_visible("99.4%") and tab.count(preview_lines) == 0 and disabled_buttons(tab) == 2

  for (height, brush, box) in [
    ("15", "6", (98.5, 67.5, 101.5, 82.5)), ("100", "3", (98.5, 25.0, 101.5, 125.0)),
  ] {
    tab.press("ctrl+z")
    tab.type("Height", height)
    tab.type("Brush", brush)
    tab.click("Cut letters")
    expect hole_count(tab) == 1 and are_alike(box_round_holes(tab), box)
  }
}

test "two lines are cut as they're previewed, with no mirror, in one step for Undo" {
  set_time_limit(120s)
  tab = open_blank_sheet()
  tab.click("Mirror")
  tab.click("Letters")
  tab.type("Words", "open\n9-5")
  previewed = preview_box(tab)
  tab.click("Cut letters")
  expect legend(tab) == ["3 islands", "3 automatic", "0 yours"] and hole_count(tab) == 7
  expect are_alike(box_round_holes(tab), previewed)
  with_mirror = sheet_path(tab)

  tab.click("Undo")
  expect tab.is_visible("100.0%") and tab.is_disabled("Undo")
  expect tab.value("Words") == "open\n9-5" and are_alike(preview_box(tab), previewed)
  tab.click("Redo")
  tab.reload()
  expect sheet_path(tab) == with_mirror

  ask_for(tab, "Blank sheet")
  tab.click("Replace")
  expect tab.attribute("Single", "aria-pressed") == "true"
  tab.click("Letters")
  tab.type("Words", "open\n9-5")
  tab.click("Cut letters")
  expect sheet_path(tab) == with_mirror
}

test "spaces at the ends, small letters and a curly apostrophe make no difference to the cut" {
  tab = open_letters(" it’s ")
  tab.click("Cut letters")
  first = sheet_path(tab)
  tab.click("Undo")
  tab.type("Words", "IT'S")
  tab.click("Cut letters")
  expect sheet_path(tab) == first and hole_count(tab) == 4
}

test "a letter that splits an island leaves its placed bridge, and bridges the other half" {
  set_time_limit(120s)
  tab = open_blank_sheet()
  stroke(tab, ring(100.0, 75.0, 20.0))
  tab.click("Bridge")
  stroke(tab, [(80.0, 75.0)])
  placed = middle_of(tab, css(".bridge.placed"))
  tab.click("Letters")
  tab.type("Words", "I")
  tab.type("Height", "60")
  tab.click("Cut letters")
  expect legend(tab) == ["2 islands", "1 automatic", "1 yours"]
  expect middle_of(tab, css(".bridge.placed")) == placed
}

test "letters are cut into the design that another tab has just saved" {
  set_time_limit(120s)
  tab = open_letters("I")
  other = open_tab("/")
  stroke(other, [(30.0, 30.0)])
  expect hole_count(other) == 1 and other.count(preview_lines) == 0
  tab.click("Cut letters")
  expect hole_count(tab) == 2 and sheet_path(other) == sheet_path(tab)
}

test "Patch letters leaves islands in a sheet that's all hole, in one step for Undo" {
  set_time_limit(120s)
  tab = open_empty_frame()
  tab.click("Letters")
  tab.type("Brush", "6")
  tab.type("Words", "HI!")
  tab.click("Patch letters")
  expect legend(tab) == ["4 islands", "4 automatic", "0 yours"] and tab.count(preview_lines) == 0
  tab.click("Undo")
  expect tab.is_visible("17.8%") and tab.is_visible("0 islands")
}

test "letters that change nothing leave no step for Undo, as with any other stroke" {
  tab = open_letters("I")
  tab.click("Patch letters")
  expect tab.is_disabled("Undo") and hole_count(tab) == 0
}

test "the buttons are disabled on the frame, for an unknown character, and for nothing at all" {
  set_time_limit(120s)
  tab = open_letters("CAFÉ & CO")
  expect tab.texts(css(".status-lines p")) == ["Can't cut É"] and disabled_buttons(tab) == 2
  tab.type("Words", "   ")
  expect tab.count(css(".status-lines p")) == 0 and disabled_buttons(tab) == 2

  tab.type("Words", "I")
  stroke(tab, [(100.0, 22.0)])
  expect disabled_buttons(tab) == 2
  stroke(tab, [(100.0, 24.0)])
  expect disabled_buttons(tab) == 0
  tab.click("Cut letters")
  expect are_alike(box_round_holes(tab), (97.0, 9.0, 103.0, 39.0))
}

test "the most words that the box takes can be fitted and dragged, and the fullest sheet is cut" {
  set_time_limit(3m)
  tab = open_letters("8".repeat(200))
  tab.type("Height", "120")
  stroke(tab, [(50.0, 50.0), (60.0, 60.0), (70.0, 70.0)])
  expect tab.count(css(".preview path")) == 200
  tab.click("Fit")
  expect tab.value("Height") == "15" and tab.is_visible(misfit)

  tab.type("Words", "{"8".repeat(14)}\n".repeat(6))
  expect not tab.is_visible(misfit)
  tab.click("Cut letters")
  expect legend(tab) == ["168 islands", "168 automatic", "0 yours"]
}
