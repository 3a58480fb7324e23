// When the preview of the letters hides, and what brings it back.
import test_tabs { css }
import ./letter_helpers {
  open_letters, open_letters_at_70_mm, preview_box, preview_lines, preview_note,
}
import ./page_helpers { board, hole_count, sheet_path, stroke }

with test_tabs

test "a hidden preview comes back for new words, a new size or a new place, and not for a new tool" {
  set_time_limit(120s)
  tab = open_letters("I")
  for change in 0..6 {
    tab.click("Cut letters")
    expect tab.count(preview_lines) == 0
    match change {
      0 => tab.type("Words", "H")
      1 => tab.type("Height", "40")
      2 => tab.type("Brush", "7")
      3 => stroke(tab, [(50.0, 50.0)])
      4 => tab.press_in(board, "right")
      else => tab.click("Fit")
    }

    expect (change, tab.count(preview_lines)) == (change, 1)
  }

  tab.click("Cut letters")
  tab.type("Width", "4")
  tab.click("Cut")
  tab.type("Brush", "10")
  tab.click("Letters")
  tab.point_at(board, 60.0, 60.0)
  expect tab.count(preview_lines) == 0
}

test "Redo hides the preview of the letters that it puts back, but not a wider one" {
  set_time_limit(120s)
  tab = open_letters_at_70_mm("HI")
  for label in ["Cut letters", "Undo", "Redo", "Save outlines"] { tab.click(label) }
  expect tab.count(preview_lines) == 0 and tab.has_text(css(".toast"), "Saved stencil.svg.")
  expect not tab.has_text(css(".toast"), preview_note)
  outlines = sheet_path(tab)

  for label in ["Undo", "Wide"] { tab.click(label) }
  wide = preview_box(tab)
  for label in ["Redo", "Save outlines"] { tab.click(label) }
  expect preview_box(tab) == wide and sheet_path(tab) == outlines
  expect tab.has_text(css(".toast"), preview_note)
}

test "Redo leaves a preview that differs in any way, and hides one that's been changed back" {
  set_time_limit(3m)
  tab = open_letters("HI")
  tab.click("Cut letters")
  for (field, other, same) in [
    ("Words", "IH", " hi"), ("Height", "31", "30"), ("Brush", "5", "6"), ("Width", "6", "2"),
  ] {
    for (setting, previews) in [(other, 1), (same, 0)] {
      tab.click("Undo")
      tab.type(field, setting)
      tab.click("Redo")
      expect (field, tab.count(preview_lines)) == (field, previews)
    }
  }

  for (arrow, previews) in [("right", 1), ("left", 0)] {
    for key in ["ctrl+z", arrow, "ctrl+shift+z"] { tab.press_in(board, key) }
    expect hole_count(tab) == 2 and tab.count(preview_lines) == previews
  }
}

test "Redo hides the preview if the settings that have changed move none of its strokes" {
  set_time_limit(120s)
  tab = open_letters("I")
  for label in ["Cut letters", "Undo", "Wide"] { tab.click(label) }

  // Strokes are at most a fifth of the height, so these are still 6 mm thick.
  tab.type("Brush", "10")
  expect tab.count(preview_lines) == 1
  tab.click("Redo")
  expect tab.count(preview_lines) == 0
}

test "of several steps, only the Redo of the preview's own letters hides it, and none shows it" {
  set_time_limit(3m)
  tab = open_letters("H")
  for label in ["Cut letters", "Cut"] { tab.click(label) }
  stroke(tab, [(30.0, 30.0)])
  tab.click("Letters")
  tab.type("Words", "I")
  for label in ["Patch letters", "Cut"] { tab.click(label) }
  stroke(tab, [(170.0, 30.0)])
  tab.click("Letters")

  // The second Redo has nothing to put back.
  for key in ["ctrl+z", "ctrl+shift+z", "ctrl+shift+z"] { tab.press(key) }
  expect tab.count(preview_lines) == 1

  for (words, previews) in [("I", [1, 1, 0, 0]), ("H", [0, 0, 0, 0])] {
    for _ in 0..4 { tab.click("Undo") }
    tab.type("Words", words)
    for expected in previews {
      tab.click("Redo")
      expect tab.count(preview_lines) == expected
    }
  }
}

test "a Redo with nothing to put back leaves the preview, and one with another tool in hand counts" {
  set_time_limit(120s)
  tab = open_letters("HI")
  for label in ["Cut letters", "Normal"] { tab.click(label) }
  tab.press("ctrl+shift+z")
  expect tab.count(preview_lines) == 1

  for label in ["Bridge", "Undo", "Redo", "Letters"] { tab.click(label) }
  expect tab.count(preview_lines) == 0
}
