// The file that Save outlines gives, and what the page says about it.
import test_tabs { css, open_tab }
import ./letter_helpers { open_letters, preview_lines, preview_note }
import ./page_helpers {
  ask_for, board, has_hole_at, hole_count, is_cut_at, open_blank_sheet, polygons_in, sheet_path,
  square, stroke,
}

with test_tabs

test "the saved file is at true size, and has just the outlines that are shown" {
  tab = open_blank_sheet()
  stroke(tab, square(40.0, 40.0, 20.0))
  tab.click("Bridge")
  stroke(tab, [(60.0, 50.0)])
  tab.click("Save outlines")
  expect tab.has_text(css(".toast[data-kind=success]"), "Saved stencil.svg.")

  [file] = tab.downloads() else panic("there should be one download")
  expect file.name == "stencil.svg"
  expect file.text().contains(`width="200mm" height="150mm" viewBox="0 0 200 150"`)
  (path, _) = (file.text().cut_text(` d="`).1 else "").cut('"')
  expect path == sheet_path(tab) and path.starts_with("M0 0H200V150H0Z")

  // The bridge makes the loop one C-shaped hole, so nothing falls out but that.
  expect polygons_in(path).size == 1
  expect has_hole_at(path, 40.0, 50.0)
    and not has_hole_at(path, 60.0, 50.0)
    and not has_hole_at(path, 50.0, 50.0)
}

test "the file's title gives the bridges' width" {
  tab = open_blank_sheet()
  stroke(tab, square(40.0, 40.0, 20.0))
  tab.type("Width", "4.5")
  tab.click("Save outlines")
  expect tab.downloads()[0].text().contains("<title>A stencil with bridges of 4.5 mm</title>")
}

test "saving warns of weak spots, and an uncut sheet isn't saved" {
  tab = open_tab("/")
  tab.click("Save outlines")
  expect tab.has_text(css(".toast"), "It still has 3 weak spots.")
  tab.click("Blank sheet")
  tab.click("Save outlines")
  expect tab.downloads().size == 1 and tab.has_text(css(".toast"), "nothing to save")
}

test "saving in the middle of a keyboard stroke keeps it, and the file has it" {
  tab = open_blank_sheet()
  stroke(tab, [(30.0, 30.0)])
  tab.focus(board)
  for key in ["shift+right", "shift+right", "space", "shift+down", "ctrl+s"] { tab.press(key) }
  expect hole_count(tab) == 2 and is_cut_at(tab, 50.0, 35.0)

  [file] = tab.downloads() else panic("there should be one download")
  expect file.text().contains(sheet_path(tab))
}

test "a preview isn't saved, listed as weak or asked about, and letters that are cut are" {
  set_time_limit(120s)
  tab = open_tab("/")
  (owl, panel) = (sheet_path(tab), tab.texts(css("aside")))
  tab.click("Letters")
  tab.type("Words", "HI")
  tab.click("Save outlines")
  expect tab.downloads()[0].text().contains(`d="` + owl + `"`) and tab.texts(css("aside")) == panel
  expect tab.has_text(css(".toast"), "It still has 3 weak spots. {preview_note}")

  ask_for(tab, "Fish")
  expect tab.is_visible("6 islands") and tab.count(css("dialog")) == 0
  tab.click("Letters")
  expect tab.value("Words") == "HI"
  tab.click("Cut letters")
  ask_for(tab, "Blank sheet")
  expect tab.is_visible("Replace your design?")
}

test "saving speaks of the preview just when it shows, whether or not its letters have been cut" {
  set_time_limit(6m)
  (steps, is_showing) = each(
    ("Cut, Letters", true),
    ("Fit, Cut", false),
    ("Cut letters", false),
    ("Fit, Cut letters", false),
    ("Cut letters, Fit", true),
    ("Cut letters, Normal", true),
    ("Cut letters, Normal, Cut", false),
    ("Cut letters, Cut, a dot, Undo, Letters", true),
    ("Cut letters, Wide, Cut letters, Undo", true),
    ("Cut letters, Undo, Wide, Redo, Normal", true),
  )
  tab = open_letters("HI")
  for step in steps.split_text(", ") {
    if step == "a dot" { stroke(tab, [(30.0, 30.0)]) } else { tab.click(step) }
  }

  is_cut = steps.contains("Cut letters")
  outcome = if is_cut {
    "Saved stencil.svg. Cut or print it at 100%."
  } else {
    "There's nothing to save yet. Cut a hole first."
  }

  note = if is_showing { " {preview_note}" } else { "" }
  expect (tab.count(preview_lines) == 1) == is_showing
  for is_by_keyboard in [false, true] {
    if is_by_keyboard { tab.press("ctrl+s") } else { tab.click("Save outlines") }
    expect tab.texts(css(".toast")) == ["{outcome}{note} ×"]
    tab.click("Dismiss")
  }

  expect hole_count(tab) == (if is_cut { 2 } else { 0 })
  expect tab.downloads().map(file => file.text().contains(sheet_path(tab)))
    == (if is_cut { [true, true] } else { [] })
}
