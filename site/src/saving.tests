// The file that Save outlines gives, and what the page says about it.
import test_tabs { css, open_tab }
import ./letter_helpers { open_letters, preview_lines, preview_note }
import ./page_helpers {
  ask_for, board, has_hole_at, hole_count, is_cut_at, open_blank_sheet, polygons_in, sheet_path,
  square, stroke,
}

with test_tabs

test "the saved file is at true size, and has just the outlines that are shown" {
  tab = open_blank_sheet()
  stroke(tab, square(40.0, 40.0, 20.0))
  tab.click("Bridge")
  stroke(tab, [(60.0, 50.0)])
  tab.click("Save outlines")
  expect tab.has_text(css(".toast[data-kind=success]"), "Saved stencil.svg.")

  [file] = tab.downloads() else panic("there should be one download")
  expect file.name == "stencil.svg"
  expect file.text().contains(`width="200mm" height="150mm" viewBox="0 0 200 150"`)
  (path, _) = (file.text().cut_text(` d="`).1 else "").cut('"')
  expect path == sheet_path(tab) and path.starts_with("M0 0H200V150H0Z")

  // The bridge makes the loop one C-shaped hole, so nothing falls out but that.
  expect polygons_in(path).size == 1
  expect has_hole_at(path, 40.0, 50.0)
    and not has_hole_at(path, 60.0, 50.0)
    and not has_hole_at(path, 50.0, 50.0)
}

test "saving warns of weak spots, and an uncut sheet isn't saved" {
  tab = open_tab("/")
  tab.click("Save outlines")
  expect tab.has_text(css(".toast"), "It still has 3 weak spots.")
  tab.click("Blank sheet")
  tab.click("Save outlines")
  expect tab.downloads().size == 1 and tab.has_text(css(".toast"), "nothing to save")
}

test "saving in the middle of a keyboard stroke keeps it, and the file has it" {
  tab = open_blank_sheet()
  stroke(tab, [(30.0, 30.0)])
  tab.focus(board)
  for key in ["shift+right", "shift+right", "space", "shift+down", "ctrl+s"] { tab.press(key) }
  expect hole_count(tab) == 2 and is_cut_at(tab, 50.0, 35.0)

  [file] = tab.downloads() else panic("there should be one download")
  expect file.text().contains(sheet_path(tab))
}

test "a preview isn't saved, listed as weak or asked about, and letters that are cut are" {
  set_time_limit(120s)
  tab = open_tab("/")
  (owl, panel) = (sheet_path(tab), tab.texts(css("aside")))
  tab.click("Letters")
  tab.type("Words", "HI")
  tab.click("Save outlines")
  expect tab.downloads()[0].text().contains(`d="` + owl + `"`) and tab.texts(css("aside")) == panel
  expect tab.has_text(css(".toast"), "It still has 3 weak spots. {preview_note}")

  ask_for(tab, "Fish")
  expect tab.is_visible("6 islands") and tab.count(css("dialog")) == 0
  tab.click("Letters")
  expect tab.value("Words") == "HI"
  tab.click("Cut letters")
  ask_for(tab, "Blank sheet")
  expect tab.is_visible("Replace your design?")
}

test "saving speaks of the preview just when it shows, even if there's nothing to save" {
  set_time_limit(120s)
  tab = open_letters("HI")
  (first, second, is_showing, start) = each(
    ("Cut", "Letters", true, "There's nothing to save yet."),
    ("Fit", "Cut", false, "There's nothing to save yet."),
    ("Fit", "Cut letters", false, "Saved stencil.svg."),
    ("Cut letters", "Fit", true, "Saved stencil.svg."),
  )
  tab.click(first)
  tab.click(second)
  tab.press("ctrl+s")
  expect tab.has_text(css(".toast"), start)
    and tab.has_text(css(".toast"), preview_note) == is_showing
}

test "saving doesn't call letters uncut when an Undo has brought back their preview" {
  set_time_limit(120s)
  tab = open_letters("HI")
  tab.click("Cut letters")
  outlines = sheet_path(tab)
  tab.click("Cut")
  stroke(tab, [(30.0, 30.0)])
  for label in ["Undo", "Letters", "Save outlines"] { tab.click(label) }
  expect tab.count(preview_lines) == 1 and tab.downloads()[0].text().contains(outlines)
  expect not tab.has_text(css(".toast"), "aren't cut yet")
  expect tab.has_text(css(".toast"), preview_note)
}

test "however the preview came to show, saving says only what's true of it, cut or not" {
  set_time_limit(3m)
  (steps, is_showing) = each(
    ("Cut letters", false),
    ("Cut letters, Normal", true),
    ("Cut letters, Fit", true),
    ("Cut letters, Undo, Wide, Redo, Normal", true),
    ("Cut letters, Wide, Cut letters, Undo", true),
    ("Cut letters, Normal, Cut", false),
  )
  tab = open_letters("II")
  tab.type("Brush", "3")
  tab.type("Height", "15")
  for label in steps.split_text(", ") { tab.click(label) }
  tab.click("Save outlines")
  note = if is_showing { " {preview_note}" } else { "" }
  expect (tab.count(preview_lines) == 1) == is_showing
  expect tab.texts(css(".toast")) == ["Saved stencil.svg. Cut or print it at 100%.{note} ×"]
}
