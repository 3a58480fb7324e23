import test_tabs { BrowserTab, css, open_blank_tab, open_tab }
import ./page_helpers {
  Box, are_alike, ask_for, begin_stroke, board, has_just_these_holes, hole_count, holes_box, legend,
  middle_of, number_of, open_blank_sheet, open_empty_frame, ring, sheet_path, stroke,
}

with test_tabs

const shown = css(".preview")
const red = css(".preview.misfit")
const misfit = "The letters don't fit here"

fn open_with(words: Str) -> BrowserTab {
  tab = open_blank_sheet()
  tab.click("Letters")
  tab.type("Words", words)
  tab
}

// Where the browser has drawn the preview's lines, and half of their thickness all round.
fn preview_box(tab: BrowserTab) -> Box {
  (lines, sheet) = (tab.bounding_box(shown), tab.bounding_box(css(".sheet")))
  (scale, radius) = (200.0 / sheet.width, number_of(tab, shown, "stroke-width") / 2.0)
  (left, top) = ((lines.x - sheet.x) * scale, (lines.y - sheet.y) * scale)
  (
    left - radius,
    top - radius,
    left + lines.width * scale + radius,
    top + lines.height * scale + radius,
  )
}

test "the preview starts in the sheet's middle, follows the height and the brush, and cuts nothing" {
  tab = open_with("i")
  expect tab.value("Height") == "30" and are_alike(preview_box(tab), (97.0, 60.0, 103.0, 90.0))
  tab.type("Height", "15")
  expect are_alike(preview_box(tab), (98.5, 67.5, 101.5, 82.5))
  tab.type("Height", "100")
  tab.type("Brush", "3")
  expect are_alike(preview_box(tab), (98.5, 25.0, 101.5, 125.0))
  expect tab.is_visible("100.0%") and hole_count(tab) == 0 and tab.is_disabled("Undo")
}

test "L chooses Letters, and typing in its box sets off no shortcut" {
  tab = open_blank_sheet()
  tab.press("l")
  tab.focus("Words")
  for key in ["c", "p", "b", "t", "space", "?", "enter", "[", "]", "]", "l"] { tab.press(key) }
  expect tab.value("Words") == "cpbt ?\n[]]l" and tab.attribute("Words", "maxlength") == "200"
  expect tab.attribute("Letters", "aria-pressed") == "true" and tab.value("Brush") == "6"
  expect tab.count(css("dialog")) == 0 and not tab.is_visible("Mirror")
}

test "a click, a drag or a finger takes the preview's middle along, and hovering doesn't" {
  tab = open_with("I")
  stroke(tab, [(40.0, 50.0)])
  tab.point_at(board, 150.0, 100.0)
  expect are_alike(preview_box(tab), (37.0, 35.0, 43.0, 65.0))

  begin_stroke(tab, [(60.0, 60.0), (80.0, 100.0)])
  expect are_alike(preview_box(tab), (77.0, 85.0, 83.0, 115.0))
  tab.pointer_up()

  tab.finger_down(board, 120.0, 40.0)
  tab.finger_move(board, 130.0, 45.0)
  tab.finger_down(board, 20.0, 100.0, finger: 2)
  tab.finger_up(finger: 2)
  tab.finger_up()
  expect are_alike(preview_box(tab), (127.0, 30.0, 133.0, 60.0))
  expect hole_count(tab) == 0 and tab.is_disabled("Undo")
}

test "the arrows move the preview from where it is, and Space and Enter do nothing to it" {
  tab = open_with("I")
  tab.point_at(board, 150.0, 100.0)
  tab.focus(board)
  for key in ["right", "space", "shift+up", "alt+left", "enter", "down"] { tab.press(key) }
  expect are_alike(preview_box(tab), (98.5, 52.0, 104.5, 82.0))
  expect hole_count(tab) == 0 and tab.is_disabled("Undo")
}

test "a preview on the frame turns red and says so, without moving the sheet" {
  tab = open_with("I")
  before = tab.bounding_box(board)
  stroke(tab, [(100.0, 22.0)])
  expect tab.count(red) == 1 and tab.is_visible(misfit)
  tab.type("Words", "É\n".repeat(5) + "I".repeat(60))
  expect tab.is_visible("Can't cut É") and tab.is_visible(misfit)
  expect tab.bounding_box(board) == before

  tab.type("Words", "I")
  stroke(tab, [(100.0, 24.0)])
  expect tab.count(shown) == 1 and tab.count(red) == 0 and not tab.is_visible(misfit)
}

test "Fit centers the preview, at the greatest height that keeps it off the frame" {
  set_time_limit(120s)
  tab = open_with("I")
  stroke(tab, [(100.0, 24.0)])
  tab.click("Fit")
  expect tab.value("Height") == "120" and are_alike(preview_box(tab), (97.0, 15.0, 103.0, 135.0))

  tab.type("Words", "WELCOME")
  tab.click("Fit")
  expect not tab.is_visible(misfit)
  tab.type("Height", "{(tab.value("Height").to_int() else 0) + 1}")
  expect tab.is_visible(misfit)

  tab.type("Words", "W".repeat(40))
  tab.click("Fit")
  expect tab.value("Height") == "15" and tab.is_visible(misfit)
}

test "the words, their height and their place outlast a change of tool, but not a reload" {
  tab = open_with("I")
  tab.type("Height", "40")
  stroke(tab, [(50.0, 60.0)])
  tab.click("Bridge")
  stroke(tab, [(150.0, 100.0)])
  expect tab.count(shown) == 0
  tab.click("Letters")
  expect tab.value("Words") == "I" and are_alike(preview_box(tab), (47.0, 40.0, 53.0, 80.0))

  tab.reload()
  tab.click("Letters")
  expect tab.value("Words") == "" and tab.value("Height") == "30" and tab.count(shown) == 0
}

fn disabled_buttons(tab: BrowserTab) -> Int {
  ["Cut letters", "Patch letters"].count(label => tab.is_disabled(label))
}

test "Cut letters cuts an I where its preview was, and the preview goes" {
  set_time_limit(120s)
  tab = open_with("i")
  tab.click("Cut letters")
  expect hole_count(tab) == 1 and are_alike(holes_box(tab), (97.0, 60.0, 103.0, 90.0))
  expect tab.is_visible("99.4%") and tab.count(shown) == 0 and disabled_buttons(tab) == 2

  for (height, brush, box) in [
    ("15", "6", (98.5, 67.5, 101.5, 82.5)), ("100", "3", (98.5, 25.0, 101.5, 125.0)),
  ] {
    tab.press("ctrl+z")
    tab.type("Height", height)
    tab.type("Brush", brush)
    tab.click("Cut letters")
    expect hole_count(tab) == 1 and are_alike(holes_box(tab), box)
  }
}

test "two lines are cut as they're previewed, with no mirror, in one step for Undo" {
  set_time_limit(120s)
  tab = open_blank_sheet()
  tab.click("Mirror")
  tab.click("Letters")
  tab.type("Words", "open\n9-5")
  previewed = preview_box(tab)
  tab.click("Cut letters")
  expect legend(tab) == ["3 islands", "3 automatic", "0 yours"] and hole_count(tab) == 7
  expect are_alike(holes_box(tab), previewed)
  with_mirror = sheet_path(tab)

  tab.click("Undo")
  expect tab.is_visible("100.0%") and tab.is_disabled("Undo")
  expect tab.value("Words") == "open\n9-5" and are_alike(preview_box(tab), previewed)
  tab.click("Redo")
  tab.reload()
  expect sheet_path(tab) == with_mirror

  ask_for(tab, "Blank sheet")
  tab.click("Replace")
  expect tab.attribute("Single", "aria-pressed") == "true"
  tab.click("Letters")
  tab.type("Words", "open\n9-5")
  tab.click("Cut letters")
  expect sheet_path(tab) == with_mirror
}

test "the gaps follow the bridges' width, and HILL has no weak spot" {
  tab = open_with("HILL")
  (left, top, right, bottom) = preview_box(tab)
  tab.type("Width", "6")

  // Each of three gaps grows from a seventh of the height to 6 mm.
  growth = 3.0 * (6.0 - 30.0 / 7.0) / 2.0
  expect are_alike(preview_box(tab), (left - growth, top, right + growth, bottom))
  tab.click("Cut letters")
  expect hole_count(tab) == 4 and tab.is_visible("0 islands")
  expect tab.is_visible("No weak spots found.")
}

test "the buttons are disabled on the frame, for an unknown character, and for nothing at all" {
  set_time_limit(120s)
  tab = open_with("CAFÉ & CO")
  expect tab.texts(css(".status-lines p")) == ["Can't cut É"] and disabled_buttons(tab) == 2
  tab.type("Words", "   ")
  expect tab.count(css(".status-lines p")) == 0 and disabled_buttons(tab) == 2

  tab.type("Words", "I")
  stroke(tab, [(100.0, 22.0)])
  expect disabled_buttons(tab) == 2
  stroke(tab, [(100.0, 24.0)])
  expect disabled_buttons(tab) == 0
  tab.click("Cut letters")
  expect are_alike(holes_box(tab), (97.0, 9.0, 103.0, 39.0))
}

test "spaces at the ends, small letters and a curly apostrophe make no difference to the cut" {
  tab = open_with(" it’s ")
  tab.click("Cut letters")
  first = sheet_path(tab)
  tab.click("Undo")
  tab.type("Words", "IT'S")
  tab.click("Cut letters")
  expect sheet_path(tab) == first and hole_count(tab) == 4
}

test "Patch letters leaves islands in a sheet that's all hole, in one step for Undo" {
  set_time_limit(120s)
  tab = open_empty_frame()
  tab.click("Letters")
  tab.type("Brush", "6")
  tab.type("Words", "HI!")
  tab.click("Patch letters")
  expect legend(tab) == ["4 islands", "4 automatic", "0 yours"] and tab.count(shown) == 0
  tab.click("Undo")
  expect tab.is_visible("17.8%") and tab.is_visible("0 islands")
}

test "a letter that splits an island leaves its placed bridge, and bridges the other half" {
  set_time_limit(120s)
  tab = open_blank_sheet()
  stroke(tab, ring(100.0, 75.0, 20.0))
  tab.click("Bridge")
  stroke(tab, [(80.0, 75.0)])
  placed = middle_of(tab, css(".bridge.placed"))
  tab.click("Letters")
  tab.type("Words", "I")
  tab.type("Height", "60")
  tab.click("Cut letters")
  expect legend(tab) == ["2 islands", "1 automatic", "1 yours"]
  expect middle_of(tab, css(".bridge.placed")) == placed
}

test "a hidden preview comes back for new words, a new size or a new place, and not for a new tool" {
  set_time_limit(120s)
  tab = open_with("I")
  for change in 0..6 {
    tab.click("Cut letters")
    expect tab.count(shown) == 0
    match change {
      0 => tab.type("Words", "H")
      1 => tab.type("Height", "40")
      2 => tab.type("Brush", "7")
      3 => stroke(tab, [(50.0, 50.0)])
      4 => tab.press_in(board, "right")
      else => tab.click("Fit")
    }

    expect (change, tab.count(shown)) == (change, 1)
  }

  tab.click("Cut letters")
  tab.type("Width", "4")
  tab.click("Cut")
  tab.type("Brush", "10")
  tab.click("Letters")
  tab.point_at(board, 60.0, 60.0)
  expect tab.count(shown) == 0
}

test "letters that change nothing leave no step for Undo, as with any other stroke" {
  tab = open_with("I")
  tab.click("Patch letters")
  expect tab.is_disabled("Undo") and hole_count(tab) == 0
}

const preview_note = "The preview isn't saved, only what you've cut or patched."

test "a preview isn't saved, listed as weak or asked about, and letters that are cut are" {
  set_time_limit(120s)
  tab = open_tab("/")
  (owl, panel) = (sheet_path(tab), tab.texts(css("aside")))
  tab.click("Letters")
  tab.type("Words", "HI")
  tab.click("Save outlines")
  expect tab.downloads()[0].text().contains(`d="` + owl + `"`) and tab.texts(css("aside")) == panel
  expect tab.has_text(css(".toast"), "It still has 3 weak spots. {preview_note}")

  ask_for(tab, "Fish")
  expect tab.is_visible("6 islands") and tab.count(css("dialog")) == 0
  tab.click("Letters")
  expect tab.value("Words") == "HI"
  tab.click("Cut letters")
  ask_for(tab, "Blank sheet")
  expect tab.is_visible("Replace your design?")
}

test "saving speaks of the preview just when it shows, even if there's nothing to save" {
  set_time_limit(120s)
  tab = open_with("HI")
  (first, second, is_showing, start) = each(
    ("Cut", "Letters", true, "There's nothing to save yet."),
    ("Fit", "Cut", false, "There's nothing to save yet."),
    ("Fit", "Cut letters", false, "Saved stencil.svg."),
    ("Cut letters", "Fit", true, "Saved stencil.svg."),
  )
  tab.click(first)
  tab.click(second)
  tab.press("ctrl+s")
  expect tab.has_text(css(".toast"), start)
    and tab.has_text(css(".toast"), preview_note) == is_showing
}

test "saving doesn't call letters uncut when an Undo has brought back their preview" {
  set_time_limit(120s)
  tab = open_with("HI")
  tab.click("Cut letters")
  outlines = sheet_path(tab)
  tab.click("Cut")
  stroke(tab, [(30.0, 30.0)])
  for label in ["Undo", "Letters", "Save outlines"] { tab.click(label) }
  expect tab.count(shown) == 1 and tab.downloads()[0].text().contains(outlines)
  expect not tab.has_text(css(".toast"), "aren't cut yet")
  expect tab.has_text(css(".toast"), preview_note)
}

test "however the preview came to show, saving says only what's true of it, cut or not" {
  set_time_limit(3m)
  (steps, is_showing) = each(
    ("Cut letters", false),
    ("Cut letters, Normal", true),
    ("Cut letters, Fit", true),
    ("Cut letters, Undo, Wide, Redo, Normal", true),
    ("Cut letters, Wide, Cut letters, Undo", true),
    ("Cut letters, Normal, Cut", false),
  )
  tab = open_with("II")
  tab.type("Brush", "3")
  tab.type("Height", "15")
  for label in steps.split_text(", ") { tab.click(label) }
  tab.click("Save outlines")
  note = if is_showing { " {preview_note}" } else { "" }
  expect (tab.count(shown) == 1) == is_showing
  expect tab.texts(css(".toast")) == ["Saved stencil.svg. Cut or print it at 100%.{note} ×"]
}

test "letters are cut into the design that another tab has just saved" {
  set_time_limit(120s)
  tab = open_with("I")
  other = open_tab("/")
  stroke(other, [(30.0, 30.0)])
  expect hole_count(other) == 1 and other.count(shown) == 0
  tab.click("Cut letters")
  expect hole_count(tab) == 2 and sheet_path(other) == sheet_path(tab)
}

test "the most words that the box takes can be fitted and dragged, and the fullest sheet is cut" {
  set_time_limit(3m)
  tab = open_with("8".repeat(200))
  tab.type("Height", "120")
  stroke(tab, [(50.0, 50.0), (60.0, 60.0), (70.0, 70.0)])
  expect tab.count(css(".preview path")) == 200
  tab.click("Fit")
  expect tab.value("Height") == "15" and tab.is_visible(misfit)

  tab.type("Words", "{"8".repeat(14)}\n".repeat(6))
  expect not tab.is_visible(misfit)
  tab.click("Cut letters")
  expect legend(tab) == ["168 islands", "168 automatic", "0 yours"]
}

fn open_at_70_mm(words: Str) -> BrowserTab {
  tab = open_with(words)
  tab.type("Height", "70")
  tab
}

fn chosen_spacing(tab: BrowserTab) -> List<Text> { tab.texts(css(".spacing [aria-pressed=true]")) }

test "each spacing cuts two Is where its preview showed them, with or without a space between" {
  set_time_limit(3m)
  (words, label, first, second) = each(
    ("II", "Normal", 89.0, 105.0),
    ("II", "Tight", 91.5, 102.5),
    ("II", "Wide", 84.0, 110.0),
    ("I I", "Tight", 80.2, 113.8),
    ("I I", "Wide", 65.2, 128.8),
  )
  tab = open_at_70_mm(words)
  tab.click(label)
  previewed = preview_box(tab)
  tab.click("Cut letters")
  expect has_just_these_holes(tab, [first, second].map(x => (x, 40.0, x + 6.0, 110.0)))
  expect are_alike(holes_box(tab), previewed) and tab.is_visible("97.2%")
}

test "lines are the same distance apart with each spacing" {
  set_time_limit(120s)
  (label, first, second) =
    each(("Tight", 92.0, 102.0), ("Normal", 90.0, 104.0), ("Wide", 86.0, 108.0))
  tab = open_with("II\nII")
  tab.type("Height", "56")
  tab.click(label)
  tab.click("Cut letters")
  expect has_just_these_holes(tab, [first, second].flat_map(x => [
    (x, 12.0, x + 6.0, 68.0),
    (x, 82.0, x + 6.0, 138.0),
  ]))
}

test "Tight makes room for HHHH, and choosing it is no step for Undo" {
  set_time_limit(120s)
  tab = open_at_70_mm("HHHH")
  expect tab.is_visible(misfit) and disabled_buttons(tab) == 2
  tab.click("Tight")
  expect not tab.is_visible(misfit) and tab.is_visible("100.0%") and tab.is_disabled("Undo")
  tab.click("Cut letters")
  expect hole_count(tab) == 4 and are_alike(holes_box(tab), (11.3, 40.0, 188.7, 110.0), within: 0.3)
}

test "Fit goes by the spacing" {
  tab = open_with("I".repeat(12))
  for (label, height) in [("Normal", "70"), ("Tight", "120"), ("Wide", "35")] {
    tab.click(label)
    tab.click("Fit")
    expect tab.value("Height") == height
  }
}

test "a spacing brings the preview back, changes no outline, and stays until a reload" {
  set_time_limit(120s)
  tab = open_at_70_mm("BOB")
  tab.click("Wide")
  tab.click("Cut letters")
  expect legend(tab) == ["5 islands", "5 automatic", "0 yours"] and tab.count(shown) == 0
  outlines = sheet_path(tab)

  tab.click("Tight")
  expect tab.count(shown) == 1 and sheet_path(tab) == outlines
  tab.click("Cut")
  tab.click("Letters")
  expect chosen_spacing(tab) == ["Tight"]

  tab.reload()
  tab.click("Letters")
  expect chosen_spacing(tab) == ["Normal"] and sheet_path(tab) == outlines
}

test "the preview keeps its middle as the spacing changes, and Patch letters goes by it" {
  set_time_limit(120s)
  tab = open_at_70_mm("II")
  stroke(tab, [(60.0, 60.0)])
  tab.click("Wide")
  expect are_alike(preview_box(tab), (44.0, 25.0, 76.0, 95.0), within: 0.3)
  tab.click("Cut letters")
  tab.click("Tight")
  expect are_alike(preview_box(tab), (51.5, 25.0, 68.5, 95.0), within: 0.3)
  tab.click("Cut letters")
  expect hole_count(tab) == 4

  // Pressing the spacing that's already chosen brings the preview back too.
  tab.click("Tight")
  tab.click("Patch letters")
  expect has_just_these_holes(tab, [(44.0, 25.0, 50.0, 95.0), (70.0, 25.0, 76.0, 95.0)])
}

test "tight letters stay as far apart as the bridges are wide" {
  set_time_limit(120s)
  tab = open_with("II")
  tab.click("Tight")

  // A fourteenth of 30 mm is 2.1 mm, which only the narrowest bridges allow.
  tab.type("Width", "2")
  expect are_alike(preview_box(tab), (92.9, 60.0, 107.1, 90.0))
  tab.type("Width", "3")
  tab.click("Cut letters")
  expect has_just_these_holes(tab, [(92.5, 60.0, 98.5, 90.0), (101.5, 60.0, 107.5, 90.0)])
  expect tab.is_visible("No weak spots found.")
}

test "the spacing is chosen by keyboard or by touch, and fits a small phone" {
  tab = open_blank_tab()
  tab.add_touch_screen()
  tab.resize(320, 640)
  tab.visit("/")
  tab.tap("Letters")
  expect chosen_spacing(tab) == ["Normal"]
  tab.tap("Wide")
  expect chosen_spacing(tab) == ["Wide"]
  choice = tab.bounding_box(css(".spacing"))
  expect choice.x >= 0.0 and choice.x + choice.width <= 320.0

  tab.focus("Test dab")
  for key in ["tab", "space"] { tab.press(key) }
  expect chosen_spacing(tab) == ["Tight"]
  for key in ["tab", "enter"] { tab.press(key) }
  expect chosen_spacing(tab) == ["Normal"]
}

test "Redo hides the preview of the letters that it puts back, but not a wider one" {
  set_time_limit(120s)
  tab = open_at_70_mm("HI")
  for label in ["Cut letters", "Undo", "Redo", "Save outlines"] { tab.click(label) }
  expect tab.count(shown) == 0 and tab.has_text(css(".toast"), "Saved stencil.svg.")
  expect not tab.has_text(css(".toast"), preview_note)
  outlines = sheet_path(tab)

  for label in ["Undo", "Wide"] { tab.click(label) }
  wide = preview_box(tab)
  for label in ["Redo", "Save outlines"] { tab.click(label) }
  expect preview_box(tab) == wide and sheet_path(tab) == outlines
  expect tab.has_text(css(".toast"), preview_note)
}

test "Redo leaves a preview that differs in any way, and hides one that's been changed back" {
  set_time_limit(3m)
  tab = open_with("HI")
  tab.click("Cut letters")
  for (field, other, same) in [
    ("Words", "IH", " hi"), ("Height", "31", "30"), ("Brush", "5", "6"), ("Width", "6", "2"),
  ] {
    for (setting, previews) in [(other, 1), (same, 0)] {
      tab.click("Undo")
      tab.type(field, setting)
      tab.click("Redo")
      expect (field, tab.count(shown)) == (field, previews)
    }
  }

  for (arrow, previews) in [("right", 1), ("left", 0)] {
    for key in ["ctrl+z", arrow, "ctrl+shift+z"] { tab.press_in(board, key) }
    expect hole_count(tab) == 2 and tab.count(shown) == previews
  }
}

test "Redo hides the preview if the settings that have changed move none of its strokes" {
  set_time_limit(120s)
  tab = open_with("I")
  for label in ["Cut letters", "Undo", "Wide"] { tab.click(label) }

  // Strokes are at most a fifth of the height, so these are still 6 mm thick.
  tab.type("Brush", "10")
  expect tab.count(shown) == 1
  tab.click("Redo")
  expect tab.count(shown) == 0
}

test "of several steps, only the Redo of the preview's own letters hides it, and none shows it" {
  set_time_limit(3m)
  tab = open_with("H")
  for label in ["Cut letters", "Cut"] { tab.click(label) }
  stroke(tab, [(30.0, 30.0)])
  tab.click("Letters")
  tab.type("Words", "I")
  for label in ["Patch letters", "Cut"] { tab.click(label) }
  stroke(tab, [(170.0, 30.0)])
  tab.click("Letters")

  // The second Redo has nothing to put back.
  for key in ["ctrl+z", "ctrl+shift+z", "ctrl+shift+z"] { tab.press(key) }
  expect tab.count(shown) == 1

  for (words, previews) in [("I", [1, 1, 0, 0]), ("H", [0, 0, 0, 0])] {
    for _ in 0..4 { tab.click("Undo") }
    tab.type("Words", words)
    for expected in previews {
      tab.click("Redo")
      expect tab.count(shown) == expected
    }
  }
}

test "a Redo with nothing to put back leaves the preview, and one with another tool in hand counts" {
  set_time_limit(120s)
  tab = open_with("HI")
  for label in ["Cut letters", "Normal"] { tab.click(label) }
  tab.press("ctrl+shift+z")
  expect tab.count(shown) == 1

  for label in ["Bridge", "Undo", "Redo", "Letters"] { tab.click(label) }
  expect tab.count(shown) == 0
}
