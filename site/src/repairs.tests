import test_tabs { BrowserTab, css, open_tab }
import ./page_helpers {
  Box, are_alike, board, has_hole_at, has_just_these_holes, hole_boxes, is_cut_at, open_blank_sheet,
  open_empty_frame, sheet_path, stroke,
}

with test_tabs

const all_clear = "No weak spots found."

// Two slits with a wall of 2 mm between them, and a tongue that's 6 mm wide and 57 mm long.
fn open_weak_sheet() -> BrowserTab {
  tab = open_blank_sheet()
  stroke(tab, [(30.0, 40.0), (60.0, 40.0)])
  stroke(tab, [(30.0, 48.0), (60.0, 48.0)])
  stroke(tab, [(120.0, 30.0), (120.0, 90.0), (132.0, 90.0), (132.0, 30.0)])
  tab
}

// Two passes of the brush, which leave a hair that's 1 mm wide and ends 3 mm short of `x`.
fn open_hairpin(x: F64) -> BrowserTab {
  tab = open_blank_sheet()
  stroke(tab, [(60.0, 71.5), (x, 71.5), (x, 78.5), (60.0, 78.5)])
  tab
}

// To the nearest millimeter.
fn flag_position(tab: BrowserTab, number: Str) -> (Int, Int) {
  transform = tab.attribute(css(".flag", text: number), "transform") else ""
  words = transform.replace("translate(", "").replace(")", "").split(' ').list()
  numbers = words.filter_map(word => word.to_float()).map(it => it.round().to_int_clamped())
  (numbers[0], numbers[1])
}

test "weak spots are listed with their sizes, and flagged where they are" {
  tab = open_weak_sheet()
  expect tab.texts(css(".repairs li"))
    == ["1 Thin neck 2.0 mm wide Widen", "2 Floppy tongue 57 mm long Brace"]
  expect tab.texts(css(".flag")) == ["1", "2"] and not tab.is_visible(all_clear)

  // The tongue's two far corners are at (123, 87) and (129, 87).
  expect flag_position(tab, "2") is (123 | 129, 87)
  expect flag_position(tab, "1") is (30..=60, 44)

  tab.type("Width", "2")
  expect tab.texts(css(".repairs li")) == ["1 Floppy tongue 57 mm long Brace"]
}

test "necks are listed narrowest first and tongues longest first, and move up as they're mended" {
  set_time_limit(120s)
  tab = open_blank_sheet()
  for y in [40.0, 48.0, 90.0, 97.0] { stroke(tab, [(30.0, y), (60.0, y)]) }
  stroke(tab, [(100.0, 30.0), (100.0, 75.0), (112.0, 75.0), (112.0, 30.0)])
  stroke(tab, [(150.0, 30.0), (150.0, 100.0), (162.0, 100.0), (162.0, 30.0)])
  expect tab.texts(css(".repairs li")) == [
    "1 Thin neck 1.0 mm wide Widen",
    "2 Thin neck 2.0 mm wide Widen",
    "3 Floppy tongue 67 mm long Brace",
    "4 Floppy tongue 42 mm long Brace",
  ]

  for repair in ["Widen", "Widen", "Brace"] {
    expect tab.is_visible("Strengthen all")
    tab.click("{repair} spot 1")
  }

  expect tab.texts(css(".repairs li")) == ["1 Floppy tongue 42 mm long Brace"]
  expect not tab.is_visible("Strengthen all")
}

test "pointing at a row previews its repair, and its button makes just that one" {
  tab = open_weak_sheet()
  before = sheet_path(tab)
  expect not tab.is_visible(css(".repair"))
  tab.hover("Brace spot 2")
  expect tab.is_visible(css(".previewed .repair")) and sheet_path(tab) == before

  tab.click("Brace spot 2")
  expect tab.is_visible("1 yours")
    and tab.count(css(".repairs li")) == 1
    and is_cut_at(tab, 45.0, 42.6)
  tab.click("Widen spot 1")
  expect tab.is_visible(all_clear)
    and not is_cut_at(tab, 45.0, 42.6)
    and not is_cut_at(tab, 45.0, 45.4)
}

test "a middle that hangs by a thread is listed at every width, and can be widened at 6 mm" {
  tab = open_blank_sheet()
  stroke(tab, [(50.0, 50.0), (50.0, 61.0), (61.0, 61.0), (61.0, 50.0)])
  stroke(tab, [(52.4, 50.0)])
  stroke(tab, [(58.6, 50.0)])
  for width in ["2", "5", "5.5", "6"] {
    tab.type("Width", width)
    expect tab.texts(css(".repairs li")) == ["1 Thin neck 0.2 mm wide Widen"]
  }

  tab.click("Widen spot 1")
  expect tab.is_visible(all_clear)
    and not is_cut_at(tab, 52.5, 50.0)
    and not is_cut_at(tab, 58.5, 50.0)
}

test "Strengthen all mends the whole owl, as one step" {
  set_time_limit(120s)
  tab = open_tab("/")
  before = sheet_path(tab)
  tab.click("Strengthen all")
  expect tab.is_visible(all_clear) and tab.count(css(".flag")) == 0
  tab.click("Undo")
  expect sheet_path(tab) == before
}

test "a repair keeps a stroke that's under way, as a step of its own for Undo" {
  set_time_limit(120s)
  tab = open_blank_sheet()
  for y in [40.0, 48.0] { stroke(tab, [(30.0, y), (60.0, y)]) }
  slits: List<Box> = [(27.0, 37.0, 63.0, 43.0), (27.0, 45.0, 63.0, 51.0)]
  slot = (117.0, 97.0, 133.0, 103.0)
  tab.point_at(board, 120.0, 100.0)
  tab.focus(board)
  for key in ["space", "shift+right"] { tab.press(key) }
  tab.click("Widen spot 1")
  expect tab.is_visible(all_clear) and hole_boxes(tab).any(hole => are_alike(hole, slot))

  tab.click("Undo")
  expect tab.texts(css(".repairs li")) == ["1 Thin neck 2.0 mm wide Widen"]
  expect has_just_these_holes(tab, slits + [slot])
  tab.click("Undo")
  expect has_just_these_holes(tab, slits)
}

test "a preview ends with its row, and doesn't come back with the next weak spot" {
  tab = open_weak_sheet()
  tab.hover("Brace spot 2")
  tab.press("ctrl+z")
  stroke(tab, [(120.0, 30.0), (120.0, 90.0), (132.0, 90.0), (132.0, 30.0)])
  expect tab.count(css(".mark")) == 2 and tab.count(css(".previewed")) == 0
}

test "however a row is previewed, and however it goes, its preview goes too" {
  set_time_limit(120s)
  tab = open_weak_sheet()
  if each(true, false) { tab.hover("Brace spot 2") } else { tab.focus("Brace spot 2") }
  expect tab.count(css(".previewed")) == 1

  // Undo takes the last row away, and so does another tab's change.
  design = tab.stored(:local, "design") else panic("the design should be saved")
  if each(true, false) { tab.press("ctrl+z") } else { tab.store(:local, "design", `{}`) }
  expect tab.count(css(".repairs li")) < 2
  tab.point_at(board, 5.0, 5.0)
  tab.store(:local, "design", design)
  expect tab.count(css(".mark")) == 2 and tab.count(css(".previewed")) == 0
}

test "a hair is listed as a sliver, and saving warns of it" {
  tab = open_hairpin(88.0)

  // The gap between the brush's round ends is 1.5 mm wide at x = 58.8, and the tip is at 85.
  expect tab.texts(css(".repairs li")) == ["1 Thin sliver 26 mm long Widen"]
  expect flag_position(tab, "1") is (85, 74..=76) and not tab.is_visible(all_clear)
  tab.click("Save outlines")
  expect tab.has_text(css(".toast"), "It still has 1 weak spot.")
}

test "Widen is previewed, makes a sliver as wide as the bridges, and is one step for Undo" {
  tab = open_hairpin(88.0)
  before = sheet_path(tab)
  tab.hover("Widen spot 1")
  expect tab.is_visible(css(".previewed .repair")) and sheet_path(tab) == before

  tab.click("Widen spot 1")
  expect tab.is_visible(all_clear) and is_cut_at(tab, 72.0, 73.0) and is_cut_at(tab, 72.0, 77.0)
  path = sheet_path(tab)
  for x in 60..=84 {
    for y in [73.5, 75.0, 76.5] { expect not has_hole_at(path, F64(x), y) }
  }

  expect not has_hole_at(path, 85.5, 75.0)
  tab.click("Undo")
  expect sheet_path(tab) == before
  expect tab.texts(css(".repairs li")) == ["1 Thin sliver 26 mm long Widen"]
}

test "a short hair is a sliver at any width, a shorter one is fine, and a long one is a tongue" {
  set_time_limit(120s)
  (x, row) = each(
    (70.0, ""),
    (74.0, "1 Thin sliver 12 mm long Widen"),
    (98.0, "1 Floppy tongue 35 mm long Brace"),
  )
  tab = open_hairpin(x)
  for width in ["2", "3", "6"] {
    tab.type("Width", width)
    expect tab.texts(css(".repairs li")).join(", ") == row
  }
}

fn patch_small_letters(tab: BrowserTab, words: Str, spacing: Str) {
  tab.click("Letters")
  tab.type("Brush", "6")
  tab.type("Height", "15")
  tab.click(spacing)
  tab.paste("Words", words)
  tab.click("Patch letters")
}

// In millimeters.
fn tongue_lengths(tab: BrowserTab) -> List<Int> {
  tab.texts(css(".repairs li")).filter_map(row => {
    rest = try row.cut_text("Floppy tongue ").1
    rest.cut(' ').0.to_int()
  })
}

test "two dots that hang by one long bridge are a tongue, which can be braced" {
  set_time_limit(3m)
  tab = open_empty_frame()
  tab.type("Width", each("6", "5.5"))
  patch_small_letters(tab, "..", "Normal")
  expect tongue_lengths(tab) is [64..=80]
  tab.click("Save outlines")
  expect tab.has_text(css(".toast"), "It still has 1 weak spot.")

  before = sheet_path(tab)
  tab.click("Brace spot 1")
  expect sheet_path(tab) != before and tab.is_visible(all_clear)
}

test "a dot that's smaller than the end of its long bridge is a tongue" {
  set_time_limit(3m)
  tab = open_empty_frame()
  tab.type("Width", "6")
  tab.click("Patch")
  tab.type("Brush", "3")
  stroke(tab, [(100.3, 74.1)])
  expect tongue_lengths(tab) is [62..=72]
}

test "rows of dots that wide bridges have run together are a tongue" {
  set_time_limit(3m)
  tab = open_empty_frame()
  tab.type("Width", "2")
  patch_small_letters(tab, List.filled(6, ":".repeat(32)).join("\n"), "Tight")
  tab.type("Width", "6")
  expect not tongue_lengths(tab).is_empty()
}
