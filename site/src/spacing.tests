// The choice of a tight, a normal or a wide gap between letters.
import test_tabs { BrowserTab, css, open_blank_tab }
import ./letter_helpers {
  disabled_buttons, misfit, open_letters, open_letters_at_70_mm, preview_box, preview_lines,
}
import ./page_helpers {
  are_alike, box_round_holes, has_just_these_holes, hole_count, legend, sheet_path, stroke,
}

with test_tabs

fn chosen_spacing(tab: BrowserTab) -> List<Text> { tab.texts(css(".spacing [aria-pressed=true]")) }

test "each spacing cuts two Is where its preview showed them, with or without a space between" {
  set_time_limit(3m)
  (words, label, first, second) = each(
    ("II", "Normal", 89.0, 105.0),
    ("II", "Tight", 91.5, 102.5),
    ("II", "Wide", 84.0, 110.0),
    ("I I", "Tight", 80.2, 113.8),
    ("I I", "Wide", 65.2, 128.8),
  )
  tab = open_letters_at_70_mm(words)
  tab.click(label)
  previewed = preview_box(tab)
  tab.click("Cut letters")
  expect has_just_these_holes(tab, [first, second].map(x => (x, 40.0, x + 6.0, 110.0)))
  expect are_alike(box_round_holes(tab), previewed) and tab.is_visible("97.2%")
}

test "lines are the same distance apart with each spacing" {
  set_time_limit(120s)
  (label, first, second) =
    each(("Tight", 92.0, 102.0), ("Normal", 90.0, 104.0), ("Wide", 86.0, 108.0))
  tab = open_letters("II\nII")
  tab.type("Height", "56")
  tab.click(label)
  tab.click("Cut letters")
  expect has_just_these_holes(tab, [first, second].flat_map(x => [
    (x, 12.0, x + 6.0, 68.0),
    (x, 82.0, x + 6.0, 138.0),
  ]))
}

test "the gaps follow the bridges' width, and HILL has no weak spot" {
  tab = open_letters("HILL")
  (left, top, right, bottom) = preview_box(tab)
  tab.type("Width", "6")

  // Each of three gaps grows from a seventh of the height to 6 mm.
  growth = 3.0 * (6.0 - 30.0 / 7.0) / 2.0
  expect are_alike(preview_box(tab), (left - growth, top, right + growth, bottom))
  tab.click("Cut letters")
  expect hole_count(tab) == 4 and tab.is_visible("0 islands")
  expect tab.is_visible("No weak spots found.")
}

test "tight letters stay as far apart as the bridges are wide" {
  set_time_limit(120s)
  tab = open_letters("II")
  tab.click("Tight")

  // A fourteenth of 30 mm is 2.1 mm, which only the narrowest bridges allow.
  tab.type("Width", "2")
  expect are_alike(preview_box(tab), (92.9, 60.0, 107.1, 90.0))
  tab.type("Width", "3")
  tab.click("Cut letters")
  expect has_just_these_holes(tab, [(92.5, 60.0, 98.5, 90.0), (101.5, 60.0, 107.5, 90.0)])
  expect tab.is_visible("No weak spots found.")
}

test "Tight makes room for HHHH, and choosing it is no step for Undo" {
  set_time_limit(120s)
  tab = open_letters_at_70_mm("HHHH")
  expect tab.is_visible(misfit) and disabled_buttons(tab) == 2
  tab.click("Tight")
  expect not tab.is_visible(misfit) and tab.is_visible("100.0%") and tab.is_disabled("Undo")
  tab.click("Cut letters")
  expect hole_count(tab) == 4
    and are_alike(box_round_holes(tab), (11.3, 40.0, 188.7, 110.0), within: 0.3)
}

test "Fit goes by the spacing" {
  tab = open_letters("I".repeat(12))
  for (label, height) in [("Normal", "70"), ("Tight", "120"), ("Wide", "35")] {
    tab.click(label)
    tab.click("Fit")
    expect tab.value("Height") == height
  }
}

test "the preview keeps its middle as the spacing changes, and Patch letters goes by it" {
  set_time_limit(120s)
  tab = open_letters_at_70_mm("II")
  stroke(tab, [(60.0, 60.0)])
  tab.click("Wide")
  expect are_alike(preview_box(tab), (44.0, 25.0, 76.0, 95.0), within: 0.3)
  tab.click("Cut letters")
  tab.click("Tight")
  expect are_alike(preview_box(tab), (51.5, 25.0, 68.5, 95.0), within: 0.3)
  tab.click("Cut letters")
  expect hole_count(tab) == 4

  // Pressing the spacing that's already chosen brings the preview back too.
  tab.click("Tight")
  tab.click("Patch letters")
  expect has_just_these_holes(tab, [(44.0, 25.0, 50.0, 95.0), (70.0, 25.0, 76.0, 95.0)])
}

test "a spacing brings the preview back, changes no outline, and stays until a reload" {
  set_time_limit(120s)
  tab = open_letters_at_70_mm("BOB")
  tab.click("Wide")
  tab.click("Cut letters")
  expect legend(tab) == ["5 islands", "5 automatic", "0 yours"] and tab.count(preview_lines) == 0
  outlines = sheet_path(tab)

  tab.click("Tight")
  expect tab.count(preview_lines) == 1 and sheet_path(tab) == outlines
  tab.click("Cut")
  tab.click("Letters")
  expect chosen_spacing(tab) == ["Tight"]

  tab.reload()
  tab.click("Letters")
  expect chosen_spacing(tab) == ["Normal"] and sheet_path(tab) == outlines
}

test "the spacing is chosen by keyboard or by touch, and fits a small phone" {
  tab = open_blank_tab()
  tab.add_touch_screen()
  tab.resize(320, 640)
  tab.visit("/")
  tab.tap("Letters")
  expect chosen_spacing(tab) == ["Normal"]
  tab.tap("Wide")
  expect chosen_spacing(tab) == ["Wide"]
  choice = tab.bounding_box(css(".spacing"))
  expect choice.x >= 0.0 and choice.x + choice.width <= 320.0

  tab.focus("Test dab")
  for key in ["tab", "space"] { tab.press(key) }
  expect chosen_spacing(tab) == ["Tight"]
  for key in ["tab", "enter"] { tab.press(key) }
  expect chosen_spacing(tab) == ["Normal"]
}
