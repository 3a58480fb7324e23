// Blank sheet and the examples, which replace the only design that's kept.
import test_tabs { BrowserTab, css, open_tab }
import ./page_helpers {
  ask_for, board, hole_count, is_cut_at, open_blank_sheet, ring, sheet_path, stroke,
}

with test_tabs

fn is_asking(tab: BrowserTab) -> Bool { tab.is_visible("Replace your design?") }

test "starting again, from an example or a blank sheet, can be undone" {
  set_time_limit(120s)
  tab = open_tab("/")
  owl = sheet_path(tab)
  tab.click("Examples")
  tab.click("Flower")
  expect tab.is_visible("13 islands")
  tab.click("Examples")
  tab.click("Fish")
  expect tab.is_visible("6 islands")
  tab.click("Blank sheet")
  expect hole_count(tab) == 0
  for _ in 0..3 { tab.click("Undo") }
  expect sheet_path(tab) == owl
}

test "Blank sheet and an example ask first, and Escape or Keep it changes nothing" {
  set_time_limit(120s)
  tab = open_blank_sheet()
  stroke(tab, ring(60.0, 60.0, 20.0))
  with_ring = sheet_path(tab)
  stroke(tab, [(150.0, 30.0)])
  with_dot = sheet_path(tab)
  tab.click("Undo")
  tab.click("Patch")

  ask_for(tab, "Blank sheet")
  expect is_asking(tab) and tab.has_text(css("dialog"), "Only one design is kept")
  expect tab.texts(css("dialog button")) == ["Keep it", "Replace"] and tab.is_focused("Keep it")
  tab.press("escape")
  expect not is_asking(tab) and sheet_path(tab) == with_ring
  expect tab.attribute("Patch", "aria-pressed") == "true"
  tab.click("Redo")
  expect sheet_path(tab) == with_dot

  ask_for(tab, "Fish")
  expect is_asking(tab) and tab.is_focused("Keep it")
  tab.click("Keep it")
  tab.reload()
  expect sheet_path(tab) == with_dot and is_cut_at(tab, 150.0, 30.0)
}

const replacements: List<Text> = ["Blank sheet", "Owl", "Fish", "Flower"]

type Work = dot | patch | bridge | repair | keyboard_stroke | held_stroke

// Makes one small change to the owl.
fn do_work(tab: BrowserTab, work: Work) {
  match work {
    :dot => stroke(tab, [(110.0, 105.0)])
    :patch => {
      tab.click("Patch")
      stroke(tab, [(112.0, 24.0)])
    }
    :bridge => {
      tab.click("Bridge")
      stroke(tab, [(104.0, 70.0)])
    }
    :repair => tab.click("Widen spot 1")
    :keyboard_stroke => {
      tab.focus(board)
      for key in ["space", "shift+down"] { tab.press(key) }
    }
    :held_stroke => tab.finger_down(board, 110.0, 105.0, finger: 2)
  }
}

test "no kind of work is lost to any replacement, unless Replace is pressed" {
  set_time_limit(8m)
  tab = open_tab("/")
  owl = sheet_path(tab)
  do_work(tab, each(Work.all))
  worked = sheet_path(tab)
  expect worked != owl

  for label in replacements {
    ask_for(tab, label)
    expect is_asking(tab) and sheet_path(tab) == worked
    tab.click("Keep it")
  }

  tab.reload()
  expect sheet_path(tab) == worked
}

test "Replace is one step for Undo, and an example is then replaced with no question" {
  set_time_limit(120s)
  tab = open_blank_sheet()
  stroke(tab, ring(60.0, 60.0, 20.0))
  with_ring = sheet_path(tab)
  tab.click("Patch")
  ask_for(tab, "Fish")
  tab.click("Replace")
  expect tab.is_visible("6 islands") and tab.attribute("Cut", "aria-pressed") == "true"
  tab.click("Undo")
  expect sheet_path(tab) == with_ring

  tab.click("Redo")
  ask_for(tab, "Blank sheet")
  expect not is_asking(tab) and tab.texts(css(".counter strong")) == ["100.0%"]
}

test "a width isn't work, but repairs are, and another tab's change closes the question" {
  set_time_limit(3m)
  tab = open_tab("/")
  tab.type("Width", "5")
  tab.reload()
  ask_for(tab, "Flower")
  expect not is_asking(tab) and tab.is_visible("13 islands")

  ask_for(tab, "Owl")
  tab.type("Width", "3")
  tab.click("Strengthen all")
  tab.reload()
  ask_for(tab, "Blank sheet")
  expect is_asking(tab)

  // The width isn't part of the design.
  other = open_tab("/")
  other.type("Width", "2.5")
  expect is_asking(tab) and tab.value(css("#bridge-width")) == "2.5"

  stroke(other, [(110.0, 105.0)])
  expect not is_asking(tab) and sheet_path(tab) == sheet_path(other)
  expect is_cut_at(tab, 110.0, 105.0) and is_cut_at(tab, 42.0, 52.0)

  ask_for(tab, "Blank sheet")
  tab.click("Replace")
  expect other.texts(css(".counter strong")) == ["100.0%"]
}

test "a first stroke that's still under way is asked about, and kept" {
  tab = open_blank_sheet()
  tab.focus(board)
  for key in ["space", "shift+right", "shift+right"] { tab.press(key) }
  ask_for(tab, "Blank sheet")
  expect is_asking(tab)
  if each(true, false) { tab.click("Keep it") } else { tab.press("escape") }
  expect is_cut_at(tab, 100.0, 75.0) and is_cut_at(tab, 120.0, 75.0)
}

test "no shortcut works behind the question, and Enter keeps the design" {
  tab = open_blank_sheet()
  stroke(tab, [(40.0, 40.0)])
  ask_for(tab, "Blank sheet")
  for key in ["ctrl+z", "p", "?", "enter"] { tab.press(key) }
  expect tab.count(css("dialog")) == 0 and is_cut_at(tab, 40.0, 40.0)
  expect tab.attribute("Cut", "aria-pressed") == "true"
}

test "work that this tab hasn't heard of isn't replaced, whether it's saved before or after the question" {
  tab = open_blank_sheet()
  stroke(tab, [(40.0, 40.0)])
  one_dot = tab.stored(:local, "design")
  stroke(tab, [(80.0, 40.0)])
  two_dots = tab.stored(:local, "design")
  for _ in 0..2 { tab.click("Undo") }

  // A tab that the browser has frozen misses writes like these.
  tab.store(:local, "design", one_dot, is_heard: false)
  ask_for(tab, "Blank sheet")
  expect is_asking(tab) and is_cut_at(tab, 40.0, 40.0)

  tab.store(:local, "design", two_dots, is_heard: false)
  tab.click("Replace")
  expect tab.stored(:local, "design") == two_dots and is_cut_at(tab, 80.0, 40.0)
}

test "work that the browser had no room to save is asked about, and kept" {
  tab = open_blank_sheet()
  tab.set_storage_full(true)
  stroke(tab, [(40.0, 40.0)])
  ask_for(tab, "Blank sheet")
  tab.click("Keep it")
  expect is_cut_at(tab, 40.0, 40.0) and tab.is_enabled("Undo")
  ask_for(tab, "Blank sheet")
  tab.click("Replace")
  expect not is_cut_at(tab, 40.0, 40.0)
}
