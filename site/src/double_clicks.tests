// A double click on something that its first press takes away, so that the second meets the sheet.
import test_tabs { BrowserTab, css, wait }
import ./page_helpers {
  Pointer, hole_count, is_cut_at, millimeters_at, open_blank_sheet, press_at, ring, sheet_path,
  stroke,
}
import ./toolbox { Tool }

with test_tabs

// Redo would bring back a dot at (150, 30).
fn open_ring() -> BrowserTab {
  tab = open_blank_sheet()
  tab.resize(1300, 850)
  stroke(tab, ring(60.0, 60.0, 20.0))
  stroke(tab, [(150.0, 30.0)])
  tab.click("Undo")
  tab
}

// Clicks the target, and then wherever that has left the pointer.
fn click_twice(tab: BrowserTab, target: Str, pause: Duration) {
  tab.click(target)
  wait(pause)
  tab.pointer_down()
  tab.pointer_up()
}

test "a double click on Keep it or on Help's Close changes neither the design nor Redo" {
  set_time_limit(3m)
  (opener, closer) = each(("Blank sheet", "Keep it"), ("Help", "Close"))
  tab = open_ring()
  before = sheet_path(tab)
  for pause in [50ms, 150ms, 300ms] {
    tab.click(opener)
    click_twice(tab, closer, pause)
    expect tab.is_visible("97.5%") and sheet_path(tab) == before
  }

  tab.click("Redo")
  expect is_cut_at(tab, 150.0, 30.0)
}

test "a double click on Replace leaves a blank sheet, and is one step for Undo" {
  set_time_limit(3m)
  tab = open_ring()
  before = sheet_path(tab)
  for pause in [50ms, 150ms, 300ms] {
    tab.click("Blank sheet")
    click_twice(tab, "Replace", pause)
    expect hole_count(tab) == 0 and tab.is_visible("100.0%")
    tab.click("Undo")
    expect sheet_path(tab) == before
  }
}

test "after Keep it, a click somewhere else or a second later cuts" {
  set_time_limit(120s)
  tab = open_ring()
  tab.click("Blank sheet")
  tab.click("Keep it")
  stroke(tab, [(30.0, 120.0)])
  expect hole_count(tab) == 2 and is_cut_at(tab, 30.0, 120.0)

  tab.click("Blank sheet")
  click_twice(tab, "Keep it", 1s)
  expect hole_count(tab) == 3 and is_cut_at(tab, 155.3, 78.5)
}

// Everything that lies over the sheet and goes when it's clicked. In a window of this size, the
// sheet is all in view, and is under the pixel (x, y) of the target.
table Cover    | opener: Str     | target: Text  | x: F64 | y: F64 | window: (Int, Int) {
  keep_it      | "Blank sheet"   | "Keep it"     | 8.0    | 16.0   | (1300, 850)
  replace      | "Blank sheet"   | "Replace"     | 8.0    | 16.0   | (1300, 850)
  close        | "Help"          | "Close"       | 8.0    | 16.0   | (1300, 850)
  outside_help | "Help"          | css("dialog") | -60.0  | 250.0  | (1300, 850)
  menu_item    | "Examples"      | "Flower"      | 30.0   | 38.0   | (390, 800)
  notice       | "Save outlines" | "Dismiss"     | 4.0    | 12.0   | (390, 490)
}

// Clicks it away, and returns the place on the sheet that's `slip` pixels to the left of the click.
fn click_away(tab: BrowserTab, cover: Cover, pointer: Pointer, slip: F64) -> (F64, F64) {
  tab.click(cover.opener)
  wait(1s)
  box = tab.bounding_box(cover.target)
  press_at(tab, pointer, cover.x, cover.y, target: cover.target)
  millimeters_at(tab, box.x + cover.x - slip, box.y + cover.y)
}

test "a second press may slip farther from the first with a finger than with a mouse" {
  set_time_limit(3m)
  (pointer, slip, is_cut) = each(
    (Pointer.mouse, 5.0, false),
    (Pointer.mouse, 15.0, true),
    (Pointer.finger, 20.0, false),
    (Pointer.finger, 40.0, true),
  )
  tab = open_blank_sheet(has_touch_screen: true)
  tab.resize(1300, 850)
  press_at(tab, pointer, 30.0, 30.0)
  (x, y) = click_away(tab, :keep_it, pointer, slip)
  wait(100ms)
  press_at(tab, pointer, x, y)
  expect is_cut_at(tab, x, y) == is_cut and hole_count(tab) == (if is_cut { 2 } else { 1 })
}

// All that any tool could change.
fn drawing_of(tab: BrowserTab) -> (Text, Text?, Int) {
  preview = css(".preview")
  place = if tab.count(preview) > 0 { tab.attribute(preview, "transform") } else { none }
  (sheet_path(tab), place, tab.count(css(".print use")))
}

test "no second click or tap does anything to the sheet, with any tool, until half a second is up" {
  set_time_limit(8m)
  (cover, pointer) = (each(Cover.all), each(Pointer.all))
  tab = open_blank_sheet(has_touch_screen: true)
  tab.resize(cover.window.0, cover.window.1)
  tab.click("Letters")
  tab.type("Words", "I")
  tab.click("Cut")
  tab.type("Brush", "24")
  if cover != :menu_item { stroke(tab, [(30.0, 30.0)]) }

  // Cut comes first, and leaves a hole for Patch and Bridge. Replacing a design puts Cut in hand.
  for tool in Tool.all.filter(it => it == :cut or cover is not :replace | :menu_item) {
    tab.click(tool.label)
    if tool == :dab { tab.click("Fresh paper") }
    (x, y) = click_away(tab, cover, pointer, if pointer == :finger { 20.0 } else { 4.0 })
    wait(450ms)
    before = drawing_of(tab)
    press_at(tab, pointer, x, y)
    expect (tool, drawing_of(tab) == before) == (tool, true)

    wait(100ms)
    press_at(tab, pointer, x, y)
    expect (tool, drawing_of(tab) == before) == (tool, false)
    if tool == :patch { tab.click("Undo") }
  }
}
