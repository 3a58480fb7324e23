import codec
import test_tabs { BrowserTab, css, open_blank_tab, open_tab, wait }
import ./page_helpers {
  ask_for, begin_stroke, board, hole_count, is_cut_at, middle_of, open_blank_sheet, ring,
  sheet_path, square, stroke,
}
import ./rules/grid

with test_tabs

test "each stroke and each placed bridge is one step for Undo and Redo" {
  tab = open_blank_sheet()
  stroke(tab, square(40.0, 40.0, 40.0))
  with_loop = sheet_path(tab)
  tab.click("Bridge")
  stroke(tab, [(80.0, 70.0), (80.0, 60.0)])
  with_bridge = sheet_path(tab)
  expect with_bridge != with_loop and tab.is_disabled("Redo")

  tab.click("Undo")
  expect sheet_path(tab) == with_loop
  tab.click("Undo")
  expect hole_count(tab) == 0 and tab.is_disabled("Undo")
  tab.click("Redo")
  tab.click("Redo")
  expect sheet_path(tab) == with_bridge
}

test "Undo goes back 200 steps, and no further" {
  set_time_limit(10m)
  tab = open_blank_sheet()
  tab.focus(board)

  // The first dot stays, and another is cut and patched over beside it a hundred times.
  for key in ["space", "space", "shift+right"] { tab.press(key) }
  first = sheet_path(tab)
  for i in 0..200 {
    for key in [if i % 2 == 0 { "c" } else { "p" }, "space", "space"] { tab.press(key) }
  }

  for _ in 0..199 { tab.press("ctrl+z") }
  expect hole_count(tab) == 2
  tab.click("Undo")
  expect sheet_path(tab) == first and tab.is_disabled("Undo")
}

test "a stroke that changes nothing isn't a step" {
  tab = open_blank_sheet()
  tab.click("Patch")
  stroke(tab, [(40.0, 40.0), (60.0, 40.0)])
  expect tab.is_disabled("Undo")
}

test "a stray click on the frame doesn't lose what could be redone" {
  tab = open_blank_sheet()
  stroke(tab, [(40.0, 40.0)])
  tab.click("Undo")
  stroke(tab, [(4.0, 40.0)])
  expect tab.is_disabled("Undo")
  tab.click("Redo")
  expect is_cut_at(tab, 40.0, 40.0)
}

test "a dot is a step for Undo just when it changes the outlines, however near an edge it is" {
  set_time_limit(120s)
  tab = open_blank_sheet()
  tab.type("Brush", "20")
  stroke(tab, [(60.0, 60.0)])
  tab.reload()
  before = sheet_path(tab)

  // A brush of 6 mm closes in on the frame's edge, or on the hole's from either side. It first
  // changes the outlines at the fifth dot.
  (tool, start, step) = each(("Cut", 4.0, 0.4), ("Cut", 65.6, 0.4), ("Patch", 74.4, -0.4))
  tab.click(tool)
  for i in 0..6 {
    stroke(tab, [(start + step * F64(i), 60.0)])
    is_changed = sheet_path(tab) != before
    expect is_changed == (i >= 4) and tab.is_disabled("Undo") == not is_changed
  }
}

test "the cuts, the placed bridges and their width survive a reload" {
  tab = open_blank_sheet()
  stroke(tab, square(40.0, 40.0, 40.0))
  tab.click("Bridge")
  stroke(tab, [(80.0, 70.0)])
  tab.type("Width", "5")
  before = sheet_path(tab)
  tab.reload()
  expect sheet_path(tab) == before and middle_of(tab, css(".placed.bridge")) == (80.0, 70.0)
  expect tab.value("Width") == "5"
}

test "another tab's work shows here, and can't be undone or drawn over by an older stroke" {
  first = open_blank_sheet()
  second = open_tab("/")
  stroke(first, [(40.0, 40.0)])
  begin_stroke(first, [(40.0, 80.0)])
  stroke(second, [(100.0, 40.0)])
  first.point_at(board, 60.0, 80.0)
  first.pointer_up()
  expect hole_count(first) == 2 and is_cut_at(first, 100.0, 40.0) and first.is_disabled("Undo")
}

test "cutting goes on when the browser's storage is full" {
  tab = open_blank_sheet()
  tab.set_storage_full(true)
  stroke(tab, [(40.0, 40.0)])
  stroke(tab, [(80.0, 40.0)])
  expect hole_count(tab) == 2
}

test "a saved design that's damaged doesn't stop the page" {
  tab = open_blank_sheet()
  tab.store(:local, "design", `{"sheet":{"levels":"AAAA"},"pins":[]}`)
  tab.reload()
  stroke(tab, [(15.0, 15.0)])
  expect is_cut_at(tab, 15.0, 15.0)
}

const unreadable_notice = "Your saved design couldn't be read, so this is an example."

fn has_notice(tab: BrowserTab) -> Bool { tab.has_text(css("body"), unreadable_notice) }

test "a design that's been cut short opens as the owl, with a notice that stays until a change" {
  set_time_limit(120s)
  tab = open_blank_sheet()
  stroke(tab, ring(60.0, 60.0, 20.0))
  text = tab.stored(:local, "design") else panic("the design should be saved")
  tab.store(:local, "design", text[..5000], is_heard: false)
  tab.reload()
  expect tab.is_visible("10 islands") and tab.is_visible(unreadable_notice)
  wait(1m)
  expect tab.is_visible(unreadable_notice)

  stroke(tab, [(110.0, 105.0)])
  expect not has_notice(tab)
  tab.reload()
  expect tab.is_visible("10 islands") and is_cut_at(tab, 110.0, 105.0) and not has_notice(tab)
}

// These are empty, not JSON, the wrong shape, too small, off the grid and without a frame.
fn damaged_designs() -> List<Text> {
  [
    "",
    "owl",
    "[]",
    `{"sheet":{"levels":"AAAA"},"pins":[]}`,
    `{"pins":[{"bridge":{"from":0,"to":999999},"is_brace":true}]}`,
    `{"sheet":{"levels":"` + codec.base64(List.filled(grid.node_count, u8(0))) + `"}}`,
  ]
}

test "the owl stands in without a notice only if nothing is saved" {
  set_time_limit(3m)
  tab = open_tab("/")
  owl = sheet_path(tab)
  expect not has_notice(tab)

  for text in damaged_designs() {
    tab.store(:local, "design", `{}`)

    // A page that's already open keeps the design that it has, so that isn't an example.
    tab.store(:local, "design", text)
    expect hole_count(tab) == 0 and not has_notice(tab)
    tab.reload()
    expect sheet_path(tab) == owl and has_notice(tab)
  }
}

fn open_damaged() -> BrowserTab {
  tab = open_blank_tab()
  tab.store(:local, "design", "\{")
  tab.visit("/")
  tab
}

test "the notice outlasts whatever doesn't change the design, until it's dismissed" {
  set_time_limit(120s)
  tab = open_damaged()
  tab.type("Width", "4")
  ask_for(tab, "Owl")
  begin_stroke(tab, [(110.0, 105.0)])
  tab.press("escape")
  tab.pointer_up()
  for _ in 0..4 { tab.press("ctrl+s") }
  wait(1h)
  expect has_notice(tab)

  tab.click(each("OK", "Dismiss"))
  tab.type("Width", "3")
  expect not has_notice(tab)
}

test "the notice goes with a change that can't be saved, or that another tab makes" {
  set_time_limit(120s)
  tab = open_damaged()
  expect has_notice(tab)
  if each(true, false) {
    tab.set_storage_full(true)
    tab.click("Blank sheet")
  } else {
    tab.store(:local, "design", `{}`)
  }

  expect hole_count(tab) == 0 and not has_notice(tab)
}
