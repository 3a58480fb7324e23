import random
import test_tabs { BrowserTab }
import ./letter_helpers { preview_box }
import ./page_helpers {
  are_alike, board, hole_count, is_cut_at, millimeters_at, open_phone, polygons_in, press_at,
  sheet_path, square, stroke,
}
import ./toolbox { Tool }

with test_tabs

test "a pinch cuts nothing and keeps Redo, and a finger that lands later is ignored" {
  set_time_limit(120s)
  tab = open_phone()
  press_at(tab, :finger, 30.0, 30.0)
  tab.click("Undo")
  tab.finger_down(board, 90.0, 75.0)
  tab.finger_down(board, 110.0, 75.0, finger: 2)
  tab.finger_move(board, 45.0, 75.0)
  tab.finger_move(board, 155.0, 75.0, finger: 2)
  tab.finger_up(finger: 2)
  tab.finger_move(board, 45.0, 100.0)
  tab.finger_up()
  expect tab.is_visible("100.0%") and tab.is_disabled("Undo")
  tab.click("Redo")
  expect hole_count(tab) == 1 and is_cut_at(tab, 30.0, 30.0)

  tab.finger_down(board, 40.0, 120.0)
  tab.finger_move(board, 80.0, 120.0)
  tab.finger_down(board, 150.0, 40.0, finger: 2)
  tab.finger_move(board, 120.0, 120.0)
  tab.finger_up()
  tab.finger_up(finger: 2)
  [_, slot] = polygons_in(sheet_path(tab)) else panic("there should be a dot and a slot")
  across = slot.map(point => point.0.round())
  expect (across.min(), across.max()) == (some(37.0), some(123.0))
    and not is_cut_at(tab, 150.0, 40.0)
}

// How many millimeters of the sheet this many pixels cover.
fn span_of(tab: BrowserTab, pixels: F64) -> F64 {
  millimeters_at(tab, pixels, 0.0).0 - millimeters_at(tab, 0.0, 0.0).0
}

// The first finger drifts by under 10 px before the second lands. Then three fingers move, lift and
// land again at random, until none is down.
fn pinch_at_random(tab: BrowserTab, x: F64, y: F64, seed: Int) {
  var rng = random.new(seed), down: List<Int> = [1, 2]
  tab.finger_down(board, x, y)
  tab.finger_move(board, x + span_of(tab, 9.0 * rng.float()), y)
  tab.finger_down(board, x + 20.0, y, finger: 2)
  for _ in 0..6 {
    finger = 1 + rng.below(3)
    (across, along) = (20.0 + 160.0 * rng.float(), 20.0 + 110.0 * rng.float())
    if not down.has(finger) {
      tab.finger_down(board, across, along, finger: finger)
      down.push(finger)
    } else if down.size > 1 and rng.below(2) == 0 {
      tab.finger_up(finger: finger)
      down.retain(it => it != finger)
    } else {
      tab.finger_move(board, across, along, finger: finger)
    }
  }

  if rng.below(3) == 0 { return tab.cancel_touch() }
  for finger in down { tab.finger_up(finger: finger) }
}

test "no pinch changes the design, Undo or Redo, with any tool, and a tap then works" {
  set_time_limit(5m)
  tool = each(Tool.all)
  tab = open_phone()
  stroke(tab, square(40.0, 40.0, 40.0))
  unplaced = sheet_path(tab)
  tab.click("Bridge")
  press_at(tab, :finger, 80.0, 70.0)
  placed = sheet_path(tab)
  tab.click("Cut")
  press_at(tab, :finger, 150.0, 30.0)
  tab.click("Undo")

  // These start on uncut sheet, in the cut and on the placed bridge.
  tab.click(tool.label)
  for i, (x, y) in [(130.0, 110.0), (60.0, 80.0), (80.0, 70.0)] {
    pinch_at_random(tab, x, y, 3 * Int(tool) + i)
    expect sheet_path(tab) == placed and tab.is_visible("1 yours")
  }

  tab.click("Redo")
  expect is_cut_at(tab, 150.0, 30.0) and tab.is_disabled("Redo")
  for _ in 0..2 { tab.click("Undo") }
  expect sheet_path(tab) == unplaced

  tab.click("Cut")
  press_at(tab, :finger, 130.0, 110.0)
  expect is_cut_at(tab, 130.0, 110.0)
}

test "a pinch leaves the preview of the letters where its first finger landed" {
  set_time_limit(120s)
  tab = open_phone()
  tab.click("Letters")
  tab.type("Words", "I")
  tab.finger_down(board, 60.0, 50.0)
  tab.finger_down(board, 110.0, 75.0, finger: 2)
  tab.finger_move(board, 30.0, 100.0)
  tab.finger_move(board, 155.0, 75.0, finger: 2)
  for finger in 1..=2 { tab.finger_up(finger: finger) }
  expect are_alike(preview_box(tab), (57.0, 35.0, 63.0, 65.0))
  expect tab.is_visible("100.0%") and tab.is_disabled("Undo")
}

test "a stroke is kept once its finger has been 10 px from where it landed, even if it comes back" {
  set_time_limit(120s)
  (pixels, is_kept) = each((9.5, false), (10.5, true))
  tab = open_phone()
  tab.finger_down(board, 60.0, 60.0)
  tab.finger_move(board, 60.0, 60.0 + span_of(tab, pixels))
  tab.finger_move(board, 60.0, 60.0)
  tab.finger_down(board, 150.0, 40.0, finger: 2)
  tab.finger_move(board, 100.0, 60.0)
  tab.finger_up()
  expect is_cut_at(tab, 90.0, 60.0) == is_kept

  // A palm that came late is still ignored, but a pinch lasts until both fingers have lifted.
  press_at(tab, :finger, 60.0, 110.0)
  tab.finger_up(finger: 2)
  expect is_cut_at(tab, 60.0, 110.0) == is_kept and not is_cut_at(tab, 150.0, 40.0)
}

test "a finger that lands doesn't interrupt the mouse" {
  tab = open_phone()
  tab.point_at(board, 60.0, 60.0)
  tab.pointer_down()
  for finger in 1..=2 {
    tab.finger_down(board, 150.0, 40.0 * F64(finger), finger: finger)
  }

  tab.point_at(board, 100.0, 60.0)
  tab.pointer_up()
  expect hole_count(tab) == 1 and is_cut_at(tab, 90.0, 60.0)
}

test "a pinch cuts nothing if either finger lands where a dialog was just closed" {
  set_time_limit(120s)
  tab = open_phone()
  press_at(tab, :finger, 30.0, 30.0)
  before = sheet_path(tab)
  tab.click("Blank sheet")
  box = tab.bounding_box("Keep it")
  tab.tap("Keep it")
  there = millimeters_at(tab, box.x + box.width / 2.0, box.y + box.height / 2.0)
  (first, second) = each((there, (30.0, 60.0)), ((30.0, 60.0), there))
  tab.finger_down(board, first.0, first.1)
  tab.finger_down(board, second.0, second.1, finger: 2)
  for finger in 1..=2 {
    tab.finger_move(board, 80.0 * F64(finger), 60.0, finger: finger)
  }

  for finger in 1..=2 { tab.finger_up(finger: finger) }
  expect sheet_path(tab) == before
}

test "fingers that lift behind a dialog don't lock the sheet" {
  set_time_limit(120s)
  tab = open_phone()
  fingers = each(1, 2)
  for finger in 1..=fingers {
    tab.finger_down(board, 40.0 * F64(finger), 40.0, finger: finger)
  }

  tab.press("?")
  for finger in 1..=fingers { tab.finger_up(finger: finger) }
  tab.press("escape")
  tab.finger_down(board, 130.0, 110.0, finger: 3)
  tab.finger_up(finger: 3)
  expect is_cut_at(tab, 130.0, 110.0)
}
