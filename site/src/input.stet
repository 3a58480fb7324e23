// Decides which pointer or key is working the tool, and tells hand.stet where it presses, moves and
// lets go. A pinch gets no further than this, and nor does a double click that's strayed onto the
// sheet.
import ./hand
import ./rules/geometry { Point, millimeter }
import ./rules/grid
import ./rules/symmetry
import ./toolbox
import ./typesetting

pub fn pointer_down(event: PointerEvent, point: Point) {
  // This comes first, since a finger whose own press is ignored can still be half of a pinch.
  add_finger(event)
  if is_main_button(event) and not is_pinching(event.id) and not is_second_press(event) {
    press(event.id, point)
  }
}

pub fn pointer_move(event: PointerEvent, point: Point) {
  follow_finger(event)
  if not is_pinching(event.id) { move(event.id, point) }
}

pub fn pointer_up(pointer: Int) {
  forget_finger(pointer)
  release(pointer)
}

pub fn pointer_cancel(pointer: Int) {
  forget_finger(pointer)
  interrupt(pointer)
}

fn is_main_button(event: PointerEvent) -> Bool { event.button == 0 }

// One pointer at a time

// The pointer that last put the tool down. Any other, such as a resting palm, is ignored until the
// tool is lifted.
var holder: Int? = none

fn is_holding(pointer: Int) -> Bool { hand.is_down and @holder == pointer }

fn press(pointer: Int, point: Point) {
  release_keyboard()
  if hand.is_down { return }
  @holder = pointer
  hand.press(point)
}

fn move(pointer: Int, point: Point) {
  if not hand.is_down or is_holding(pointer) { hand.move(point) }
}

fn release(pointer: Int) {
  if is_holding(pointer) { hand.release() }
}

pub fn interrupt(pointer: Int) {
  if is_holding(pointer) { hand.cancel() }
}

// Pinches

// Once the first finger has moved this many pixels it's making a stroke, and a second is a palm.
const least_stroke = 10.0

// Where the first finger landed in the window.
data Finger { id: Int, x: F64, y: F64, has_moved: Bool = false }

var first_finger: Finger? = none

// The fingers of a pinch that are still down. Any that lands among them is one too.
var pinching = List<Int>()

fn is_pinching(pointer: Int) -> Bool { @pinching.has(pointer) }

fn add_finger(event: PointerEvent) {
  if not event.touch { return }
  if not @pinching.is_empty() { return @pinching.push(event.id) }
  match @first_finger {
    none => @first_finger = Finger { id: event.id, x: event.client_x, y: event.client_y }
    some(finger) => if not finger.has_moved {
      @pinching = [finger.id, event.id]

      // When the first finger landed, there was no telling that it wasn't a stroke.
      interrupt(finger.id)
    }
  }
}

fn follow_finger(event: PointerEvent) {
  if edit @first_finger is some(finger) and finger.id == event.id {
    distance = (event.client_x - finger.x).hypot(event.client_y - finger.y)
    if distance >= least_stroke { finger.has_moved = true }
  }
}

fn forget_finger(pointer: Int) {
  if @first_finger?.id == pointer { @first_finger = none }
  @pinching.retain(id => id != pointer)
}

// Double clicks

const longest_pause_ms = 500.0

// How many pixels the second press may land from the first.
const mouse_slip = 10.0
const finger_slip = 30.0

data Click { x: F64, y: F64, time_stamp: F64 }

var overlay_click: Click? = none

// Dialogs, menus and notices lie over the sheet, and go when they're clicked. So the second press
// of a double click on one of them lands on the sheet, which it wasn't meant for.
pub view Overlay(children: view()) {
  <div
    style.display="contents"
    on.pointerup={@overlay_click = Click {
      x: event.client_x,
      y: event.client_y,
      time_stamp: event.time_stamp,
    }}
  >
    children()
  </div>
}

fn is_second_press(event: PointerEvent) -> Bool {
  first = @overlay_click else return false
  slip = if event.touch or event.pen { finger_slip } else { mouse_slip }
  event.time_stamp - first.time_stamp <= longest_pause_ms
    and (event.client_x - first.x).hypot(event.client_y - first.y) <= slip
}

// The keyboard

// The keyboard works the tool as one more pointer, which no real one shares a number with.
const keyboard = -100

// Enter counts as Space.
type Key = arrow(across: Int, down: Int) | space

pub fn key_down(event: KeyEvent) {
  key = key_of(event) else return
  match toolbox.tool {
    :cut | :patch | :bridge | :dab => steer_tool(key, event.repeat)
    :letters => steer_preview(key)
  }

  event.prevent_default()
}

// A stroke that the keyboard began would otherwise stay unfinished, and lock out the pointer.
pub fn release_keyboard() { release(keyboard) }

fn key_of(event: KeyEvent) -> Key? {
  if event.ctrl or event.meta { return none }
  step = if event.shift { 10 * millimeter } else if event.alt { grid.pitch } else { 2 * millimeter }
  match event.key {
    "ArrowLeft" => Key.arrow(-step, 0)
    "ArrowRight" => Key.arrow(step, 0)
    "ArrowUp" => Key.arrow(0, -step)
    "ArrowDown" => Key.arrow(0, step)
    " " | "Enter" if not event.alt => Key.space
    else => none
  }
}

fn steer_tool(key: Key, is_repeat: Bool) {
  here = hand.position else symmetry.center
  match key {
    :arrow(across, down) => move(keyboard, stepped(here, across, down))
    :space if is_repeat => {}
    :space => if hand.is_down { release(keyboard) } else { press(keyboard, here) }
  }
}

// The arrows place the preview with no press, and only its buttons cut it, so Space has no job.
fn steer_preview(key: Key) {
  if key is :arrow(across, down) {
    typesetting.move_to(stepped(typesetting.middle, across, down))
  }
}

fn stepped(from: Point, across: Int, down: Int) -> Point {
  Point { x: (from.x + across).clamp(0, grid.width), y: (from.y + down).clamp(0, grid.height) }
}
