// Dialogs, menus and notices lie over the sheet, and go when they're clicked. So the second press
// of a double click on one of them lands on the sheet, which it wasn't meant for.

const longest_pause_ms = 500.0

// How many pixels the second press may land from the first.
const mouse_slip = 10.0
const finger_slip = 30.0

data Click { x: F64, y: F64, time_stamp: F64 }

var latest: Click? = none

pub view Overlay(children: view()) {
  <div
    style.display="contents"
    on.pointerup={@latest = Click {
      x: event.client_x,
      y: event.client_y,
      time_stamp: event.time_stamp,
    }}
  >
    children()
  </div>
}

pub fn is_second_press(press: PointerEvent) -> Bool {
  first = @latest else return false
  slip = if press.touch or press.pen { finger_slip } else { mouse_slip }
  press.time_stamp - first.time_stamp <= longest_pause_ms
    and (press.client_x - first.x).hypot(press.client_y - first.y) <= slip
}
