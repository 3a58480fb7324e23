// Tells a pinch, which does nothing, from a stroke that a palm has come to rest beside.
import ./hand

// Once the first finger has moved this many pixels, it's making a stroke.
const least_stroke = 10.0

// Where the first finger landed in the window.
data Finger { id: Int, x: F64, y: F64, has_moved: Bool = false }

var first_finger: Finger? = none

// The fingers of a pinch that are still down. Any that lands among them is one too.
var pinching = List<Int>()

pub fn includes(pointer: Int) -> Bool { @pinching.has(pointer) }

pub fn land(event: PointerEvent) {
  if not event.touch { return }
  if not @pinching.is_empty() { return @pinching.push(event.id) }
  match @first_finger {
    none => @first_finger = Finger { id: event.id, x: event.client_x, y: event.client_y }
    some(finger) => if not finger.has_moved {
      @pinching = [finger.id, event.id]
      hand.interrupt(finger.id)
    }
  }
}

pub fn move(event: PointerEvent) {
  if edit @first_finger is some(finger) and finger.id == event.id {
    distance = (event.client_x - finger.x).hypot(event.client_y - finger.y)
    if distance >= least_stroke { finger.has_moved = true }
  }
}

pub fn lift(pointer: Int) {
  if @first_finger?.id == pointer { @first_finger = none }
  @pinching.retain(id => id != pointer)
}
