// What pressing, moving and letting go do with the tool that's in hand.
import ./printing
import ./rules/bridge { Bridge }
import ./rules/brush { Brush, Effect }
import ./rules/geometry { Point, millimeter }
import ./rules/grid
import ./rules/span
import ./rules/symmetry
import ./toolbox { Tool }
import ./typesetting
import ./workbench

// Where the tool is, while it's over the mat.
pub var position: Point? = none

data Press {
  pointer: Int,  // Any other, such as a resting palm, is ignored until this one lifts.
  start: Point,
  held: Bridge?,  // The placed bridge that was pressed on.
  is_drag: Bool = false,
}

var pressed: Press? = none

// What a click of the bridge tool would take off, or else place.
pub live bridge_to_take_off = if @aim is some(point) {
  workbench.stencil.placed_at(point)
} else {
  none
}

pub live bridge_to_place = if @aim is some(point) and @bridge_to_take_off is none {
  bridge_at(point)
} else {
  none
}

live aim: Point? = if toolbox.tool == :bridge and @pressed is none { @position } else { none }

pub fn choose(tool: Tool) {
  finish()
  toolbox.set_tool(tool)
  if tool == :dab { printing.dab_all_over() } else { printing.clear() }
}

pub fn press(pointer: Int, point: Point) {
  release_keyboard()
  if @pressed is not none { return }
  @position = point
  @pressed = Press { pointer, start: point, held: @bridge_to_take_off }
  if toolbox.tool == :dab {
    printing.hold_down()
    printing.dab_at(point)
  } else {
    if toolbox.tool != :letters { workbench.begin_draft() }
    apply(point, point)
  }
}

pub fn move(pointer: Int, point: Point) {
  if edit @pressed is some(pressed) {
    if pressed.pointer != pointer { return }
    if pressed.start.distance(point) > millimeter { pressed.is_drag = true }
  }

  apply(@position else point, point)
  @position = point
}

pub fn release(pointer: Int) {
  ended = @pressed else return
  if ended.pointer != pointer { return }
  if ended.held is not none and not ended.is_drag { workbench.swap_bridge(ended.held, none) }
  finish()
}

// Lifts the tool, and keeps what it has done so far.
pub fn finish() {
  let_go()
  workbench.keep_draft()
}

pub fn interrupt(pointer: Int) {
  if @pressed?.pointer == pointer { cancel() }
}

pub fn cancel() {
  let_go()
  workbench.drop_draft()
}

fn let_go() {
  if @pressed.take() is not none and toolbox.tool == :dab { printing.lift_soon() }
}

pub fn leave() {
  if @pressed is none { @position = none }
}

// The keyboard works the tool as one more pointer, which no real one shares a number with.
const keyboard = -100

pub fn nudge(across: Int, down: Int) {
  if toolbox.tool == :letters {
    return typesetting.move_to(stepped(typesetting.middle, across, down))
  }

  move(keyboard, stepped(@position else symmetry.center, across, down))
}

fn stepped(from: Point, across: Int, down: Int) -> Point {
  Point { x: (from.x + across).clamp(0, grid.width), y: (from.y + down).clamp(0, grid.height) }
}

pub fn press_or_release() {
  // The arrows have already placed the letters, and only their buttons cut them.
  if toolbox.tool == :letters { return }
  if @pressed is none { press(keyboard, @position else symmetry.center) } else { release(keyboard) }
}

// A stroke that the keyboard began would otherwise stay unfinished, and lock out the pointer.
pub fn release_keyboard() { release(keyboard) }

// The keyboard leaves the tool down, so the page can be closed in the middle of a long stroke.
task finish_on_leaving {
  loop {
    await Window.wait_for(["pagehide"])
    finish()
  }
}

fn apply(from: Point, to: Point) {
  current = @pressed else return
  match toolbox.tool {
    :cut => draw(:cut, from, to)
    :patch => draw(:patch, from, to)
    :bridge => carry_bridge(current, to)
    :letters => typesetting.move_to(to)
    :dab => printing.drag_to(to)
  }
}

fn draw(effect: Effect, from: Point, to: Point) {
  lines = toolbox.symmetry.copies([from, to])
  workbench.draw(Brush { effect, width: toolbox.brush_mm * millimeter }, lines)
}

// A bridge that's dragged off the cuts stays where it last fitted.
fn carry_bridge(current: Press, point: Point) {
  if current.held is not none and not current.is_drag { return }
  if bridge_at(point) is some(bridge) { workbench.swap_bridge(current.held, bridge) }
}

fn bridge_at(point: Point) -> Bridge? { span.bridge_at(workbench.stencil.pieces, point) }
