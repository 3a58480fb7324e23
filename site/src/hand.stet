// What a press of each tool does. input.stet decides which pointer or key is pressing.
//
// Cut, Patch and Bridge work on a draft of the design, so a press ends in one of two ways: `finish`
// keeps the draft, and `cancel` drops it.
import ./printing
import ./rules/bridge { Bridge }
import ./rules/brush { Brush, Effect }
import ./rules/geometry { Point, millimeter }
import ./rules/span
import ./toolbox { Tool }
import ./typesetting
import ./workbench

// Where the tool is, while it's over the mat.
pub var position: Point? = none

data Press {
  start: Point,
  held: Bridge?,  // The placed bridge that was pressed on.
  is_drag: Bool = false,
}

var pressed: Press? = none

pub live is_down = @pressed is not none

// What a click of the bridge tool would take off, or else place.
pub live bridge_to_take_off = if @aim is some(point) {
  workbench.stencil.placed_at(point)
} else {
  none
}

pub live bridge_to_place = if @aim is some(point) and @bridge_to_take_off is none {
  bridge_at(point)
} else {
  none
}

live aim: Point? = if toolbox.tool == :bridge and not @is_down { @position } else { none }

pub fn choose(tool: Tool) {
  finish()
  toolbox.set_tool(tool)
  if tool == :dab { printing.dab_all_over() } else { printing.clear() }
}

pub fn press(point: Point) {
  // The position comes first, since it says which bridge is being pressed on.
  @position = point
  @pressed = Press { start: point, held: @bridge_to_take_off }
  match toolbox.tool {
    :cut | :patch | :bridge => {
      workbench.begin_draft()
      drag(point, point)
    }
    :letters => typesetting.move_to(point)
    :dab => {
      printing.hold_down()
      printing.dab_at(point)
    }
  }
}

pub fn move(point: Point) {
  if edit @pressed is some(pressed) and pressed.start.distance(point) > millimeter {
    pressed.is_drag = true
  }

  drag(@position else point, point)
  @position = point
}

// Whatever was pressing has let go, so unless it was dragged, this was a click.
pub fn release() {
  ended = @pressed else return
  if ended.held is not none and not ended.is_drag { workbench.swap_bridge(ended.held, none) }
  finish()
}

pub fn leave() {
  if not @is_down { @position = none }
}

pub fn finish() {
  lift()
  workbench.keep_draft()
}

// app.stet has a claim about what may call this.
pub fn cancel() {
  lift()
  workbench.drop_draft()
}

// The keyboard leaves the tool down, so the page can be closed in the middle of a long stroke.
task finish_on_leaving {
  loop {
    await Window.wait_for(["pagehide"])
    finish()
  }
}

fn lift() {
  if @pressed.take() is not none and toolbox.tool == :dab { printing.lift_soon() }
}

fn drag(from: Point, to: Point) {
  current = @pressed else return
  match toolbox.tool {
    :cut => draw(:cut, from, to)
    :patch => draw(:patch, from, to)
    :bridge => carry_bridge(current, to)
    :letters => typesetting.move_to(to)
    :dab => printing.drag_to(to)
  }
}

fn draw(effect: Effect, from: Point, to: Point) {
  lines = toolbox.symmetry.copies([from, to])
  workbench.draw(Brush { effect, width: toolbox.brush_mm * millimeter }, lines)
}

// A bridge that's dragged off the cuts stays where it last fitted.
fn carry_bridge(current: Press, point: Point) {
  if current.held is not none and not current.is_drag { return }
  if bridge_at(point) is some(bridge) { workbench.swap_bridge(current.held, bridge) }
}

fn bridge_at(point: Point) -> Bridge? { span.bridge_at(workbench.stencil.pieces, point) }
