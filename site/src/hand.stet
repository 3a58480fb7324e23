// The tool that's in hand, and what pressing, moving and letting go do with it.
import ./rules/brush { Brush, Effect }
import ./rules/geometry { Point, millimeter }
import ./workbench

pub table Tool | label: Str | hint: Str {
  cut          | "Cut"      | "Draw to cut. Close a loop, and a bridge appears to hold its middle."
  patch        | "Patch"    | "Draw to put sheet back."
}

pub var tool = Tool.cut
pub var brush_mm = 6

// Where the tool is, while it's over the mat.
pub var position: Point? = none

// The pointer that's pressed. Any other, such as a resting palm, is ignored until it lifts.
var pressed_by: Int? = none

pub fn choose(tool: Tool) {
  cancel()
  @tool = tool
}

pub fn set_brush_mm(width: Int) { @brush_mm = width }

pub fn press(pointer: Int, point: Point) {
  if @pressed_by is not none { return }
  @pressed_by = pointer
  @position = point
  workbench.begin_draft()
  apply(point, point)
}

pub fn move(pointer: Int, point: Point) {
  if @pressed_by is some(pressed) {
    if pressed != pointer { return }
    apply(@position else point, point)
  }

  @position = point
}

pub fn release(pointer: Int) {
  if @pressed_by != pointer { return }
  @pressed_by = none
  workbench.keep_draft()
}

pub fn interrupt(pointer: Int) {
  if @pressed_by == pointer { cancel() }
}

pub fn cancel() {
  @pressed_by = none
  workbench.drop_draft()
}

pub fn leave() {
  if @pressed_by is none { @position = none }
}

fn apply(from: Point, to: Point) {
  match @tool {
    :cut => draw(:cut, from, to)
    :patch => draw(:patch, from, to)
  }
}

fn draw(effect: Effect, from: Point, to: Point) {
  workbench.draw(Brush { effect, width: @brush_mm * millimeter }, [[from, to]])
}
