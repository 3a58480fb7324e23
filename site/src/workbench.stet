// The design that's being worked on, and every change that can be made to it.
import ./rules/bridge { Bridge, Width }
import ./rules/brush { Brush }
import ./rules/design { Design }
import ./rules/geometry { Point }
import ./rules/outline

var design = Design {}
pub var bridge_width: Width = 300

// A gesture works on a copy, so that one that's interrupted leaves nothing behind.
var draft: Design? = none

pub live stencil = (@draft else @design).stencil(@bridge_width)
pub live outlines = outline.outlines_of(@stencil.sheet)
pub live holes_path = outline.path_of(@outlines)

pub fn set_bridge_width(width: Width) { @bridge_width = width }

pub fn begin_draft() { @draft = @design }

pub fn draw(brush: Brush, lines: [List<Point>]) {
  if edit @draft is some(draft) { draft.draw(brush, lines) }
}

// Starts the draft afresh, with one bridge taken off and another placed. Either may be none.
pub fn swap_bridge(taken_off: Bridge?, placed: Bridge?) {
  var changed = copy @design
  if taken_off is some(bridge) { changed.take_off(bridge) }
  if placed is some(bridge) { changed.place(@stencil.pieces, bridge) }
  @draft = changed
}

pub fn keep_draft() {
  var finished = @draft.take() else return
  finished.tidy()
  @design = finished
}

pub fn drop_draft() { @draft = none }
