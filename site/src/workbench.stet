// The design that's being worked on, and every change that can be made to it.
import ./rules/bridge { Width }
import ./rules/brush { Brush }
import ./rules/design { Design }
import ./rules/geometry { Point }
import ./rules/outline

var design = Design {}
pub var bridge_width: Width = 300

// A gesture works on a copy, so that one that's interrupted leaves nothing behind.
var draft: Design? = none

pub live stencil = (@draft else @design).stencil(@bridge_width)
pub live outlines = outline.outlines_of(@stencil.sheet)
pub live holes_path = outline.path_of(@outlines)

pub fn set_bridge_width(width: Width) { @bridge_width = width }

pub fn begin_draft() { @draft = @design }

pub fn draw(brush: Brush, lines: [List<Point>]) {
  if edit @draft is some(draft) { draft.draw(brush, lines) }
}

pub fn keep_draft() {
  if @draft.take() is some(draft) { @design = draft }
}

pub fn drop_draft() { @draft = none }
