// What the person has made. It's what Undo steps through, and what the browser keeps.
import ./bridge { Width }
import ./brush { Brush }
import ./geometry { Point }
import ./pieces { Pieces }
import ./sheet { Sheet }
import ./stencil { Stencil }

pub data Design { sheet: Sheet = Sheet() }

pub fn Design.stencil(self, width: Width) -> Stencil { Stencil(Pieces.of(@sheet), [], width) }

pub fn Design.draw(edit self, with_brush: Brush, lines: [List<Point>]) {
  for line in lines { with_brush.draw(edit @sheet, line) }
  brush.sweep_crumbs(edit @sheet)
}
