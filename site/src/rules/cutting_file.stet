// The file that's saved for a laser, a cutting plotter, or a printer and a craft knife.
import markup
import ./geometry { to_mm }
import ./grid
import ./outline
import ./stencil { Stencil }

pub const name = "stencil.svg"

// An SVG at true size. It's one path of thin lines, and every line in it is to be cut.
pub fn text_of(stencil: Stencil) -> Text {
  (width, height) = (to_mm(grid.width), to_mm(grid.height))
  path = outline.material_path(outline.outlines_of(stencil.sheet))
  file: Html = """
    <svg xmlns="http://www.w3.org/2000/svg" width="{width}mm" height="{height}mm" viewBox="0 0 {width} {height}">
      <title>A stencil with bridges of {to_mm(stencil.width)} mm</title>
      <path fill="none" fill-rule="evenodd" stroke="black" stroke-width="0.1" d="{path}"/>
    </svg>

    """
  file.text()
}
