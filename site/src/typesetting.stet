// The lettering that's being got ready. It's no part of the design, and lasts until a reload.
import ./hand
import ./rules/geometry { Point }
import ./rules/lettering { Height, Lettering, Style }
import ./rules/symmetry
import ./rules/words { Words }
import ./workbench

pub const most_characters = 200

pub var typed = ""
pub var height_mm: Height = 30
pub var middle = symmetry.center

live wording = Words.of(@typed)

live style = Style {
  height_mm: @height_mm,
  brush_mm: hand.brush_mm,
  bridge_width: workbench.bridge_width,
}

pub live preview = Lettering(@wording, @style)
pub live is_preview_showing = hand.tool == :letters and not @preview.letters.is_empty()

pub live unknown: Text? = @wording.unknown
pub live fits = @preview.fits_at(@middle)

pub fn set_typed(typed: Str) { @typed = typed }

pub fn set_height(height_mm: Height) { @height_mm = height_mm }

pub fn move_to(middle: Point) { @middle = middle }

pub fn fit() {
  move_to(symmetry.center)
  set_height(lettering.fitted_height(@wording, @style))
}
