// The lettering that's being got ready. It's no part of the design, and lasts until a reload.
import ./rules/brush { Effect }
import ./rules/geometry { Point }
import ./rules/lettering { Height, Imprint, Lettering, Spacing, Style }
import ./rules/symmetry
import ./rules/words { Words }
import ./toolbox
import ./workbench

pub const most_characters = 200

pub var typed = ""
pub var height_mm: Height = 30
pub var spacing = Spacing.normal
pub var middle = symmetry.center

// The preview hides once its letters are cut or patched, until something brings it back.
pub var is_preview_hidden = false

live wording = Words.of(@typed)

live style = Style {
  height_mm: @height_mm,
  brush_mm: toolbox.brush_mm,
  spacing: @spacing,
  bridge_width: workbench.bridge_width,
}

pub live preview = Lettering(@wording, @style)

pub live is_preview_showing =
  toolbox.tool == :letters and not @is_preview_hidden and not @preview.letters.is_empty()

pub live fits = @preview.fits_at(@middle)

// Only what can be seen can be cut.
pub live can_draw = @is_preview_showing and @preview.can_be_drawn_at(@middle)

pub fn set_typed(typed: Str) {
  @typed = typed
  show_again()
}

pub fn set_height(height_mm: Height) {
  @height_mm = height_mm
  show_again()
}

pub fn set_spacing(spacing: Spacing) {
  @spacing = spacing
  show_again()
}

// The Brush is shared with Cut and Patch, and moving it for them leaves the preview hidden.
pub fn follow_brush() {
  if toolbox.tool == :letters { show_again() }
}

pub fn move_to(middle: Point) {
  @middle = middle
  show_again()
}

pub fn fit() {
  move_to(symmetry.center)
  set_height(lettering.fitted_height(@wording, @style))
}

pub fn draw(effect: Effect) {
  if not @can_draw { return }
  workbench.draw_letters(@preview, effect, @middle)
  @is_preview_hidden = true
}

pub fn hide_if_same_as(imprint: Imprint) {
  if imprint == @preview.imprint_at(@middle) { @is_preview_hidden = true }
}

pub fn show_again() { @is_preview_hidden = false }
