// The tools, which of them is in hand, and the settings that they share.
import ./rules/symmetry { Symmetry }

pub table Tool | label: Str | hint: Str {
  cut          | "Cut"      | "Draw to cut. Close a loop, and a bridge appears to hold its middle."
  patch        | "Patch"    | "Draw to put sheet back."
  bridge       | "Bridge"   | "Click a cut to place your own bridge. Drag one of yours to move it, or click it to take it off."
  letters      | "Letters"  | "Type your words. Click or drag on the sheet to place them, and then cut them."
  dab          | "Test dab" | "Sponge paint over the stencil. Let go, and it lifts to show the print."
}

pub const least_brush_mm = 3
pub const most_brush_mm = 24

pub var tool = Tool.cut
pub var brush_mm = 6
pub var symmetry = Symmetry.single

// Tools are changed by way of hand.choose, which first ends what the old one was doing.
pub fn set_tool(tool: Tool) { @tool = tool }

pub fn set_brush_mm(width: Int) { @brush_mm = width.clamp(least_brush_mm, most_brush_mm) }

pub fn set_symmetry(symmetry: Symmetry) { @symmetry = symmetry }
