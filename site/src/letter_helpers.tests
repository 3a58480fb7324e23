// Steps and questions that the page tests of the Letters tool share.
import test_tabs { BrowserTab, css }
import ./page_helpers { Box, number_of, open_blank_sheet }

pub const preview_lines = css(".preview")
pub const misfit = "The letters don't fit here"
pub const preview_note = "The preview isn't saved, only what you've cut or patched."

pub fn open_letters(words: Str) -> BrowserTab {
  tab = open_blank_sheet()
  tab.click("Letters")
  tab.type("Words", words)
  tab
}

pub fn open_letters_at_70_mm(words: Str) -> BrowserTab {
  tab = open_letters(words)
  tab.type("Height", "70")
  tab
}

// Where the browser has drawn the preview's lines, and half of their thickness all round.
pub fn preview_box(tab: BrowserTab) -> Box {
  (lines, sheet) = (tab.bounding_box(preview_lines), tab.bounding_box(css(".sheet")))
  (scale, radius) = (200.0 / sheet.width, number_of(tab, preview_lines, "stroke-width") / 2.0)
  (left, top) = ((lines.x - sheet.x) * scale, (lines.y - sheet.y) * scale)
  (
    left - radius,
    top - radius,
    left + lines.width * scale + radius,
    top + lines.height * scale + radius,
  )
}

pub fn disabled_buttons(tab: BrowserTab) -> Int {
  ["Cut letters", "Patch letters"].count(label => tab.is_disabled(label))
}
