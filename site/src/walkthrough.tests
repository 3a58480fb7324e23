// The steps of "Make a stencil" in README.md, with all that it says will be seen.
import test_tabs { css, open_tab, wait }
import ./page_helpers { hole_count, legend, ring, stroke }

with test_tabs

test "the first stencil in the README comes out as it says" {
  set_time_limit(3m)
  tab = open_tab("/")
  tab.click("Blank sheet")
  expect tab.is_visible("100.0%")

  stroke(tab, ring(100.0, 75.0, 15.0))
  expect legend(tab) == ["1 island", "1 automatic", "0 yours"]
  tab.click("Undo")
  expect hole_count(tab) == 0

  tab.click("Letters")
  tab.type("Words", "OPEN")
  tab.click("Fit")
  expect tab.value("Height") == "64" and tab.count(css(".preview")) == 1

  tab.click("Cut letters")
  expect tab.is_visible("87.9%") and legend(tab) == ["2 islands", "2 automatic", "0 yours"]
  expect tab.texts(css(".repairs li"))
    == ["1 Floppy tongue 52 mm long Brace", "2 Floppy tongue 33 mm long Brace"]

  tab.click("Strengthen all")
  expect tab.is_visible("No weak spots found.")
  expect legend(tab) == ["2 islands", "0 automatic", "4 yours"]

  tab.click("Test dab")
  wait(3s)
  expect tab.count(css(".stencil.lifted")) == 1

  tab.click("Save outlines")
  expect tab.texts(css(".toast")) == ["Saved stencil.svg. Cut or print it at 100%. ×"]
  expect tab.downloads().map(file => file.name) == ["stencil.svg"]
}
