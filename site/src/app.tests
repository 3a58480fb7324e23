import test_tabs { css, open_tab }
import ./page_helpers { legend, open_blank_sheet, square, stroke }

with test_tabs

test "the first visit shows the owl, with each of its islands bridged" {
  tab = open_tab("/")

  // The body, two eyes, two wings, the gap between the feet, two leaves and two letters.
  expect legend(tab) == ["10 islands", "10 automatic", "0 yours"]
  expect tab.count(css(".bridge")) == 10 and tab.is_disabled("Undo")
}

test "the page fits a phone, with any tool in hand" {
  tab = open_tab("/")
  tab.resize(360, 740)
  for tool in ["Cut", "Bridge", "Letters", "Test dab"] {
    tab.click(tool)
    expect not tab.overflows_horizontally(css("html"))
    expect tab.bounding_box(css(".board")).width > 330.0
  }
}

test "on a laptop, the tools share one row with their settings, unless that's Letters" {
  tab = open_blank_sheet()
  tab.resize(1280, 720)
  for tool in ["Cut", "Test dab"] {
    tab.click(tool)
    expect tab.bounding_box(css(".toolbar")).height < 45.0
  }
}

test "clicking and typing at random breaks nothing" {
  set_time_limit(3m)
  tab = open_blank_sheet()
  stroke(tab, square(40.0, 40.0, 50.0))
  tab.run_random_steps(40)
  expect tab.has_text(css(".counter"), "in one piece")
}
