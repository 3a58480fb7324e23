import test_tabs { css, open_tab }
import ./page_helpers { hole_count, sheet_path }

with test_tabs

test "the first visit shows the owl, with each of its islands bridged" {
  tab = open_tab("/")

  // The body, two eyes, two wings, the gap between the feet, two leaves and two letters.
  expect tab.texts(css(".legend li")) == ["10 islands", "10 automatic", "0 yours"]
  expect tab.count(css(".bridge")) == 10 and tab.is_disabled("Undo")
}

test "starting again, from an example or a blank sheet, can be undone" {
  tab = open_tab("/")
  owl = sheet_path(tab)
  tab.click("Examples")
  tab.click("Flower")
  expect tab.is_visible("13 islands")
  tab.click("Examples")
  tab.click("Fish")
  expect tab.is_visible("6 islands")
  tab.click("Blank sheet")
  expect hole_count(tab) == 0
  for _ in 0..3 { tab.click("Undo") }
  expect sheet_path(tab) == owl
}
