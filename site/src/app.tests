import test_tabs { css, open_tab }
import ./page_helpers {
  has_hole_at, hole_count, legend, open_blank_sheet, polygons_in, sheet_path, square, stroke,
}

with test_tabs

test "the first visit shows the owl, with each of its islands bridged" {
  tab = open_tab("/")

  // The body, two eyes, two wings, the gap between the feet, two leaves and two letters.
  expect legend(tab) == ["10 islands", "10 automatic", "0 yours"]
  expect tab.count(css(".bridge")) == 10 and tab.is_disabled("Undo")
}

test "starting again, from an example or a blank sheet, can be undone" {
  set_time_limit(120s)
  tab = open_tab("/")
  owl = sheet_path(tab)
  tab.click("Examples")
  tab.click("Flower")
  expect tab.is_visible("13 islands")
  tab.click("Examples")
  tab.click("Fish")
  expect tab.is_visible("6 islands")
  tab.click("Blank sheet")
  expect hole_count(tab) == 0
  for _ in 0..3 { tab.click("Undo") }
  expect sheet_path(tab) == owl
}

test "the saved file is at true size, and has just the outlines that are shown" {
  tab = open_blank_sheet()
  stroke(tab, square(40.0, 40.0, 20.0))
  tab.click("Bridge")
  stroke(tab, [(60.0, 50.0)])
  tab.click("Save outlines")
  expect tab.has_text(css(".toast[data-kind=success]"), "Saved stencil.svg.")

  [file] = tab.downloads() else panic("there should be one download")
  expect file.name == "stencil.svg"
  expect file.text().contains(`width="200mm" height="150mm" viewBox="0 0 200 150"`)
  (path, _) = (file.text().cut_text(` d="`).1 else "").cut('"')
  expect path == sheet_path(tab) and path.starts_with("M0 0H200V150H0Z")

  // The bridge makes the loop one C-shaped hole, so nothing falls out but that.
  expect polygons_in(path).size == 1
  expect has_hole_at(path, 40.0, 50.0)
    and not has_hole_at(path, 60.0, 50.0)
    and not has_hole_at(path, 50.0, 50.0)
}

test "saving warns of weak spots, and an uncut sheet isn't saved" {
  tab = open_tab("/")
  tab.click("Save outlines")
  expect tab.has_text(css(".toast"), "It still has 3 weak spots.")
  tab.click("Blank sheet")
  tab.click("Save outlines")
  expect tab.downloads().size == 1 and tab.has_text(css(".toast"), "nothing to save")
}

test "the page fits a phone, with any tool in hand" {
  tab = open_tab("/")
  tab.resize(360, 740)
  for tool in ["Cut", "Bridge", "Letters", "Test dab"] {
    tab.click(tool)
    expect not tab.overflows_horizontally(css("html"))
    expect tab.bounding_box(css(".board")).width > 330.0
  }
}

test "on a laptop, the tools share one row with their settings, unless that's Letters" {
  tab = open_blank_sheet()
  tab.resize(1280, 720)
  for tool in ["Cut", "Test dab"] {
    tab.click(tool)
    expect tab.bounding_box(css(".toolbar")).height < 45.0
  }
}

test "clicking and typing at random breaks nothing" {
  set_time_limit(3m)
  tab = open_blank_sheet()
  stroke(tab, square(40.0, 40.0, 50.0))
  tab.run_random_steps(40)
  expect tab.has_text(css(".counter"), "in one piece")
}
