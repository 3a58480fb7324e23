import test_tabs { css }
import ./page_helpers { is_cut_at, legend, number_of, open_blank_sheet, square, stroke }

with test_tabs

test "the counter takes away what's cut, and adds back the bridges" {
  tab = open_blank_sheet()
  expect tab.texts(css(".counter strong, .counter small")) == ["100.0%", "300 of 300 cm²"]

  // Four sides of 100 mm by 20 mm, less the 86 mm² that rounding the outer corners saves, is
  // 7,914 mm². The bridge puts back 20 mm by 3.1 mm.
  tab.type("Brush", "20")
  stroke(tab, square(30.0, 25.0, 100.0))
  expect tab.texts(css(".counter strong, .counter small")) == ["73.8%", "221 of 300 cm²"]
  expect tab.attribute(css(".gauge div"), "style") == "width: 73.8%;"
}

test "even one dot takes the counter below 100%" {
  tab = open_blank_sheet()
  tab.type("Brush", "3")
  stroke(tab, [(50.0, 50.0)])
  expect tab.texts(css(".counter strong")) == ["99.9%"]
}

test "islands and both kinds of bridge are counted" {
  tab = open_blank_sheet()
  expect legend(tab) == ["0 islands", "0 automatic", "0 yours"]
  for x in [20.0, 60.0, 100.0] { stroke(tab, square(x, 40.0, 20.0)) }
  tab.click("Bridge")
  stroke(tab, [(20.0, 50.0)])
  expect legend(tab) == ["3 islands", "2 automatic", "1 yours"]
}

test "the width slider widens a bridge that's already there" {
  tab = open_blank_sheet()
  stroke(tab, square(40.0, 40.0, 40.0))
  tab.click("Bridge")
  stroke(tab, [(80.0, 60.0)])
  expect not is_cut_at(tab, 80.0, 61.5) and is_cut_at(tab, 80.0, 61.7)

  tab.type("Width", "5.5")
  expect tab.is_visible("5.5 mm") and number_of(tab, css(".bridge"), "stroke-width") == 5.5
  expect not is_cut_at(tab, 80.0, 62.75)
    and not is_cut_at(tab, 80.0, 57.25)
    and is_cut_at(tab, 80.0, 63.0)
}
