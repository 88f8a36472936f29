import test_tabs { BrowserTab, css, open_tab, role }
import ../page_helpers { loss_slider }

with test_tabs

// Returns a line's points at losses of 0%, 2% and 10%.
fn samples_of(tab: BrowserTab, thread: Str) -> List<Text> {
  drawn = tab.attribute(css(".plot polyline.thread-{thread}"), "points") else ""
  pairs = drawn.split(' ').list()
  [pairs[0], pairs[20], pairs[100]]
}

test "the score lines are drawn against their axis" {
  tab = open_tab("/")
  expect tab.texts(css(".legend li")) == ["Heritage Twill", "Harbor Percale", "Everyday Muslin"]
  expect tab.texts(css(".tick")) == ["0%", "2%", "4%", "6%", "8%", "10%"]
  expect tab.texts(css(".gridline")) == ["60", "70", "80", "90", "100"]

  // The twill scores 93.0, 81.5 and 67.5, and the muslin 73.5, 75.0 and 75.0.
  expect samples_of(tab, "indigo") == ["0.0,17.5", "20.0,46.1", "100.0,81.2"]
  expect samples_of(tab, "moss") == ["0.0,66.2", "20.0,62.5", "100.0,62.5"]
}

test "the other tabs chart the cost and the working life" {
  tab = open_tab("/")

  // The twill costs $0.3075, $0.5331 and $1.6125, over 300, 49.9 and 10 trips.
  tab.click(role(:tab, "Cost per use"))
  expect tab.texts(css(".gridline")) == ["$0.00", "$0.50", "$1.00", "$1.50", "$2.00"]
  expect samples_of(tab, "indigo") == ["0.0,84.6", "20.0,73.3", "100.0,19.4"]
  tab.click(role(:tab, "Trips made"))
  expect tab.texts(css(".gridline")) == ["0", "100", "200", "300"]
  expect samples_of(tab, "indigo") == ["0.0,0.0", "20.0,83.4", "100.0,96.7"]
}

test "the plumb line and its knots follow the slider" {
  tab = open_tab("/")
  tab.type(loss_slider, "70")
  expect tab.attribute(css(".plumb-line"), "style") == "left: 70%;"
  knot = tab.attribute(css(".knot.thread-moss"), "style") else ""
  expect knot.contains("left: 70%;") and knot.contains("top: 62.5%;")

  // The twill scores 69.35 here.
  expect (tab.attribute(css(".knot.thread-indigo"), "style") else "").contains("top: 76.6")
}

test "the ribbon shows who wins at each rate" {
  tab = open_tab("/")
  expect tab.texts(css(".ribbon li")) == ["Heritage Twill", "Harbor Percale", "Everyday Muslin"]
  percale = css(".ribbon .thread-madder")
  expect tab.attribute(percale, "data-tip") == "Harbor Percale: first from 1.7% to 6.8%"
  expect tab.attribute(css(".ribbon .thread-indigo"), "style") == "width: 16.5%;"
  expect tab.attribute(percale, "style") == "width: 52%;"
  expect tab.attribute(css(".ribbon .thread-moss"), "style") == "width: 31.5%;"

  tab.type("Weight given to cost per use", "0")
  tab.type("Weight given to feel", "0")
  expect tab.texts(css(".ribbon li")) == ["Heritage Twill and Harbor Percale"]
  tab.type("Weight given to ease of ironing", "0")
  expect tab.count(css(".ribbon li")) == 0
}
