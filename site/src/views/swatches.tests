import test_tabs { css, open_tab }
import ../page_helpers { sample_titles }

with test_tabs

test "each swatch gives its place, cost and working life, or what it lacks" {
  tab = open_tab("/")
  expect tab.texts(css(".ticket")) == ["1st place", "2nd place", "3rd place", "Incomplete"]
  expect tab.texts(css(".outcome")) == [
    "$0.349 a use over 155.5 trips, at 0.5% lost",
    "$0.341 a use over 84.8 trips, at 0.5% lost",
    "$0.336 a use over 44.3 trips, at 0.5% lost",
    "It can’t win until you enter its washes survived.",
  ]
}

test "filling the last gap brings a sheet into the running" {
  tab = open_tab("/")
  tab.type("Washes survived, Regent Sateen", "140")
  expect tab.texts(css(".ticket")) == ["1st place", "2nd place", "4th place", "3rd place"]
  expect tab.texts(css(".thread-ochre .outcome strong")) == ["$0.428 a use"]
}

test "a fifth sheet lists all that it lacks, and can then come fifth" {
  tab = open_tab("/")
  tab.type("Washes survived, Regent Sateen", "140")
  tab.click("Add a sheet")
  expect tab.texts(css(".thread-plum .outcome")) == [
    "It can’t win until you enter its price, weight, washes survived, feel and ease of ironing.",
  ]
  for figure in Figure.all { tab.type("{figure.label}, Unnamed plum sheet", "1") }
  expect tab.texts(css(".ticket"))
    == ["1st place", "2nd place", "4th place", "3rd place", "5th place"]
}

test "clearing any one of the winner's figures takes its win away" {
  tab = open_tab("/")
  label = each("Price", "Weight", "Washes survived", "Feel", "Ease of ironing")
  tab.type("{label}, Heritage Twill", "")
  expect tab.texts(css(".ticket")) == ["Incomplete", "1st place", "2nd place", "Incomplete"]
  expect tab.texts(css(".winner h2")) == ["Harbor Percale"]
  expect tab.texts(css(".thread-indigo .outcome"))
    == ["It can’t win until you enter its {label.lower_ascii()}."]
}

test "each field changes its own figure of its own sheet, and no other" {
  set_time_limit(120s)

  labels = ["Price", "Weight", "Washes survived", "Feel", "Ease of ironing"]
  fields = sample_titles.flat_map(title => labels.map(label => "{label}, {title}"))
  tab = open_tab("/")
  var expected = fields.map(field => tab.value(field))
  for at, field in fields {
    tab.type(field, "3")
    tab.press("tab")
    expected[at] = if field.starts_with("Price") or field.starts_with("Weight") {
      "3.00"
    } else {
      "3"
    }

    expect fields.map(other => tab.value(other)) == expected
  }
}

test "a mistyped figure stays in its field with advice, and counts as missing" {
  tab = open_tab("/")
  tab.type("Price, Heritage Twill", "13.5o")
  tab.press("tab")
  expect tab.value("Price, Heritage Twill") == "13.5o"
  expect tab.texts(css(".field p"))
    == ["Enter a number from 0.01 to 999.99, with up to 2 decimals."]
  expect tab.texts(css(".winner h2")) == ["Harbor Percale"]
  tab.type("Price, Heritage Twill", "13.")
  expect tab.value("Price, Heritage Twill") == "13." and tab.count(css(".field p")) == 0
  tab.press("tab")
  expect tab.value("Price, Heritage Twill") == "13.00"
  expect tab.texts(css(".winner h2")) == ["Heritage Twill"]
}

test "a price that's pasted with a no-break space still counts" {
  tab = open_tab("/")
  tab.type("Price, Heritage Twill", each("13.50\u{a0}", "\u{202f}13.50", "\u{feff}$13.50"))
  expect tab.texts(css(".winner h2")) == ["Heritage Twill"]
  expect tab.texts(css(".thread-indigo .outcome strong")) == ["$0.349 a use"]
}

test "a sheet needs no name to win" {
  tab = open_tab("/")
  tab.type("Name of the indigo sheet", " ")
  expect tab.texts(css(".winner h2")) == ["Unnamed indigo sheet"]
}

test "with no complete sheet, there's no winner" {
  tab = open_tab("/")
  for name in ["Heritage Twill", "Harbor Percale", "Everyday Muslin"] {
    tab.type("Feel, {name}", "")
  }

  expect tab.texts(css(".winner h2")) == ["No winner yet"]
  expect tab.is_visible("A sheet needs all five of its figures before it can win.")
}

test "in a book of dollars, a price in euros is refused" {
  tab = open_tab("/")
  tab.type("Price, Heritage Twill", "€13.50")
  expect tab.texts(css(".field p"))
    == ["Your figures aren’t converted, so enter this one in dollars."]
  expect tab.texts(css(".thread-indigo .ticket")) == ["Incomplete"]
  expect tab.texts(css(".winner h2")) == ["Harbor Percale"]
}

test "a price may have a space after its sign" {
  tab = open_tab("/")
  tab.type("Price, Heritage Twill", "€13.50")
  tab.type("Price, Heritage Twill", "$ 13.50")
  expect tab.texts(css(".winner h2, .race .thread-indigo .score")) == ["Heritage Twill", "91.6"]
}

test "a weight can't have a currency's sign" {
  tab = open_tab("/")
  tab.type("Weight, Harbor Percale", "$1.55")
  expect tab.texts(css(".thread-madder .ticket")) == ["Incomplete"]
}

test "switching a price to a dozen keeps its figure and its limit" {
  tab = open_tab("/")
  tab.type("Each or a dozen, Harbor Percale", "a dozen")
  expect tab.value("Price, Harbor Percale") == "9.20"
  expect tab.texts(css(".outcome strong")) == ["$0.349 a use", "$0.242 a use", "$0.336 a use"]
  tab.type("Price, Harbor Percale", "1000")
  expect tab.texts(css(".field p"))
    == ["Enter a number from 0.01 to 999.99, with up to 2 decimals."]
}

test "$110 a dozen is saved, and costs less than $9.17 each" {
  total = css(".ledger tr:has(.thread-madder) strong")
  tab = open_tab("/")
  tab.type("Price, Harbor Percale", "110")
  tab.type("Each or a dozen, Harbor Percale", "a dozen")
  tab.reload()
  expect tab.value("Each or a dozen, Harbor Percale") == "dozen" and tab.texts(total) == ["$340.64"]
  tab.type("Each or a dozen, Harbor Percale", "each")
  tab.type("Price, Harbor Percale", "9.17")
  expect tab.texts(total) == ["$340.68"]
}

test "a case's size is saved, and a sheet without one is still complete" {
  fields = sample_titles.map(title => "Sheets in a case, {title}")
  tab = open_tab("/")
  expect fields.map(field => tab.value(field)) == ["24", "36", "60", ""]
  for at, text in ["1000", "", "999"] { tab.type(fields[at], text) }
  expect tab.texts(css(".field p"))
    == ["Enter a whole number from 1 to 999. Until then, it’s sold singly."]
  tab.reload()
  expect fields.map(field => tab.value(field)) == ["", "", "999", ""]
  expect tab.texts(css(".race .score")) == ["91.6", "86.4", "75.0"]
  expect tab.texts(css(".swatch .blank .label")) == ["Washes survived"]
}
