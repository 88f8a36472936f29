import test_tabs { css, open_tab }
import ../page_helpers { loss_slider }

with test_tabs

test "each weight changes its own part of the score" {
  tab = open_tab("/")
  tab.type("Weight given to cost per use", "10")
  tab.type("Weight given to feel", "1")
  tab.type("Weight given to ease of ironing", "4")
  expect tab.texts(css(".share")) == ["67% of the score", "7% of the score", "27% of the score"]
  expect tab.texts(css(".race .score")) == ["92.1", "91.9", "83.3"]
}

test "with cost at zero, neither price nor losses move the scores" {
  tab = open_tab("/")
  tab.type("Weight given to cost per use", "0")
  expect tab.texts(css(".share")) == ["ignored", "60% of the score", "40% of the score"]
  expect tab.texts(css(".race .score")) == ["86.0", "74.0", "50.0"]
  tab.type("Price, Heritage Twill", "999")
  tab.type(loss_slider, "100")
  expect tab.texts(css(".race .score")) == ["86.0", "74.0", "50.0"]
}

test "sheets that tie share first place, and each has a sentence" {
  tab = open_tab("/")
  tab.type("Weight given to cost per use", "0")
  tab.type("Weight given to feel", "0")
  expect tab.is_visible("Tied for first")
  expect tab.texts(css(".winner h2")) == ["Heritage Twill and Harbor Percale"]
  expect tab.texts(css(".race .place")) == ["1st", "1st", "3rd", "–"]
  expect tab.texts(css(".outlook")) == [
    "Heritage Twill keeps first place at every loss rate, since cost per use is weighted at zero.",
    "Harbor Percale keeps first place at every loss rate, since cost per use is weighted at zero.",
  ]
}

test "a missing mark keeps a sheet out even when it's weighted at zero" {
  tab = open_tab("/")
  tab.type("Weight given to feel", "0")
  tab.type("Feel, Harbor Percale", "")
  expect tab.texts(css(".ticket")) == ["1st place", "Incomplete", "2nd place", "Incomplete"]
}

test "any one weight is enough to rank the sheets" {
  (kept, places) = each(
    ("cost per use", "3rd 2nd 1st –"),
    ("feel", "1st 2nd 3rd –"),
    ("ease of ironing", "1st 1st 3rd –"),
  )
  tab = open_tab("/")
  for name in ["cost per use", "feel", "ease of ironing"] {
    tab.type("Weight given to {name}", if name == kept { "1" } else { "0" })
  }

  expect tab.texts(css(".race .place")).join(" ") == places
}

test "with everything at zero, nothing wins" {
  tab = open_tab("/")
  expect tab.count(css(".ticket.won")) == 1
  for name in ["cost per use", "feel", "ease of ironing"] {
    tab.type("Weight given to {name}", "0")
  }

  expect tab.texts(css(".winner h2")) == ["No winner yet"] and tab.count(css(".ticket.won")) == 0
  expect tab.is_visible(
    "Everything is weighted at zero. Give some weight to cost, feel or ironing."
  )
  expect tab.texts(css(".ticket")) == ["Not ranked", "Not ranked", "Not ranked", "Incomplete"]
  expect tab.texts(css(".race .place")) == ["–", "–", "–", "–"]
}
