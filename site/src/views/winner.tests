import test_tabs { css, open_tab }
import ../page_helpers { fill_in, loss_slider }

with test_tabs

const twill_leads: List<Text> = [
  "Heritage Twill",
  "It would give up first place to Harbor Percale if losses rose to 1.7% a trip.",
]

test "the winner holds first place right up to the rate that its sentence gives" {
  tab = open_tab("/")
  expect tab.texts(css(".outlook"))
    == ["It would give up first place to Harbor Percale if losses rose to 1.7% a trip."]
  tab.type(loss_slider, "16")
  expect tab.texts(css(".winner h2")) == ["Heritage Twill"]
  tab.type(loss_slider, "17")
  expect tab.texts(css(".winner h2")) == ["Harbor Percale"]
  expect tab.texts(css(".outlook")) == [
    "It would give up first place to Everyday Muslin if losses rose to 6.9%, or to Heritage Twill if they fell to 1.6%.",
  ]
}

test "pressing a rate in the sentence moves the slider there" {
  tab = open_tab("/")
  tab.click("1.7%")
  tab.click("6.9%")
  expect tab.value(loss_slider) == "69" and tab.is_focused(loss_slider)
  expect tab.texts(css(".winner h2")) == ["Everyday Muslin"]
  expect tab.count(css(".winner .cutting.thread-moss")) == 1
  expect tab.count(css(".ticket.won")) == 1 and tab.count(css(".thread-moss .ticket.won")) == 1
  expect tab.texts(css(".outlook")) == [
    "It would give up first place to Harbor Percale if losses fell to 6.8%, but keeps it however high they go.",
  ]
}

test "a sheet with a gap at the front of the book leaves the same verdict as no sheet at all" {
  verdict = css(".winner h2, .outlook, .premium, .ribbon li")
  tab = open_tab("/")
  tab.type("Feel, Heritage Twill", "")
  tab.type(loss_slider, each("5", "80"))
  with_a_gap = tab.texts(verdict)
  tab.click("Remove Heritage Twill")
  expect tab.texts(verdict) == with_a_gap
  expect tab.texts(css(".ribbon li")) == ["Harbor Percale", "Everyday Muslin"]
  expect tab.count(css(".outlook button")) == 1
}

test "each of two tied winners has its own cutting, ticket, row and limit" {
  tab = open_tab("/")
  tab.type(loss_slider, "0")

  // It's the twill at a third of the price and a third of the life, so any loss puts it ahead.
  figures = [("Price", "4.50"), ("Weight", "1.75"), ("Washes survived", "100"), ("Feel", "9")]
  fill_in(tab, "Harbor Percale", figures)
  expect tab.texts(css(".outlook")) == [
    "Heritage Twill would give up first place to Harbor Percale if losses rose to 0.1% a trip.",
    "Harbor Percale keeps first place at every loss rate.",
  ]
  expect tab.count(css(".winner .cutting")) == 2 and tab.count(css(".ticket.won")) == 2
  expect tab.attribute(css(".race .thread-madder"), "style") == "--row: 1;"
  expect tab.texts(css(".ribbon .tied")) == ["Heritage Twill and Harbor Percale"]
}

test "the winner's cost is set against the cheapest" {
  tab = open_tab("/")
  expect tab.texts(css(".premium"))
    == ["It costs $13.72 more for each 1,000 uses than Everyday Muslin, the cheapest."]
  tab.type(loss_slider, "0")
  expect tab.texts(css(".premium")) == ["No sheet here is cheaper to use."]
}

test "a rate that's past the end of the slider is given too, but can't be pressed" {
  tab = open_tab("/")
  expect tab.count(css(".outlook button")) == 1
  tab.type("Price, Heritage Twill", "9")
  expect tab.texts(css(".outlook")) == ["It keeps first place at every loss rate."]
  tab.type("Price, Heritage Twill", "10")
  expect tab.count(css(".outlook button")) == 0
  expect tab.texts(css(".outlook")) == [
    "It would give up first place to Everyday Muslin if losses rose to 25.3% a trip. The slider stops at 10.0%.",
  ]
}

test "a rate at the very end of the slider can be pressed" {
  tab = open_tab("/")
  tab.type("Price, Heritage Twill", "10.48")
  tab.click("10.0%")
  expect tab.value(loss_slider) == "100"
}

test "a cheap quote that comes third doesn't change the winner" {
  tab = open_tab("/")
  tab.type(loss_slider, "19")
  verdict = tab.texts(css(".winner h2, .outlook"))
  expect verdict == [
    "Harbor Percale",
    "It would give up first place to Everyday Muslin if losses rose to 6.9%, or to Heritage Twill if they fell to 1.6%.",
  ]
  expect tab.texts(css(".race .score")) == ["82.1", "82.8", "75.0"]

  tab.click("Add a sheet")
  tab.type("Name of the plum sheet", "Bargain Poly")
  figures = [
    ("Price", "4.00"), ("Weight", "1.10"), ("Washes survived", "80"), ("Feel", "2"),
    ("Ease of ironing", "3"),
  ]
  fill_in(tab, "Bargain Poly", figures)
  expect tab.texts(css(".thread-plum .ticket")) == ["3rd place"]
  expect tab.texts(css(".winner h2, .outlook")) == verdict
  expect tab.texts(css(".race .score")) == ["68.3", "69.0", "61.2", "62.0"]
}

test "erasing a mark of a sheet that's losing doesn't change the winner" {
  tab = open_tab("/")
  tab.type("Weight given to ease of ironing", "0")
  tab.type(loss_slider, "14")
  before = tab.texts(css(".winner h2, .outlook"))
  expect before == twill_leads
  tab.type("Ease of ironing, Everyday Muslin", "")
  expect tab.texts(css(".thread-moss .ticket")) == ["Incomplete"]
  expect tab.texts(css(".winner h2, .outlook")) == before
}

test "removing the cheapest sheet raises the other scores, and leaves the verdict" {
  tab = open_tab("/")
  tab.click("Remove Everyday Muslin")
  expect tab.texts(css(".race .score")) == ["92.1", "87.0"]
  expect tab.texts(css(".winner h2, .outlook")) == twill_leads
}
