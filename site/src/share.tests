// What the share that hotels repay changes across the page. Its field and its column are tested
// with the ledger.
import test_tabs { css, open_tab }
import ./page_helpers { cells_of, loss_slider }

with test_tabs

test "the scores, the sentences and the running costs follow the share, and the order doesn't" {
  tab = open_tab("/")
  expect tab.texts(css(".race .score")) == ["91.6", "86.4", "75.0"]
  expect tab.has_text(css(".outlook"), "if losses rose to 1.7% a trip.")
  tab.type("Hotels repay", "40")
  expect tab.texts(css(".race .score")) == ["93.0", "87.0", "74.8"]
  expect tab.texts(css(".winner h2, .outlook, .premium")) == [
    "Heritage Twill",
    "It would give up first place to Harbor Percale if losses rose to 2.2% a trip.",
    "No sheet here is cheaper to use.",
  ]
  expect tab.is_visible("Order 56 cases of Heritage Twill: 1,344 sheets, for $18,144.00.")
  expect cells_of(tab, ".orders").map(row => row[5]) == ["$67,037", "$67,107", "$67,344"]
  expect tab.texts(css(".thread-ochre .ticket")) == ["Incomplete"]
}

test "a share can change the winner, a hotel's winner and the chart" {
  muslin = css(".ribbon .thread-moss")
  tab = open_tab("/")
  tab.type(loss_slider, "20")
  tab.type("Sheets missing, Airport Lodge", "208")
  expect tab.texts(css(".winner h2")) == ["Harbor Percale"]
  expect tab.texts(css(".finding"))[2] == "Harbor Percale"
  expect tab.attribute(muslin, "data-tip") == "Everyday Muslin: first from 6.9% to 10.0%"

  tab.type("Hotels repay", "40%")
  expect tab.texts(css(".winner h2")) == ["Heritage Twill"]
  expect tab.texts(css(".finding"))[2] == "Heritage Twill"
  expect tab.attribute(muslin, "data-tip") == "Everyday Muslin: first from 9.5% to 10.0%"
  expect tab.texts(css(".race .score")) == ["85.0", "84.5", "75.0"]
  expect cells_of(tab, ".ledger").map(row => "{row[0]} {row[4]} {row[6]}") == [
    "Everyday Muslin −$47.20 $340.88",
    "Harbor Percale −$73.60 $365.26",
    "Heritage Twill −$108.00 $425.13",
  ]
  expect tab.is_visible("Order 174 cases of Heritage Twill: 4,176 sheets, for $56,376.00.")
}
