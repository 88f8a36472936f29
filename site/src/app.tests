// The page as a whole. A test of one view is beside that view, and a subject that spans several
// has a file of its own, such as saving.tests.
import test_tabs { css, open_tab }
import ./page_helpers { cells_of, lines_of, loss_slider }

with test_tabs

// This is README.md's example.
test "a share and a hotel's count carry through to the scores, the ledger and the order" {
  tab = open_tab("/")
  tab.type("Hotels repay", "40")
  tab.type("Sheets missing, Airport Lodge", "1643")
  tab.click("1.9%, your overall rate")
  expect tab.texts(css(".race .score")) == ["85.6", "84.7", "75.0"]
  expect tab.texts(css(".winner h2, .outlook")) == [
    "Heritage Twill",
    "It would give up first place to Harbor Percale if losses rose to 2.2% a trip.",
  ]
  expect lines_of(tab, ".ledger")[2]
    == "Heritage Twill | 52.5 | $45.00 | $212.32 | −$102.60 | $262.50 | $417.22"
  expect tab.texts(css(".slip p"))
    == ["Order 166 cases of Heritage Twill: 3,984 sheets, for $53,784.00."]
  expect cells_of(tab, ".orders")[0][5] == "$86,781"
}

test "with no complete sheet, no weight and no hotel, each part of the page says what it needs" {
  tab = open_tab("/")
  for title in ["Heritage Twill", "Harbor Percale", "Everyday Muslin"] {
    tab.type("Feel, {title}", "")
  }

  for thing in ["cost per use", "feel", "ease of ironing"] {
    tab.type("Weight given to {thing}", "0")
  }

  for name in ["The Grand", "Quayside Inn", "Airport Lodge"] { tab.click("Remove {name}") }
  expect tab.texts(css(".outlook, .plot p, .slip p")) == [
    "A sheet needs all five of its figures before it can win.",
    "Each complete sheet gets a line here.",
    "There’s no order to recommend yet. "
      + "It needs a hotel’s counts, a complete sheet and some weight on cost, feel or ironing.",
  ]
}

test "random clicking and typing never breaks the page" {
  set_time_limit(120s)
  open_tab("/").run_random_steps(150)
}

test "a full book with a long name fits a small phone" {
  tab = open_tab("/")
  tab.resize(320, 700)
  tab.click("Add a sheet")
  tab.type("Name of the indigo sheet", "W".repeat(40))
  expect not tab.overflows_horizontally(css("html"))
}

test "on a phone, the slider stays under the finger as the winner changes" {
  tab = open_tab("/")
  tab.resize(each(320, 390), 800)
  tops = ["5", "20", "60"].map(loss => {
    tab.type(loss_slider, loss)
    tab.bounding_box(css("#loss")).y
  })

  expect tops.min() == tops.max()
}
