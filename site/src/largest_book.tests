// The page with its figures at their limits.
import json
import test_tabs { css, open_tab }
import ./book { Book }
import ./cost { Tariff }
import ./hotel { Hotel }
import ./hotels { Hotels }
import ./page_helpers { cells_of, fill_in, loss_slider }
import ./sheet { Sheet, Thread }

with test_tabs

fn largest_book() -> Book {
  var largest = Book.of_samples()
  largest.set_tariff(Tariff { washing: 20_000, drying: 20_000 })
  for thread in Thread.all {
    _ = largest.remove(thread)
    _ = largest.insert(Sheet {
      thread,
      name: "Heritage Twill",
      price: 99_999,
      weight: 20_000,
      washes: 1,
      feel: 10,
      ironing: 10,
      case_size: 1,
    })
  }

  largest.hotels = Hotels()
  for i in 0..40 {
    _ = largest.hotels.insert(Hotel { sent: 9_999_999, missing: 9_999_999 - i })
  }

  largest.weeks.counted = 1
  largest.weeks.to_last = 104
  largest
}

test "with 40 hotels and every figure at its limit, the order is exact and no figure is cut off" {
  set_time_limit(120s)

  tab = open_tab("/")
  tab.store(:local, "book", json.encode(largest_book()))
  all = "41,599,995,840"
  expect tab.texts(css(".demand strong")) == ["{all} uses"]
  expect cells_of(tab, ".orders")[0][1..]
    == [all, all, all, "$41,599,579,840,041.60", "$74,879,576,512,042"]
  for width in [320, 390, 860, 880, 900, 1024, 1280] {
    tab.resize(width, 800)
    boxes = [
      css("html"),
      css(".hotels"),
      css(".orders"),
      "Sheets sent, Hotel 40",
      "Price, Heritage Twill (plum)",
    ]
    expect (width, boxes.filter(box => tab.overflows_horizontally(box))) == (width, [])
  }
}

test "with a share, the ledger's widest figures aren't cut off" {
  set_time_limit(120s)

  var largest = largest_book()
  largest.set_tariff(Tariff { ..largest.comparison.tariff, share: 100 })
  largest.enter_figure(:indigo, :washes, "999")
  largest.enter_figure(:madder, :washes, "3")
  tab = open_tab("/")
  tab.store(:local, "book", json.encode(largest))
  tab.type(loss_slider, "100")
  expect cells_of(tab, ".ledger")[0][2..]
    == ["$1,000.99", "$98,998.10", "−$98,998.10", "$800,000.00", "$801,000.99"]
  for width in [320, 390, 720, 740, 770, 800, 844, 860, 880, 900, 1024, 1280] {
    tab.resize(width, 800)
    boxes = [css("html"), css(".ledger"), css(".rates"), "Hotels repay"]
    expect (width, boxes.filter(box => tab.overflows_horizontally(box))) == (width, [])
  }
}

test "five long-lived sheets that tie at every rate, which is the most work the page can have" {
  tab = open_tab("/")
  tab.click("Add a sheet")
  figures = [
    ("Washes survived", "999"), ("Price", "999.99"), ("Weight", "20"), ("Feel", "10"),
    ("Ease of ironing", "10"),
  ]
  for title in tab.texts(css(".race .title")) { fill_in(tab, title, figures) }
  expect tab.texts(css(".race .cost")) == List.filled(5, Text("$8.034 a use"))
  tab.type(loss_slider, "100")
  expect tab.texts(css(".race .cost")) == List.filled(5, Text("$102.999 a use"))
  expect tab.texts(css(".outlook")).count(it => it.ends_with("at every loss rate.")) == 5
}
