import test_tabs { BrowserTab, css, open_tab }
import ../page_helpers { fill_in, loss_slider }

with test_tabs

fn style_of(tab: BrowserTab, selector: Str) -> Text {
  tab.attribute(css(selector), "style") else ""
}

test "the samples are ranked, and the one with a gap is left out" {
  tab = open_tab("/")
  expect tab.texts(css(".race .place")) == ["1st", "2nd", "3rd", "–"]
  expect tab.texts(css(".race .score")) == ["91.6", "86.4", "75.0"]
  expect tab.texts(css(".race .cost"))
    == ["$0.349 a use", "$0.341 a use", "$0.336 a use", "incomplete"]
}

test "as losses rise, the sturdy favorite slides down behind the cheap sheet" {
  tab = open_tab("/")
  expect style_of(tab, ".race .thread-indigo") == "--row: 0;"
  tab.type(loss_slider, "80")
  expect tab.is_visible("8.0%") and tab.is_visible("Of 1,000 sent out, 80 never come back.")
  expect tab.texts(css(".race .place")) == ["3rd", "2nd", "1st", "–"]
  expect tab.texts(css(".race .score")) == ["68.6", "74.3", "75.0"]
  expect style_of(tab, ".race .thread-moss") == "--row: 0;"
  expect style_of(tab, ".race .thread-indigo") == "--row: 2;"
  expect style_of(tab, ".race .thread-ochre") == "--row: 3;"
}

test "a bar has a length for each part of the score" {
  tab = open_tab("/")
  tab.type(loss_slider, "0")
  expect style_of(tab, ".race .thread-indigo .for-cost") == "width: 50%;"
  expect style_of(tab, ".race .thread-indigo .for-feel") == "width: 27%;"
  expect style_of(tab, ".race .thread-indigo .for-ironing") == "width: 16%;"
}

fn widths_of(tab: BrowserTab, thread: Str) -> Text {
  ["cost", "feel", "ironing"]
    .map(part => style_of(tab, ".race .thread-{thread} .for-{part}").replace("width: ", ""))
    .join(" ")
}

test "each doubling of cost takes off 50 with no floor, and the bars and the chart follow" {
  tab = open_tab("/")
  tab.click("Start afresh")
  tab.click("Clear them")
  for _ in 0..3 { tab.click("Add a sheet") }
  tab.type(loss_slider, "0")
  threads = ["indigo", "madder", "moss", "ochre", "plum"]
  for at, price in ["5", "25", "65", "145", "305"] {
    figures = [
      ("Price", price),
      ("Weight", "1"),
      ("Washes survived", "100"),
      ("Feel", "10"),
      ("Ease of ironing", "10"),
    ]
    fill_in(tab, "Unnamed {threads[at]} sheet", figures)
  }

  expect tab.texts(css(".race .cost"))
    == ["$0.200 a use", "$0.400 a use", "$0.800 a use", "$1.600 a use", "$3.200 a use"]
  expect tab.texts(css(".race .score")) == ["100.0", "75.0", "50.0", "25.0", "0.0"]
  expect threads.map(thread => widths_of(tab, thread))
    == ["50%; 30%; 20%;", "25%; 30%; 20%;", "0%; 30%; 20%;", "0%; 15%; 10%;", "0%; 0%; 0%;"]

  tab.type("Weight given to feel", "0")
  tab.type("Weight given to ease of ironing", "0")
  expect tab.texts(css(".race .score")) == ["100.0", "50.0", "0.0", "−50.0", "−100.0"]
  expect tab.texts(css(".race .place")) == ["1st", "2nd", "3rd", "4th", "5th"]
  expect threads.map(thread => widths_of(tab, thread))
    == ["100%; 0%; 0%;", "50%; 0%; 0%;", "0%; 0%; 0%;", "0%; 0%; 0%;", "0%; 0%; 0%;"]
  expect tab.texts(css(".gridline")) == ["−200", "−100", "0", "100"]
  expect style_of(tab, ".knot.thread-plum").contains("top: 66.6")
}

test "a score below −1,000 fits its column on a phone, and every bar has the same room" {
  tab = open_tab("/")
  tab.resize(390, 800)
  entries = [
    ("Weight given to feel", "0"), ("Weight given to ease of ironing", "0"),
    ("Price, Harbor Percale", "999.99"), ("Washes survived, Harbor Percale", "1"),
    ("Price, Heritage Twill", "0.01"), ("Weight, Heritage Twill", "0.001"),
  ]
  for (field, text) in entries { tab.type(field, text) }
  score = css(".race .thread-madder .score")
  expect tab.texts(score) == ["−1007.8"] and not tab.overflows_horizontally(score)
  expect tab.bounding_box(css(".race .thread-madder .bar")).width
    == tab.bounding_box(css(".race .thread-indigo .bar")).width
}
