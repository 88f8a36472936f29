import test_tabs { BrowserTab, css, open_tab }

with test_tabs

fn style_of(tab: BrowserTab, selector: Str) -> Text {
  tab.attribute(css(selector), "style") else ""
}

test "the samples are ranked, and the one with a gap is left out" {
  tab = open_tab("/")
  expect tab.texts(css(".race .place")) == ["1st", "2nd", "3rd", "–"]
  expect tab.texts(css(".race .score")) == ["91.0", "86.2", "75.0"]
  expect tab.texts(css(".race .cost"))
    == ["$0.349 a use", "$0.341 a use", "$0.336 a use", "incomplete"]
}

test "as losses rise, the sturdy favorite slides down behind the cheap sheet" {
  tab = open_tab("/")
  expect style_of(tab, ".race .thread-indigo") == "--row: 0;"
  tab.type("Sheets that vanish on each trip", "60")
  expect tab.is_visible("6.0%") and tab.is_visible("Of 1,000 sent out, 60 never come back.")
  expect tab.texts(css(".race .place")) == ["3rd", "2nd", "1st", "–"]
  expect tab.texts(css(".race .score")) == ["69.7", "73.5", "75.0"]
  expect style_of(tab, ".race .thread-moss") == "--row: 0;"
  expect style_of(tab, ".race .thread-indigo") == "--row: 2;"
  expect style_of(tab, ".race .thread-ochre") == "--row: 3;"
}

test "a bar has a length for each part of the score" {
  tab = open_tab("/")
  tab.type("Sheets that vanish on each trip", "0")
  expect style_of(tab, ".race .thread-indigo .for-cost") == "width: 50%;"
  expect style_of(tab, ".race .thread-indigo .for-feel") == "width: 27%;"
  expect style_of(tab, ".race .thread-indigo .for-ironing") == "width: 16%;"
}
