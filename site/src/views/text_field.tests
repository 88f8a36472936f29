import test_tabs { BrowserTab, css, open_tab }

with test_tabs

const washes = "Washes survived, Harbor Percale"
const price = "Price, Heritage Twill"

test "undo brings back a figure that was written over and tidied, and leaves the others alone" {
  tab = open_tab("/")
  for (field, sample, typed, tidied) in [
    (price, "13.50", "12", "12.00"),
    ("Sheets sent, The Grand", "62,400", "50000", "50,000"),
    ("Washing costs you", "0.09", "0.1", "0.10"),
    ("Hotels repay", "0", "40%", "40"),
  ] {
    tab.type(washes, "200")
    before = tab.screen()
    tab.type(field, typed)
    tab.press("tab")
    expect tab.value(field) == tidied
    tab.click(field)
    for _ in 0..3 { tab.press("ctrl+z") }
    expect tab.value(field) == sample and tab.value(washes) == "200"
    expect tab.texts(css(".race .thread-indigo .cost")) == ["$0.349 a use"]
    tab.reload()
    expect tab.screen() == before
  }
}
