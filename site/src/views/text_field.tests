import random
import test_tabs { BrowserTab, css, open_tab }

with test_tabs

const washes = "Washes survived, Harbor Percale"
const price = "Price, Heritage Twill"

test "undo brings back a figure that was written over and tidied, and leaves the others alone" {
  tab = open_tab("/")
  for (field, sample, typed, tidied) in [
    (price, "13.50", "12", "12.00"),
    ("Sheets sent, The Grand", "62,400", "50000", "50,000"),
    ("Washing costs you", "0.09", "0.1", "0.10"),
    ("Hotels repay", "0", "40%", "40"),
  ] {
    tab.type(washes, "200")
    before = tab.screen()
    tab.type(field, typed)
    tab.press("tab")
    expect tab.value(field) == tidied
    tab.click(field)
    for _ in 0..3 { tab.press("ctrl+z") }
    expect tab.value(field) == sample and tab.value(washes) == "200"
    expect tab.texts(css(".race .thread-indigo .cost")) == ["$0.349 a use"]
    tab.reload()
    expect tab.screen() == before
  }
}

// One field of each kind. The names are those that no other label here has in it.
const fields: List<Text> = [
  price,
  washes,
  "Weight, Heritage Twill",
  "Feel, Harbor Percale",
  "Sheets in a case, Regent Sateen",
  "Washing costs you",
  "Hotels repay",
  "Sheets sent, The Grand",
  "Sheets missing, Quayside Inn",
  "The order must last",
  "Name of the moss sheet",
  "Name of hotel 3",
]

test "in any order of edits, undo brings back what its own field held, and touches no other" {
  set_time_limit(240s)

  tab = open_tab("/")
  start = tab.screen()
  var rng = random.new(1)
  var held = fields.map(field => List.filled(1, tab.value(field)))

  // Each field is written over twice and undone three times, so the last has nothing to undo.
  var turns = List.filled_by(5 * fields.size, i => i % fields.size)
  rng.shuffle(edit turns)
  var texts_left = List.filled(fields.size, 2)
  for at in turns {
    if texts_left[at] > 0 {
      tab.type(fields[at], [["", "oops", "07"][rng.below(3)], "4"][texts_left[at] - 1])
      tab.press("tab")
      texts_left[at] -= 1
      held[at].push(tab.value(fields[at]))
    } else {
      tab.press_in(fields[at], "ctrl+z")
      if held[at].size > 1 { _ = held[at].pop() }
    }

    expect fields.map(field => tab.value(field)) == held.map(texts => texts[texts.size - 1])
  }

  tab.reload()
  expect tab.screen() == start
}
