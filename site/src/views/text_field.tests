import random
import test_tabs { css, open_tab }

with test_tabs

const washes = "Washes survived, Harbor Percale"
const price = "Price, Heritage Twill"

test "undo brings back a figure that was written over and tidied, and leaves the others alone" {
  tab = open_tab("/")
  for (field, sample, typed, tidied) in [
    (price, "13.50", "12", "12.00"),
    ("Sheets sent, The Grand", "62,400", "50000", "50,000"),
    ("Washing costs you", "0.09", "0.1", "0.10"),
    ("Hotels repay", "0", "40%", "40"),
  ] {
    tab.type(washes, "200")
    before = tab.screen()
    tab.type(field, typed)
    tab.press("tab")
    expect tab.value(field) == tidied
    tab.click(field)
    for _ in 0..3 { tab.press("ctrl+z") }
    expect tab.value(field) == sample and tab.value(washes) == "200"
    expect tab.texts(css(".race .thread-indigo .cost")) == ["$0.349 a use"]
    tab.reload()
    expect tab.screen() == before
  }
}

// One field of each kind. The names are those that no other label here has in it.
const fields: List<Text> = [
  price,
  washes,
  "Weight, Heritage Twill",
  "Feel, Harbor Percale",
  "Sheets in a case, Regent Sateen",
  "Washing costs you",
  "Hotels repay",
  "Sheets sent, The Grand",
  "Sheets missing, Quayside Inn",
  "The order must last",
  "Name of the moss sheet",
  "Name of hotel 3",
]

test "in any order of edits, undo brings back what its own field held, and touches no other" {
  set_time_limit(240s)

  tab = open_tab("/")
  start = tab.screen()
  var rng = random.new(1)
  var held = fields.map(field => List.filled(1, tab.value(field)))

  // Each field is written over twice and undone three times, so the last has nothing to undo.
  var turns = List.filled_by(5 * fields.size, i => i % fields.size)
  rng.shuffle(edit turns)
  var texts_left = List.filled(fields.size, 2)
  for at in turns {
    if texts_left[at] > 0 {
      tab.type(fields[at], [["", "oops", "07"][rng.below(3)], "4"][texts_left[at] - 1])
      tab.press("tab")
      texts_left[at] -= 1
      held[at].push(tab.value(fields[at]))
    } else {
      tab.press_in(fields[at], "ctrl+z")
      if held[at].size > 1 { _ = held[at].pop() }
    }

    expect fields.map(field => tab.value(field)) == held.map(texts => texts[texts.size - 1])
  }

  tab.reload()
  expect tab.screen() == start
}

test "without leaving a field, each figure that's written over or erased is a step" {
  tab = open_tab("/")
  tab.type(price, "12.25")
  tab.type(price, "15")
  for key in ["backspace", "backspace", "1", "1"] { tab.press(key) }
  keys = ["ctrl+z", "ctrl+z", "ctrl+z", "ctrl+z", "ctrl+shift+z", "ctrl+y"]
  shown = keys.map(key => {
    tab.press(key)
    tab.value(price)
  })

  expect shown == ["15", "12.25", "13.50", "13.50", "12.25", "15"]
}

test "outside any field, undo goes to the one that was edited last" {
  tab = open_tab("/")
  tab.set_reduced_motion(true)  // This takes the test to Chromium, whose own undo it needs.
  tab.type(washes, "200")
  tab.type(price, "12")
  tab.press("tab")
  for _ in 0..4 { tab.press("ctrl+z") }
  expect tab.is_focused(price) and tab.value(price) == "13.50" and tab.value(washes) == "200"
}

test "a refused rate falls back on the one that undo brought back" {
  rate = "Washing costs you"
  tab = open_tab("/")
  tab.type(rate, "0.1")
  tab.press("tab")
  tab.press_in(rate, "ctrl+z")
  tab.type(rate, "oops")
  expect tab.has_text(css(".field p"), "it stays at 0.09.")
}

test "undo doesn't erase what another tab has since entered" {
  (first, second) = (open_tab("/"), open_tab("/"))
  first.type(price, "12")
  second.type(price, "11")
  first.press_in(price, "ctrl+z")
  expect first.value(price) == "11.00" and second.value(price) == "11"
}
