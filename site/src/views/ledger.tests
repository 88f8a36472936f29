import test_tabs { css, open_blank_tab, open_tab, role }
import ../page_helpers { cells_of, lines_of, loss_slider }

with test_tabs

const share = "Hotels repay"

test "the ledger splits the cost of a thousand uses, with the cheapest sheet first" {
  tab = open_tab("/")
  tab.type(loss_slider, "20")
  expect tab.is_visible("The cost of 1,000 uses, with 2.0% lost on each trip.")
  expect lines_of(tab, ".ledger") == [
    "Everyday Muslin | 31.8 | $118.00 | $67.58 | $202.50 | $388.08",
    "Harbor Percale | 44.6 | $83.64 | $122.72 | $232.50 | $438.86",
    "Heritage Twill | 49.9 | $45.00 | $225.63 | $262.50 | $533.13",
  ]
  tab.click(role(:button, "Wearing out"))
  expect tab.texts(css(".ledger .sheet")) == ["Heritage Twill", "Harbor Percale", "Everyday Muslin"]
}

test "both rates are charged by weight" {
  tab = open_tab("/")
  tab.type(loss_slider, "0")
  tab.type("Washing costs you", "0.3")
  tab.type("Drying costs you", "0.125")
  tab.press("enter")
  expect tab.texts(css(".ledger strong")) == ["$691.75", "$742.39", "$788.75"]
  tab.reload()
  expect tab.value("Washing costs you") == "0.30" and tab.value("Drying costs you") == "0.125"
}

test "washing can't be left out, and the old rate stands" {
  tab = open_tab("/")
  totals = tab.texts(css(".ledger strong"))
  tab.type("Washing costs you", "15")
  tab.type("Washing costs you", each("", "0", "-1", "150"))
  tab.press("tab")
  expect tab.texts(css(".ledger strong")) == totals
  expect tab.texts(css(".field p"))
    == ["Enter a number from 0.001 to 20.00, with up to 3 decimals. Until then, it stays at 0.09."]
}

test "a rate is kept even if the cursor never leaves its field" {
  tab = open_tab("/")
  tab.type("Washing costs you", "0.50")
  tab.reload()
  expect tab.value("Washing costs you") == "0.50"
}

test "a new rate counts when a finger drags the slider, which leaves the cursor where it was" {
  tab = open_blank_tab()
  tab.add_touch_screen()
  tab.visit("/")
  tab.type("Washing costs you", "0.50")
  tab.finger_down(css("#loss"), 40, 18)
  tab.finger_move(css("#loss"), 0, 18)
  tab.finger_up()
  expect tab.value(loss_slider) == "0"

  // The muslin's is $118.00 for wear, and 1,350 lb at $0.56.
  expect tab.texts(css(".ledger strong")) == ["$874.00", "$951.64", "$1,025.00"]
}

test "a refused rate doesn't bring back one that another tab has since replaced" {
  (first, second) = (open_tab("/"), open_tab("/"))
  first.type("Washing costs you", "3")
  second.type("Washing costs you", "7")
  second.press("tab")
  first.type("Washing costs you", "oops")
  expect second.value("Washing costs you") == "7.00"
}

test "a rate that's typed a key at a time leaves none of its first digits behind" {
  tab = open_tab("/")
  totals = tab.texts(css(".ledger strong"))
  tab.type("Washing costs you", "")
  for digit in ["1", "5", "0"] { tab.press(digit) }
  expect tab.value("Washing costs you") == "150" and tab.texts(css(".ledger strong")) == totals
  tab.press("backspace")
  tab.reload()
  expect tab.value("Washing costs you") == "15.00"
}

test "a refused share leaves the earlier one standing, and says so" {
  tab = open_tab("/")
  tab.type(share, "25")
  tab.press("tab")
  for text in ["101", "12.5", "-5", "$25", ""] {
    tab.type(share, text)
    expect tab.texts(css(".field p"))
      == ["Enter a whole number from 0 to 100. Until then, it stays at 25."]
    expect tab.has_text(css(".outlook"), "if losses rose to 2.0% a trip.")
  }

  // The 1 and the 10 that are typed on the way don't stay behind.
  for digit in ["1", "0", "1"] { tab.press(digit) }
  tab.reload()
  expect tab.value(share) == "25"
}

test "two tabs have the same share, and a new rate doesn't disturb it" {
  (first, second) = (open_tab("/"), open_tab("/"))
  first.type(share, "oops")
  second.type(share, "40%")
  expect first.value(share) == "40"
  first.type("Washing costs you", "0.10")
  expect second.value(share) == "40" and second.value("Washing costs you") == "0.10"
  for tab in [first, second] {
    expect tab.texts(css(".ledger strong")) == ["$337.27", "$338.13", "$339.79"]
  }
}

test "the ledger only has Repaid, and its note, while the share isn't 0" {
  tab = open_tab("/")
  expect tab.value(share) == "0" and not tab.screen().contains("Repaid")
  tab.type(share, "40")
  expect tab.texts(css(".ledger thead th")) == [
    "Sheet", "Trips made", "Wearing out", "Going missing", "Repaid", "Washing and drying", "In all",
  ]
  expect lines_of(tab, ".ledger") == [
    "Heritage Twill | 155.5 | $45.00 | $41.79 | −$27.00 | $262.50 | $322.29",
    "Harbor Percale | 84.8 | $83.64 | $24.89 | −$18.40 | $232.50 | $322.63",
    "Everyday Muslin | 44.3 | $118.00 | $15.07 | −$11.80 | $202.50 | $323.77",
  ]
  expect tab.has_text(css(".method"), "“Repaid” is what’s taken off")

  // When the column goes, its order gives way to the usual one.
  tab.click(role(:button, "Repaid"))
  expect tab.texts(css(".ledger .sheet")) == ["Heritage Twill", "Harbor Percale", "Everyday Muslin"]
  tab.type(share, "0")
  expect not tab.screen().contains("Repaid")
  expect tab.texts(css(".ledger strong")) == ["$335.57", "$341.03", "$349.29"]
}

test "hotels repay their share of a twelfth of a dozen's price, and the line adds up" {
  tab = open_tab("/")
  tab.type(share, "40")
  tab.type("Each or a dozen, Harbor Percale", "a dozen")
  tab.type("Price, Harbor Percale", "110")
  expect lines_of(tab, ".ledger")[1]
    == "Harbor Percale | 84.8 | $83.33 | $24.81 | −$18.34 | $232.50 | $322.30"
  expect cells_of(tab, ".orders")[1][4..] == ["$22,770.00", "$67,039"]
}

test "with no losses, nothing is repaid" {
  tab = open_tab("/")
  tab.type(share, "40")
  tab.type(loss_slider, "0")
  expect lines_of(tab, ".ledger") == [
    "Heritage Twill | 300.0 | $45.00 | $0.00 | $0.00 | $262.50 | $307.50",
    "Harbor Percale | 110.0 | $83.64 | $0.00 | $0.00 | $232.50 | $316.14",
    "Everyday Muslin | 50.0 | $118.00 | $0.00 | $0.00 | $202.50 | $320.50",
  ]
  tab.type(share, "0")
  expect tab.texts(css(".ledger strong")) == ["$307.50", "$316.14", "$320.50"]
}

test "Repaid stops at Going missing, for just the sheets whose share would pass it" {
  tab = open_tab("/")
  tab.type(share, "60")

  // Hotels are charged $40.50, $27.60 and $17.70.
  expect lines_of(tab, ".ledger") == [
    "Heritage Twill | 155.5 | $45.00 | $41.79 | −$40.50 | $262.50 | $308.79",
    "Harbor Percale | 84.8 | $83.64 | $24.89 | −$24.89 | $232.50 | $316.14",
    "Everyday Muslin | 44.3 | $118.00 | $15.07 | −$15.07 | $202.50 | $320.50",
  ]
}
