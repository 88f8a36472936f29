import test_tabs { css, open_tab, role }

test "other units change every label, and no figure" with test_tabs {
  tab = open_tab("/")
  tab.click(role(:tab, "Cost per use"))
  labeled = css(".premium, .race .cost, .gridline, .unit, .outcome, .ledger td")
  before = tab.texts(labeled)
  tab.type("Currency", "€")
  tab.type("Unit of weight", "kg")
  expect tab.texts(labeled) == before.map(text => text.replace("$", "€").replace("lb", "kg"))
  expect tab.texts(labeled).has("€0.349 a use") and tab.texts(labeled).has("per kg")
}

test "a price that was typed with the old sign is kept, and the new sign is taken" with test_tabs {
  price = "Price, Heritage Twill"
  tab = open_tab("/")
  tab.type("Washing costs you", "£0.50")
  expect tab.texts(css(".field p")) == [
    "Your figures aren’t converted, so enter this one in dollars. Until then, it stays at 0.09.",
  ]
  tab.type(price, "$13.50")
  tab.type("Currency", "€")
  twill = css(".thread-indigo .field p, .thread-indigo .outcome strong")
  expect tab.value(price) == "13.50" and tab.texts(twill) == ["€0.349 a use"]
  tab.type(price, "€13.50")
  expect tab.value(price) == "€13.50" and tab.texts(twill) == ["€0.349 a use"]

  // The refused rate never counted, so it mustn't come to look as if it did.
  tab.type("Currency", "£")
  expect tab.value("Washing costs you") == "0.09" and tab.count(css(".field p")) == 0
}

test "a count, a case, weeks and the share take no sign, not even the book's own" with test_tabs {
  tab = open_tab("/")
  tab.type("Currency", "£")
  tab.type("Sheets sent, The Grand", "£62,400")
  tab.type("Sheets in a case, Heritage Twill", "£24")
  tab.type("The order must last", "£26")
  tab.type("Hotels repay", "£40")
  expect tab.texts(css(".field p")) == [
    "Enter a whole number from 1 to 999. Until then, it’s sold singly.",
    "Enter a whole number from 0 to 100. Until then, it stays at 0.",
    "Enter a whole number from 1 to 9,999,999, written like 1200 or 1,200.",
    "Enter a whole number from 1 to 104. Until then, it stays at 26.",
  ]
  expect tab.texts(css(".slip p")) == [
    "Order 535 sheets of Heritage Twill, for £7,222.50.",
    "The order may fall short. It leaves out The Grand, which is incomplete.",
    "The slider is at 0.5%, but your overall rate is 0.9%.",
  ]
}
