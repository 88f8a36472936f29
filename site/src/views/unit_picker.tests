import test_tabs { css, open_tab, role }

test "other units change every label, and no figure" with test_tabs {
  tab = open_tab("/")
  tab.click(role(:tab, "Cost per use"))
  labeled = css(".premium, .race .cost, .gridline, .unit, .outcome, .ledger td")
  before = tab.texts(labeled)
  tab.type("Currency", "€")
  tab.type("Unit of weight", "kg")
  expect tab.texts(labeled) == before.map(text => text.replace("$", "€").replace("lb", "kg"))
  expect tab.texts(labeled).has("€0.349 a use") and tab.texts(labeled).has("per kg")
}
