import test_tabs { BrowserTab, css, open_tab }

with test_tabs

fn rates(tab: BrowserTab) -> List<Text> { tab.texts(css(".hotels .loss")) }

test "a new hotel needs both counts, but no name" {
  tab = open_tab("/")
  tab.click("Add a hotel")
  expect tab.is_focused("Name of hotel 4")
  expect tab.is_visible("It doesn’t count until you enter its sheets sent and sheets missing.")
  tab.type("Sheets sent, Hotel 4", "416,000")
  expect tab.is_visible("It doesn’t count until you enter its sheets missing.")
  expect tab.texts(css(".overall .loss")) == ["0.5%"]
  tab.type("Sheets missing, Hotel 4", "0")
  expect rates(tab)[3] == "0.0%" and tab.texts(css(".overall .loss")) == ["0.1%"]
}

test "Undo puts a removed hotel back where it was, and refused text stays with its own hotel" {
  tab = open_tab("/")
  tab.type("Sheets sent, Airport Lodge", "oops")
  tab.click("Remove Quayside Inn")
  expect rates(tab) == ["0.2%", "Incomplete"] and tab.is_visible("Quayside Inn was removed.")
  tab.click("Undo")
  expect rates(tab) == ["0.2%", "0.5%", "Incomplete"]
  expect tab.value("Sheets sent, Airport Lodge") == "oops"
}

test "with no hotels, there's no overall rate" {
  tab = open_tab("/")
  for name in ["The Grand", "Quayside Inn", "Airport Lodge"] { tab.click("Remove {name}") }
  tab.reload()
  expect tab.is_visible("No hotel is listed yet.")
  expect tab.texts(css(".overall")) == ["Your overall rate needs a hotel’s counts."]
}

test "all 40 hotels show, and if the list has filled up, Undo waits for room" {
  tab = open_tab("/")
  tab.click("Remove The Grand")
  for _ in 0..38 { tab.click("Add a hotel") }
  expect rates(tab).size == 40 and not tab.is_visible("Add a hotel")
  tab.click("Undo")
  expect tab.is_visible("The list is full. Remove a hotel to make room for The Grand.")
  tab.click("Put it back")  // There's still no room, so the offer has to come again.
  tab.click("Remove Hotel 40")
  tab.click("Put it back")
  expect rates(tab).size == 40 and rates(tab)[..3] == ["0.2%", "0.5%", "2.3%"]
}

test "a list that's filled with blank hotels says that it's full, and the order leaves them out" {
  tab = open_tab("/")
  for _ in 0..37 { tab.click("Add a hotel") }
  expect tab.is_visible("The list is full, at 40 hotels.")
  expect tab.texts(css(".slip p")) == [
    "Order 56 cases of Heritage Twill: 1,344 sheets, for $18,144.00.",
    "The order may fall short. It leaves out 37 hotels, which are incomplete.",
  ]
}
