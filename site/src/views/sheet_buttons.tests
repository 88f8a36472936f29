import test_tabs { css, open_tab }
import ../page_helpers { sample_titles, titles }

with test_tabs

test "a new sheet is incomplete until its last figure is in, and can then win" {
  tab = open_tab("/")
  tab.click("Add a sheet")
  expect tab.is_focused("Name of the plum sheet") and not tab.is_visible("Add a sheet")
  tab.type("Name of the plum sheet", "Bargain")
  for label in ["Price", "Washes survived", "Feel", "Ease of ironing"] {
    tab.type("{label}, Bargain", if label == "Price" { "1" } else { "10" })
    expect tab.texts(css(".thread-plum .ticket")) == ["Incomplete"]
  }

  tab.type("Weight, Bargain", "1")
  expect tab.texts(css(".winner h2")) == ["Bargain"]
  expect tab.texts(css(".race .thread-plum .score")) == ["100.0"]
}

test "Undo puts a removed sheet back where it was" {
  tab = open_tab("/")
  tab.click("Remove Heritage Twill")
  expect titles(tab) == sample_titles[1..] and tab.texts(css(".winner h2")) == ["Harbor Percale"]
  tab.click("Undo")
  expect titles(tab) == sample_titles and tab.texts(css(".winner h2")) == ["Heritage Twill"]
}

test "if the book has filled up, Undo waits for room" {
  tab = open_tab("/")
  tab.click("Remove Heritage Twill")
  tab.click("Add a sheet")
  tab.click("Add a sheet")
  tab.click("Undo")
  expect tab.is_visible("The book is full. Remove a sheet to make room for Heritage Twill.")
  tab.click("Put it back")  // There's still no room, so the offer has to come again.
  tab.click("Remove Unnamed plum sheet")
  tab.click("Put it back")
  expect titles(tab) == sample_titles + ["Unnamed indigo sheet"]
}

test "the page can be emptied and begun again" {
  tab = open_tab("/")
  for title in sample_titles { tab.click("Remove {title}") }
  expect tab.is_visible("Add the sheets that you’re choosing between.")
  tab.click("Add a sheet")
  expect titles(tab) == ["Unnamed indigo sheet"]
}
