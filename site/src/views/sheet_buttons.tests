import test_tabs { BrowserTab, css, open_tab }
import ../page_helpers { loss_slider }

with test_tabs

const samples: List<Text> = ["Heritage Twill", "Harbor Percale", "Everyday Muslin", "Regent Sateen"]

fn titles(tab: BrowserTab) -> List<Text> { tab.texts(css(".race .title")) }

test "a new sheet is incomplete until its last figure is in, and can then win" {
  tab = open_tab("/")
  tab.click("Add a sheet")
  expect tab.is_focused("Name of the plum sheet") and not tab.is_visible("Add a sheet")
  tab.type("Name of the plum sheet", "Bargain")
  for label in ["Price", "Washes survived", "Feel", "Ease of ironing"] {
    tab.type("{label}, Bargain", if label == "Price" { "1" } else { "10" })
    expect tab.texts(css(".thread-plum .ticket")) == ["Incomplete"]
  }

  tab.type("Weight, Bargain", "1")
  expect tab.texts(css(".winner h2")) == ["Bargain"]
  expect tab.texts(css(".race .thread-plum .score")) == ["100.0"]
}

test "Undo puts a removed sheet back where it was" {
  tab = open_tab("/")
  tab.click("Remove Heritage Twill")
  expect titles(tab) == samples[1..] and tab.texts(css(".winner h2")) == ["Harbor Percale"]
  tab.click("Undo")
  expect titles(tab) == samples and tab.texts(css(".winner h2")) == ["Heritage Twill"]
}

test "if the book has filled up, Undo waits for room" {
  tab = open_tab("/")
  tab.click("Remove Heritage Twill")
  tab.click("Add a sheet")
  tab.click("Add a sheet")
  tab.click("Undo")
  expect tab.is_visible("The book is full. Remove a sheet to make room for Heritage Twill.")
  tab.click("Put it back")  // There's still no room, so the offer has to come again.
  tab.click("Remove Unnamed plum sheet")
  tab.click("Put it back")
  expect titles(tab) == samples + ["Unnamed indigo sheet"]
}

test "the page can be emptied and begun again" {
  tab = open_tab("/")
  for title in samples { tab.click("Remove {title}") }
  expect tab.is_visible("Add the sheets that you’re choosing between.")
  tab.click("Add a sheet")
  expect titles(tab) == ["Unnamed indigo sheet"]
}

test "starting afresh asks first, keeps the weights, and leaves no mistyped text behind" {
  tab = open_tab("/")
  tab.type("Weight given to feel", "9")
  tab.type("Price, Heritage Twill", "oops")
  tab.click("Start afresh")
  tab.press("escape")
  expect titles(tab) == samples
  tab.click("Start afresh")
  tab.click("Clear them")
  expect titles(tab) == ["Unnamed indigo sheet", "Unnamed madder sheet"]
  expect tab.value("Price, Unnamed indigo sheet") == "" and tab.value("Weight given to feel") == "9"
  expect tab.count(css(".swatch .blank")) == 10

  tab.type(loss_slider, "80")
  tab.click("Restore the samples")
  tab.click("Replace mine")
  expect titles(tab) == samples and tab.texts(css(".race .score")) == ["91.6", "86.4", "75.0"]
}

test "backing out of restoring the samples keeps what was entered" {
  tab = open_tab("/")
  tab.type("Price, Heritage Twill", "11")
  tab.click("Restore the samples")
  tab.press("escape")
  tab.reload()
  expect tab.value("Price, Heritage Twill") == "11.00"
}

test "starting afresh keeps the hotels and weeks, and the samples replace them" {
  weeks = ["Your counts cover", "The order must last"]
  tab = open_tab("/")
  for field in weeks { tab.type(field, "8") }
  tab.click("Start afresh")
  expect tab.is_visible(
    "Your hotels, weeks, weights and rates for washing and drying will be kept."
  )
  tab.click("Clear them")
  expect weeks.map(field => tab.value(field)) == ["8", "8"]
  expect tab.texts(css(".hotels .loss")) == ["0.2%", "0.5%", "2.3%"]
  expect tab.texts(css(".finding")) == List.filled(3, Text("No winner yet"))
  expect tab.is_visible("There’s no order to recommend yet. It needs a complete sheet.")

  tab.click("Add a hotel")
  for field in ["Sheets sent, The Grand", weeks[0]] { tab.type(field, "oops") }
  tab.click("Restore the samples")
  expect tab.is_visible(
    "The samples will take the place of your sheets, hotels, weeks, weights, rates and units."
  )
  tab.click("Replace mine")
  expect weeks.map(field => tab.value(field)) == ["13", "26"]
  expect tab.texts(css(".hotels .loss")) == ["0.2%", "0.5%", "2.3%"]
  expect tab.value("Sheets sent, The Grand") == "62,400"
}

test "starting afresh keeps the share that hotels repay, and the samples put it back to 0" {
  tab = open_tab("/")
  tab.type("Hotels repay", "25")
  tab.click("Start afresh")
  expect tab.has_text(css("dialog"), "will be kept. So will the share that hotels repay.")
  tab.click("Clear them")
  expect tab.value("Hotels repay") == "25"
  tab.click("Restore the samples")
  expect tab.has_text(css("dialog"), "and units. The share that hotels repay will go back to 0.")
  tab.click("Replace mine")
  expect tab.value("Hotels repay") == "0"
}
