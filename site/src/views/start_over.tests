import test_tabs { css, open_tab }
import ../page_helpers { loss_slider, sample_titles, titles }

with test_tabs

test "starting afresh asks first, keeps the weights, and leaves no mistyped text behind" {
  tab = open_tab("/")
  tab.type("Weight given to feel", "9")
  tab.type("Price, Heritage Twill", "oops")
  tab.click("Start afresh")
  tab.press("escape")
  expect titles(tab) == sample_titles
  tab.click("Start afresh")
  tab.click("Clear them")
  expect titles(tab) == ["Unnamed indigo sheet", "Unnamed madder sheet"]
  expect tab.value("Price, Unnamed indigo sheet") == "" and tab.value("Weight given to feel") == "9"
  expect tab.count(css(".swatch .blank")) == 10

  tab.type(loss_slider, "80")
  tab.click("Restore the samples")
  tab.click("Replace mine")
  expect titles(tab) == sample_titles and tab.texts(css(".race .score")) == ["91.6", "86.4", "75.0"]
}

test "backing out of restoring the samples keeps what was entered" {
  tab = open_tab("/")
  tab.type("Price, Heritage Twill", "11")
  tab.click("Restore the samples")
  tab.press("escape")
  tab.reload()
  expect tab.value("Price, Heritage Twill") == "11.00"
}

test "starting afresh keeps the hotels and weeks, and the samples replace them" {
  weeks = ["Your counts cover", "The order must last"]
  tab = open_tab("/")
  for field in weeks { tab.type(field, "8") }
  tab.click("Start afresh")
  expect tab.is_visible(
    "Your hotels, weeks, weights and rates for washing and drying will be kept."
  )
  tab.click("Clear them")
  expect weeks.map(field => tab.value(field)) == ["8", "8"]
  expect tab.texts(css(".hotels .loss")) == ["0.2%", "0.5%", "2.3%"]
  expect tab.texts(css(".finding")) == List.filled(3, Text("No winner yet"))
  expect tab.is_visible("There’s no order to recommend yet. It needs a complete sheet.")

  tab.click("Add a hotel")
  for field in ["Sheets sent, The Grand", weeks[0]] { tab.type(field, "oops") }
  tab.click("Restore the samples")
  expect tab.is_visible(
    "The samples will take the place of your sheets, hotels, weeks, weights, rates and units."
  )
  tab.click("Replace mine")
  expect weeks.map(field => tab.value(field)) == ["13", "26"]
  expect tab.texts(css(".hotels .loss")) == ["0.2%", "0.5%", "2.3%"]
  expect tab.value("Sheets sent, The Grand") == "62,400"
}

test "starting afresh keeps the share that hotels repay, and the samples put it back to 0" {
  tab = open_tab("/")
  tab.type("Hotels repay", "25")
  tab.click("Start afresh")
  expect tab.has_text(css("dialog"), "will be kept. So will the share that hotels repay.")
  tab.click("Clear them")
  expect tab.value("Hotels repay") == "25"
  tab.click("Restore the samples")
  expect tab.has_text(css("dialog"), "and units. The share that hotels repay will go back to 0.")
  tab.click("Replace mine")
  expect tab.value("Hotels repay") == "0"
}
