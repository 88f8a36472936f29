// Sheets and hotels that have the same name, wherever the page shows them.
import test_tabs { css, open_tab }
import ./page_helpers { loss_slider }

with test_tabs

test "two sheets with one name are told apart wherever the page names them" {
  (indigo, madder) = ("Heritage Twill (indigo)", "Heritage Twill (madder)")
  tab = open_tab("/")
  tab.type("Name of the madder sheet", "Heritage Twill")
  if each(false, true) { tab.reload() }
  expect tab.texts(css(".winner h2, .outlook"))
    == [indigo, "It would give up first place to {madder} if losses rose to 1.7% a trip."]
  expect tab.texts(css(".race .title")) == [indigo, madder, "Everyday Muslin", "Regent Sateen"]
  expect tab.texts(css(".ribbon li")) == [indigo, madder, "Everyday Muslin"]
  expect tab.texts(css(".legend li")) == [indigo, madder, "Everyday Muslin"]
  expect tab.texts(css(".ledger .sheet")) == ["Everyday Muslin", madder, indigo]
  expect tab.attribute(css(".swatch.thread-madder"), "aria-label") == madder
  expect tab.value("Price, {madder}") == "9.20"
  expect tab.value("Name of the madder sheet") == "Heritage Twill"
  expect tab.stored(:local, "book") is some(saved) and not saved.contains("(")

  tab.type("Name of the indigo sheet", "Old Twill")
  expect tab.texts(css(".ledger .sheet")) == ["Everyday Muslin", "Heritage Twill", "Old Twill"]
  expect not tab.screen().contains("(madder)")
}

test "an incomplete namesake counts too, and the brackets go when it's removed" {
  tab = open_tab("/")
  tab.type("Name of the ochre sheet", "Everyday Muslin")
  namesakes = css(".race .thread-moss .title, .race .thread-ochre .title")
  expect tab.texts(namesakes) == ["Everyday Muslin (moss)", "Everyday Muslin (ochre)"]
  expect tab.has_text(css(".premium"), "than Everyday Muslin (moss), the cheapest.")
  tab.click("Remove Everyday Muslin (ochre)")
  expect tab.is_visible("Everyday Muslin (ochre) was removed.")
  expect tab.texts(namesakes) == ["Everyday Muslin"]
  tab.click("Undo")
  expect tab.texts(namesakes) == ["Everyday Muslin (moss)", "Everyday Muslin (ochre)"]
}

test "names that differ only in their spaces are told apart, and stay as they were typed" {
  (indigo, madder) = ("Heritage Twill (indigo)", "Heritage Twill (madder)")
  tab = open_tab("/")
  for name in ["Heritage  Twill", "Heritage\u{a0}Twill", "Heritage Twill\u{a0}"] {
    tab.type(loss_slider, "5")
    tab.type("Name of the madder sheet", name)
    expect tab.texts(css(".winner h2, .outlook"))
      == [indigo, "It would give up first place to {madder} if losses rose to 1.7% a trip."]
    tab.type(loss_slider, "20")
    expect tab.is_visible("Order 130 cases of {madder}: 4,680 sheets, for $43,056.00.")
    expect tab.value("Name of the madder sheet") == name
  }

  for name in ["HeritageTwill", "heritage twill"] {
    tab.type("Name of the madder sheet", name)
    expect tab.texts(css(".race .title"))[..2] == ["Heritage Twill", name]
  }
}

test "hotels whose names differ only in their spaces go by their lines" {
  tab = open_tab("/")
  tab.type("Name of hotel 2", "The  Grand")
  expect tab.value("Sheets sent, The Grand (line 1)") == "62,400"
  expect tab.value("Sheets sent, The Grand (line 2)") == "31,200"
  expect tab.value("Name of hotel 2") == "The  Grand"
}
