// What's kept after a reload, shared between tabs, and done with a book that can't be read.
import test_tabs { css, open_tab }
import ./page_helpers { loss_slider }

with test_tabs

const unreadable = "Your saved sheets couldn’t be read, so these are the samples."

test "everything that was entered is there after a reload" {
  tab = open_tab("/")
  tab.type("Name of the moss sheet", "Thrifty")
  tab.type("Price, Thrifty", "4.25")
  tab.type("Feel, Harbor Percale", "")
  tab.type("Drying costs you", "0.11")
  tab.type("Weight given to feel", "0")
  tab.type(loss_slider, "33")
  before = tab.screen()
  tab.reload()
  expect tab.screen() == before and tab.value("Price, Thrifty") == "4.25"
}

test "two tabs keep each other's changes" {
  (first, second) = (open_tab("/"), open_tab("/"))
  first.type("Price, Heritage Twill", "oops")
  second.type("Price, Heritage Twill", "11")
  expect first.value("Price, Heritage Twill") == "11.00"
  first.click("Remove Harbor Percale")
  second.type("Feel, Everyday Muslin", "6")
  first.click("Undo")
  expect first.value("Feel, Everyday Muslin") == "6"
  expect second.value("Price, Harbor Percale") == "9.20"
}

test "two tabs keep each other's hotels, quotes and weeks, and so does a reload" {
  (first, second) = (open_tab("/"), open_tab("/"))
  for (field, text) in [("Sheets sent, The Grand", "1,250"), ("The order must last", "52")] {
    first.type(field, "oops")
    second.type(field, text)
    expect first.value(field) == text
  }

  first.click("Remove Airport Lodge")
  second.click("Add a hotel")
  first.click("Undo")
  second.type("Name of hotel 4", "Seaview")
  first.type("Your counts cover", "4")
  second.type("Each or a dozen, Heritage Twill", "a dozen")
  first.type("Sheets in a case, Heritage Twill", "100")
  second.reload()
  for tab in [first, second] {
    expect tab.texts(css(".hotels .loss")) == ["10.0%", "0.5%", "2.3%", "Incomplete"]
    expect tab.value("Name of hotel 4") == "Seaview"

    // 42,850 × 52 ÷ 4 uses over 155.5 trips is 3,586 sheets, at $1.125 each.
    expect tab.is_visible("Order 36 cases of Heritage Twill: 3,600 sheets, for $4,050.00.")
  }
}

test "a saved book that breaks a rule is set aside, and the page says so" {
  tab = open_tab("/")
  tab.type("Price, Heritage Twill", "11")
  expect not tab.is_visible(unreadable)
  saved = tab.stored(:local, "book") else ""
  (good, bad) = each((`"washing":90`, `"washing":0`), ("madder", "indigo"), ("[", ""))
  tab.store(:local, "book", saved.replace(good, bad))
  tab.store(:local, "loss", "101")
  tab.reload()
  expect tab.is_visible(unreadable)
  expect tab.value("Price, Heritage Twill") == "13.50" and tab.value(loss_slider) == "5"
}

test "saved hotels or weeks that break a rule are set aside too" {
  tab = open_tab("/")
  tab.type("Name of hotel 1", "Seaview")
  saved = tab.stored(:local, "book") else ""
  (good, bad) =
    each((`"id":2`, `"id":1`), (`"sent":62400`, `"sent":0`), (`"counted":13`, `"counted":0`))
  tab.store(:local, "book", saved.replace(good, bad))
  tab.reload()
  expect tab.is_visible(unreadable) and tab.value("Name of hotel 1") == "The Grand"
}

test "the page still works when nothing can be saved" {
  tab = open_tab("/")
  tab.set_storage_full(true)
  tab.type("Washes survived, Regent Sateen", "140")
  tab.type("Feel, Harbor Percale", "")
  tab.type(loss_slider, "60")
  expect tab.texts(css(".ticket")) == ["2nd place", "Incomplete", "1st place", "3rd place"]
}
