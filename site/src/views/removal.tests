import test_tabs { css, open_tab }
import ../page_helpers { sample_titles, titles }

with test_tabs

test "a sheet and a hotel that are removed each have their own notice and Undo" {
  (percale, lodge) = ("Harbor Percale was removed.", "Airport Lodge was removed.")
  order = css(".recommendation")
  tab = open_tab("/")
  tab.click("Remove Harbor Percale")
  tab.click("Remove Airport Lodge")
  expect tab.is_visible(percale) and tab.is_visible(lodge) and tab.count("Undo") == 2
  expect tab.texts(css(".outlook"))
    == ["It would give up first place to Everyday Muslin if losses rose to 3.7% a trip."]
  expect tab.has_text(order, "Order 51 cases of Heritage Twill")

  tab.click(css(".toast:first-child button", text: "Undo"))  // The newest notice is first.
  expect tab.has_text(order, "Order 56 cases of Heritage Twill")
  expect tab.is_visible(percale) and not tab.is_visible(lodge)
  tab.click("Undo")
  expect titles(tab) == sample_titles
}
