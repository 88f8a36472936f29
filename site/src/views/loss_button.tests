import test_tabs { BrowserTab, css, open_tab }
import ../page_helpers { loss_slider }

with test_tabs

const lodge = "2.3%, Airport Lodge"

test "the winner's rate hands the focus to the slider, and a hotel's rate keeps it" {
  tab = open_tab("/")
  tab.click("1.7%")
  expect tab.value(loss_slider) == "17" and tab.is_focused(loss_slider)
  tab.click(lodge)
  expect tab.value(loss_slider) == "23" and tab.is_focused(lodge)
  expect tab.texts(css(".slip p")) == [
    "Order 145 cases of Harbor Percale: 5,220 sheets, for $48,024.00.",
    "The slider is at 2.3%, but your overall rate is 0.5%.",
  ]
}

fn tip(tab: BrowserTab, target: Str) -> Text? { tab.attribute(target, "data-tip") }

test "each kind of rate has its own tips, and only a counted one is marked as the slider's" {
  tab = open_tab("/")
  expect tip(tab, "1.7%") == "Try this loss rate"
  expect tip(tab, lodge) == "Take the slider to this rate"
  expect tab.attribute("1.7%", "aria-current") is none
  expect tab.texts(css(`.hotels [aria-current="true"]`)) == ["0.5%"]

  // These put both rates past the slider's end.
  tab.type("Price, Heritage Twill", "10")
  tab.type("Sheets missing, Airport Lodge", "1643")
  expect tip(tab, css(".outlook strong")) is none
  expect tip(tab, css(".hotels strong")) == "The slider stops at 10.0%"
}
