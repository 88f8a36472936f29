import test_tabs { BrowserTab, css, open_blank_tab }

with test_tabs

const loss = "Sheets that vanish on each trip"
const feel = "Weight given to feel"

fn open_on_a_phone() -> BrowserTab {
  tab = open_blank_tab()
  tab.add_touch_screen()
  tab.resize(390, 800)
  tab.visit("/")
  tab
}

// Puts a finger on a slider, a fraction of the way along, moves it and lifts it. Returns whether
// the page scrolled.
fn swipe(tab: BrowserTab, slider: Str, along: F64, right: F64, down: F64) -> Bool {
  tab.scroll_by(slider, 0.0, tab.bounding_box(slider).y - 400.0)
  x = along * tab.bounding_box(slider).width
  tab.finger_down(slider, x, 18)
  top = tab.bounding_box(slider).y
  tab.finger_move(slider, x + right, 18.0 + down)
  tab.finger_up()
  tab.bounding_box(slider).y != top
}

test "scrolling up from the feel slider, and from the loss slider, changes neither" {
  tab = open_on_a_phone()
  expect swipe(tab, feel, 0.02, 0.0, -100.0) and swipe(tab, loss, 0.8, 0.0, -100.0)
  if each(false, true) { tab.reload() }
  expect tab.value(feel) == "3" and tab.value(loss) == "5"
  expect tab.texts(css(".recommendation"))
    == ["Order 56 cases of Heritage Twill: 1,344 sheets, for $18,144.00."]
}

test "a tap or a sideways drag sets a slider, even after a scroll" {
  tab = open_on_a_phone()
  expect swipe(tab, feel, 0.9, 0.0, -100.0)
  (along, right) = each((0.02, 0.0), (0.31, -100.0))
  expect not swipe(tab, feel, along, right, 0.0)
  tab.reload()
  expect tab.value(feel) == "0"
  expect tab.texts(css(".recommendation"))
    == ["Order 69 cases of Harbor Percale: 2,484 sheets, for $22,852.80."]
}
