import test_tabs { BrowserTab, css, open_blank_tab }
import ../page_helpers { loss_slider }

with test_tabs

const feel = "Weight given to feel"

fn open_on_a_phone() -> BrowserTab {
  tab = open_blank_tab()
  tab.add_touch_screen()
  tab.resize(390, 800)
  tab.visit("/")
  tab
}

// Puts a finger on a slider, a fraction of the way along, moves it and lifts it. Returns whether
// the page scrolled.
fn swipe(tab: BrowserTab, slider: Str, along: F64, right: Int, down: Int) -> Bool {
  // Near the top of the window, even the first slider leaves the page room to go either way.
  tab.scroll_by(slider, 0.0, tab.bounding_box(slider).y - 120.0)
  x = along * tab.bounding_box(slider).width
  tab.finger_down(slider, x, 18)
  top = tab.bounding_box(slider).y
  tab.finger_move(slider, x + F64(right), F64(18 + down))
  tab.finger_up()
  tab.bounding_box(slider).y != top
}

test "scrolling up from the feel slider, and from the loss slider, changes neither" {
  tab = open_on_a_phone()
  expect swipe(tab, feel, 0.02, 0, -100) and swipe(tab, loss_slider, 0.8, 0, -100)
  if each(false, true) { tab.reload() }
  expect tab.value(feel) == "3" and tab.value(loss_slider) == "5"
  expect tab.texts(css(".recommendation"))
    == ["Order 56 cases of Heritage Twill: 1,344 sheets, for $18,144.00."]
}

test "a tap or a sideways drag sets a slider, even after a scroll" {
  tab = open_on_a_phone()
  expect swipe(tab, feel, 0.9, 0, -100)
  (along, right) = each((0.02, 0), (0.31, -100))
  expect not swipe(tab, feel, along, right, 0)
  tab.reload()
  expect tab.value(feel) == "0"
  expect tab.texts(css(".recommendation"))
    == ["Order 69 cases of Harbor Percale: 2,484 sheets, for $22,852.80."]
}

fn saved(tab: BrowserTab) -> (Text?, Text?) {
  (tab.stored(:local, "book"), tab.stored(:local, "loss"))
}

test "on every slider, a swipe sideways sets it, and any other changes nothing" {
  set_time_limit(120s)

  tab = open_on_a_phone()
  sliders = [loss_slider, "Weight given to cost per use", feel, "Weight given to ease of ironing"]
  expect tab.count(css(`input[type="range"]`)) == sliders.size

  // Only a swipe that's mostly sideways sets it. The browser needn't scroll for an exact diagonal.
  slider = sliders[each(0..4)]
  for (right, down) in [(0, -90), (30, 90), (-89, -90), (90, -90), (90, -80), (-90, 20), (90, 0)] {
    for along in [0.45, 0.65] {
      tab.type(slider, "0")
      before = (sliders.map(it => tab.value(it)), saved(tab))
      if right.abs() <= down.abs() {
        scrolled =
          always(() => saved(tab) == before.1, () => swipe(tab, slider, along, right, down))
        expect scrolled or right.abs() == down.abs()
        expect (sliders.map(it => tab.value(it)), saved(tab)) == before
      } else {
        expect not swipe(tab, slider, along, right, down)
        expect tab.value(slider) != "0" and saved(tab) != before.1
      }
    }
  }
}

test "a second finger that lands on a slider during a scroll doesn't set it" {
  tab = open_on_a_phone()
  expect swipe(tab, feel, 0.02, 0, 100)
  tab.finger_down(css(".weighting header"), 100, 20)
  tab.finger_move(css(".weighting header"), 100, -20)
  tab.finger_down(feel, 10, 18, finger: 2)
  for finger in [2, 1] { tab.finger_up(finger: finger) }
  expect tab.value(feel) == "3"
}

test "a drag that the browser takes over is put back, and the keys still work afterward" {
  tab = open_on_a_phone()
  tab.finger_down(loss_slider, 100, 18)
  tab.finger_move(loss_slider, 200, 18)
  expect tab.value(loss_slider) != "5"
  tab.cancel_touch()
  expect tab.value(loss_slider) == "5"
  expect swipe(tab, loss_slider, 0.8, 0, -100)
  tab.press_in(loss_slider, "right")
  expect tab.value(loss_slider) == "6"
}
