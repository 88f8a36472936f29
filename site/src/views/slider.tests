import test_tabs { BrowserTab, css, open_blank_tab }

with test_tabs

const loss = "Sheets that vanish on each trip"
const feel = "Weight given to feel"

fn open_on_a_phone() -> BrowserTab {
  tab = open_blank_tab()
  tab.add_touch_screen()
  tab.resize(390, 800)
  tab.visit("/")
  tab
}

// Puts a finger on a slider, a fraction of the way along, moves it and lifts it. Returns whether
// the page scrolled.
fn swipe(tab: BrowserTab, slider: Str, along: F64, right: Int, down: Int) -> Bool {
  tab.scroll_by(slider, 0.0, tab.bounding_box(slider).y - 400.0)
  x = along * tab.bounding_box(slider).width
  tab.finger_down(slider, x, 18)
  top = tab.bounding_box(slider).y
  tab.finger_move(slider, x + F64(right), F64(18 + down))
  tab.finger_up()
  tab.bounding_box(slider).y != top
}

test "scrolling up from the feel slider, and from the loss slider, changes neither" {
  tab = open_on_a_phone()
  expect swipe(tab, feel, 0.02, 0, -100) and swipe(tab, loss, 0.8, 0, -100)
  if each(false, true) { tab.reload() }
  expect tab.value(feel) == "3" and tab.value(loss) == "5"
  expect tab.texts(css(".recommendation"))
    == ["Order 56 cases of Heritage Twill: 1,344 sheets, for $18,144.00."]
}

test "a tap or a sideways drag sets a slider, even after a scroll" {
  tab = open_on_a_phone()
  expect swipe(tab, feel, 0.9, 0, -100)
  (along, right) = each((0.02, 0), (0.31, -100))
  expect not swipe(tab, feel, along, right, 0)
  tab.reload()
  expect tab.value(feel) == "0"
  expect tab.texts(css(".recommendation"))
    == ["Order 69 cases of Harbor Percale: 2,484 sheets, for $22,852.80."]
}

fn saved(tab: BrowserTab) -> (Text?, Text?) {
  (tab.stored(:local, "book"), tab.stored(:local, "loss"))
}

test "on every slider, a swipe in any direction either scrolls the page or sets it, never both" {
  set_time_limit(120s)

  tab = open_on_a_phone()
  sliders = [loss, "Weight given to cost per use", feel, "Weight given to ease of ironing"]
  expect tab.count(css(`input[type="range"]`)) == sliders.size

  // A swipe scrolls if it's no more sideways than up or down.
  slider = sliders[each(0..4)]
  for (right, down) in [(0, -90), (30, 90), (-89, -90), (90, -90), (90, -80), (-90, 20), (90, 0)] {
    for along in [0.45, 0.65] {
      tab.type(slider, "0")
      before = (sliders.map(it => tab.value(it)), saved(tab))
      if right.abs() <= down.abs() {
        expect always(() => saved(tab) == before.1, () => swipe(tab, slider, along, right, down))
        expect (sliders.map(it => tab.value(it)), saved(tab)) == before
      } else {
        expect not swipe(tab, slider, along, right, down)
        expect tab.value(slider) != "0" and saved(tab) != before.1
      }
    }
  }
}
