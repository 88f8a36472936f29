// The page as a whole. A test of one view is beside that view, and a subject that spans several
// has a file of its own, such as saving.tests.
import test_tabs { css, open_tab }
import ./page_helpers { loss_slider }

with test_tabs

test "random clicking and typing never breaks the page" {
  set_time_limit(120s)
  open_tab("/").run_random_steps(150)
}

test "a full book with a long name fits a small phone" {
  tab = open_tab("/")
  tab.resize(320, 700)
  tab.click("Add a sheet")
  tab.type("Name of the indigo sheet", "W".repeat(40))
  expect not tab.overflows_horizontally(css("html"))
}

test "on a phone, the slider stays under the finger as the winner changes" {
  tab = open_tab("/")
  tab.resize(each(320, 390), 800)
  tops = ["5", "20", "60"].map(loss => {
    tab.type(loss_slider, loss)
    tab.bounding_box(css("#loss")).y
  })

  expect tops.min() == tops.max()
}
