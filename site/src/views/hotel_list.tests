import test_tabs { BrowserTab, css, open_tab }
import ../page_helpers { cells_of, loss_slider }

with test_tabs

// Returns each hotel's rate, and the winner or the reason that's beside it.
fn findings(tab: BrowserTab) -> List<Text> {
  cells_of(tab, ".hotels").map(row => "{row[3]} | {row[4]}")
}

test "each hotel has its rate and its winner, wherever the slider is" {
  tab = open_tab("/")
  tab.type(loss_slider, each("5", "90"))
  expect findings(tab)
    == ["0.2% | Heritage Twill", "0.5% | Heritage Twill", "2.3% | Harbor Percale"]
  expect tab.value("Sheets sent, The Grand") == "62,400"
  expect tab.texts(css(".overall"))
    == ["Your overall rate is 0.5%, with 520 missing of 104,000 sent."]
}

test "pressing a rate moves the slider, and typing a count doesn't" {
  tab = open_tab("/")
  tab.click("2.3%, Airport Lodge")
  expect tab.value(loss_slider) == "23"
  tab.type("Sheets missing, Airport Lodge", "1040")
  expect tab.value(loss_slider) == "23"
  tab.click("10.0%, Airport Lodge")
  expect tab.value(loss_slider) == "100"
  tab.click("1.3%, your overall rate")
  expect tab.value(loss_slider) == "13"
}

test "a rate past the slider's end has its winner, but can't be pressed" {
  tab = open_tab("/")
  tab.type("Sheets missing, Airport Lodge", "1,643")
  expect findings(tab)[2] == "15.8% | Everyday Muslin"
  expect tab.texts(css(".hotels button.loss, .overall button")) == ["0.2%", "0.5%", "1.9%"]
  tab.type("Sheets missing, Airport Lodge", "10,223")
  expect tab.count(css(".overall button")) == 0
  expect tab.texts(css(".overall")) == [
    "Your overall rate is 10.1%, with 10,504 missing of 104,000 sent. The slider stops at 10.0%.",
  ]
}

test "a hotel with more missing than sent counts for nothing until either is corrected" {
  tab = open_tab("/")
  tab.type("Sheets missing, Airport Lodge", "10,401")
  if each(false, true) { tab.reload() }
  expect findings(tab)[2] == "Incomplete | It doesn’t count, since more are missing than were sent."
  expect tab.texts(css(".overall .loss")) == ["0.3%"]
  tab.type("Sheets sent, Airport Lodge", "10401")
  expect findings(tab)[2] == "100.0% | Everyday Muslin"
}

test "a count that's refused gets advice, and leaves its hotel incomplete" {
  tab = open_tab("/")
  for text in ["10,40", "10.400", "0", "$10400"] {
    tab.type("Sheets sent, Airport Lodge", "10400")
    tab.type("Sheets sent, Airport Lodge", text)
    tab.press("tab")
    expect tab.value("Sheets sent, Airport Lodge") == text
    expect tab.texts(css(".field p"))
      == ["Enter a whole number from 1 to 9,999,999, written like 1200 or 1,200."]
    expect findings(tab)[2] == "Incomplete | It doesn’t count until you enter its sheets sent."
  }
}

test "a name or a count keeps the cursor as it's typed a key at a time" {
  tab = open_tab("/")
  tab.type("Name of hotel 1", "")
  for key in ["i", "n", "n", "tab"] { tab.press(key) }
  tab.type("Sheets sent, inn", "")
  for key in ["1", ",", "2", "5", "0"] { tab.press(key) }
  expect tab.value("Sheets sent, inn") == "1,250" and findings(tab)[0] == "10.0% | Everyday Muslin"
}

test "long names don't squeeze a hotel's name, or push Undo out of its notice" {
  long = "W".repeat(40)
  tab = open_tab("/")
  tab.resize(each(320, 900), 800)
  tab.type("Name of the indigo sheet", long)
  tab.type("Name of hotel 1", long)
  tab.click(css(".hotels tbody tr:first-child .remove"))
  for box in ["Name of hotel 2", css(".hotels"), css(".orders"), css(".toast")] {
    expect (box, tab.overflows_horizontally(box)) == (box, false)
  }
}
