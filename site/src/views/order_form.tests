import test_tabs { BrowserTab, css, open_tab }

with test_tabs

const slider = "Sheets that vanish on each trip"
const counted = "Your counts cover"
const to_last = "The order must last"

const sample_orders: List<Text> = [
  "Heritage Twill | 1,338 | 56 | 1,344 | $18,144.00 | $72,653",
  "Harbor Percale | 2,454 | 69 | 2,484 | $22,852.80 | $70,934",
  "Everyday Muslin | 4,692 | 79 | 4,740 | $27,966.00 | $69,799",
]

fn orders(tab: BrowserTab) -> List<Text> {
  tab.texts(css(".orders tbody td")).chunks(6).map(cells => cells.join(" | "))
}

fn uses_shown(tab: BrowserTab) -> Text { tab.texts(css(".demand strong")).join("") }

fn open_with_one_hotel(sent: Str) -> BrowserTab {
  tab = open_tab("/")
  for name in ["Quayside Inn", "Airport Lodge"] { tab.click("Remove {name}") }
  tab.type("Sheets sent, The Grand", sent)
  tab.type("Sheets missing, The Grand", "0")
  tab.click("0.0%, your overall rate")
  tab
}

test "each complete sample has its order, in the book's currency" {
  tab = open_tab("/")
  expect tab.texts(css(".demand")) == ["208,000 uses to cover, at 0.5% lost"]
  expect orders(tab) == sample_orders
  tab.type("Currency", "€")
  expect orders(tab) == sample_orders.map(line => line.replace("$", "€"))
}

test "an incomplete hotel's sheets aren't ordered for" {
  tab = open_tab("/")
  tab.type("Sheets missing, Airport Lodge", "10,401")
  expect uses_shown(tab) == "187,200 uses"
  expect orders(tab)[0] == "Heritage Twill | 1,204 | 51 | 1,224 | $16,524.00 | $65,388"
}

test "a sheet that's priced by the dozen is billed by the sheet, in cases or singly" {
  tab = open_tab("/")
  tab.type("Each or a dozen, Harbor Percale", "a dozen")
  tab.type("Price, Harbor Percale", "110")
  expect orders(tab)[1] == "Harbor Percale | 2,454 | 69 | 2,484 | $22,770.00 | $70,852"
  tab.type("Sheets in a case, Harbor Percale", "")
  expect orders(tab)[1] == "Harbor Percale | 2,454 | sold singly | 2,454 | $22,495.00 | $70,852"
  expect tab.texts(css(".thread-madder .ticket")) == ["2nd place"]
  before = tab.screen()
  tab.reload()
  expect tab.screen() == before
}

test "one more sheet sent can take another case" {
  tab = open_with_one_hotel("7,200")
  tab.type(to_last, "13")
  expect orders(tab)[0] == "Heritage Twill | 24 | 1 | 24 | $324.00 | $2,214"
  tab.type("Sheets sent, The Grand", "7,201")
  expect orders(tab)[0] == "Heritage Twill | 25 | 2 | 48 | $648.00 | $2,214"
  tab.type(to_last, "4")
  expect uses_shown(tab) == "2,216 uses"
}

test "one hotel at the limit, counted for a week, needs a billion uses in two years" {
  tab = open_with_one_hotel("9,999,999")
  tab.type(counted, "1")
  tab.type(to_last, "104")
  expect uses_shown(tab) == "1,039,999,896 uses"
  expect orders(tab)[0]
    == "Heritage Twill | 3,466,667 | 144,445 | 3,466,680 | $46,800,180.00 | $319,799,968"
}

test "while weeks are blank or refused, the number from before the edit stands" {
  (field, sample) = each((counted, 13), (to_last, 26))
  tab = open_tab("/")
  for text in ["", "0", "105", "1.5", "$4"] {
    tab.type(field, "10")
    expect orders(tab) != sample_orders
    tab.type(field, text)
    expect orders(tab) == sample_orders
    expect tab.texts(css(".field p"))
      == ["Enter a whole number from 1 to 104. Until then, it stays at {sample}."]
  }

  tab.reload()
  expect tab.value(field) == "{sample}"
}
