import json
import random
import test_tabs { BrowserTab, css, open_tab, role }
import ../book { Book }
import ../hotel { Hotel }
import ../hotels { Hotels }
import ../ranking { Priorities }
import ../page_helpers { fill_in, lines_of, loss_slider }

with test_tabs

const counted = "Your counts cover"
const to_last = "The order must last"

const twill_sentence = "Order 56 cases of Heritage Twill: 1,344 sheets, for $18,144.00."

const sample_orders: List<Text> = [
  "Heritage Twill | 1,338 | 56 | 1,344 | $18,144.00 | $72,653",
  "Harbor Percale | 2,454 | 69 | 2,484 | $22,852.80 | $70,934",
  "Everyday Muslin | 4,692 | 79 | 4,740 | $27,966.00 | $69,799",
]

fn orders(tab: BrowserTab) -> List<Text> { lines_of(tab, ".orders") }

fn uses_shown(tab: BrowserTab) -> Text { tab.texts(css(".demand strong")).join("") }

fn slip(tab: BrowserTab) -> List<Text> { tab.texts(css(".slip p")) }

fn open_with_one_hotel(sent: Str) -> BrowserTab {
  tab = open_tab("/")
  for name in ["Quayside Inn", "Airport Lodge"] { tab.click("Remove {name}") }
  tab.type("Sheets sent, The Grand", sent)
  tab.type("Sheets missing, The Grand", "0")
  tab.click("0.0%, your overall rate")
  tab
}

test "each complete sample has its order, in the book's currency" {
  tab = open_tab("/")
  expect tab.texts(css(".demand")) == ["208,000 uses to cover, at 0.5% lost"]
  expect orders(tab) == sample_orders
  expect slip(tab) == [twill_sentence]
  tab.type("Currency", "€")
  expect slip(tab) == [twill_sentence.replace("$", "€")]
  expect orders(tab) == sample_orders.map(line => line.replace("$", "€"))
}

test "sorting the orders leaves the sentence with the winner" {
  tab = open_tab("/")
  tab.click(role(:button, "Running cost"))
  expect orders(tab) == sample_orders.reversed() and slip(tab) == [twill_sentence]
}

test "an incomplete hotel's sheets aren't ordered for" {
  tab = open_tab("/")
  tab.type("Sheets missing, Airport Lodge", "10,401")
  expect uses_shown(tab) == "187,200 uses"
  expect orders(tab)[0] == "Heritage Twill | 1,204 | 51 | 1,224 | $16,524.00 | $65,388"
}

test "a sheet that's priced by the dozen is billed by the sheet, in cases or singly" {
  tab = open_tab("/")
  tab.type("Each or a dozen, Harbor Percale", "a dozen")
  tab.type("Price, Harbor Percale", "110")
  expect orders(tab)[1] == "Harbor Percale | 2,454 | 69 | 2,484 | $22,770.00 | $70,852"
  tab.type("Sheets in a case, Harbor Percale", "")
  expect orders(tab)[1] == "Harbor Percale | 2,454 | sold singly | 2,454 | $22,495.00 | $70,852"
  expect tab.texts(css(".thread-madder .ticket")) == ["2nd place"]
  before = tab.screen()
  tab.reload()
  expect tab.screen() == before
}

test "one more sheet sent can take another case" {
  tab = open_with_one_hotel("7,200")
  tab.type(to_last, "13")
  expect orders(tab)[0] == "Heritage Twill | 24 | 1 | 24 | $324.00 | $2,214"
  expect slip(tab) == ["Order 1 case of Heritage Twill: 24 sheets, for $324.00."]
  tab.type("Sheets sent, The Grand", "7,201")
  expect orders(tab)[0] == "Heritage Twill | 25 | 2 | 48 | $648.00 | $2,214"
  expect slip(tab) == ["Order 2 cases of Heritage Twill: 48 sheets, for $648.00."]
  tab.type(to_last, "4")
  expect uses_shown(tab) == "2,216 uses"
}

test "one hotel at the limit, counted for a week, needs a billion uses in two years" {
  tab = open_with_one_hotel("9,999,999")
  tab.type(counted, "1")
  tab.type(to_last, "104")
  expect uses_shown(tab) == "1,039,999,896 uses"
  expect orders(tab)[0]
    == "Heritage Twill | 3,466,667 | 144,445 | 3,466,680 | $46,800,180.00 | $319,799,968"
}

test "one week of each is written in the singular, and covers just the sheets that were sent" {
  tab = open_tab("/")
  for field in [counted, to_last] { tab.type(field, "1") }
  expect tab.texts(css(".weeks .unit:last-child")) == ["week", "week"]
  expect uses_shown(tab) == "104,000 uses"
  expect slip(tab) == ["Order 28 cases of Heritage Twill: 672 sheets, for $9,072.00."]
}

test "while weeks are blank or refused, the number from before the edit stands" {
  (field, sample) = each((counted, 13), (to_last, 26))
  tab = open_tab("/")
  for text in ["", "0", "105", "1.5", "$4"] {
    tab.type(field, "10")
    expect orders(tab) != sample_orders
    tab.type(field, text)
    expect orders(tab) == sample_orders
    expect tab.texts(css(".field p"))
      == ["Enter a whole number from 1 to 104. Until then, it stays at {sample}."]
  }

  tab.reload()
  expect tab.value(field) == "{sample}"
}

test "a winner that's sold singly has no cases in its sentence" {
  tab = open_tab("/")
  tab.type("Sheets in a case, Heritage Twill", each("", "two dozen"))
  expect slip(tab) == ["Order 1,338 sheets of Heritage Twill, for $18,063.00."]
}

test "a higher overall rate leaves the order alone, with a warning until it's pressed" {
  tab = open_tab("/")
  tab.type("Sheets missing, Airport Lodge", "1,643")
  expect tab.value(loss_slider) == "5" and orders(tab) == sample_orders
  expect slip(tab) == [
    twill_sentence,
    "The order may fall short. The slider is at 0.5%, but your overall rate is 1.9%.",
  ]
  tab.click(each("1.9%, your overall rate", "1.9%, order at your overall rate"))
  expect slip(tab) == ["Order 125 cases of Harbor Percale: 4,500 sheets, for $41,400.00."]
  expect orders(tab)[0] == "Harbor Percale | 4,498 | 125 | 4,500 | $41,400.00 | $89,734"
}

test "the slider's two lowest rates have their own words, and an order there may fall short" {
  tab = open_tab("/")
  tab.type(loss_slider, "0")
  expect tab.texts(css(".loss-words")) == ["Every sheet comes back."]
  tab.type(loss_slider, "1")
  expect tab.texts(css(".loss-words")) == ["Of 1,000 sent out, 1 never comes back."]
  expect slip(tab) == [
    "Order 34 cases of Heritage Twill: 816 sheets, for $11,016.00.",
    "The order may fall short. The slider is at 0.1%, but your overall rate is 0.5%.",
  ]
}

test "a lower overall rate is given without a warning" {
  tab = open_tab("/")
  tab.type(loss_slider, "6")
  expect slip(tab)[1] == "The slider is at 0.6%, but your overall rate is 0.5%."
}

test "an overall rate that the slider can't reach keeps its warning" {
  tab = open_tab("/")
  tab.type("Sheets missing, The Grand", "20,405")
  tab.type(loss_slider, "100")
  expect slip(tab)[1]
    == "The order may fall short. The slider is at 10.0%, but your overall rate is 20.0%. The slider stops at 10.0%."
}

test "joint winners are both named beside a hotel, and are offered as alternatives" {
  (indigo, plum) = ("Heritage Twill (indigo)", "Heritage Twill (plum)")
  tab = open_tab("/")
  tab.click("Add a sheet")
  tab.type("Name of the plum sheet", "Heritage Twill")
  figures = [
    ("Price", "162"), ("Each or a dozen", "a dozen"), ("Weight", "1.75"),
    ("Washes survived", "300"), ("Feel", "9"), ("Ease of ironing", "8"), ("Sheets in a case", "60"),
  ]
  fill_in(tab, plum, figures)
  expect tab.texts(css(".finding"))[0] == "{indigo} and {plum}"
  expect slip(tab) == [
    "Order 56 cases of {indigo}: 1,344 sheets, for $18,144.00; "
      + "or 23 cases of {plum}: 1,380 sheets, for $18,630.00.",
  ]

  for thing in ["cost per use", "feel", "ease of ironing"] {
    tab.type("Weight given to {thing}", "0")
  }

  expect tab.texts(css(".hotels .loss")) == ["0.2%", "0.5%", "2.3%"]
  expect tab.texts(css(".finding")) == List.filled(3, Text("No winner yet"))
  expect orders(tab)
    == sample_orders.map(line => line.replace("Heritage Twill", indigo))
      + ["{plum} | 1,338 | 23 | 1,380 | $18,630.00 | $72,653"]
  expect slip(tab)
    == ["There’s no order to recommend yet. It needs some weight on cost, feel or ironing."]
}

test "with no complete sheet or hotel, the order says all that it lacks" {
  tab = open_tab("/")
  for name in ["Heritage Twill", "Harbor Percale", "Everyday Muslin"] {
    tab.type("Feel, {name}", "")
  }

  for name in ["The Grand", "Quayside Inn", "Airport Lodge"] {
    tab.type("Sheets missing, {name}", "")
  }

  expect slip(tab)
    == ["There’s no order to recommend yet. It needs a hotel’s counts and a complete sheet."]
  tab.type("Feel, Heritage Twill", "9")
  expect slip(tab) == ["There’s no order to recommend yet. It needs a hotel’s counts."]
  expect uses_shown(tab) == "" and orders(tab).is_empty()
}

test "a mistyped count leaves its hotel out, and the order says so until it's corrected" {
  without_grand = "The order may fall short. It leaves out The Grand, which is incomplete."
  tab = open_tab("/")
  tab.type("Sheets sent, The Grand", "62 400")
  expect slip(tab) == [
    "Order 23 cases of Heritage Twill: 552 sheets, for $7,452.00.",
    without_grand,
    "The slider is at 0.5%, but your overall rate is 0.9%.",
  ]
  tab.click("0.9%, order at your overall rate")
  if each(false, true) { tab.reload() }
  expect slip(tab)
    == ["Order 34 cases of Heritage Twill: 816 sheets, for $11,016.00.", without_grand]
  tab.type("Sheets sent, The Grand", "62400")
  tab.click("0.5%, order at your overall rate")
  expect slip(tab) == [twill_sentence]
}

test "up to three hotels that are left out are named, and more are counted" {
  tab = open_tab("/")
  tab.type("Sheets missing, Airport Lodge", "10401")
  for left_out in [
    "Airport Lodge, which is",
    "Airport Lodge and Hotel 4, which are",
    "Airport Lodge, Hotel 4 and Hotel 5, which are",
    "4 hotels, which are",
  ] {
    if left_out != "Airport Lodge, which is" { tab.click("Add a hotel") }
    expect slip(tab) == [
      "Order 51 cases of Heritage Twill: 1,224 sheets, for $16,524.00.",
      "The order may fall short. It leaves out {left_out} incomplete.",
      "The slider is at 0.5%, but your overall rate is 0.3%.",
    ]
  }

  for name in ["The Grand", "Quayside Inn"] { tab.type("Sheets sent, {name}", "") }
  expect slip(tab) == ["There’s no order to recommend yet. It needs a hotel’s counts."]
}

// Each kind of line in the list of hotels, and whether the order is for its sheets too.
table Counts   | sent: Int? | missing: Int? | is_ordered_for: Bool {
  none_missing | 1000       | 0             | true
  all_missing  | 50         | 50            | true
  blank        | none       | none          | false
  only_sent    | 1000       | none          | false
  only_missing | none       | 0             | false
  one_too_many | 50         | 51            | false
}

test "no order is listed without one warning of the hotels that it leaves out" {
  set_time_limit(120s)

  var rng = random.new(1)
  tab = open_tab("/")
  for _ in 0..60 {
    lines = List.filled_by(rng.below(8), _ => Counts.all[rng.below(Counts.all.size)])
    var drawn = Book.of_samples(), left_out = List<Text>()
    drawn.hotels = Hotels()
    for at, line in lines {
      _ = drawn.hotels.insert(Hotel {
        name: "Inn {9 - at}",
        sent: line.sent,
        missing: line.missing,
      })

      if not line.is_ordered_for { left_out.push("Inn {9 - at}") }
    }

    // With no weights there's no winner, but each sheet's order is still listed.
    match rng.below(4) {
      0 => drawn.set_priorities(Priorities { cost: 0, feel: 0, ironing: 0 })
      1 => drawn.clear_sheets()
      else => {}
    }

    tab.store(:local, "book", json.encode(drawn))
    tab.type(loss_slider, "{rng.below(101)}")
    words = slip(tab).join(" ")
    is_short = not orders(tab).is_empty() and not left_out.is_empty()
    warnings = words.split_text("may fall short").list().size - 1
    expect (words, words.contains("leaves out")) == (words, is_short)
    expect if is_short { warnings == 1 } else { warnings <= 1 }
    if not is_short { continue }
    named = words.split_text("Inn ").list()[1..].map(rest => "Inn {rest[..1]}")
    if left_out.size <= 3 {
      expect named == left_out
    } else {
      expect named.is_empty() and words.contains(" {left_out.size} hotels")
    }
  }
}
