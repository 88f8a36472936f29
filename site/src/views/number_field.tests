import json
import random
import test_tabs { BrowserTab, css, open_tab }
import ../book { Book }
import ../cost { Cloth, Tariff }
import ../display
import ../samples

// One field of each kind. `sample` is what it starts at, and `one` is how many small units make 1.
table Field | label: Str                         | sample: Int | one: Int | is_required: Bool {
  washing   | "Washing costs you"                | 90          | 1000     | true
  drying    | "Drying costs you"                 | 60          | 1000     | true
  share     | "Hotels repay"                     | 0           | 1        | true
  price     | "Price, Heritage Twill"            | 1350        | 100      | false
  weight    | "Weight, Heritage Twill"           | 1750        | 1000     | false
  washes    | "Washes survived, Heritage Twill"  | 300         | 1        | false
  feel      | "Feel, Heritage Twill"             | 9           | 1        | false
  ironing   | "Ease of ironing, Heritage Twill"  | 8           | 1        | false
  case_size | "Sheets in a case, Heritage Twill" | 24          | 1        | false
  count     | "Sheets sent, The Grand"           | 62_400      | 1        | false
  weeks     | "The order must last"              | 26          | 1        | true
}

table Entry | number: Int? {
  three     | 3
  seven     | 7
  blank     | none
  too_large | none
}

fn Entry.text_for(self, field: Field) -> Str {
  match self {
    :three => "3"
    :seven => "7"
    :blank => ""
    :too_large => if field is :count { "70000000" } else { "7000" }
  }
}

type Ending = stay | press_enter | press_tab | reload
data Edit { field: Field, entry: Entry, ending: Ending }

// `figures` has one for each field, in the table's order.
fn cost_shown(figures: [Int?]) -> Text {
  [some(washing), some(drying), some(share), ..] = figures else panic("these are required")
  [some(price), some(weight), some(washes), some(_), some(_), ..] =
    figures[Int(Field.price)..] else return "incomplete"
  cost =
    Cloth { price, weight, washes }.cost_per_use(Tariff { washing, drying, share }, samples.loss)
  "{display.cost_of_a_use(cost, :dollars)} a use"
}

// Returns each field's figure from the saved book, since not all of them show in the twill's cost.
fn saved_figures(tab: BrowserTab) -> List<Int?> {
  book = json.decode<Book>(tab.stored(:local, "book") else json.encode(Book.of_samples()))
  (tariff, twill) = (book.comparison.tariff, book.comparison.sheets[0])
  [
    tariff.washing, tariff.drying, tariff.share, twill.price, twill.weight, twill.washes,
    twill.feel, twill.ironing, twill.case_size, book.hotels.all[0].sent, book.weeks.to_last,
  ]
}

// Makes the edits on the page and in a plain list, and compares the two after each key and ending.
fn check_edits(edits: [Edit]) {
  tab = open_tab("/")
  shown = css(".race .thread-indigo .cost")
  var in_use = Field.all.map(field => some(field.sample))
  var finished = copy in_use
  for i, change in edits {
    Edit { field, entry, ending } = change
    if i > 0 and edits[i - 1].field != field { finished = in_use }
    tab.type(field.label, entry.text_for(field))
    in_use[Int(field)] = match entry.number {
      some(number) => number * field.one
      none if field.is_required => finished[Int(field)]
      none => none
    }

    expect tab.texts(shown) == [cost_shown(in_use)] and saved_figures(tab) == in_use
    match ending {
      :stay => continue
      :press_enter => tab.press("enter")
      :press_tab => tab.press("tab")
      :reload => tab.reload()
    }

    finished = in_use
    expect tab.texts(shown) == [cost_shown(in_use)] and saved_figures(tab) == in_use
  }
}

test "a number that a field takes is used and saved at once, however the edit ends" with test_tabs {
  set_time_limit(480s)

  // Opening a page is slow, so one session has every possible edit, in a drawn order.
  var edits = List<Edit>()
  for field in Field.all {
    for entry in Entry.all {
      for ending in Ending.all { edits.push(Edit { field, entry, ending }) }
    }
  }

  var rng = random.new(1)
  rng.shuffle(edit edits)
  is_field_by_field = each(false, true)
  if is_field_by_field { edits.sort_by(it => Int(it.field)) }
  check_edits(edits)
}

test "a refused rate falls back on the last one that was finished" with test_tabs {
  field = each(Field.washing, Field.drying)
  check_edits([
    Edit { field, entry: :three, ending: each(Ending.stay, :press_enter, :press_tab, :reload) },
    Edit { field, entry: :seven, ending: :stay },
    Edit { field, entry: :too_large, ending: :reload },
  ])
}

// Opens a book with only the twill complete, which makes each edit quicker.
fn open_book_of(currency: Str) -> BrowserTab {
  tab = open_tab("/")
  for title in ["Harbor Percale", "Everyday Muslin"] { tab.click("Remove {title}") }
  tab.type("Currency", currency)
  tab
}

fn is_refused(tab: BrowserTab, field: Field) -> Bool {
  tab.attribute(field.label, "aria-invalid") == "true"
}

test "a sign is only taken if it's the book's own, on a price or a rate" with test_tabs {
  set_time_limit(120s)

  currency = each("$", "£", "€")
  tab = open_book_of(currency)
  var in_use = Field.all.map(field => some(field.sample))
  for field in Field.all {
    for sign in ["$", "£", "€", "¥", "$ ", "£ ", "€ ", ""] {
      is_taken = sign == "" or (sign.trim() == currency and field is :washing | :drying | :price)
      number = if in_use[Int(field)] == 3 * field.one { 7 } else { 3 }
      tab.type(field.label, "{sign}{number}")
      tab.press("enter")
      if is_taken {
        in_use[Int(field)] = number * field.one
      } else if not field.is_required {
        in_use[Int(field)] = none
      }

      expect (field, sign, is_refused(tab, field)) == (field, sign, not is_taken)
      expect saved_figures(tab) == in_use
      expect tab.texts(css(".race .thread-indigo .cost"))
        == [cost_shown(in_use).replace("$", currency)]
    }
  }
}

test "a new currency changes no figure, and each field shows its own or is refused" with test_tabs {
  set_time_limit(120s)

  field = each(Field.price, Field.washing)
  tab = open_book_of("$")
  for sign in ["", "$", "$ ", "£", "€ ", "?"] {
    for leaves_the_field in [false, true] {
      tab.type(field.label, "7")
      tab.press("tab")
      tab.type(field.label, "{sign}3")
      if leaves_the_field { tab.press("tab") }

      was_taken = sign.trim() is "" | "$"
      number: Int? = if was_taken { 3 } else if field.is_required { 7 } else { none }
      in_use =
        Field.all.map(it => if it == field { number.map(n => n * it.one) } else { some(it.sample) })
      for currency in ["€", "£", "$"] {
        tab.type("Currency", currency)
        expect tab.texts(css(".race .thread-indigo .cost"))
          == [cost_shown(in_use).replace("$", currency)]
        if is_refused(tab, field) {
          expect not was_taken
        } else {
          expect tab.value(field.label).replace(currency, "").trim().to_float()
            == number.map(n => F64(n))
        }
      }
    }
  }
}
