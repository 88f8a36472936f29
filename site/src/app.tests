import json
import test_tabs { css, open_tab }
import ./book { Book }
import ./cost { Tariff }
import ./hotel { Hotel }
import ./hotels { Hotels }
import ./sheet { Sheet, Thread }
import ./page_helpers { cells_of, fill_in, loss_slider }

with test_tabs

const unreadable = "Your saved sheets couldn’t be read, so these are the samples."

test "everything that was entered is there after a reload" {
  tab = open_tab("/")
  tab.type("Name of the moss sheet", "Thrifty")
  tab.type("Price, Thrifty", "4.25")
  tab.type("Feel, Harbor Percale", "")
  tab.type("Drying costs you", "0.11")
  tab.type("Weight given to feel", "0")
  tab.type(loss_slider, "33")
  before = tab.screen()
  tab.reload()
  expect tab.screen() == before and tab.value("Price, Thrifty") == "4.25"
}

test "two tabs keep each other's changes" {
  (first, second) = (open_tab("/"), open_tab("/"))
  first.type("Price, Heritage Twill", "oops")
  second.type("Price, Heritage Twill", "11")
  expect first.value("Price, Heritage Twill") == "11.00"
  first.click("Remove Harbor Percale")
  second.type("Feel, Everyday Muslin", "6")
  first.click("Undo")
  expect first.value("Feel, Everyday Muslin") == "6"
  expect second.value("Price, Harbor Percale") == "9.20"
}

test "a saved book that breaks a rule is set aside, and the page says so" {
  tab = open_tab("/")
  tab.type("Price, Heritage Twill", "11")
  expect not tab.is_visible(unreadable)
  saved = tab.stored(:local, "book") else ""
  (good, bad) = each((`"washing":90`, `"washing":0`), ("madder", "indigo"), ("[", ""))
  tab.store(:local, "book", saved.replace(good, bad))
  tab.store(:local, "loss", "101")
  tab.reload()
  expect tab.is_visible(unreadable)
  expect tab.value("Price, Heritage Twill") == "13.50" and tab.value(loss_slider) == "5"
}

test "the page still works when nothing can be saved" {
  tab = open_tab("/")
  tab.set_storage_full(true)
  tab.type("Washes survived, Regent Sateen", "140")
  tab.type("Feel, Harbor Percale", "")
  tab.type(loss_slider, "60")
  expect tab.texts(css(".ticket")) == ["2nd place", "Incomplete", "1st place", "3rd place"]
}

test "random clicking and typing never breaks the page" {
  set_time_limit(120s)
  open_tab("/").run_random_steps(150)
}

test "a full book with a long name fits a small phone" {
  tab = open_tab("/")
  tab.resize(320, 700)
  tab.click("Add a sheet")
  tab.type("Name of the indigo sheet", "W".repeat(40))
  expect not tab.overflows_horizontally(css("html"))
}

test "on a phone, the slider stays under the finger as the winner changes" {
  tab = open_tab("/")
  tab.resize(each(320, 390), 800)
  tops = ["5", "20", "60"].map(loss => {
    tab.type(loss_slider, loss)
    tab.bounding_box(css("#loss")).y
  })

  expect tops.min() == tops.max()
}

test "five long-lived sheets that tie at every rate, which is the most work the page can have" {
  tab = open_tab("/")
  tab.click("Add a sheet")
  figures = [
    ("Washes survived", "999"), ("Price", "999.99"), ("Weight", "20"), ("Feel", "10"),
    ("Ease of ironing", "10"),
  ]
  for title in tab.texts(css(".race .title")) { fill_in(tab, title, figures) }
  expect tab.texts(css(".race .cost")) == List.filled(5, Text("$8.034 a use"))
  tab.type(loss_slider, "100")
  expect tab.texts(css(".race .cost")) == List.filled(5, Text("$102.999 a use"))
  expect tab.texts(css(".outlook")).count(it => it.ends_with("at every loss rate.")) == 5
}

test "two sheets with one name are told apart wherever the page names them" {
  (indigo, madder) = ("Heritage Twill (indigo)", "Heritage Twill (madder)")
  tab = open_tab("/")
  tab.type("Name of the madder sheet", "Heritage Twill")
  if each(false, true) { tab.reload() }
  expect tab.texts(css(".winner h2, .outlook"))
    == [indigo, "It would give up first place to {madder} if losses rose to 1.7% a trip."]
  expect tab.texts(css(".race .title")) == [indigo, madder, "Everyday Muslin", "Regent Sateen"]
  expect tab.texts(css(".ribbon li")) == [indigo, madder, "Everyday Muslin"]
  expect tab.texts(css(".legend li")) == [indigo, madder, "Everyday Muslin"]
  expect tab.texts(css(".ledger .sheet")) == ["Everyday Muslin", madder, indigo]
  expect tab.attribute(css(".swatch.thread-madder"), "aria-label") == madder
  expect tab.value("Price, {madder}") == "9.20"
  expect tab.value("Name of the madder sheet") == "Heritage Twill"
  expect tab.stored(:local, "book") is some(saved) and not saved.contains("(")

  tab.type("Name of the indigo sheet", "Old Twill")
  expect tab.texts(css(".ledger .sheet")) == ["Everyday Muslin", "Heritage Twill", "Old Twill"]
  expect not tab.screen().contains("(madder)")
}

test "names that differ only in their spaces are told apart, and stay as they were typed" {
  (indigo, madder) = ("Heritage Twill (indigo)", "Heritage Twill (madder)")
  tab = open_tab("/")
  for name in ["Heritage  Twill", "Heritage\u{a0}Twill", "Heritage Twill\u{a0}"] {
    tab.type(loss_slider, "5")
    tab.type("Name of the madder sheet", name)
    expect tab.texts(css(".winner h2, .outlook"))
      == [indigo, "It would give up first place to {madder} if losses rose to 1.7% a trip."]
    tab.type(loss_slider, "20")
    expect tab.is_visible("Order 130 cases of {madder}: 4,680 sheets, for $43,056.00.")
    expect tab.value("Name of the madder sheet") == name
  }

  for name in ["HeritageTwill", "heritage twill"] {
    tab.type("Name of the madder sheet", name)
    expect tab.texts(css(".race .title"))[..2] == ["Heritage Twill", name]
  }
}

test "hotels whose names differ only in their spaces go by their lines" {
  tab = open_tab("/")
  tab.type("Name of hotel 2", "The  Grand")
  expect tab.value("Sheets sent, The Grand (line 1)") == "62,400"
  expect tab.value("Sheets sent, The Grand (line 2)") == "31,200"
  expect tab.value("Name of hotel 2") == "The  Grand"
}

test "an incomplete namesake counts too, and the brackets go when it's removed" {
  tab = open_tab("/")
  tab.type("Name of the ochre sheet", "Everyday Muslin")
  namesakes = css(".race .thread-moss .title, .race .thread-ochre .title")
  expect tab.texts(namesakes) == ["Everyday Muslin (moss)", "Everyday Muslin (ochre)"]
  expect tab.has_text(css(".premium"), "than Everyday Muslin (moss), the cheapest.")
  tab.click("Remove Everyday Muslin (ochre)")
  expect tab.is_visible("Everyday Muslin (ochre) was removed.")
  expect tab.texts(namesakes) == ["Everyday Muslin"]
  tab.click("Undo")
  expect tab.texts(namesakes) == ["Everyday Muslin (moss)", "Everyday Muslin (ochre)"]
}

test "a book that an earlier release saved opens with its figures unchanged" {
  saved = `{"comparison":{"sheets":[`
    + `{"thread":"indigo","name":"Twill","price":1125,"weight":1750,"washes":300,"feel":9,"ironing":8}`
    + `],"tariff":{"washing":90,"drying":60},"priorities":{"cost":5,"feel":3,"ironing":2}},`
    + `"units":{"currency":"euros","weight":"lb"}}`
  tab = open_tab("/")
  tab.store(:local, "book", saved)
  tab.reload()
  labels = ["Price", "Weight", "Washes survived", "Feel", "Ease of ironing"]
  expect labels.map(label => tab.value("{label}, Twill")) == ["11.25", "1.75", "300", "9", "8"]
  expect tab.texts(css(".race .cost")) == ["€0.335 a use"]
}

test "a book from before there were orders has its old scores, and none of the samples' hotels" {
  saved = `{"comparison":{"sheets":[`
    + `{"thread":"indigo","name":"Twill","price":1350,"weight":1750,"washes":300,"feel":9,"ironing":8},`
    + `{"thread":"moss","name":"Muslin","price":590,"weight":1350,"washes":50,"feel":5,"ironing":5}`
    + `],"tariff":{"washing":90,"drying":60},"priorities":{"cost":5,"feel":3,"ironing":2}},`
    + `"units":{"currency":"dollars","weight":"lb"}}`
  tab = open_tab("/")
  tab.store(:local, "book", saved)
  tab.reload()
  expect tab.texts(css(".race .score")) == ["91.6", "75.0"]
  added = [
    "Each or a dozen, Twill",
    "Sheets in a case, Twill",
    "Your counts cover",
    "The order must last",
  ]
  expect added.map(field => tab.value(field)) == ["each", "", "13", "26"]
  expect tab.is_visible("No hotel is listed yet.")
  expect tab.is_visible("There’s no order to recommend yet. It needs a hotel’s counts.")
}

test "two tabs keep each other's hotels, quotes and weeks, and so does a reload" {
  (first, second) = (open_tab("/"), open_tab("/"))
  for (field, text) in [("Sheets sent, The Grand", "1,250"), ("The order must last", "52")] {
    first.type(field, "oops")
    second.type(field, text)
    expect first.value(field) == text
  }

  first.click("Remove Airport Lodge")
  second.click("Add a hotel")
  first.click("Undo")
  second.type("Name of hotel 4", "Seaview")
  first.type("Your counts cover", "4")
  second.type("Each or a dozen, Heritage Twill", "a dozen")
  first.type("Sheets in a case, Heritage Twill", "100")
  second.reload()
  for tab in [first, second] {
    expect tab.texts(css(".hotels .loss")) == ["10.0%", "0.5%", "2.3%", "Incomplete"]
    expect tab.value("Name of hotel 4") == "Seaview"

    // 42,850 × 52 ÷ 4 uses over 155.5 trips is 3,586 sheets, at $1.125 each.
    expect tab.is_visible("Order 36 cases of Heritage Twill: 3,600 sheets, for $4,050.00.")
  }
}

test "saved hotels or weeks that break a rule are set aside too" {
  tab = open_tab("/")
  tab.type("Name of hotel 1", "Seaview")
  saved = tab.stored(:local, "book") else ""
  (good, bad) =
    each((`"id":2`, `"id":1`), (`"sent":62400`, `"sent":0`), (`"counted":13`, `"counted":0`))
  tab.store(:local, "book", saved.replace(good, bad))
  tab.reload()
  expect tab.is_visible(unreadable) and tab.value("Name of hotel 1") == "The Grand"
}

fn largest_book() -> Book {
  var largest = Book.of_samples()
  largest.set_tariff(Tariff { washing: 20_000, drying: 20_000 })
  for thread in Thread.all {
    _ = largest.remove(thread)
    _ = largest.insert(Sheet {
      thread,
      name: "Heritage Twill",
      price: 99_999,
      weight: 20_000,
      washes: 1,
      feel: 10,
      ironing: 10,
      case_size: 1,
    })
  }

  largest.hotels = Hotels()
  for i in 0..40 {
    _ = largest.hotels.insert(Hotel { sent: 9_999_999, missing: 9_999_999 - i })
  }

  largest.weeks.counted = 1
  largest.weeks.to_last = 104
  largest
}

test "with 40 hotels and every figure at its limit, the order is exact and no figure is cut off" {
  set_time_limit(120s)

  tab = open_tab("/")
  tab.store(:local, "book", json.encode(largest_book()))
  all = "41,599,995,840"
  expect tab.texts(css(".demand strong")) == ["{all} uses"]
  expect cells_of(tab, ".orders")[0][1..]
    == [all, all, all, "$41,599,579,840,041.60", "$74,879,576,512,042"]
  for width in [320, 390, 860, 880, 900, 1024, 1280] {
    tab.resize(width, 800)
    boxes = [
      css("html"),
      css(".hotels"),
      css(".orders"),
      "Sheets sent, Hotel 40",
      "Price, Heritage Twill (plum)",
    ]
    expect (width, boxes.filter(box => tab.overflows_horizontally(box))) == (width, [])
  }
}

test "a book from before hotels repaid has a share of 0, and its old scores and order" {
  saved = `{"comparison":{"sheets":[`
    + `{"thread":"indigo","name":"Twill","price":1350,"lot":"each","weight":1750,"washes":300,`
    + `"feel":9,"ironing":8,"case_size":24},`
    + `{"thread":"moss","name":"Muslin","price":590,"lot":"each","weight":1350,"washes":50,`
    + `"feel":5,"ironing":5,"case_size":60}`
    + `],"tariff":{"washing":90,"drying":60},"priorities":{"cost":5,"feel":3,"ironing":2}},`
    + `"units":{"currency":"dollars","weight":"lb"},`
    + `"hotels":{"all":[{"id":1,"name":"Seaview","sent":104000,"missing":520}]},`
    + `"weeks":{"counted":13,"to_last":26}}`
  tab = open_tab("/")
  tab.store(:local, "book", saved)
  tab.reload()
  expect tab.value("Hotels repay") == "0"
  expect tab.texts(css(".race .score")) == ["91.6", "75.0"]
  expect tab.is_visible("Order 56 cases of Twill: 1,344 sheets, for $18,144.00.")
}

test "the scores, the sentences and the running costs follow the share, and the order doesn't" {
  tab = open_tab("/")
  expect tab.texts(css(".race .score")) == ["91.6", "86.4", "75.0"]
  expect tab.has_text(css(".outlook"), "if losses rose to 1.7% a trip.")
  tab.type("Hotels repay", "40")
  expect tab.texts(css(".race .score")) == ["93.0", "87.0", "74.8"]
  expect tab.texts(css(".winner h2, .outlook, .premium")) == [
    "Heritage Twill",
    "It would give up first place to Harbor Percale if losses rose to 2.2% a trip.",
    "No sheet here is cheaper to use.",
  ]
  expect tab.is_visible("Order 56 cases of Heritage Twill: 1,344 sheets, for $18,144.00.")
  expect cells_of(tab, ".orders").map(row => row[5]) == ["$67,037", "$67,107", "$67,344"]
  expect tab.texts(css(".thread-ochre .ticket")) == ["Incomplete"]
}

test "a share can change the winner, a hotel's winner and the chart" {
  muslin = css(".ribbon .thread-moss")
  tab = open_tab("/")
  tab.type(loss_slider, "20")
  tab.type("Sheets missing, Airport Lodge", "208")
  expect tab.texts(css(".winner h2")) == ["Harbor Percale"]
  expect tab.texts(css(".finding"))[2] == "Harbor Percale"
  expect tab.attribute(muslin, "data-tip") == "Everyday Muslin: first from 6.9% to 10.0%"

  tab.type("Hotels repay", "40%")
  expect tab.texts(css(".winner h2")) == ["Heritage Twill"]
  expect tab.texts(css(".finding"))[2] == "Heritage Twill"
  expect tab.attribute(muslin, "data-tip") == "Everyday Muslin: first from 9.5% to 10.0%"
  expect tab.texts(css(".race .score")) == ["85.0", "84.5", "75.0"]
  expect cells_of(tab, ".ledger").map(row => "{row[0]} {row[4]} {row[6]}") == [
    "Everyday Muslin −$47.20 $340.88",
    "Harbor Percale −$73.60 $365.26",
    "Heritage Twill −$108.00 $425.13",
  ]
  expect tab.is_visible("Order 174 cases of Heritage Twill: 4,176 sheets, for $56,376.00.")
}

test "with a share, the ledger's widest figures aren't cut off" {
  set_time_limit(120s)

  var largest = largest_book()
  largest.set_tariff(Tariff { ..largest.comparison.tariff, share: 100 })
  largest.enter_figure(:indigo, :washes, "999")
  largest.enter_figure(:madder, :washes, "3")
  tab = open_tab("/")
  tab.store(:local, "book", json.encode(largest))
  tab.type(loss_slider, "100")
  expect cells_of(tab, ".ledger")[0][2..]
    == ["$1,000.99", "$98,998.10", "−$98,998.10", "$800,000.00", "$801,000.99"]
  for width in [320, 390, 720, 740, 770, 800, 844, 860, 880, 900, 1024, 1280] {
    tab.resize(width, 800)
    boxes = [css("html"), css(".ledger"), css(".rates"), "Hotels repay"]
    expect (width, boxes.filter(box => tab.overflows_horizontally(box))) == (width, [])
  }
}
