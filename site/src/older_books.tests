// Books as earlier releases saved them, oldest first.
import test_tabs { css, open_tab }

with test_tabs

test "a book that an earlier release saved opens with its figures unchanged" {
  saved = `{"comparison":{"sheets":[`
    + `{"thread":"indigo","name":"Twill","price":1125,"weight":1750,"washes":300,"feel":9,"ironing":8}`
    + `],"tariff":{"washing":90,"drying":60},"priorities":{"cost":5,"feel":3,"ironing":2}},`
    + `"units":{"currency":"euros","weight":"lb"}}`
  tab = open_tab("/")
  tab.store(:local, "book", saved)
  tab.reload()
  labels = ["Price", "Weight", "Washes survived", "Feel", "Ease of ironing"]
  expect labels.map(label => tab.value("{label}, Twill")) == ["11.25", "1.75", "300", "9", "8"]
  expect tab.texts(css(".race .cost")) == ["€0.335 a use"]
}

test "a book from before there were orders has its old scores, and none of the samples' hotels" {
  saved = `{"comparison":{"sheets":[`
    + `{"thread":"indigo","name":"Twill","price":1350,"weight":1750,"washes":300,"feel":9,"ironing":8},`
    + `{"thread":"moss","name":"Muslin","price":590,"weight":1350,"washes":50,"feel":5,"ironing":5}`
    + `],"tariff":{"washing":90,"drying":60},"priorities":{"cost":5,"feel":3,"ironing":2}},`
    + `"units":{"currency":"dollars","weight":"lb"}}`
  tab = open_tab("/")
  tab.store(:local, "book", saved)
  tab.reload()
  expect tab.texts(css(".race .score")) == ["91.6", "75.0"]
  added = [
    "Each or a dozen, Twill",
    "Sheets in a case, Twill",
    "Your counts cover",
    "The order must last",
  ]
  expect added.map(field => tab.value(field)) == ["each", "", "13", "26"]
  expect tab.is_visible("No hotel is listed yet.")
  expect tab.is_visible("There’s no order to recommend yet. It needs a hotel’s counts.")
}

test "a book from before hotels repaid has a share of 0, and its old scores and order" {
  saved = `{"comparison":{"sheets":[`
    + `{"thread":"indigo","name":"Twill","price":1350,"lot":"each","weight":1750,"washes":300,`
    + `"feel":9,"ironing":8,"case_size":24},`
    + `{"thread":"moss","name":"Muslin","price":590,"lot":"each","weight":1350,"washes":50,`
    + `"feel":5,"ironing":5,"case_size":60}`
    + `],"tariff":{"washing":90,"drying":60},"priorities":{"cost":5,"feel":3,"ironing":2}},`
    + `"units":{"currency":"dollars","weight":"lb"},`
    + `"hotels":{"all":[{"id":1,"name":"Seaview","sent":104000,"missing":520}]},`
    + `"weeks":{"counted":13,"to_last":26}}`
  tab = open_tab("/")
  tab.store(:local, "book", saved)
  tab.reload()
  expect tab.value("Hotels repay") == "0"
  expect tab.texts(css(".race .score")) == ["91.6", "75.0"]
  expect tab.is_visible("Order 56 cases of Twill: 1,344 sheets, for $18,144.00.")
}
