import ./cost { max_price, max_rate, max_weight }

const tariff = Tariff { washing: 90, drying: 60 }
const twill = Cloth { price: 1350, weight: 1750, washes: 300 }

test "the uses are scaled from the weeks counted to the weeks to last, and rounded up" {
  expect uses_to_cover(Tally { sent: 104_000, missing: 520 }, Weeks {}) == 208_000
  expect uses_to_cover(Tally { sent: 7201, missing: 0 }, Weeks { to_last: 4 }) == 2216
  expect uses_to_cover(Tally { sent: 1, missing: 1 }, Weeks { counted: 104, to_last: 1 }) == 1
}

test "one use more than a case covers takes another case" {
  expect Order(twill, 24, tariff, 0, 7200)
    == Order { needed: 24, cases: 1, bought: 24, bill: 32_400, running_cost: 2214 }
  expect Order(twill, 24, tariff, 0, 7201)
    == Order { needed: 25, cases: 2, bought: 48, bill: 64_800, running_cost: 2214 }
  expect Order(twill, none, tariff, 0, 7201)
    == Order { needed: 25, cases: none, bought: 25, bill: 33_750, running_cost: 2214 }
}

test "half a cent on the bill rounds up, and so does half a dollar on the running cost" {
  expect Order(Cloth { ..twill, price: 30, lot: :dozen }, none, tariff, 0, 1).bill == 3
  expect Order(Cloth { ..twill, price: 29, lot: :dozen }, none, tariff, 0, 1).bill == 2

  // A use costs $0.3075.
  expect Order(twill, none, tariff, 0, 600).running_cost == 185
  expect Order(twill, none, tariff, 0, 599).running_cost == 184
}

test "the largest order that the limits allow is exact" {
  dearest = Cloth { price: max_price, weight: max_weight, washes: 1 }
  uses = uses_to_cover(Tally { sent: 399_999_960, missing: 0 }, Weeks { counted: 1, to_last: 104 })
  expect Order(dearest, 999, Tariff { washing: max_rate, drying: max_rate }, 0, uses) == Order {
    needed: 41_599_995_840,
    cases: 41_641_638,
    bought: 41_599_996_362,
    bill: 4_159_958_036_203_638,
    running_cost: 74_879_576_512_042,
  }
}
