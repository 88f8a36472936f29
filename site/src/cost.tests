import ./life { expected_uses, max_washes, total_loss }

const tariff = Tariff { washing: 50, drying: 30 }
const cloth = Cloth { price: 1200, weight: 1500, washes: 3 }

test "with no losses, the price is spread over every wash" {
  // $12 over three uses, and 1.5 lb at 8 cents.
  expect cloth.cost_per_use(tariff, 0) == 4_120_000
}

test "when half vanish on each trip, three washes give 1 + 1/2 + 1/4 uses" {
  expect expected_uses(3, 500) == 1_750_000
  expect cloth.cost_per_use(tariff, 500) == 6_857_142 + 120_000
}

test "a sheet that never comes back is used once" {
  expect cloth.cost_per_use(tariff, total_loss) == 12_120_000
}

test "a twelfth of a dozen's price isn't rounded to cents" {
  // $1 over 36 uses, where 8 cents each would give 26,666.
  expect Cloth { ..cloth, price: 100, lot: :dozen }.cost_per_use(tariff, 0) == 27_777 + 120_000
}

test "a cent a dozen can come to under a millionth a use, and washing and drying still count" {
  gift = Cloth { ..cloth, price: 1, lot: :dozen, washes: 834 }
  expect Cloth { ..gift, washes: 833 }.cost_per_use(tariff, 0) == 120_001
  expect gift.cost_per_use(tariff, 0) == 120_000
}

test "what hotels repay comes off the cost of a use" {
  // A tenth of $12, for 500 sheets in 1,000 uses.
  repaying = Tariff { ..tariff, share: 10 }
  expect cloth.cost_per_use(repaying, 500) == 6_857_142 - 600_000 + 120_000
}

test "no step up in losses makes a sheet cheaper, even by a millionth, whatever hotels repay" {
  (price, lot) = each((1, Lot.dozen), (11, Lot.dozen), (1350, Lot.each), (max_price, Lot.each))
  tried = Cloth { ..cloth, price, lot, washes: each(2, 3, 50, max_washes) }
  repaying = Tariff { ..tariff, share: each(25, 50, 60, 99, 100) }
  costs = List.filled_by(total_loss + 1, loss => tried.cost_per_use(repaying, loss))
  expect costs == costs.sorted()
}
