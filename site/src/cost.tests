import ./life { expected_uses, max_washes, total_loss }

const tariff = Tariff { washing: 50, drying: 30 }
const cloth = Cloth { price: 1200, weight: 1500, washes: 3 }

test "with no losses, the price is spread over every wash" {
  // $12 over three uses, and 1.5 lb at 8 cents.
  expect cloth.cost_per_use(tariff, 0) == 4_120_000
}

test "when half vanish on each trip, three washes give 1 + 1/2 + 1/4 uses" {
  expect expected_uses(3, 500) == 1_750_000
  expect cloth.cost_per_use(tariff, 500) == 6_857_142 + 120_000
}

test "a sheet that never comes back is used once" {
  expect cloth.cost_per_use(tariff, total_loss) == 12_120_000
}

test "losses are charged with what they add to wear" {
  expect cloth.bill(tariff, 500)
    == Bill { wear: 400_000, losses: 285_714, laundering: 12_000, total: 697_714 }
}

test "with no losses, nothing is charged to them" {
  expect cloth.bill(tariff, 0)
    == Bill { wear: 400_000, losses: 0, laundering: 12_000, total: 412_000 }
}

test "washing and drying only round to nothing below half a cent for a thousand uses" {
  wisp = Cloth { ..cloth, weight: 1 }
  expect wisp.bill(Tariff { washing: 2, drying: 2 }, 0).laundering == 0
  expect wisp.bill(Tariff { washing: 3, drying: 2 }, 0).laundering == 1
}

test "a twelfth of a dozen's price isn't rounded to cents" {
  // $1 over 36 uses, where 8 cents each would give 26,666.
  expect Cloth { ..cloth, price: 100, lot: :dozen }.cost_per_use(tariff, 0) == 27_777 + 120_000
}

test "a cent a dozen can come to under a millionth a use, and washing and drying still count" {
  gift = Cloth { ..cloth, price: 1, lot: :dozen, washes: 834 }
  expect Cloth { ..gift, washes: 833 }.cost_per_use(tariff, 0) == 120_001
  expect gift.cost_per_use(tariff, 0) == 120_000
  expect gift.bill(tariff, 0) == Bill { wear: 0, losses: 0, laundering: 12_000, total: 12_000 }
}

test "hotels repay their share for each sheet that vanishes, and nothing for one that wears out" {
  // A tenth of $12, for 500 sheets in 1,000 uses.
  repaying = Tariff { ..tariff, share: 10 }
  expect cloth.cost_per_use(repaying, 500) == 6_857_142 - 600_000 + 120_000
  expect cloth.bill(repaying, 500)
    == Bill { wear: 400_000, losses: 285_714, repaid: 60_000, laundering: 12_000, total: 637_714 }
  expect cloth.bill(repaying, 0) == cloth.bill(tariff, 0)
}

test "no more is taken off than going missing costs" {
  // A share of 47 comes to $2,820, and one of 48 to $2,880.
  expect cloth.bill(Tariff { ..tariff, share: 47 }, 500).repaid == 282_000
  expect cloth.bill(Tariff { ..tariff, share: each(48, 100) }, 500)
    == Bill { wear: 400_000, losses: 285_714, repaid: 285_714, laundering: 12_000, total: 412_000 }
}

test "a sheet that's good for one wash loses nothing by vanishing, so nothing is taken off" {
  expect Cloth { ..cloth, washes: 1 }.bill(Tariff { ..tariff, share: 100 }, total_loss)
    == Bill { wear: 1_200_000, losses: 0, repaid: 0, laundering: 12_000, total: 1_212_000 }
}

test "no step up in losses makes a sheet cheaper, even by a millionth, whatever hotels repay" {
  (price, lot) = each((1, Lot.dozen), (11, Lot.dozen), (1350, Lot.each), (max_price, Lot.each))
  tried = Cloth { ..cloth, price, lot, washes: each(2, 3, 50, max_washes) }
  repaying = Tariff { ..tariff, share: each(25, 50, 60, 99, 100) }
  costs = List.filled_by(total_loss + 1, loss => tried.cost_per_use(repaying, loss))
  expect costs == costs.sorted()
}
