const tariff = Tariff { washing: 50, drying: 30 }
const cloth = Cloth { price: 1200, weight: 1500, washes: 3 }

test "losses are charged with what they add to wear" {
  expect LedgerLine(cloth, tariff, 500)
    == LedgerLine { wear: 400_000, losses: 285_714, laundering: 12_000, total: 697_714 }
}

test "with no losses, nothing is charged to them" {
  expect LedgerLine(cloth, tariff, 0)
    == LedgerLine { wear: 400_000, losses: 0, laundering: 12_000, total: 412_000 }
}

test "washing and drying only round to nothing below half a cent for a thousand uses" {
  wisp = Cloth { ..cloth, weight: 1 }
  expect LedgerLine(wisp, Tariff { washing: 2, drying: 2 }, 0).laundering == 0
  expect LedgerLine(wisp, Tariff { washing: 3, drying: 2 }, 0).laundering == 1
}

test "wearing out rounds to nothing at a cent a dozen" {
  gift = Cloth { ..cloth, price: 1, lot: :dozen, washes: 834 }
  expect LedgerLine(gift, tariff, 0)
    == LedgerLine { wear: 0, losses: 0, laundering: 12_000, total: 12_000 }
}

test "hotels repay their share for each sheet that vanishes, and nothing for one that wears out" {
  // A tenth of $12, for 500 sheets in 1,000 uses.
  repaying = Tariff { ..tariff, share: 10 }
  expect LedgerLine(cloth, repaying, 500) == LedgerLine {
    wear: 400_000,
    losses: 285_714,
    repaid: 60_000,
    laundering: 12_000,
    total: 637_714,
  }

  expect LedgerLine(cloth, repaying, 0) == LedgerLine(cloth, tariff, 0)
}

test "no more is taken off than going missing costs" {
  // A share of 47 comes to $2,820, and one of 48 to $2,880.
  expect LedgerLine(cloth, Tariff { ..tariff, share: 47 }, 500).repaid == 282_000
  expect LedgerLine(cloth, Tariff { ..tariff, share: each(48, 100) }, 500) == LedgerLine {
    wear: 400_000,
    losses: 285_714,
    repaid: 285_714,
    laundering: 12_000,
    total: 412_000,
  }
}

test "a sheet that's good for one wash loses nothing by vanishing, so nothing is taken off" {
  expect LedgerLine(Cloth { ..cloth, washes: 1 }, Tariff { ..tariff, share: 100 }, total_loss)
    == LedgerLine { wear: 1_200_000, losses: 0, repaid: 0, laundering: 12_000, total: 1_212_000 }
}
