import ./fixtures { cheap, compare, sturdy }

test "each part of a score is its mark times its weight" {
  comparison = compare([sturdy, cheap], Priorities { cost: 5, feel: 3, ironing: 2 })
  expect comparison.scores(0) == [
    Score { cost: 5_000_000, feel: 2_400_000, ironing: 800_000 },
    Score { cost: 2_500_000, feel: 1_500_000, ironing: 1_800_000 },
  ]
}

test "losses put a durable sheet behind a cheap one" {
  expect compare([sturdy, cheap]).places(0) == [1, 2]
  expect compare([sturdy, cheap]).places(50) == [2, 1]
}

test "a tie isn't broken by a cost that's weighted at zero" {
  dearer = Sheet { ..sturdy, price: 9000 }
  expect compare([dearer, cheap, sturdy], Priorities { cost: 0, feel: 1, ironing: 0 }).places(0)
    == [1, 3, 1]
}

test "an incomplete sheet has no place, and doesn't set the cost to beat" {
  bargain = Sheet { ..sturdy, price: 1, ironing: none }
  expect compare([bargain, cheap]).places(0) == [none, 1]
  expect compare([bargain, cheap]).scores(0)[1] == compare([cheap]).scores(0)[0]
}

test "the order of entry makes no difference" (comparison: Comparison, loss: Loss) {
  reversed = Comparison { ..comparison, sheets: comparison.sheets.reversed() }
  expect reversed.places(loss) == comparison.places(loss).reversed()
}

test "some sheet is first whenever one is complete" (comparison: Comparison, loss: Loss) {
  expect comparison.places(loss).has(1)
    == comparison.sheets.any(sheet => sheet.figures() is not none)
}
