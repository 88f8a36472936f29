import ./cost { Cloth }
import ./fixtures { cheap, compare, sturdy }
import ./sheet { Figures }

test "each part of a score is its mark times its weight" {
  comparison = compare([sturdy, cheap], Priorities { cost: 5, feel: 3, ironing: 2 })
  tenth = full_marks / 10
  expect comparison.scores(0) == [
    Score { cost: 50 * tenth, feel: 24 * tenth, ironing: 8 * tenth },
    Score { cost: 25 * tenth, feel: 15 * tenth, ironing: 18 * tenth },
  ]
}

test "losses put a durable sheet behind a cheap one" {
  expect compare([sturdy, cheap]).places(0) == [1, 2]
  expect compare([sturdy, cheap]).places(50) == [2, 1]
}

test "a tie isn't broken by a cost that's weighted at zero" {
  dearer = Sheet { ..sturdy, price: 9000 }
  expect compare([dearer, cheap, sturdy], Priorities { cost: 0, feel: 1, ironing: 0 }).places(0)
    == [1, 3, 1]
}

test "five marks make up exactly for twice the cost, whatever else is in the book" {
  twice_as_dear = Sheet { ..cheap, ironing: 9 }
  third = Sheet { ..sturdy, price: each(1237, 1999, 9000), ironing: 1 }
  priorities = Priorities { cost: 3, feel: 0, ironing: 3 }
  expect compare([sturdy, twice_as_dear, third], priorities).places(0) == [1, 1, 3]
}

test "two millionths settle two of the dearest sheets, beside one of the cheapest" {
  dearest = Sheet { ..sturdy, price: 99_999, washes: 1, weight: 20_000 }
  sheets = [
    dearest,
    Sheet { ..dearest, weight: 19_999 },
    Sheet { ..sturdy, price: 1, washes: 999, weight: 1 },
  ]
  comparison = Comparison { ..compare(sheets), tariff: Tariff { washing: 1, drying: 1 } }
  expect comparison.places(0) == [3, 2, 1]
}

test "a full book is placed from first to fifth, and the place after a tie is skipped" {
  (marks, places) = each(
    ([3, 9, 1, 7, 5], [4, 1, 5, 2, 3]),
    ([7, 9, 1, 7, 5], [2, 1, 5, 2, 4]),
    ([1, 9, 1, 7, 1], [3, 1, 3, 2, 3]),
  )
  sheets = marks.map(feel => Sheet { ..sturdy, feel })
  expect compare(sheets, Priorities { cost: 1, feel: 1, ironing: 1 }).places(0)
    == places.map(place => some(place))
}

test "an incomplete sheet has no place, and doesn't set the cost to beat" {
  bargain = Sheet { ..sturdy, price: 1, ironing: none }
  expect compare([bargain, cheap]).places(0) == [none, 1]
  expect compare([bargain, cheap]).scores(0)[1] == compare([cheap]).scores(0)[0]
}

test "any number of incomplete sheets can be taken out without moving the rest" (
  comparison: Comparison,
  loss: Loss,
) {
  sheets = comparison.sheets.filter(sheet => sheet.figures() is not none)
  complete = Comparison { ..comparison, sheets }
  expect complete.scores(loss) == comparison.scores(loss).filter(it => it is not none)
  expect complete.places(loss) == comparison.places(loss).filter(it => it is not none)
}

// The cost of a use in floating point, written from the page's own explanation.
fn modeled_cost(figures: Figures, tariff: Tariff, loss: Loss) -> F64 {
  var trips = 0.0, still_here = 1.0
  for _ in 0..figures.cloth.washes {
    trips += still_here
    still_here *= 1.0 - F64(loss) / 1000.0
  }

  rate = F64(tariff.washing + tariff.drying) / 1000.0
  price = F64(figures.cloth.price) / (if figures.cloth.lot is :dozen { 1200.0 } else { 100.0 })
  going_missing = price / trips - price / F64(figures.cloth.washes)
  charged = F64(tariff.share) / 100.0 * price * F64(loss) / 1000.0
  price / trips - min(charged, going_missing) + F64(figures.cloth.weight) / 1000.0 * rate
}

fn sheet_with(figures: Figures) -> Sheet {
  Figures { cloth: Cloth { price, lot, weight, washes }, feel, ironing } = figures
  Sheet { thread: :indigo, price, lot, weight, washes, feel, ironing }
}

test "costs and scores match a plain model" (
  all: List<Figures>,
  tariff: Tariff,
  priorities: Priorities,
  loss: Loss,
) {
  comparison = Comparison { sheets: all.map(sheet_with), tariff, priorities }
  costs = comparison.costs(loss).map(cost => F64(cost else 0) / 1e6)
  totals = comparison.scores(loss).map(earned => F64(earned?.total() else 0) / F64(full_marks))
  for at, figures in all {
    // A cost is cut to a millionth, and the trips are too at each wash. The error from the trips
    // is in price ÷ trips, so it stays the same size whatever hotels repay.
    unrepaid = F64(figures.cloth.cost_per_use(Tariff { ..tariff, share: 0 }, loss)) / 1e6
    expect (costs[at] - modeled_cost(figures, tariff, loss)).abs() <= 1e-6 * (1.0 + unrepaid)

    // The score for cost is within 0.0002 of a point in 100.
    for_cost = 1.0 - 0.5 * (costs[at] / (costs.min() else 0.0)).log2()
    expected = F64(priorities.cost) * for_cost
      + F64(priorities.feel * figures.feel + priorities.ironing * figures.ironing) / 10.0
    expect (totals[at] - expected).abs() <= 2e-6 * F64(priorities.cost) + 1e-12
  }
}

test "the order of entry makes no difference" (comparison: Comparison, loss: Loss) {
  reversed = Comparison { ..comparison, sheets: comparison.sheets.reversed() }
  expect reversed.places(loss) == comparison.places(loss).reversed()
}

test "some sheet is first whenever one is complete" (comparison: Comparison, loss: Loss) {
  expect comparison.places(loss).has(1)
    == comparison.sheets.any(sheet => sheet.figures() is not none)
}
