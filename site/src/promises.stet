// The promises about the ranking and the order as a whole. Nothing here runs.
import ./cost { Cloth, Tariff }
import ./cost_proofs { a_dozen_costs_the_same }
import ./doublings { a_dearer_cost_has_more_doublings }
import ./hotel { Hotel }
import ./hotels { Hotels }
import ./ledger_line { LedgerLine }
import ./life { Loss, expected_uses, losses_shorten_life, million }
import ./order { Demand, Order }
import ./ranking { Comparison, Priorities, full_marks, lowest, outscores }
import ./sheet { CaseSize, Sheet }
import ./standings { winners_at }

// Whether two sheets differ only in things that are weighted at zero.
spec fn are_alike(a: Sheet, b: Sheet, priorities: Priorities) -> Bool {
  a.has_gap() == b.has_gap()
    and (priorities.cost == 0
      or (a.price, a.lot, a.weight, a.washes) == (b.price, b.lot, b.weight, b.washes))
    and (priorities.feel == 0 or a.feel == b.feel)
    and (priorities.ironing == 0 or a.ironing == b.ironing)
}

// With cost weighted at zero, the tariff and the loss rate may differ too.
pub proof fn zero_weight_has_no_effect(a: Comparison, a_loss: Loss, b: Comparison, b_loss: Loss) {
  require a.priorities == b.priorities and a.sheets.size == b.sheets.size
  require every at, sheet in a.sheets { are_alike(sheet, b.sheets[at], a.priorities) }
  require a.priorities.cost == 0 or (a.tariff == b.tariff and a_loss == b_loss)
  claim a.scores(a_loss) == b.scores(b_loss)
  claim a.places(a_loss) == b.places(b_loss)
}

// Nobody is told to buy a sheet ahead of one that's as cheap to use, and is marked as well.
pub proof fn a_worse_sheet_never_scores_more(
  comparison: Comparison,
  loss: Loss,
  better: Size,
  worse: Size,
) {
  spec sheets = comparison.sheets
  spec costs = comparison.costs(loss)
  spec scores = comparison.scores(loss)

  require better < sheets.size and worse < sheets.size
  require costs[better] is some(low) and costs[worse] is some(high) and low <= high
  require sheets[better].figures() is some(a)
    and sheets[worse].figures() is some(b)
    and a.feel >= b.feel
    and a.ironing >= b.ironing

  claim scores[better] is some(own)
    and scores[worse] is some(rival)
    and own.total() >= rival.total()

  if costs[better] is some(low) and costs[worse] is some(high) and low < high {
    a_dearer_cost_has_more_doublings(low, high)
  }
}

// Wherever an incomplete sheet stands in the list, the others rank as if it weren't there.
pub proof fn an_incomplete_sheet_changes_no_other_score(
  with_it: Comparison,
  without_it: Comparison,
  gap: Size,
  loss: Loss,
) {
  require with_it.priorities == without_it.priorities and with_it.tariff == without_it.tariff
  require gap < with_it.sheets.size and with_it.sheets[gap].has_gap()
  require without_it.sheets == with_it.sheets.without(gap)
  claim without_it.scores(loss) == with_it.scores(loss).without(gap)
  claim without_it.places(loss) == with_it.places(loss).without(gap)

  prove without_it.costs(loss) == with_it.costs(loss).without(gap)
  prove lowest(without_it.costs(loss)) == lowest(with_it.costs(loss))
}

pub proof fn a_complete_sheet_means_a_first_place(comparison: Comparison, loss: Loss) {
  require any sheet in comparison.sheets { not sheet.has_gap() }
  claim any place in comparison.places(loss) { place == 1 }

  // Scores can go below zero, but the cheapest sheet's can't, since it has full marks for cost. So
  // the −1 that stands in for a missing score is never the highest.
  spec scores = comparison.scores(loss)
  spec totals = scores.map(score => score?.total() else -1)
  spec best = totals.find(totals.max() else -1) else 0
  prove comparison.places(loss)[best] == 1
}

spec fn is_ahead(comparison: Comparison, loss: Loss, one: Size, other: Size) -> Bool {
  places = comparison.places(loss)
  places[one] is some(place) and places[other] is some(other_place) and place < other_place
}

// A sheet is placed ahead of another exactly when it scores higher, so equal scores share a place.
pub proof fn places_follow_scores(comparison: Comparison, loss: Loss, one: Size, other: Size) {
  spec scores = comparison.scores(loss)
  spec places = comparison.places(loss)

  require one < comparison.sheets.size and other < comparison.sheets.size
  require not comparison.sheets[one].has_gap() and not comparison.sheets[other].has_gap()

  claim places[one] is some(place)
    and places[other] is some(other_place)
    and scores[other] is some(other_score)
    and (place < other_place) == outscores(scores[one], other_score)
}

// Two complete sheets are in the same order in any two books that have them both, whatever else
// is in each. The two can be swapped, so this covers being level and being behind as well.
pub proof fn no_third_sheet_decides_the_order(
  a: Comparison,
  b: Comparison,
  loss: Loss,
  in_a: (Size, Size),
  in_b: (Size, Size),
) {
  require a.priorities == b.priorities and a.tariff == b.tariff
  require a.sheets.get(in_a.0) is some(one) and not one.has_gap() and b.sheets.get(in_b.0) == one
  require a.sheets.get(in_a.1) is some(two) and not two.has_gap() and b.sheets.get(in_b.1) == two
  claim is_ahead(a, loss, in_a.0, in_a.1) == is_ahead(b, loss, in_b.0, in_b.1)

  places_follow_scores(a, loss, in_a.0, in_a.1)
  places_follow_scores(b, loss, in_b.0, in_b.1)
}

// However dear two sheets with the same marks are, a millionth between them settles it.
pub proof fn the_cheaper_of_two_like_sheets_is_ahead(
  comparison: Comparison,
  loss: Loss,
  cheaper: Size,
  dearer: Size,
) {
  spec sheets = comparison.sheets
  spec costs = comparison.costs(loss)

  require comparison.priorities.cost > 0 and cheaper < sheets.size and dearer < sheets.size
  require sheets[cheaper].feel == sheets[dearer].feel
  require sheets[cheaper].ironing == sheets[dearer].ironing
  require costs[cheaper] is some(low) and costs[dearer] is some(high) and low < high

  claim is_ahead(comparison, loss, cheaper, dearer)

  a_dearer_cost_has_more_doublings(costs[cheaper] else 1, costs[dearer] else 1)
}

// This gives the scale without the logarithm, which the formula's claim shares with the code.
pub proof fn each_doubling_takes_off_half(
  comparison: Comparison,
  loss: Loss,
  one: Size,
  other: Size,
) {
  spec costs = comparison.costs(loss)
  spec scores = comparison.scores(loss)
  spec most = comparison.priorities.cost * full_marks

  require one < comparison.sheets.size and other < comparison.sheets.size

  claim if scores[one] is some(own) and costs[one] == lowest(costs) { own.cost == most }
  claim if costs[one] is some(low) and costs[other] is some(high) and high == 2 * low {
    scores[one] is some(own)
      and scores[other] is some(rival)
      and 2 * (own.cost - rival.cost) == most
  }
}

// So the page can't meet its other promises by never naming a winner.
pub proof fn a_complete_sheet_means_a_winner(comparison: Comparison, loss: Loss) {
  require any sheet in comparison.sheets { not sheet.has_gap() }
  require comparison.priorities != Priorities { cost: 0, feel: 0, ironing: 0 }
  claim not winners_at(comparison, loss).is_empty()

  a_complete_sheet_means_a_first_place(comparison, loss)
}

// Where a sheet isn't first, there's another to name, and each one that's named scores higher.
pub proof fn a_sheet_only_gives_way_to_a_better_one(comparison: Comparison, loss: Loss, at: Size) {
  spec heirs = winners_at(comparison, loss)

  require at < comparison.sheets.size and not comparison.sheets[at].has_gap()
  require comparison.places(loss)[at] != 1

  claim not heirs.is_empty()
  claim every heir in heirs {
    heir.at != at and comparison.scores(loss)[at] is some(own) and outscores(heir.score, own)
  }

  a_complete_sheet_means_a_winner(comparison, loss)
}

// An owner who only cares about cost is never sent to a dearer sheet, however the scores round.
pub proof fn on_cost_alone_the_cheapest_wins(comparison: Comparison, loss: Loss) {
  require comparison.priorities.feel == 0 and comparison.priorities.ironing == 0
  claim every winner in winners_at(comparison, loss) {
    every sheet in comparison.sheets {
      if sheet.figures() is some(rival) {
        winner.cost <= rival.cloth.cost_per_use(comparison.tariff, loss)
      }
    }
  }

  spec costs = comparison.costs(loss)
  spec scores = comparison.scores(loss)
  if lowest(costs) is some(least) and comparison.priorities.cost > 0 {
    spec cheapest = costs.find(least) else 0

    // A winner has to match the cheapest sheet's score, and a dearer one falls short of it.
    prove every winner in winners_at(comparison, loss) { winner.cost == least } by {
      prove costs[winner.at] == winner.cost
      prove least <= winner.cost and scores[winner.at] == winner.score
      prove not outscores(scores[cheapest], winner.score)
      if least < winner.cost { a_dearer_cost_has_more_doublings(least, winner.cost) }
    }
  }
}

pub proof fn losses_never_make_an_order_smaller(
  cloth: Cloth,
  case_size: CaseSize?,
  tariff: Tariff,
  low: Loss,
  high: Loss,
  uses: Demand,
) {
  spec less = Order(cloth, case_size, tariff, low, uses)
  spec more = Order(cloth, case_size, tariff, high, uses)

  require low <= high

  claim less.needed <= more.needed and less.bought <= more.bought
  claim (less.cases else 0) <= (more.cases else 0) and less.bill <= more.bill

  losses_shorten_life(cloth.washes, low, high)

  // The sheets that are enough at the higher rate are enough at the lower one.
  prove more.needed * expected_uses(cloth.washes, low) >= uses * million
}

// The trips aren't here, since `expected_uses` is never given the share.
pub proof fn a_higher_share_only_saves_money(
  cloth: Cloth,
  case_size: CaseSize?,
  low: Tariff,
  high: Tariff,
  loss: Loss,
  uses: Demand,
) {
  spec before = Order(cloth, case_size, low, loss, uses)
  spec after = Order(cloth, case_size, high, loss, uses)

  require low.share <= high.share and high == Tariff { ..low, share: high.share }

  claim cloth.cost_per_use(high, loss) <= cloth.cost_per_use(low, loss)
  claim after == Order { ..before, running_cost: after.running_cost }
  claim after.running_cost <= before.running_cost
  claim LedgerLine(cloth, high, loss).wear == LedgerLine(cloth, low, loss).wear
  claim LedgerLine(cloth, high, loss).losses == LedgerLine(cloth, low, loss).losses
}

pub proof fn with_no_losses_the_share_changes_nothing(a: Comparison, b: Comparison) {
  require a.sheets == b.sheets and a.priorities == b.priorities
  require b.tariff == Tariff { ..a.tariff, share: b.tariff.share }
  claim a.costs(0) == b.costs(0)
  claim a.scores(0) == b.scores(0)
  claim a.places(0) == b.places(0)
}

spec fn counts_in(all: [Hotel]) -> (Int, Int) {
  complete = all.filter(hotel => hotel.is_complete())
  (complete.sum(hotel => hotel.sent else 0), complete.sum(hotel => hotel.missing else 0))
}

proof fn a_line_adds_its_own_counts(all: [Hotel], at: Size) {
  require at < all.size and all[at].is_complete()
  claim counts_in(all).0 == counts_in(all.without(at)).0 + (all[at].sent else 0)
  claim counts_in(all).1 == counts_in(all.without(at)).1 + (all[at].missing else 0)
}

// The two lines may be anywhere in the list. The overall rate and the uses to cover are worked out
// from the overall tally, and from nothing else about the hotels.
pub proof fn splitting_a_hotel_changes_no_total(
  whole: Hotels,
  at: Size,
  split: Hotels,
  first: Size,
  second: Size,
) {
  require at < whole.all.size and first < second < split.all.size
  require whole.all.without(at) == split.all.without(second).without(first)
  require whole.all[at].tally() is some(both)
    and split.all[first].tally() is some(one)
    and split.all[second].tally() is some(other)
    and both.sent == one.sent + other.sent
    and both.missing == one.missing + other.missing

  claim split.overall() == whole.overall()

  a_line_adds_its_own_counts(whole.all, at)
  a_line_adds_its_own_counts(split.all, second)
  a_line_adds_its_own_counts(split.all.without(second), first)
}

pub proof fn a_dozen_at_twelve_times_the_price_is_the_same(
  single: Cloth,
  dozen: Cloth,
  case_size: CaseSize?,
  tariff: Tariff,
  loss: Loss,
  uses: Demand,
) {
  require single.lot is :each and dozen.lot is :dozen and dozen.price == 12 * single.price
  require single.weight == dozen.weight and single.washes == dozen.washes
  claim dozen.cost_per_use(tariff, loss) == single.cost_per_use(tariff, loss)
  claim LedgerLine(dozen, tariff, loss) == LedgerLine(single, tariff, loss)
  claim Order(dozen, case_size, tariff, loss, uses) == Order(single, case_size, tariff, loss, uses)

  a_dozen_costs_the_same(single, dozen, tariff, loss)
  a_dozen_costs_the_same(single, dozen, Tariff { ..tariff, share: 0 }, loss)
  a_dozen_costs_the_same(single, dozen, tariff, 0)
}

// Whether `b` is `a` in a case of any size, and perhaps by the dozen at twelve times the price.
spec fn is_requoted(a: Sheet, b: Sheet) -> Bool {
  b == Sheet { ..a, price: b.price, lot: b.lot, case_size: b.case_size }
    and ((b.price, b.lot) == (a.price, a.lot)
      or (a.lot is :each
        and b.lot is :dozen
        and a.price is some(one)
        and b.price is some(twelve)
        and twelve == 12 * one))
}

// Hotels and weeks need no such promise, since a Comparison doesn't have them.
pub proof fn dozens_and_cases_change_no_rank(a: Comparison, b: Comparison, loss: Loss) {
  require a.priorities == b.priorities and a.tariff == b.tariff and a.sheets.size == b.sheets.size
  require every at, sheet in a.sheets { is_requoted(sheet, b.sheets[at]) }
  claim a.costs(loss) == b.costs(loss)
  claim a.scores(loss) == b.scores(loss)
  claim a.places(loss) == b.places(loss)

  prove every at, sheet in a.sheets { a.costs(loss)[at] == b.costs(loss)[at] } by {
    if sheet.figures() is some(one)
        and b.sheets[at].figures() is some(other)
        and one.cloth != other.cloth {
      a_dozen_costs_the_same(one.cloth, other.cloth, a.tariff, loss)
    }
  }
}
