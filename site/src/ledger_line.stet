// A sheet's line in the ledger: its cost per use, split into its parts and rounded to cents.
import ./cost { Cloth, Lot, Price, Share, Tariff, laundering_cost, purchase_cost, unrepaid }
import ./life { Loss, Uses, expected_uses, million, total_loss }
import ./rounding { rounded }

// What a thousand uses cost, in cents. `wear` is what would be spent on sheets if none were lost,
// `losses` is what's spent on top of that, and `repaid` is what's taken off for the hotels' share.
pub data LedgerLine { wear: Int, losses: Int, repaid: Int = 0, laundering: Int, total: Int }

pub fn cents_per_thousand(cost: Int) -> Int {
  // It's the nearest cent, and a half rounds up.
  claim if cost >= 0 { -5 < 10 * result - cost <= 5 }

  rounded(cost, 10)
}

// Whether `cents` is less than a cent from the price of enough sheets for a thousand uses.
spec fn buys_a_thousand_uses(cents: Int, price: Price, uses_bought: Int) -> Bool {
  (cents - 1) * uses_bought < 1000 * million * price < (cents + 1) * uses_bought
}

// The running totals are rounded, and not the parts, so that the parts add up to the cent.
pub fn LedgerLine.new(cloth: Cloth, tariff: Tariff, loss: Loss) -> LedgerLine {
  claim result.total == cents_per_thousand(cloth.cost_per_use(tariff, loss))
  claim result.wear + result.losses - result.repaid + result.laundering == result.total
  claim result.wear >= 0 and 0 <= result.repaid <= result.losses
  claim if tariff.share == 0 or loss == 0 { result.repaid == 0 }
  claim result.wear > 0 or (cloth.lot is :dozen and cloth.price < 12)
  claim result.laundering == (cloth.weight * tariff.washing + cloth.weight * tariff.drying + 5) / 10
  claim result.losses - result.repaid
    == result.total - cents_per_thousand(cloth.cost_per_use(tariff, 0))
  claim buys_a_thousand_uses(result.wear, cloth.price, cloth.lot.sheets * cloth.washes * million)
  claim buys_a_thousand_uses(result.wear + result.losses, cloth.price, cloth.uses_bought(loss))

  // What's repaid is within a cent of the share of `loss` sheets' price, unless that's more than
  // the losses, and then it's all of them.
  spec charged = tariff.share * cloth.price * loss
  claim (result.repaid - 1) * 100 * cloth.lot.sheets < charged
  claim charged < (result.repaid + 1) * 100 * cloth.lot.sheets or result.repaid == result.losses
  claim never panics

  laundering = cents_per_thousand(laundering_cost(cloth.weight, tariff))
  without_losses = cents_per_thousand(cloth.cost_per_use(tariff, 0))
  with_losses = cents_per_thousand(cloth.cost_per_use(Tariff { ..tariff, share: 0 }, loss))
  total = cents_per_thousand(cloth.cost_per_use(tariff, loss))

  proof the_share_comes_off(
    cloth.price,
    cloth.lot,
    expected_uses(cloth.washes, loss),
    tariff.share,
    loss,
  )

  // Each of these is the difference of two rounded totals.
  proof rounding_loses_under_a_cent(
    without_losses - laundering,
    cloth.price,
    cloth.lot,
    expected_uses(cloth.washes, 0),
  )
  proof rounding_loses_under_a_cent(
    with_losses - laundering,
    cloth.price,
    cloth.lot,
    expected_uses(cloth.washes, loss),
  )
  LedgerLine {
    wear: without_losses - laundering,
    losses: with_losses - without_losses,
    repaid: with_losses - total,
    laundering,
    total,
  }
}

proof fn rounding_loses_under_a_cent(cents: Int, price: Price, lot: Lot, uses_each: Uses) {
  require 10 * (cents - 1) < purchase_cost(price, lot, uses_each) < 10 * (cents + 1)
  claim buys_a_thousand_uses(cents, price, lot.sheets * uses_each)
}

proof fn the_share_comes_off(price: Price, lot: Lot, uses: Uses, share: Share, loss: Loss) {
  spec saved = purchase_cost(price, lot, uses)
    - purchase_cost(price, lot, uses, part: unrepaid(share, loss, uses))

  require uses * loss <= total_loss * million

  claim saved >= 0
  claim (saved - 1) * 10 * lot.sheets < share * price * loss < (saved + 1) * 10 * lot.sheets
}
