// Proves that raising losses never makes a sheet cheaper, whatever hotels repay. Each step up costs
// the owner more sheets, and has hotels repay more. Which is the greater can depend on how the
// trips round, so every step is checked for every life as the page is built. None of this runs in
// the page.
import ./cost { Cloth, Share, Tariff, full_share, unrepaid, whole_price }
import ./cost_proofs { a_smaller_part_costs_no_more }
import ./life { Loss, Uses, Washes, expected_uses, max_washes, million, total_loss, uses_left }

// A sheet makes `uses` trips at `loss`, and `fewer` at the next rate up. Either its losses were
// wholly repaid before the step, or the step doesn't lower the unrepaid part of its price per use.
spec fn is_no_gain(washes: Int, loss: Int, share: Int, uses: Int, fewer: Int) -> Bool {
  before = whole_price - share * loss * uses
  after = whole_price - share * (loss + 1) * fewer
  before * washes * million <= whole_price * uses or before * fewer <= after * uses
}

spec fn no_share_gains(washes: Int, loss: Loss) -> Bool {
  opaque

  require loss < total_loss

  every share in 0..=full_share {
    is_no_gain(washes, loss, share, uses_left(washes, loss), uses_left(washes, loss + 1))
  }
}

fn check_step(washes: Washes, loss: Loss, uses: Uses, fewer: Uses) -> Bool {
  claim if result {
    every share in 0..=full_share { is_no_gain(washes, loss, share, uses, fewer) }
  }

  if fewer > uses { return false }

  // This is the least share that repays more than the step costs, so it's the only one to try.
  least = i128(whole_price) * (uses - fewer) / (uses * fewer) + 1
  least > full_share
    or (whole_price - least * loss * uses) * washes * million <= i128(whole_price) * uses
}

fn check_every_life(loss: Loss) -> Bool {
  require loss < total_loss
  claim if result {
    every washes in 1..=max_washes { no_share_gains(washes, loss) }
  }

  var uses = million, fewer = million
  for washes in 1..=max_washes {
    invariant uses == uses_left(washes, loss) and million <= uses <= washes * million
    invariant fewer == uses_left(washes, loss + 1) and million <= fewer <= washes * million
    invariant every done in 1..washes { no_share_gains(done, loss) }

    if not check_step(washes, loss, uses, fewer) { return false }
    uses = million + uses * (total_loss - loss) / total_loss
    fewer = million + fewer * (total_loss - loss - 1) / total_loss
  }

  true
}

// The steps from every rate below `up_to` have passed. A proof only knows a constant by its value
// and its type, so the type carries what was found.
type Checked { up_to: Loss }
  claim every loss in 0..@up_to {
    every washes in 1..=max_washes { no_share_gains(washes, loss) }
  }

fn check_every_step() -> Checked {
  for loss in 0..total_loss {
    if not check_every_life(loss) { return Checked { up_to: loss } }
  }

  Checked { up_to: total_loss }
}

const checked: Checked = check_every_step()

proof fn no_step_is_a_gain(washes: Washes, loss: Loss, share: Share) {
  require loss < total_loss
  claim is_no_gain(washes, loss, share, uses_left(washes, loss), uses_left(washes, loss + 1))

  prove checked.up_to == total_loss
  prove no_share_gains(washes, loss)
}

proof fn one_step_never_makes_a_sheet_cheaper(cloth: Cloth, tariff: Tariff, loss: Loss) {
  require loss < total_loss
  claim cloth.cost_per_use(tariff, loss) <= cloth.cost_per_use(tariff, loss + 1)

  spec uses = expected_uses(cloth.washes, loss)
  spec fewer = expected_uses(cloth.washes, loss + 1)
  spec before = unrepaid(tariff.share, loss, uses)
  spec after = unrepaid(tariff.share, loss + 1, fewer)
  no_step_is_a_gain(cloth.washes, loss, tariff.share)
  if before * fewer <= after * uses {
    a_smaller_part_costs_no_more(cloth.price, cloth.lot, before, uses, after, fewer)
  } else {
    a_smaller_part_costs_no_more(
      cloth.price,
      cloth.lot,
      before,
      uses,
      whole_price,
      cloth.washes * million,
    )
  }
}

pub proof fn losses_never_make_a_sheet_cheaper(
  cloth: Cloth,
  tariff: Tariff,
  low: Loss,
  high: Loss,
) {
  require low <= high
  claim cloth.cost_per_use(tariff, low) <= cloth.cost_per_use(tariff, high)

  if low < high {
    losses_never_make_a_sheet_cheaper(cloth, tariff, low, high - 1)
    one_step_never_makes_a_sheet_cheaper(cloth, tariff, high - 1)
  }
}
