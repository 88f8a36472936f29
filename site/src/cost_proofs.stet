// Proves which of two cloths is the cheaper to use. Nothing here runs. That losses never make one
// cheaper is proved in no_gain.stet.
import ./cost { Cloth, Lot, Part, Price, Tariff, purchase_cost, unrepaid, whole_price }
import ./life { Loss, Uses, expected_uses, million, more_washes_never_shorten_life }

proof fn division_keeps_order(a: Int, b: Int, c: Int, d: Int) {
  require a >= 0 and b > 0 and c >= 0 and d > 0 and a * d <= c * b
  claim a / b <= c / d
}

pub proof fn a_smaller_part_costs_no_more(
  price: Price,
  lot: Lot,
  part: Part,
  uses: Uses,
  other_part: Part,
  other_uses: Uses,
) {
  require part * other_uses <= other_part * uses
  claim purchase_cost(price, lot, uses, part: part)
    <= purchase_cost(price, lot, other_uses, part: other_part)

  division_keeps_order(
    price * part,
    10 * lot.sheets * uses,
    price * other_part,
    10 * lot.sheets * other_uses,
  )
}

proof fn a_lower_price_costs_no_more(better: Cloth, worse: Cloth, uses: Uses, part: Part) {
  require better.price * worse.lot.sheets <= worse.price * better.lot.sheets
  claim purchase_cost(better.price, better.lot, uses, part: part)
    <= purchase_cost(worse.price, worse.lot, uses, part: part)

  division_keeps_order(
    better.price * part,
    10 * better.lot.sheets * uses,
    worse.price * part,
    10 * worse.lot.sheets * uses,
  )
}

// Rounding can make two such sheets cost the same, but it can't favor the worse one.
pub proof fn a_better_cloth_is_never_dearer(
  better: Cloth,
  worse: Cloth,
  tariff: Tariff,
  loss: Loss,
) {
  require better.price * worse.lot.sheets <= worse.price * better.lot.sheets
  require better.weight <= worse.weight and better.washes >= worse.washes
  claim better.cost_per_use(tariff, loss) <= worse.cost_per_use(tariff, loss)

  more_washes_never_shorten_life(worse.washes, better.washes, loss)

  spec more = expected_uses(better.washes, loss)
  spec fewer = expected_uses(worse.washes, loss)
  spec part = unrepaid(tariff.share, loss, fewer)
  a_smaller_part_costs_no_more(
    better.price,
    better.lot,
    unrepaid(tariff.share, loss, more),
    more,
    part,
    fewer,
  )
  a_lower_price_costs_no_more(better, worse, fewer, part)
  a_smaller_part_costs_no_more(
    better.price,
    better.lot,
    whole_price,
    better.washes * million,
    whole_price,
    worse.washes * million,
  )
  a_lower_price_costs_no_more(better, worse, worse.washes * million, whole_price)
}

pub proof fn a_dozen_costs_the_same(single: Cloth, dozen: Cloth, tariff: Tariff, loss: Loss) {
  require single.lot is :each and dozen.lot is :dozen and dozen.price == 12 * single.price
  require single.weight == dozen.weight and single.washes == dozen.washes
  claim dozen.cost_per_use(tariff, loss) == single.cost_per_use(tariff, loss)

  a_better_cloth_is_never_dearer(single, dozen, tariff, loss)
  a_better_cloth_is_never_dearer(dozen, single, tariff, loss)
}
