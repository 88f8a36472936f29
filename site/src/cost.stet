// What one use of a sheet costs. All of it is worked out in whole numbers of small units, so the
// claims hold for the very numbers that the page uses, rounding included.
import ./life { Loss, Uses, Washes, expected_uses, million, total_loss, uses_left }

// These limits are far past any real sheet, and keep every sum within an Int.
pub const max_price = 99_999
pub const max_weight = 20_000
pub const max_rate = 20_000

pub type Price = Int where 1 <= it <= max_price    // In cents.
pub type Weight = Int where 1 <= it <= max_weight  // In thousandths of a pound or a kilogram.

// How many sheets a price buys.
pub table Lot | label: Str | sheets: Int {
  each        | "each"     | 1
  dozen       | "a dozen"  | 12
}

// In tenths of a cent for each unit of weight. It can't be zero, so laundering is never left out.
pub type Rate = Int where 1 <= it <= max_rate

// The percentage of a lost sheet's price that hotels repay.
pub const full_share = 100
pub type Share = Int where 0 <= it <= full_share

// All that the laundry itself brings to the cost of a use, which is the same for every sheet: what
// it pays for laundering, and what it charges hotels for a loss. Saved books have this shape too.
pub data Tariff { washing: Rate, drying: Rate, share: Share = 0 }

pub type Cost = Int where 1 <= it <= 2000 * million

// The figures of a sheet that its cost depends on.
pub data Cloth { price: Price, lot: Lot = :each, weight: Weight, washes: Washes }

// This is README.md's formula, with "repaid" taken off the price before that's divided:
//
//     cost per use = max(unrepaid price ÷ trips, price ÷ washes) + weight × (washing + drying)
pub fn Cloth.cost_per_use(self, tariff: Tariff, loss: Loss) -> Cost {
  spec laundering = @weight * tariff.washing + @weight * tariff.drying
  spec bought = @uses_bought(loss)

  // Hotels are charged `share` hundredths of the price on `loss` uses in a thousand.
  spec charged = tariff.share * @price * loss * uses_left(@washes, loss)
  spec net = (@price * 100_000 * million - charged) / (10 * bought)
  claim result == max(net, @price * 10_000 * million / @uses_bought(0)) + laundering
  claim if tariff.share == 0 or loss == 0 {
    result == @price * 10_000 * million / bought + laundering
  }

  // However long a sheet lasts, a use costs more than washing and drying it, and those aren't free.
  // Only a cent a dozen can come to less than a millionth a use, and so add nothing.
  claim result >= laundering > 0
  claim result > laundering or (@price == 1 and @lot is :dozen and @washes > 833)

  uses = expected_uses(@washes, loss)
  net_of_repayment = purchase_cost(@price, @lot, uses, part: unrepaid(tariff.share, loss, uses))

  // A part-worn sheet can be repaid for more than its loss costs. That gain is left out, since
  // losses must never make a sheet cheaper.
  wear = purchase_cost(@price, @lot, @washes * million)

  prove expected_uses(@washes, 0) == @washes * million
  proof the_whole_price_is_spread(@price, @lot, @washes * million)
  prove net_of_repayment == net

  max(net_of_repayment, wear) + laundering_cost(@weight, tariff)
}

// Parts of a price are counted in these units, in which a share of a chance of vanishing is exact.
pub const whole_price = full_share * total_loss * million
pub type Part = Int where 0 <= it <= whole_price

// Returns the part of a sheet's price that hotels don't repay, on average. `loss * uses` is the
// chance that the sheet vanishes before it wears out.
pub fn unrepaid(share: Share, loss: Loss, uses: Uses) -> Part { whole_price - share * loss * uses }

// Returns part of a price, spread over the uses of all the sheets that it buys. That takes one
// division, so neither a twelfth nor what's repaid is rounded on the way.
pub fn purchase_cost(price: Price, lot: Lot, uses: Uses, part: Part = whole_price) -> Int {
  price * part / (10 * lot.sheets * uses)
}

pub fn laundering_cost(weight: Weight, tariff: Tariff) -> Int {
  weight * (tariff.washing + tariff.drying)
}

// The uses that the price pays for.
pub spec fn Cloth.uses_bought(self, loss: Loss) -> Int {
  if @lot is :dozen { 12 * uses_left(@washes, loss) } else { uses_left(@washes, loss) }
}

proof fn the_whole_price_is_spread(price: Price, lot: Lot, uses: Uses) {
  claim purchase_cost(price, lot, uses) == price * 10_000 * million / (lot.sheets * uses)
}
