// How many of each sheet to order from the mill, and what they cost.
import fields
import ./cost { Cloth, Tariff }
import ./hotel { Tally, max_count, max_hotels }
import ./life { Loss, expected_uses, million }
import ./ranking { Comparison }
import ./rounding { rounded }
import ./sheet { CaseSize, Thread }
import ./standings { Standing }

pub const max_weeks = 104
pub type WeekCount = Int where 1 <= it <= max_weeks

// The weeks that the hotels' counts cover, and those that the order has to last.
pub data Weeks { counted: WeekCount = 13, to_last: WeekCount = 26 }

// The uses that an order has to cover.
pub type Demand = Int where 1 <= it <= max_hotels * max_count * max_weeks

pub fn uses_to_cover(tally: Tally, weeks: Weeks) -> Demand {
  claim (result - 1) * weeks.counted < tally.sent * weeks.to_last <= result * weeks.counted
  claim never panics

  (tally.sent * weeks.to_last).ceil_div(weeks.counted)
}

pub data Order {
  needed: Int,
  cases: Int?,  // None for a sheet that's sold singly.
  bought: Int,
  bill: Int,          // In cents.
  running_cost: Int,  // In whole dollars.
}

spec fn covers(sheets: Int, cloth: Cloth, loss: Loss, uses: Demand) -> Bool {
  sheets * expected_uses(cloth.washes, loss) >= uses * million
}

// Whether `whole` is the nearest whole number to a fraction, where a half rounds up.
spec fn is_nearest(whole: Int, amount: Int, divisor: Int) -> Bool {
  -divisor < 2 * (whole * divisor - amount) <= divisor
}

pub fn Order.new(
  cloth: Cloth,
  case_size: CaseSize?,
  tariff: Tariff,
  loss: Loss,
  uses: Demand,
) -> Order {
  claim covers(result.needed, cloth, loss, uses)
    and not covers(result.needed - 1, cloth, loss, uses)
  claim if case_size is some(size) {
    result.cases is some(cases)
      and (cases - 1) * size < result.needed <= cases * size
      and result.bought == cases * size
  } else {
    result.cases is none and result.bought == result.needed
  }

  claim is_nearest(
    result.bill,
    result.bought * cloth.price,
    if cloth.lot is :dozen { 12 } else { 1 },
  )
  claim is_nearest(result.running_cost, uses * cloth.cost_per_use(tariff, loss), million)

  // The owner is never left short, and never pays for a case or a sheet that she could do without.
  claim covers(result.bought, cloth, loss, uses)
  claim not covers(result.bought - (case_size else 1), cloth, loss, uses)
  claim never panics

  needed = (uses * million).ceil_div(expected_uses(cloth.washes, loss))
  at_a_time = case_size else 1
  cases = needed.ceil_div(at_a_time)
  bought = cases * at_a_time
  Order {
    needed,
    cases: if case_size is none { none } else { cases },
    bought,
    bill: rounded(bought * cloth.price, cloth.lot.sheets),
    running_cost: rounded(i128(uses) * cloth.cost_per_use(tariff, loss), million),
  }
}

pub data SheetOrder { key thread: Thread, title: Text, order: Order }

pub SheetOrder is fields.Fields

// Returns the order for each of some sheets, such as the winners.
pub fn orders_for(
  standings: [Standing],
  comparison: Comparison,
  loss: Loss,
  uses: Demand,
) -> List<SheetOrder> {
  require every standing in standings { standing.at < comparison.sheets.size }
  claim result.size == standings.size
  claim every i, standing in standings {
    sheet = comparison.sheets[standing.at]
    (result[i].thread == standing.thread and result[i].title == standing.title)
      and result[i].order
        == Order(standing.figures.cloth, sheet.case_size, comparison.tariff, loss, uses)
  }

  claim never panics

  standings.map(standing => {
    case_size = comparison.sheets[standing.at].case_size
    order = Order(standing.figures.cloth, case_size, comparison.tariff, loss, uses)
    SheetOrder { thread: standing.thread, title: standing.title, order }
  })
}
