// How numbers are written on the page.
import ./life { Loss, Uses, million }
import ./ranking { Priorities, full_marks }
import ./rounding { rounded }
import ./units { Currency }

// Writes a count of small units as a decimal, so that 1350 with two places is "13.50".
pub fn decimal(units: Int, places: Size) -> Text {
  if places == 0 { return units.with_commas() }
  scale = 10.pow(places)
  "{(units / scale).with_commas()}.{(units % scale).zero_pad(places)}"
}

pub fn percent(loss: Loss) -> Text { "{decimal(loss, 1)}%" }

pub fn trips(uses: Uses) -> Text { decimal(rounded(uses, million / 10), 1) }

// Sheets differ by fractions of a cent a use, so a cost has three places.
pub fn cost_of_a_use(millionths: Int, currency: Currency) -> Text {
  "{currency.sign}{decimal(rounded(millionths, 1000), 3)}"
}

pub fn money(cents: Int, currency: Currency) -> Text {
  "{if cents < 0 { "−" } else { "" }}{currency.sign}{decimal(cents.abs(), 2)}"
}

// Puts points on a scale where full marks are 100.
pub fn out_of_100(points: Int, priorities: Priorities) -> F64 {
  if priorities.total() == 0 { return 0.0 }
  F64(100 * points) / F64(priorities.total() * full_marks)
}

// Writes a number with a true minus sign, unless it rounds to zero.
pub fn signed(number: F64, places: Size) -> Text {
  digits = number.abs().to_fixed(places)
  if number < 0.0 and digits != 0.0.to_fixed(places) { "−{digits}" } else { digits }
}

pub fn score(points: Int, priorities: Priorities) -> Text {
  signed(out_of_100(points, priorities), 1)
}

pub table ordinal(place: Int) -> Text {
  1    => "1st"
  2    => "2nd"
  3    => "3rd"
  else => "{place}th"
}

// Lists things as a sentence does, as in "price, weight and feel".
pub fn series(items: [Text]) -> Text {
  if items.size < 2 { return items.join("") }
  last = items.size - 1
  "{items[..last].join(", ")} and {items[last]}"
}

expect series(["a"]) == "a" and series(["a", "b", "c"]) == "a, b and c"
expect signed(-50.0, 1) == "−50.0" and signed(-0.06, 1) == "−0.1" and signed(20.0, 0) == "20"
expect signed(each(-0.04, -0.0, 0.0, 0.04), 1) == "0.0"
expect money(161_251, :dollars) == "$1,612.51"
expect money(-1, :euros) == "−€0.01" and money(0, :dollars) == "$0.00"
expect decimal(1305, 2) == "13.05" and decimal(7, 0) == "7" and percent(5) == "0.5%"
expect cost_of_a_use(349_499, :dollars) == "$0.349" and cost_of_a_use(999_500, :euros) == "€1.000"
