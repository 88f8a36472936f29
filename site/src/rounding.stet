// The one way that figures are rounded to the nearest.

// Divides an amount that isn't negative, and rounds a half up. It takes an i128 since, at the
// limits, the millionths in an order's running cost don't fit in an Int.
pub fn rounded(amount: i128, divisor: Int) -> Int { Int((2 * amount + divisor) / (2 * divisor)) }

expect rounded(14, 10) == 1 and rounded(15, 10) == 2 and rounded(25, 10) == 3
expect rounded(1, 3) == 0 and rounded(2, 3) == 1
