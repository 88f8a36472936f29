fn error_in_points(cost: Cost) -> F64 {
  50.0 * (F64(doublings(cost)) / F64(one_doubling) - F64(cost).log2()).abs()
}

// A score may be off by 0.005 of a point, and is the difference of two of these.
test "any cost's logarithm is right to 0.0002 of a point" (cost: Cost) {
  expect error_in_points(cost) < 0.0002
}

test "the logarithm is as close all along each segment of the curve, and at both limits" {
  for cost in 1..=256 * segments { expect error_in_points(cost) < 0.0002 }
  expect error_in_points(each(base - 1, base, 2_000_000_000)) < 0.0002
}
