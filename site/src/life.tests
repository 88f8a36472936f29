test "expected uses match the geometric series to a thousandth of a trip" (
  washes: Washes,
  loss: Loss,
) {
  share = F64(loss) / 1000.0
  exact = if loss == 0 { F64(washes) } else { (1.0 - (1.0 - share).pow(F64(washes))) / share }
  expect (F64(expected_uses(washes, loss)) / 1e6 - exact).abs() < 0.001
}
