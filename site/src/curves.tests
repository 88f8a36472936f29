test "an axis has round steps" {
  expect Axis.around([67.7, 93.0], 1.0).ticks() == [60.0, 70.0, 80.0, 90.0, 100.0]
}

test "a flat line gets an axis that stays within the range of scores" {
  expect Axis.around([100.0, 100.0], 1.0).ticks() == [99.0, 100.0]
  expect Axis.around([0.0], 1.0).ticks() == [0.0, 1.0]
}

test "every value fits on its axis" (cents: List<u32>) {
  values = cents.map(it => F64(it) / 100.0)
  axis = Axis.around(values, 0.01)
  expect axis.ticks().size <= 8
  expect values.all(value => 0.0 <= axis.depth(value) <= 100.0)
}
