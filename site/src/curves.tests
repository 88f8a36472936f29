import ./fixtures { cheap, compare, sturdy }
import ./sheet { Sheet }

test "an axis has round steps" {
  expect Axis.around([67.7, 93.0], 1.0).ticks() == [60.0, 70.0, 80.0, 90.0, 100.0]
}

test "a flat line gets an axis that stays within the range of scores" {
  expect Axis.around([100.0, 100.0], 1.0).ticks() == [99.0, 100.0]
  expect Axis.around([0.0], 1.0).ticks() == [0.0, 1.0]
  expect Axis.around([-50.0], 1.0).ticks() == [-51.0, -50.0]
}

test "every value fits on its axis" (cents: List<u32>, lowered_by: u32) {
  drop = each(0.0, F64(lowered_by))
  values = cents.map(it => (F64(it) - drop) / 100.0)
  axis = Axis.around(values, 0.01)
  expect axis.ticks().size <= 8
  expect values.all(value => 0.0 <= axis.depth(value) <= 100.0)
}

test "a tie has a reign of its own, and a sheet with a gap has none" {
  unpriced = Sheet { ..cheap, thread: :moss, price: none }
  expect reigns(Sweep(compare([unpriced, sturdy, Sheet { ..cheap, price: 200 }]), 30)) == [
    Reign { from: 0, to: 0, threads: [:indigo, :madder], titles: "Sturdy and Cheap (madder)" },
    Reign { from: 1, to: 30, threads: [:madder], titles: "Cheap (madder)" },
  ]
}

test "two sheets with the same name have separate reigns" {
  sweep = Sweep(compare([sturdy, Sheet { ..cheap, name: "Sturdy" }]), 17)
  expect reigns(sweep).map(reign => (reign.from, reign.to)) == [(0, 16), (17, 17)]
}

test "with no complete sheet, there's no reign" {
  expect reigns(Sweep(compare([Sheet { thread: :moss }]), 30)).is_empty()
}
