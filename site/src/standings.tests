import ./fixtures { cheap, compare, sturdy }
import ./sheet { Sheet }

// It would be the cheapest by far, if it had a mark for feel.
const unmarked = Sheet { ..sturdy, thread: :moss, name: "Unmarked", price: 1, feel: none }
const twin = Sheet { ..cheap, thread: :plum, name: "Twin" }

test "the standings skip a gap, and keep tied sheets in the order they were entered" {
  standings = standings_at(compare([unmarked, twin, sturdy, cheap]), 0)
  expect standings.map(it => it.title) == ["Sturdy", "Twin", "Cheap"]
  expect standings.map(it => (it.at, it.place)) == [(2, 1), (1, 2), (3, 2)]
}
