import ./fixtures { cheap, compare, sturdy }
import ./ranking { Priorities }

// It would be the cheapest by far, if it had a mark for feel.
const unmarked = Sheet { ..sturdy, thread: :moss, name: "Unmarked", price: 1, feel: none }
const twin = Sheet { ..cheap, thread: :plum, name: "Twin" }

test "the standings skip a gap, and keep tied sheets in the order they were entered" {
  standings = standings_at(compare([unmarked, twin, sturdy, cheap]), 0)
  expect standings.map(it => it.title) == ["Sturdy", "Twin", "Cheap"]
  expect standings.map(it => (it.at, it.place)) == [(2, 1), (1, 2), (3, 2)]
}

test "the winners are the complete sheets that nothing outscores" {
  comparison = compare([unmarked, twin, sturdy, cheap])
  expect winners_at(comparison, 0).map(it => it.title) == ["Sturdy"]
  expect winners_at(comparison, 50).map(it => it.title) == ["Twin", "Cheap"]
}

test "nothing wins with no sheets, no complete sheet or no weights" {
  unweighted = compare([sturdy, cheap], Priorities { cost: 0, feel: 0, ironing: 0 })
  expect winners_at(each(compare([]), compare([unmarked]), unweighted), 0).is_empty()
}
