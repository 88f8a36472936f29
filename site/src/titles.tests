import ./names { plain_and_respaced }
import ./sheet { Thread }

fn titled(names: [Text]) -> List<Text> {
  titles_of(List.filled_by(names.size, at => Sheet { thread: Thread.all[at], name: names[at] }))
}

test "only titles that are exactly the same get their threads" {
  expect titled(["Twill", "twill", " Twill ", "", ""])
    == ["Twill (indigo)", "twill", "Twill (moss)", "Unnamed ochre sheet", "Unnamed plum sheet"]
  expect titled([]).is_empty()
}

test "a name can clash with an unnamed sheet's title" {
  expect titled(["", "Unnamed indigo sheet"])
    == ["Unnamed indigo sheet (indigo)", "Unnamed indigo sheet (madder)"]
}

test "a name that was typed with a thread only gets another if it clashes" {
  expect titled(["A", "A (indigo)"]) == ["A", "A (indigo)"]
  expect titled(["A (moss) (madder)", "A (moss)", "A", "A"])
    == ["A (moss) (madder) (indigo)", "A (moss) (madder)", "A (moss)", "A (ochre)"]
}

test "the kind and number of spaces in the names change no title" (seed: Int) {
  (plain, respaced) = plain_and_respaced(seed)
  expect titled(respaced) == titled(plain)
}
