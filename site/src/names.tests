import random

const spaces: List<Text> = [
  " ", "\t", "\n", "\u{b}", "\u{c}", "\r", "\u{85}", "\u{a0}", "\u{1680}", "\u{2000}", "\u{2001}",
  "\u{2002}", "\u{2003}", "\u{2004}", "\u{2005}", "\u{2006}", "\u{2007}", "\u{2008}", "\u{2009}",
  "\u{200a}", "\u{200b}", "\u{2028}", "\u{2029}", "\u{202f}", "\u{205f}", "\u{3000}", "\u{feff}",
]

// There are few of these, so that a drawn list often has one twice.
const plain_names: List<Text> = ["", "A B", "a b", "AB", "A B (indigo)", "Unnamed indigo sheet"]

// Returns five names, and the same five with runs of any spaces between and around their words.
pub fn plain_and_respaced(seed: Int) -> (List<Text>, List<Text>) {
  var rng = random.new(seed)
  plain = List.filled_by(5, _ => plain_names[rng.below(plain_names.size)])
  respaced = plain.map(name => {
    var typed = ""
    for i, word in name.words().list() + [""] {
      least = if i == 0 or word.is_empty() { 0 } else { 1 }
      for _ in 0..least + rng.below(3) { typed.add(spaces[rng.below(spaces.size)]) }
      typed.add(word)
    }

    typed
  })

  (plain, respaced)
}
