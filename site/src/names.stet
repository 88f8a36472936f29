// The spaces in names. A browser draws a run of them as one, and one kind looks like another.

// Unicode's white space leaves out the two spaces that have no width.
fn is_space(char: Char) -> Bool { char.is_space() or char is '\u{200b}' | '\u{feff}' }

spec fn is_space_code(code: Int) -> Bool {
  0 <= code < 0x11_0000 and Char.of(code) is some(char) and is_space(char)
}

// Whether a text's only spaces are plain ones, each alone between two words. Two such texts can't
// differ in just the kind or length of their runs of spaces, or in spaces at their ends.
pub spec fn is_single_spaced(text: [u8]) -> Bool {
  codes = utf8_chars(text)
  every i, code in codes {
    if is_space_code(code) {
      code == ' ' and 0 < i < codes.size - 1 and codes[i - 1] != ' '
    }
  }
}

spec fn without_spaces(text: [u8]) -> [Int] {
  utf8_chars(text).filter(code => not is_space_code(code))
}

// Returns a name as it's compared and shown, with one plain space for each run between its words.
pub fn single_spaced(name: Str) -> Text {
  claim is_single_spaced(result)
  claim without_spaces(result) == without_spaces(name)
  claim result.size <= name.size
  claim never panics
  claim terminates

  var words = "", has_gap = false
  for char in name.chars {
    invariant is_single_spaced(words) and not (has_gap and words.is_empty())
    invariant without_spaces(words) + without_spaces(_rest) == without_spaces(name)
    invariant words.size + (if has_gap { 1 } else { 0 }) + _rest.size <= name.size

    if is_space(char) {
      has_gap = not words.is_empty()
      continue
    }

    proof utf8_push(words, ' ')
    if has_gap { words.push(' ') }
    proof utf8_push(words, Int(char))
    words.push_char(char)
    has_gap = false
  }

  words
}

pub proof fn one_space_joins(first: Str, second: Str) {
  require is_single_spaced(first) and not first.is_empty()
  require is_single_spaced(second) and not second.is_empty()
  claim is_single_spaced(first.bytes + " " + second.bytes)
}
