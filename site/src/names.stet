// The spaces in names. A browser draws a run of them as one, and one kind looks like another.

// Unicode's white space leaves out the two spaces that have no width.
fn is_space(char: Char) -> Bool { char.is_space() or char is '\u{200b}' | '\u{feff}' }

spec fn is_space_code(code: Int) -> Bool {
  0 <= code < 0x11_0000 and Char.of(code) is some(char) and is_space(char)
}

// Whether a text's only spaces are plain ones, each alone between two words. Two such texts can't
// differ in just the kind or length of their runs of spaces, or in spaces at their ends.
pub spec fn is_single_spaced(text: [u8]) -> Bool {
  codes = utf8_chars(text)
  every i, code in codes {
    if is_space_code(code) {
      code == ' ' and 0 < i < codes.size - 1 and codes[i - 1] != ' '
    }
  }
}
