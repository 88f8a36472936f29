// What the page calls each sheet.
import ./names { is_single_spaced, one_space_joins, single_spaced }
import ./sheet { Sheet }

fn plain_title(sheet: Sheet) -> Text {
  claim is_single_spaced(result) and not result.is_empty()

  name = single_spaced(sheet.name)
  proof one_space_joins("Unnamed", sheet.thread.name)
  proof one_space_joins("Unnamed {sheet.thread.name}", "sheet")
  if name.is_empty() { "Unnamed {sheet.thread.name} sheet" } else { name }
}

fn with_thread(sheet: Sheet) -> Text {
  claim is_single_spaced(result)

  proof one_space_joins(plain_title(sheet), "({sheet.thread.name})")
  "{plain_title(sheet)} ({sheet.thread.name})"
}

// Whether a sheet's plain title is also another's, either as it was typed or as it's shown.
fn would_clash(sheets: [Sheet], titles: [Text], at: Size) -> Bool {
  require at < sheets.size and titles.size == sheets.size
  claim result == any i, other in sheets {
    i != at
      and (plain_title(other) == plain_title(sheets[at]) or titles[i] == plain_title(sheets[at]))
  }

  own = plain_title(sheets[at])
  for i, other in sheets {
    if i != at and (plain_title(other) == own or titles[i] == own) { return true }
  }

  false
}

// Returns each sheet's title. Those that would be the same are followed by their threads.
pub fn titles_of(sheets: [Sheet]) -> List<Text> {
  claim result.size == sheets.size
  claim every at, sheet in sheets {
    result[at]
      == if would_clash(sheets, result, at) { with_thread(sheet) } else { plain_title(sheet) }
  }

  // The owner can always tell which sheet to order, and never has to go by the spaces.
  claim every title in result { is_single_spaced(title) }
  claim every at, sheet in sheets {
    every i, other in sheets { sheet.thread == other.thread or result[at] != result[i] }
  }

  claim never panics
  claim terminates

  // A sheet may have been named "Twill (madder)", so adding a thread can make a new clash.
  var titles = sheets.map(plain_title)
  var still_plain = List.filled_by(sheets.size, at => at)
  while still_plain.find_where(at => would_clash(sheets, titles, at)) is some(found) {
    invariant every at, sheet in sheets {
      (titles[at] == plain_title(sheet) and still_plain.has(at))
        or (titles[at] == with_thread(sheet)
          and titles[at].ends_with("({sheet.thread.name})")
          and would_clash(sheets, titles, at))
    }

    decreases still_plain.size

    at = still_plain.remove(found)
    titles[at] = with_thread(sheets[at])
  }

  titles
}
