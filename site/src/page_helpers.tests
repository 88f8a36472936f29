// What the page tests share.
import test_tabs { BrowserTab, css }

pub const loss_slider = "Sheets that vanish on each trip"

pub const sample_titles: List<Text> = [
  "Heritage Twill", "Harbor Percale", "Everyday Muslin", "Regent Sateen",
]

// Returns the sheets' titles, in the order they were entered.
pub fn titles(tab: BrowserTab) -> List<Text> { tab.texts(css(".race .title")) }

// Returns a table's cells, row by row. `table` is its selector, such as ".ledger".
pub fn cells_of(tab: BrowserTab, table: Str) -> List<List<Text>> {
  cells = tab.texts(css("{table} tbody td"))
  if cells.is_empty() { return [] }
  cells.chunks(tab.count(css("{table} thead th"))).map(row => row.list())
}

// Returns each of a table's rows as one text, with " | " between its cells.
pub fn lines_of(tab: BrowserTab, table: Str) -> List<Text> {
  cells_of(tab, table).map(row => row.join(" | "))
}

// Types some of a sheet's figures, each given by its label.
pub fn fill_in(tab: BrowserTab, title: Str, figures: [(Str, Str)]) {
  for (label, text) in figures { tab.type("{label}, {title}", text) }
}
