// All that the owner has entered, and the changes that she can make to it.
import json { Json }
import ./cost { Lot, Tariff }
import ./entry { Figure, case_scale }
import ./hotels { Hotels }
import ./order { Weeks }
import ./ranking { Comparison, Priorities }
import ./samples
import ./sheet { Sheet, Thread }
import ./units { Units }

// The page knows a sheet by its thread, so no two may have the same one.
pub type Book {
  pub readonly comparison: Comparison,
  pub readonly units: Units = Units {},
  pub hotels: Hotels = Hotels(),
  pub weeks: Weeks = Weeks {},
}
  // allow(slow-guard): With five threads, a repeat turns up by the sixth sheet.
  claim every later, sheet in @comparison.sheets {
    every earlier in 0..later { @comparison.sheets[earlier].thread != sheet.thread }
  }

pub Book is Json

pub fn Book.of_samples() -> Book {
  Book { comparison: samples.comparison, hotels: samples.hotel_counts() }
}

// Whether two books differ only in their sheets.
spec fn Book.has_settings_of(self, other: Book) -> Bool {
  @has_counts_of(other)
    and @units == other.units
    and @comparison == Comparison { ..other.comparison, sheets: @comparison.sheets }
}

spec fn Book.has_counts_of(self, other: Book) -> Bool {
  @hotels == other.hotels and @weeks == other.weeks
}

fn Book.find(self, thread: Thread) -> Size? {
  @comparison.sheets.find_where(sheet => sheet.thread == thread)
}

spec fn Book.has_thread(self, thread: Thread) -> Bool {
  any sheet in @comparison.sheets { sheet.thread == thread }
}

spec fn Book.is_full(self) -> Bool {
  every thread: Thread { @has_thread(thread) }
}

pub fn Book.free_thread(self) -> Thread? {
  claim if result is some(thread) { not @has_thread(thread) } else { @is_full() }

  Thread.all.first_where(thread => @find(thread) is none)
}

// Adds a sheet at a position, or else at the end, and gives it another thread if its own is taken.
// Returns false if the book is full.
pub fn Book.insert(edit self, sheet: Sheet, at: Size? = none) -> Bool {
  spec before = old @comparison.sheets
  spec position = min(at else before.size, before.size)
  claim result == not old @is_full()
  claim if result {
    added = @comparison.sheets[position]
    added == Sheet { ..sheet, thread: added.thread }
      and (added.thread == sheet.thread or old @has_thread(sheet.thread))
      and @comparison.sheets.without(position) == before
      and @has_settings_of(old self)
  } else {
    self == old self
  }

  thread = if @find(sheet.thread) is none { sheet.thread } else { @free_thread() else return false }
  end = @comparison.sheets.size
  @comparison.sheets.insert(min(at else end, end), Sheet { ..sheet, thread })
  true
}

// Returns the sheet, and the position that it had.
pub fn Book.remove(edit self, thread: Thread) -> (Sheet, Size)? {
  claim every sheet in old @comparison.sheets {
    @comparison.sheets.has(sheet) == (sheet.thread != thread)
  }

  claim if result is some((sheet, at)) {
    sheet.thread == thread
      and sheet == (old @comparison.sheets)[at]
      and @comparison.sheets == (old @comparison.sheets).without(at)
      and @has_settings_of(old self)
  } else {
    self == old self
  }

  at = try @find(thread)
  (@comparison.sheets.remove(at), at)
}

// Leaves two blank sheets, which is the least that's worth comparing.
pub fn Book.clear_sheets(edit self) {
  claim @has_settings_of(old self)

  @comparison.sheets = [Sheet { thread: :indigo }, Sheet { thread: :madder }]
}

pub fn Book.rename(edit self, thread: Thread, name: Str) {
  claim @has_settings_of(old self)
  claim @comparison.sheets == (old @comparison.sheets).map(sheet => if sheet.thread == thread {
    Sheet { ..sheet, name }
  } else {
    sheet
  })

  at = @find(thread) else return
  @comparison.sheets[at].name = name
}

pub fn Book.enter_figure(edit self, thread: Thread, figure: Figure, text: Str) {
  claim @has_settings_of(old self) and @comparison.sheets.size == old @comparison.sheets.size
  claim every at, before in old @comparison.sheets {
    if before.thread == thread {
      figure.was_entered(text, @units.currency, before, @comparison.sheets[at])
    } else {
      @comparison.sheets[at] == before
    }
  }

  claim never panics

  at = @find(thread) else return
  figure.enter(edit @comparison.sheets[at], text, @units.currency)
}

pub fn Book.set_lot(edit self, thread: Thread, lot: Lot) {
  // The price keeps its figure.
  claim @has_settings_of(old self)
  claim @comparison.sheets == (old @comparison.sheets).map(sheet => if sheet.thread == thread {
    Sheet { ..sheet, lot }
  } else {
    sheet
  })

  at = @find(thread) else return
  @comparison.sheets[at].lot = lot
}

pub fn Book.enter_case_size(edit self, thread: Thread, text: Str) {
  claim @has_settings_of(old self)
  claim @comparison.sheets == (old @comparison.sheets).map(sheet => if sheet.thread == thread {
    Sheet { ..sheet, case_size: case_scale.read(text) }
  } else {
    sheet
  })

  at = @find(thread) else return
  @comparison.sheets[at].case_size = case_scale.read(text)
}

pub fn Book.set_priorities(edit self, priorities: Priorities) {
  claim @comparison == Comparison { ..old @comparison, priorities } and @units == old @units
  claim @has_counts_of(old self)

  @comparison.priorities = priorities
}

pub fn Book.set_tariff(edit self, tariff: Tariff) {
  claim @comparison == Comparison { ..old @comparison, tariff } and @units == old @units
  claim @has_counts_of(old self)

  @comparison.tariff = tariff
}

pub fn Book.set_units(edit self, units: Units) {
  // Units are labels, so nothing is converted.
  claim @units == units and @comparison == old @comparison
  claim @has_counts_of(old self)

  @units = units
}
