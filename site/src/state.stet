// What the page knows, and the ways to change it.
import storage
import ./book { Book }
import ./cost { Lot, Tariff }
import ./entry { Count, Figure }
import ./handover { Forecast }
import ./hotel { Hotel }
import ./order { WeekCount, uses_to_cover }
import ./ranking { Priorities }
import ./samples
import ./sheet { Sheet, Thread }
import ./standings { standings_at, winners_among }
import ./titles { titles_of }
import ./units { Units }

// The slider stops at 10% a trip, by which point a sheet makes ten trips at most.
pub const slider_end = 100

pub type SliderLoss = Int where 0 <= it <= slider_end

// This counts the times that the book has been replaced. Fields are keyed by it, so that they drop
// any text that was typed into the old one.
pub var edition = 0

live saved_book = storage.slot("book", Book.of_samples(), on.outside_change: @edition += 1)

// The loss rate has a slot of its own, so that dragging the slider doesn't redo the whole chart.
live saved_loss = storage.slot<SliderLoss>("loss", samples.loss)

pub live book = @saved_book.value
pub live is_unreadable = @saved_book.is_unreadable
pub live loss = @saved_loss.value
pub live comparison = @book.comparison
pub live titles = titles_of(@comparison.sheets)
pub live currency = @book.units.currency
pub live forecast = Forecast(@comparison)
pub live standings = standings_at(@comparison, @loss)
pub live is_unweighted = @comparison.priorities.total() == 0
pub live winners = winners_among(@standings, @comparison, @loss)
pub live hotels = @book.hotels
pub live overall = @hotels.overall()
pub live demand = @overall.map(tally => uses_to_cover(tally, @book.weeks))

pub fn set_loss(rate: SliderLoss) { @saved_loss.set(rate) }

pub fn set_priorities(priorities: Priorities) {
  @saved_book.change(it => it.set_priorities(priorities))
}

pub fn set_tariff(tariff: Tariff) { @saved_book.change(it => it.set_tariff(tariff)) }

pub fn set_units(units: Units) { @saved_book.change(it => it.set_units(units)) }

pub fn rename(thread: Thread, name: Str) { @saved_book.change(it => it.rename(thread, name)) }

pub fn enter_figure(thread: Thread, figure: Figure, text: Str) {
  @saved_book.change(it => it.enter_figure(thread, figure, text))
}

pub fn set_lot(thread: Thread, lot: Lot) { @saved_book.change(it => it.set_lot(thread, lot)) }

pub fn enter_case_size(thread: Thread, text: Str) {
  @saved_book.change(it => it.enter_case_size(thread, text))
}

pub fn insert(sheet: Sheet, at: Size? = none) -> Bool {
  @saved_book.change(it => it.insert(sheet, at: at))
}

pub fn remove(thread: Thread) -> (Sheet, Size)? { @saved_book.change(it => it.remove(thread)) }

pub fn rename_hotel(id: Int, name: Str) { @saved_book.change(it => it.hotels.rename(id, name)) }

pub fn enter_count(id: Int, count: Count, text: Str) {
  @saved_book.change(it => it.hotels.enter_count(id, count, text))
}

pub fn insert_hotel(hotel: Hotel, at: Size? = none) -> Int? {
  @saved_book.change(it => it.hotels.insert(hotel, at: at))
}

pub fn remove_hotel(id: Int) -> (Hotel, Size)? { @saved_book.change(it => it.hotels.remove(id)) }

pub fn set_weeks_counted(weeks: WeekCount) { @saved_book.change(it => it.weeks.counted = weeks) }

pub fn set_weeks_to_last(weeks: WeekCount) { @saved_book.change(it => it.weeks.to_last = weeks) }

pub fn clear_sheets() {
  @saved_book.change(it => it.clear_sheets())
  @edition += 1
}

pub fn restore_samples() {
  @saved_book.set(Book.of_samples())
  set_loss(samples.loss)
  @edition += 1
}
