// What the page knows, and the ways to change it.
import ./book { Book }
import ./cost { Loss, Tariff }
import ./entry { Figure }
import ./ranking { Priorities }
import ./samples
import ./sheet { Sheet, Thread }
import ./standings { Standing, leaders, standings_at }

// The slider stops at 10% a trip, by which point a sheet makes ten trips at most.
pub const slider_end = 100

pub var book = Book.of_samples()
pub var loss: Loss = samples.loss

// This counts the times that the book has been replaced. Fields are keyed by it, so that they drop
// any text that was typed into the old one.
pub var edition = 0

pub live comparison = @book.comparison
pub live standings = standings_at(@comparison, @loss)

// With nothing weighted, every sheet ties, and none of them has won anything.
pub live is_unweighted = @comparison.priorities.total() == 0
pub live winners: List<Standing> = if @is_unweighted { [] } else { leaders(@standings) }

pub fn set_loss(rate: Loss) { @loss = rate }

pub fn set_priorities(priorities: Priorities) { @book.set_priorities(priorities) }
pub fn set_tariff(tariff: Tariff) { @book.set_tariff(tariff) }
pub fn rename(thread: Thread, name: Str) { @book.rename(thread, name) }
pub fn insert(sheet: Sheet, at: Size? = none) -> Bool { @book.insert(sheet, at: at) }
pub fn remove(thread: Thread) -> (Sheet, Size)? { @book.remove(thread) }

pub fn enter_figure(thread: Thread, figure: Figure, text: Str) {
  @book.enter_figure(thread, figure, text)
}

pub fn clear_sheets() {
  @book.clear_sheets()
  @edition += 1
}

pub fn restore_samples() {
  @book = Book.of_samples()
  set_loss(samples.loss)
  @edition += 1
}
