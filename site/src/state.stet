// What the page knows, and the ways to change it.
import ./cost { Loss }
import ./entry { Figure }
import ./ranking { Priorities }
import ./samples
import ./sheet { Sheet, Thread }
import ./standings { Standing, leaders, standings_at }

// The slider stops at 10% a trip, by which point a sheet makes ten trips at most.
pub const slider_end = 100

pub var comparison = samples.comparison
pub var loss: Loss = samples.loss

pub live standings = standings_at(@comparison, @loss)

// With nothing weighted, every sheet ties, and none of them has won anything.
pub live is_unweighted = @comparison.priorities.total() == 0
pub live winners: List<Standing> = if @is_unweighted { [] } else { leaders(@standings) }

pub fn set_loss(rate: Loss) { @loss = rate }

pub fn set_priorities(priorities: Priorities) { @comparison.priorities = priorities }

fn change_sheet(thread: Thread, change: fn(edit Sheet)) {
  if edit @comparison.sheets.first_where(it => it.thread == thread) is some(sheet) {
    change(edit sheet)
  }
}

pub fn rename(thread: Thread, name: Str) { change_sheet(thread, sheet => sheet.name = name) }

pub fn enter_figure(thread: Thread, figure: Figure, text: Str) {
  change_sheet(thread, sheet => figure.enter(edit sheet, text))
}
