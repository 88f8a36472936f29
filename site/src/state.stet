// What the page knows, and the ways to change it.
import ./cost { Loss }
import ./samples
import ./standings { Standing, leaders, standings_at }

// The slider stops at 10% a trip, by which point a sheet makes ten trips at most.
pub const slider_end = 100

pub var comparison = samples.comparison
pub var loss: Loss = samples.loss

pub live standings = standings_at(@comparison, @loss)

// With nothing weighted, every sheet ties, and none of them has won anything.
pub live is_unweighted = @comparison.priorities.total() == 0
pub live winners: List<Standing> = if @is_unweighted { [] } else { leaders(@standings) }

pub fn set_loss(rate: Loss) { @loss = rate }
