// What the chart draws.
import ./display
import ./life { Loss, expected_uses, million, total_loss }
import ./ranking { Comparison, Priorities }
import ./sheet { Thread }
import ./standings {
  Standing, leaders, standings_at, the_leaders_win, winners_at, winning_positions, winning_titles,
}

// The standings at each loss rate in turn, starting from zero.
pub type Sweep { comparison: Comparison, standings: List<List<Standing>> }
  claim 1 <= @standings.size <= total_loss + 1
  claim every loss in 0..@standings.size { standings_at(@comparison, loss) returns _ }
  claim every loss, standings in @standings { standings == standings_at(@comparison, loss) }

pub fn Sweep.new(comparison: Comparison, last: Loss) -> Sweep {
  claim result.comparison == comparison and result.standings.size == last + 1
  claim never panics

  Sweep { comparison, standings: List.filled_by(last + 1, loss => standings_at(comparison, loss)) }
}

// `finest_step` is the least gap between two lines of the grid, which its labels can still show.
pub table Measure | label: Str     | finest_step: F64 {
  score           | "Score"        | 1.0
  cost            | "Cost per use" | 0.01
  life            | "Trips made"   | 1.0
}

fn Measure.value(self, standing: Standing, loss: Loss, priorities: Priorities) -> F64 {
  match self {
    :score => display.out_of_100(standing.score.total(), priorities)
    :cost => F64(standing.cost) / F64(million)
    :life => F64(expected_uses(standing.figures.cloth.washes, loss)) / F64(million)
  }
}

// `values` has one for each loss rate.
pub data Curve { key thread: Thread, title: Text, values: List<F64> = [] }

pub fn curves(sweep: Sweep, measure: Measure) -> List<Curve> {
  var by_thread = Map<Thread, Curve>()
  for loss, standings in sweep.standings {
    for standing in standings {
      edit curve = by_thread.get_or_insert(standing.thread, Curve {
        thread: standing.thread,
        title: standing.title,
      })

      curve.values.push(measure.value(standing, loss, sweep.comparison.priorities))
    }
  }

  by_thread.values().sorted_by(curve => Int(curve.thread))
}

// An axis runs from `first * step` to `last * step`.
pub data Axis { step: F64, first: Int, last: Int } where first < last

// Returns an axis with a handful of round steps that has room for all of the values.
pub fn Axis.around(values: [F64], finest_step: F64) -> Axis {
  (low, high) = (values.min() else 0.0, values.max() else 0.0)
  step = round_step((high - low) / 5.0, finest_step)
  first = (low / step).floor().to_int() else panic("a chart's values are finite")
  last = (high / step).ceil().to_int() else panic("a chart's values are finite")
  if first < last { return Axis { step, first, last } }

  // A flat line runs along the top, unless it's at zero.
  if last == 0 { Axis { step, first: 0, last: 1 } } else { Axis { step, first: last - 1, last } }
}

fn round_step(at_least: F64, finest_step: F64) -> F64 {
  var power = finest_step
  loop {
    for multiple in [1.0, 2.0, 5.0] {
      if multiple * power >= at_least { return multiple * power }
    }

    power *= 10.0
  }
}

pub fn Axis.ticks(self) -> List<F64> {
  List.filled_by(@last - @first + 1, i => F64(@first + i) * @step)
}

// Returns how far down the chart a value is, from 0 at the top to 100 at the bottom.
pub fn Axis.depth(self, value: F64) -> F64 {
  100.0 * (F64(@last) - value / @step) / F64(@last - @first)
}

// A run of loss rates over which the same sheets are first, with both ends included.
pub data Reign { key from: Int, to: Int, threads: List<Thread>, titles: Text }

spec fn winning_threads(comparison: Comparison, loss: Loss) -> [Thread] {
  winning_positions(comparison, loss).map(at => comparison.sheets[at].thread)
}

// Whether a reign shows just the sheets that win, at each rate that it spans.
spec fn Reign.is_true_of(self, comparison: Comparison) -> Bool {
  0 <= @from <= @to <= total_loss
    and @titles == display.series(winning_titles(comparison, @from))
    and every loss in @from..=@to { @threads == winning_threads(comparison, loss) }
}

// Whether reigns cover the rates below `end` once each, and only break where the winners change.
spec fn run_up_to(found: [Reign], end: Int) -> Bool {
  (found.first()?.from else 0) == 0
    and (found.last()?.to else -1) == end - 1
    and every i in 1..found.size {
      found[i].from == found[i - 1].to + 1 and found[i].threads != found[i - 1].threads
    }
}

// Returns the stretches of the chart's "Wins" band, which is empty if nothing can win.
pub fn reigns(sweep: Sweep) -> List<Reign> {
  claim result.is_empty() == winning_positions(sweep.comparison, 0).is_empty()
  claim result.is_empty() or run_up_to(result, sweep.standings.size)
  claim every reign in result { reign.is_true_of(sweep.comparison) }
  claim never panics

  if winners_at(sweep.comparison, 0).is_empty() { return [] }
  var found = List<Reign>()
  for loss, standings in sweep.standings {
    invariant run_up_to(found, loss)
    invariant every reign in found { reign.is_true_of(sweep.comparison) }

    proof the_leaders_win(sweep.comparison, loss)
    first = leaders(standings)
    threads = first.map(leader => leader.thread)
    prove threads == winning_threads(sweep.comparison, loss)
    prove first.map(it => it.title) == winning_titles(sweep.comparison, loss)
    if found.last() is some(latest) and latest.threads == threads {
      found[found.size - 1].to = loss
    } else {
      found.push(Reign {
        from: loss,
        to: loss,
        threads,
        titles: display.series(first.map(it => it.title)),
      })
    }
  }

  found
}
