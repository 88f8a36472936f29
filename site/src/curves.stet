// What the chart draws. A sweep is the standings at each loss rate in turn, starting from zero.
import ./cost { Loss, expected_uses, million }
import ./display
import ./ranking { Priorities }
import ./sheet { Thread }
import ./standings { Standing, leaders }

// `finest_step` is the least gap between two lines of the grid, which its labels can still show.
pub table Measure | label: Str     | finest_step: F64 {
  score           | "Score"        | 1.0
  cost            | "Cost per use" | 0.01
  life            | "Trips made"   | 1.0
}

fn Measure.value(self, standing: Standing, loss: Loss, priorities: Priorities) -> F64 {
  match self {
    :score => display.out_of_100(standing.score.total(), priorities)
    :cost => F64(standing.cost) / F64(million)
    :life => F64(expected_uses(standing.figures.cloth.washes, loss)) / F64(million)
  }
}

// `values` has one for each loss rate.
pub data Curve { key thread: Thread, title: Text, values: List<F64> = [] }

pub fn curves(sweep: [List<Standing>], measure: Measure, priorities: Priorities) -> List<Curve> {
  var by_thread = Map<Thread, Curve>()
  for loss, standings in sweep {
    for standing in standings {
      edit curve = by_thread.get_or_insert(standing.thread, Curve {
        thread: standing.thread,
        title: standing.title,
      })

      curve.values.push(measure.value(standing, loss, priorities))
    }
  }

  by_thread.values().sorted_by(curve => Int(curve.thread))
}

// An axis runs from `first * step` to `last * step`.
pub data Axis { step: F64, first: Int, last: Int } where first < last

// Returns an axis with a handful of round steps that has room for all of the values.
pub fn Axis.around(values: [F64], finest_step: F64) -> Axis {
  (low, high) = (values.min() else 0.0, values.max() else 0.0)
  step = round_step((high - low) / 5.0, finest_step)
  first = (low / step).floor().to_int() else panic("a chart's values are finite")
  last = (high / step).ceil().to_int() else panic("a chart's values are finite")
  if first == last {
    Axis { step, first: max(first - 1, 0), last: max(last, 1) }
  } else {
    Axis { step, first, last }
  }
}

fn round_step(at_least: F64, finest_step: F64) -> F64 {
  var power = finest_step
  loop {
    for multiple in [1.0, 2.0, 5.0] {
      if multiple * power >= at_least { return multiple * power }
    }

    power *= 10.0
  }
}

pub fn Axis.ticks(self) -> List<F64> {
  List.filled_by(@last - @first + 1, i => F64(@first + i) * @step)
}

// Returns how far down the chart a value is, from 0 at the top to 100 at the bottom.
pub fn Axis.depth(self, value: F64) -> F64 {
  100.0 * (F64(@last) - value / @step) / F64(@last - @first)
}

// A run of loss rates over which the same sheets are first, with both ends included.
pub data Reign { key from: Int, to: Int, threads: List<Thread>, titles: Text }

pub fn reigns(sweep: [List<Standing>]) -> List<Reign> {
  var found = List<Reign>()
  for loss, standings in sweep {
    first = leaders(standings)
    threads = first.map(leader => leader.thread)
    if found.last() is some(latest) and latest.threads == threads {
      found[found.size - 1].to = loss
    } else {
      found.push(Reign {
        from: loss,
        to: loss,
        threads,
        titles: display.series(first.map(it => it.title)),
      })
    }
  }

  found
}
