// Scores the sheets, and puts them in order. The promises that span several calls are in
// promises.stet.
import ./cost { Cost, Tariff }
import ./doublings { a_dearer_cost_has_more_doublings, doublings, one_doubling }
import ./life { Loss }
import ./sheet { Sheet, top_mark }

// The weights are called priorities here, to keep them apart from what a sheet weighs.
pub const top_priority = 10
pub type Priority = Int where 0 <= it <= top_priority
pub data Priorities { cost: Priority, feel: Priority, ironing: Priority }

pub fn Priorities.total(self) -> Int { @cost + @feel + @ironing }

// A sheet can earn up to this many points for each step of a priority.
pub const full_marks = 2 * one_doubling

pub type Points = Int where 0 <= it <= top_priority * full_marks

// Cost can score below zero. Two costs are under 31 doublings apart (see `doublings`), and each one
// takes off half of full marks, so a step of priority earns more than 1 − 31 ÷ 2 = −14.5 times full
// marks. The 15 rounds that off. It's never reached, and only keeps sums in range.
pub type CostPoints = Int where -15 * top_priority * full_marks <= it <= top_priority * full_marks
pub data Score { cost: CostPoints, feel: Points, ironing: Points }

pub fn Score.total(self) -> Int { @cost + @feel + @ironing }

pub data Comparison { sheets: List<Sheet>, tariff: Tariff, priorities: Priorities }

// Returns each sheet's cost per use, or none for one that's incomplete.
pub fn Comparison.costs(self, loss: Loss) -> List<Cost?> {
  claim result.size == @sheets.size
  claim every at, sheet in @sheets {
    if sheet.figures() is some(figures) {
      result[at] == figures.cloth.cost_per_use(@tariff, loss)
    } else {
      result[at] is none
    }
  }

  @sheets.map(sheet => sheet.figures()?.cloth.cost_per_use(@tariff, loss))
}

pub fn lowest(costs: [Cost?]) -> Cost? {
  claim if result is not none { costs.has(result) }
  claim every entry in costs {
    if entry is some(cost) { result is some(least) and least <= cost }
  }

  costs.filter_map(cost => cost).min()
}

// The cheapest sheet gets full marks for cost, and each doubling takes off half of them. So a new
// cheapest sheet takes the same from every other, and can't change their order.
fn score(sheet: Sheet, cost: Cost?, cheapest: Cost?, priorities: Priorities) -> Score? {
  figures = try sheet.figures()
  (own, least) = (try cost, try cheapest)
  proof if least < own { a_dearer_cost_has_more_doublings(least, own) }
  penalty = doublings(own) - doublings(least)
  Score {
    cost: priorities.cost * (full_marks - penalty),
    feel: priorities.feel * full_marks * figures.feel / top_mark,
    ironing: priorities.ironing * full_marks * figures.ironing / top_mark,
  }
}

// Returns each sheet's score, or none for one that's incomplete.
pub fn Comparison.scores(self, loss: Loss) -> List<Score?> {
  claim result.size == @sheets.size
  claim every at, sheet in @sheets { (result[at] is none) == sheet.has_gap() }
  claim every at, sheet in @sheets {
    if result[at] is some(earned) {
      (sheet.feel is some(feel) and 10 * earned.feel == @priorities.feel * feel * full_marks)
        and (sheet.ironing is some(ease)
          and 10 * earned.ironing == @priorities.ironing * ease * full_marks)
        and @costs(loss)[at] is some(own)
        and lowest(@costs(loss)) is some(least)
        and earned.cost == @priorities.cost * (full_marks - (doublings(own) - doublings(least)))
    }
  }

  costs = @costs(loss)
  cheapest = lowest(costs)
  List.filled_by(@sheets.size, at => score(@sheets[at], costs[at], cheapest, @priorities))
}

// This spells the sums out, so that a slip in `beats` or `total` can't hide in the claims too.
pub spec fn outscores(entry: Score?, own: Score) -> Bool {
  entry is some(rival)
    and rival.cost + rival.feel + rival.ironing > own.cost + own.feel + own.ironing
}

pub spec fn is_unbeaten(own: Score, earned: [Score?]) -> Bool {
  every rival in earned { not outscores(rival, own) }
}

fn beats(rival: Score?, own: Score) -> Bool { rival is some(score) and score.total() > own.total() }

// Returns each sheet's place, counted from 1. Equal scores share a place, since any way to break
// the tie would let in something that's weighted at zero.
pub fn Comparison.places(self, loss: Loss) -> List<Int?> {
  spec earned = @scores(loss)
  claim result.size == @sheets.size
  claim every at, sheet in @sheets { (result[at] is none) == sheet.has_gap() }
  claim every at, place in result {
    (place == 1) == (earned[at] is some(own) and is_unbeaten(own, earned))
  }

  claim every at, place in result {
    if earned[at] is some(own) { place == 1 + earned.count(rival => outscores(rival, own)) }
  }

  scores = @scores(loss)
  scores.map(score => score.map(own => 1 + scores.count(rival => beats(rival, own))))
}
