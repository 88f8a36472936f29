// Gathers what the page shows about each sheet that's in the running.
import ./cost { Cost }
import ./life { Loss }
import ./ranking { Comparison, Score, is_unbeaten }
import ./sheet { Figures, Sheet, Thread }
import ./titles { titles_of }

// `at` is the sheet's position in the comparison.
pub data Standing {
  key thread: Thread,
  at: Size,
  title: Text,
  figures: Figures,
  cost: Cost,
  score: Score,
  place: Int,
}

// Whether all that a standing says is true of the sheet at its position.
spec fn Standing.is_true_of(self, comparison: Comparison, loss: Loss) -> Bool {
  comparison.sheets.get(@at) is some(sheet)
    and not sheet.has_gap()
    and @thread == sheet.thread
    and @title == titles_of(comparison.sheets)[@at]
    and sheet.figures() == @figures
    and @cost == @figures.cloth.cost_per_use(comparison.tariff, loss)
    and comparison.scores(loss)[@at] == @score
    and comparison.places(loss)[@at] == @place
}

// Returns the complete sheets, best first. Those that tie stay in the order they were entered.
pub fn standings_at(comparison: Comparison, loss: Loss) -> List<Standing> {
  spec sheets = comparison.sheets
  claim result.size == sheets.count(sheet => not sheet.has_gap())
  claim every at, sheet in sheets {
    result.count(standing => standing.at == at) == (if sheet.has_gap() { 0 } else { 1 })
  }

  claim every later, standing in result {
    every earlier in 0..later {
      (result[earlier].place, result[earlier].at) < (standing.place, standing.at)
    }
  }

  claim every standing in result { standing.is_true_of(comparison, loss) }
  claim never panics

  costs = comparison.costs(loss)
  scores = comparison.scores(loss)
  places = comparison.places(loss)
  titles = titles_of(comparison.sheets)
  var found = List<Standing>()
  for at, sheet in comparison.sheets {
    invariant every standing in found { standing.at < at }
    invariant every later, standing in found {
      every earlier in 0..later { found[earlier].at < standing.at }
    }

    invariant every other, seen in sheets {
      found.count(standing => standing.at == other) == Int(other < at and not seen.has_gap())
    }

    (some(figures), some(cost), some(score), some(place)) =
      (sheet.figures(), costs[at], scores[at], places[at]) else continue
    found.push(Standing {
      thread: sheet.thread,
      at,
      title: titles[at],
      figures,
      cost,
      score,
      place,
    })
  }

  found.sort_by(standing => standing.place)
  found
}

pub fn leaders(standings: [Standing]) -> List<Standing> {
  claim every standing: Standing {
    result.count_of(standing)
      == (if standing.place == 1 { standings.count_of(standing) } else { 0 })
  }

  standings.filter(standing => standing.place == 1)
}

// What it takes to win, said without the places, the standings or `leaders`.
pub spec fn wins(comparison: Comparison, loss: Loss, at: Int) -> Bool {
  priorities = comparison.priorities
  scores = comparison.scores(loss)
  (priorities.cost > 0 or priorities.feel > 0 or priorities.ironing > 0)
    and comparison.sheets.get(at) is some(sheet)
    and not sheet.has_gap()
    and scores[at] is some(own)
    and is_unbeaten(own, scores)
}

// The positions of the sheets that win, in the order they were entered.
pub spec fn winning_positions(comparison: Comparison, loss: Loss) -> [Int] {
  claim every at: Int { result.has(at) == wins(comparison, loss, at) }

  range_list(0, comparison.sheets.size).filter(at => wins(comparison, loss, at))
}

pub spec fn winning_titles(comparison: Comparison, loss: Loss) -> [Text] {
  titles = titles_of(comparison.sheets)
  winning_positions(comparison, loss).map(at => titles[at])
}

pub proof fn the_leaders_win(comparison: Comparison, loss: Loss) {
  spec first = leaders(standings_at(comparison, loss))
  spec positions = first.map(leader => Int(leader.at))
  spec winning = winning_positions(comparison, loss)

  require comparison.priorities.total() > 0

  claim positions == winning
  claim every leader in first { leader.is_true_of(comparison, loss) }

  spec standings = standings_at(comparison, loss)
  prove every leader in first { leader.place == 1 and leader.is_true_of(comparison, loss) }
  prove every at in positions { wins(comparison, loss, at) }
  prove every at in positions { winning.has(at) }
  prove every at in winning {
    any standing in standings { standing.at == at }
  }

  prove every at in winning {
    any leader in first { leader.at == at }
  }

  prove every at in winning { positions.has(at) }
  prove every later in 0..first.size {
    every earlier in 0..later { first[earlier].at < first[later].at }
  }

  prove every later in 0..winning.size {
    every earlier in 0..later { winning[earlier] < winning[later] }
  }

  same_members_sorted(positions, winning, (a, b) => a < b)
}

// Returns the sheets to buy. With nothing weighted, every sheet ties, and none has won anything.
// It takes the standings so that a move of the slider doesn't rank the sheets twice.
pub fn winners_among(standings: [Standing], comparison: Comparison, loss: Loss) -> List<Standing> {
  proved require standings_at(comparison, loss) returns _
  proved require standings == standings_at(comparison, loss)
  claim result.map(winner => Int(winner.at)) == winning_positions(comparison, loss)
  claim every winner in result { winner.is_true_of(comparison, loss) }
  claim never panics

  if comparison.priorities.total() == 0 { return [] }
  proof the_leaders_win(comparison, loss)
  leaders(standings)
}

pub fn winners_at(comparison: Comparison, loss: Loss) -> List<Standing> {
  // Proofs that name the winners need to know that the titles fit in memory.
  claim titles_of(comparison.sheets) returns _
  claim never panics

  winners_among(standings_at(comparison, loss), comparison, loss)
}
