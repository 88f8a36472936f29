// Gathers what the page shows about each sheet that's in the running.
import ./cost { Cost, Loss }
import ./ranking { Comparison, Score }
import ./sheet { Figures, Thread }

// `at` is the sheet's position in the comparison.
pub data Standing {
  key thread: Thread,
  at: Size,
  title: Text,
  figures: Figures,
  cost: Cost,
  score: Score,
  place: Int,
}

// Returns the complete sheets, best first. Those that tie stay in the order they were entered.
pub fn standings_at(comparison: Comparison, loss: Loss) -> List<Standing> {
  spec sheets = comparison.sheets
  claim result.size == sheets.count(sheet => not sheet.has_gap())
  claim every at, sheet in sheets {
    result.count(standing => standing.at == at) == (if sheet.has_gap() { 0 } else { 1 })
  }

  claim every later, standing in result {
    every earlier in 0..later {
      (result[earlier].place, result[earlier].at) < (standing.place, standing.at)
    }
  }

  claim every standing in result {
    standing.at < sheets.size
      and standing.thread == sheets[standing.at].thread
      and standing.title == sheets[standing.at].title()
      and not sheets[standing.at].has_gap()
      and comparison.places(loss)[standing.at] == standing.place
      and comparison.scores(loss)[standing.at] == standing.score
      and sheets[standing.at].figures() == standing.figures
      and standing.cost == standing.figures.cloth.cost_per_use(comparison.tariff, loss)
  }

  costs = comparison.costs(loss)
  scores = comparison.scores(loss)
  places = comparison.places(loss)
  var found = List<Standing>()
  for at, sheet in comparison.sheets {
    invariant every standing in found { standing.at < at }
    invariant every later, standing in found {
      every earlier in 0..later { found[earlier].at < standing.at }
    }

    invariant every other, seen in sheets {
      found.count(standing => standing.at == other) == Int(other < at and not seen.has_gap())
    }

    (some(figures), some(cost), some(score), some(place)) =
      (sheet.figures(), costs[at], scores[at], places[at]) else continue
    found.push(Standing {
      thread: sheet.thread,
      at,
      title: sheet.title(),
      figures,
      cost,
      score,
      place,
    })
  }

  found.sort_by(standing => standing.place)
  found
}

pub fn leaders(standings: [Standing]) -> List<Standing> {
  standings.filter(standing => standing.place == 1)
}
