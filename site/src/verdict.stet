// The sentences under the winner, and the one that gives its order.
import ./display
import ./handover { Forecast }
import ./ledger_line { cents_per_thousand }
import ./life { Loss }
import ./order { SheetOrder }
import ./ranking { Comparison }
import ./standings { Standing, winners_at, winning_titles }
import ./units { Currency }

// A rate is kept apart from the words round it, so that the page can make it a button.
pub type Phrase = words(Text) | rate(Loss)

// Says at what loss rates a leader would give up first place. `subject` is what to call it.
pub fn outlook(forecast: Forecast, loss: Loss, at: Size, subject: Str) -> List<Phrase> {
  // It gives just the rates that were found, each after the sheets that win at that rate.
  spec rise = forecast.as_losses_rise(at, loss)
  spec fall = forecast.as_losses_fall(at, loss)
  claim every rate: Loss { result.has(:rate(rate)) == (rise == rate or fall == rate) }
  claim every i, phrase in result {
    if phrase is :rate(rate) {
      result.get(i - 1) is some(:words(words))
        and words.contains(" to {display.series(winning_titles(forecast.comparison, rate))} if ")
        and words.ends_with(if rate > loss { " rose to " } else { " fell to " })
    }
  }

  comparison = forecast.comparison
  gives_way = "{subject} would give up first place"
  match (forecast.as_losses_rise(at, loss), forecast.as_losses_fall(at, loss)) {
    (some(higher), some(lower)) => [
      :words("{gives_way} to {heirs(comparison, higher)} if losses rose to "),
      :rate(higher),
      :words(", or to {heirs(comparison, lower)} if they fell to "),
      :rate(lower),
      :words("."),
    ]
    (some(higher), none) => [
      :words("{gives_way} to {heirs(comparison, higher)} if losses rose to "),
      :rate(higher),
      :words(" a trip."),
    ]
    (none, some(lower)) => [
      :words("{gives_way} to {heirs(comparison, lower)} if losses fell to "),
      :rate(lower),
      :words(", but keeps it however high they go."),
    ]
    (none, none) => [
      :words("{subject} keeps first place at every loss rate{why_safe(comparison)}."),
    ]
  }
}

fn heirs(comparison: Comparison, loss: Loss) -> Text {
  claim result == display.series(winning_titles(comparison, loss))

  display.series(winners_at(comparison, loss).map(winner => winner.title))
}

fn why_safe(comparison: Comparison) -> Str {
  if comparison.sheets.count(sheet => sheet.figures() is not none) == 1 {
    ", since it has no complete rival"
  } else if comparison.priorities.cost == 0 {
    ", since cost per use is weighted at zero"
  } else {
    ""
  }
}

// Says what the owner pays for preferring the winner to the sheet that's cheapest to use.
pub fn premium(winner: Standing, standings: [Standing], currency: Currency) -> Text {
  cheapest = standings.filter(rival => rival.cost < winner.cost).min_by(rival => rival.cost)
    else return "No sheet here is cheaper to use."
  extra = cents_per_thousand(winner.cost) - cents_per_thousand(cheapest.cost)
  amount = if extra == 0 { "a trifle" } else { display.money(extra, currency) }
  "It costs {amount} more for each 1,000 uses than {cheapest.title}, the cheapest."
}

// Gives the winners' orders, of which the owner only needs one.
pub fn recommendation(choices: [SheetOrder], currency: Currency) -> Text {
  "Order {choices.map(choice => order_in_words(choice, currency)).join("; or ")}."
}

fn order_in_words(choice: SheetOrder, currency: Currency) -> Text {
  sheets = choice.order.bought.with_noun("sheet")
  bill = display.money(choice.order.bill, currency)
  cases = choice.order.cases else return "{sheets} of {choice.title}, for {bill}"
  "{cases.with_noun("case")} of {choice.title}: {sheets}, for {bill}"
}
