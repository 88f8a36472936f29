// The sheet to buy, and how safe its lead is.
import ../display
import ../standings { Standing }
import ../state
import ../verdict
import ./cutting { Cutting }
import ./loss_button { HandoverRate, SliderLimit }

pub view Winner() {
  <div class="winner">
    <div class="cuttings" class.vacant={state.winners.is_empty()}>
      for winner in state.winners {
        <Cutting thread={winner.thread} weight={winner.figures.cloth.weight}/>
      }
    </div>
    match state.winners {
      [] => <NoWinner/>
      [winner] => {
        <Heading label="The sheet to buy" title={winner.title}/>
        <div class="reasons">
          <Outlook leader={winner} subject="It"/>
          <p class="premium">{verdict.premium(winner, state.standings, state.currency)}</p>
        </div>
      }
      else => {
        <Heading label="Tied for first" title={display.series(state.winners.map(it => it.title))}/>
        <div class="reasons">
          for winner in state.winners { <Outlook leader={winner} subject={winner.title}/> }
        </div>
      }
    }
  </div>
}

view Heading(label: Str, title: Str) {
  <hgroup>
    <p class="eyebrow">{label}</p>
    <h2 aria-live="polite">{title}</h2>
  </hgroup>
}

view NoWinner() {
  <Heading label="The sheet to buy" title="No winner yet"/>
  <p class="reasons outlook">
    if state.comparison.sheets.is_empty() {
      "Add the sheets that you’re choosing between."
    } else if state.standings.is_empty() {
      "A sheet needs all five of its figures before it can win."
    } else {
      "Everything is weighted at zero. Give some weight to cost, feel or ironing."
    }
  </p>
}

view Outlook(leader: Standing, subject: Str) {
  live phrases = verdict.outlook(state.forecast, state.loss, leader.at, subject)
  live rates = @phrases.filter_map(phrase => if phrase is :rate(rate) { some(rate) } else { none })

  <p class="outlook">
    for i, phrase in @phrases key i {
      match phrase {
        :words(text) => "{text}"
        :rate(rate) => <HandoverRate rate={rate}/>
      }
    }
    <SliderLimit rates={@rates}/>
  </p>
}
