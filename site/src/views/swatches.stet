// The candidates, side by side, where their figures are entered.
import ../cost { Lot }
import ../display
import ../entry { Figure, case_scale, missing_figures }
import ../life { expected_uses }
import ../sheet { Sheet, top_mark }
import ../standings { Standing }
import ../state
import ../units { WeightUnit }
import ./cutting { Cutting }
import ./number_field { NumberField }
import ./sheet_buttons { AddSheet, RemoveSheet }
import ./start_over { StartOver }
import ./text_field { TextField }

pub view Swatches() {
  <header class="leaf-heading">
    <h2>"The candidates"</h2>
    <p>"Write over anything that’s in blue ink. The two marks are your own."</p>
    <StartOver/>
  </header>
  <div class="swatches" tabindex="-1" key={state.edition}>
    for at, sheet in state.comparison.sheets { <Swatch sheet={sheet} title={state.titles[at]}/> }
    <AddSheet/>
  </div>
}

view Swatch(sheet: Sheet, title: Str) {
  live standing = state.standings.first_where(it => it.thread == sheet.thread)
  live has_won = state.winners.any(it => it.thread == sheet.thread)

  <article
    class="swatch thread-{sheet.thread.name}"
    class.incomplete={@standing is none}
    aria-label={title}
  >
    <div class="mount"><Cutting thread={sheet.thread} weight={sheet.weight}/></div>
    <p class="ticket" class.won={@has_won}>
      if @standing is some(standing) {
        if state.is_unweighted { "Not ranked" } else { "{display.ordinal(standing.place)} place" }
      } else {
        "Incomplete"
      }
    </p>
    <TextField
      class="name"
      id="name-{sheet.thread.name}"
      aria-label="Name of the {sheet.thread.name} sheet"
      placeholder="Name this sheet"
      maxlength="40"
      text={sheet.name}
      on.type={state.rename(sheet.thread, value)}
    />
    for figure in Figure.all {
      <NumberField
        label={figure.label}
        full_label="{figure.label}, {title}"
        scale={figure.scale(state.currency)}
        units={figure.get(sheet)}
        suffix={suffix(figure, state.book.units.weight)}
        on.type={state.enter_figure(sheet.thread, figure, value)}
      >
        if figure is :price { <LotPicker sheet={sheet} title={title}/> }
      </NumberField>
    }
    <NumberField
      label="Sheets in a case"
      full_label="Sheets in a case, {title}"
      scale={case_scale}
      units={sheet.case_size}
      blank_means="sold singly"
      on.type={state.enter_case_size(sheet.thread, value)}
    />
    if @standing is some(standing) { <Outcome standing={standing}/> } else { <Gaps sheet={sheet}/> }
    <RemoveSheet thread={sheet.thread} title={title}/>
  </article>
}

view LotPicker(sheet: Sheet, title: Str) {
  <select
    aria-label="Each or a dozen, {title}"
    value={sheet.lot}
    on.change={state.set_lot(sheet.thread, value)}
  >
    for lot in Lot.all { <option value={lot.name}>{lot.label}</option> }
  </select>
}

fn suffix(figure: Figure, weight_unit: WeightUnit) -> Text {
  match figure {
    :price | :washes => ""
    :weight => weight_unit.name
    :feel | :ironing => "of {top_mark}"
  }
}

view Outcome(standing: Standing) {
  live uses = expected_uses(standing.figures.cloth.washes, state.loss)

  <p class="outcome">
    <strong>"{display.cost_of_a_use(standing.cost, state.currency)} a use"</strong>
    " over {display.trips(@uses)} trips, at {display.percent(state.loss)} lost"
  </p>
}

view Gaps(sheet: Sheet) {
  live names = missing_figures(sheet).map(figure => figure.label.lower_ascii())

  <p class="outcome">"It can’t win until you enter its {display.series(@names)}."</p>
}
