// What to order from the mill, and the weeks that it's worked out from.
import extra/data_table
import ../display
import ../entry { weeks_scale }
import ../life { Loss }
import ../order { SheetOrder, orders_for }
import ../standings { Standing }
import ../state
import ../verdict
import ./loss_button { CountedRate, SliderLimit }
import ./number_field { RequiredField }

// Past this many, the hotels that an order leaves out are only counted.
const most_named = 3

fn orders_of(standings: [Standing]) -> List<SheetOrder> {
  uses = state.demand else return []
  orders_for(standings, state.comparison, state.loss, uses)
}

pub view OrderForm() {
  live lines = orders_of(state.standings)
  live left_out = if @lines.is_empty() { [] } else { state.hotels.left_out() }

  <header class="leaf-heading">
    <h2>"The order"</h2>
    <p>"It replaces what wears out or vanishes, and doesn’t buy a first stock."</p>
  </header>
  <div class="weeks" key={state.edition}>
    <WeeksField
      label="Your counts cover"
      weeks={state.book.weeks.counted}
      on.set={state.set_weeks_counted(value)}
    />
    <WeeksField
      label="The order must last"
      weeks={state.book.weeks.to_last}
      on.set={state.set_weeks_to_last(value)}
    />
    if state.demand is some(uses) {
      <p class="demand">
        <strong>{uses.with_noun("use")}</strong>
        " to cover, at {display.percent(state.loss)} lost"
      </p>
    }
  </div>
  <div class="slip" tabindex="-1">
    <Recommendation/>
    if not @left_out.is_empty() { <LeftOut positions={@left_out}/> }
    if state.overall is some(tally) and tally.loss() != state.loss {
      <Mismatch overall={tally.loss()} has_warned={not @left_out.is_empty()}/>
    }
  </div>
  <EveryOrder lines={@lines}/>
}

view Recommendation() {
  live choices = orders_of(state.winners)

  <p class="recommendation">
    if @choices.is_empty() {
      "There’s no order to recommend yet. It needs {display.series(what_is_lacking())}."
    } else {
      {verdict.recommendation(@choices, state.currency)}
    }
  </p>
}

fn what_is_lacking() -> List<Text> {
  var lacking = List<Text>()
  if state.overall is none { lacking.push("a hotel’s counts") }
  if state.standings.is_empty() { lacking.push("a complete sheet") }
  if state.is_unweighted { lacking.push("some weight on cost, feel or ironing") }
  lacking
}

view Warning() {
  <strong>"The order may fall short. "</strong>
}

view LeftOut(positions: [Size]) {
  live hotels = if positions.size > most_named {
    "{positions.size} hotels"
  } else {
    display.series(positions.map(at => state.hotels.title(at)))
  }

  <p class="short">
    <Warning/>
    "It leaves out {@hotels}, which {if positions.size == 1 { "is" } else { "are" }} incomplete."
  </p>
}

view Mismatch(overall: Loss, has_warned: Bool) {
  <p class="mismatch" class.short={overall > state.loss}>
    if overall > state.loss and not has_warned { <Warning/> }
    "The slider is at {display.percent(state.loss)}, but your overall rate is "
    <CountedRate rate={overall} name="order at your overall rate"/>
    "."
    <SliderLimit rates={[overall]}/>
  </p>
}

view WeeksField(label: Str, weeks: Int, on.set: Int) {
  <RequiredField
    label={label}
    scale={weeks_scale}
    units={weeks}
    suffix={if weeks == 1 { "week" } else { "weeks" }}
    on.set={on.set(value)}
  />
}

view EveryOrder(lines: [SheetOrder]) {
  live columns = [
    data_table.column("title", "Sheet", cell_class: "wrap"),
    data_table.column("order.needed", "Sheets needed"),
    data_table.column("order.cases", "Cases"),
    data_table.column("order.bought", "Sheets bought"),
    data_table.column("order.bill", "The mill’s bill"),
    data_table.column("order.running_cost", "Running cost"),
  ]
  live table = data_table.table(lines, line => line.thread.name, @columns)
  live is_crowded = lines.any(line => line.order.running_cost >= 1_000_000_000)

  if lines.is_empty() { return }
  <data_table.Table
    table={@table}
    label="Each sheet’s order"
    class="orders in-pane"
    class.crowded={@is_crowded}
  >
    view cell(line, field) {
      match field {
        "title" => <span class="sheet thread-{line.thread.name}">{line.title}</span>
        "order.needed" => "{line.order.needed.with_commas()}"
        "order.cases" => "{line.order.cases?.with_commas() else "sold singly"}"
        "order.bought" => "{line.order.bought.with_commas()}"
        "order.bill" => <strong>{display.money(line.order.bill, state.currency)}</strong>
        else => "{state.currency.sign}{line.order.running_cost.with_commas()}"
      }
    }
  </data_table.Table>
  <p class="footnote">
    "The running cost is the uses times the cost per use. It covers washing, drying and the "
    "sheets that are used up, so don’t add the mill’s bill to it."
  </p>
}
