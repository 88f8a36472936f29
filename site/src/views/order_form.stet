// What to order from the mill, and the weeks that it's worked out from.
import extra/data_table
import ../display
import ../entry { weeks_scale }
import ../life { Loss }
import ../order { SheetOrder, orders_for }
import ../standings { Standing }
import ../state
import ../verdict
import ./loss_button { CountedRate, SliderLimit }
import ./number_field { RequiredField }

// Past this many, the hotels that an order leaves out are only counted.
const most_named = 3

fn orders_of(standings: [Standing]) -> List<SheetOrder> {
  uses = state.demand else return []
  orders_for(standings, state.comparison, state.loss, uses)
}

pub view OrderForm() {
  live lines = orders_of(state.standings)

  <header class="leaf-heading">
    <h2>"The order"</h2>
    <p>"It replaces what wears out or vanishes, and doesn’t buy a first stock."</p>
  </header>
  <div class="weeks" key={state.edition}>
    <WeeksField
      label="Your counts cover"
      weeks={state.book.weeks.counted}
      on.set={state.set_weeks_counted(value)}
    />
    <WeeksField
      label="The order must last"
      weeks={state.book.weeks.to_last}
      on.set={state.set_weeks_to_last(value)}
    />
    if state.demand is some(uses) {
      <p class="demand">
        <strong>{uses.with_noun("use")}</strong>
        " to cover, at {display.percent(state.loss)} lost"
      </p>
    }
  </div>
  <div class="slip" tabindex="-1">
    <Recommendation/>
    <Caveats has_orders={not @lines.is_empty()}/>
  </div>
  <EveryOrder lines={@lines}/>
}

view Recommendation() {
  live choices = orders_of(state.winners)

  <p class="recommendation">
    if @choices.is_empty() {
      "There’s no order to recommend yet. It needs {display.series(what_is_lacking())}."
    } else {
      {verdict.recommendation(@choices, state.currency)}
    }
  </p>
}

fn what_is_lacking() -> List<Text> {
  var lacking = List<Text>()
  if state.overall is none { lacking.push("a hotel’s counts") }
  if state.standings.is_empty() { lacking.push("a complete sheet") }
  if state.is_unweighted { lacking.push("some weight on cost, feel or ironing") }
  lacking
}

// An order can fall short for two reasons: it leaves hotels out, or the slider is below the overall
// rate. Only the first that applies begins with the warning, so that it's never said twice.
view Caveats(has_orders: Bool) {
  live left_out = if has_orders { state.hotels.left_out() } else { [] }

  if not @left_out.is_empty() {
    <p class="short"><Warning/><LeftOut positions={@left_out}/></p>
  }
  if state.overall?.loss() is some(overall) and overall != state.loss {
    is_slider_low = state.loss < overall
    <p class="mismatch" class.short={is_slider_low}>
      if is_slider_low and @left_out.is_empty() { <Warning/> }
      <Mismatch overall={overall}/>
    </p>
  }
}

view Warning() {
  <strong>"The order may fall short. "</strong>
}

view LeftOut(positions: [Size]) {
  live hotels = if positions.size > most_named {
    "{positions.size} hotels"
  } else {
    display.series(positions.map(at => state.hotels.title(at)))
  }

  "It leaves out {@hotels}, which {if positions.size == 1 { "is" } else { "are" }} incomplete."
}

view Mismatch(overall: Loss) {
  "The slider is at {display.percent(state.loss)}, but your overall rate is "
  <CountedRate rate={overall} name="order at your overall rate"/>
  "."
  <SliderLimit rates={[overall]}/>
}

view WeeksField(label: Str, weeks: Int, on.set: Int) {
  <RequiredField
    label={label}
    scale={weeks_scale}
    units={weeks}
    suffix={if weeks == 1 { "week" } else { "weeks" }}
    on.set={on.set(value)}
  />
}

view EveryOrder(lines: [SheetOrder]) {
  live columns = [
    data_table.column("title", "Sheet", cell_class: "wrap"),
    data_table.column("order.needed", "Sheets needed"),
    data_table.column("order.cases", "Cases"),
    data_table.column("order.bought", "Sheets bought"),
    data_table.column("order.bill", "The mill’s bill"),
    data_table.column("order.running_cost", "Running cost"),
  ]
  live table = data_table.table(lines, line => line.thread.name, @columns)
  live is_crowded = lines.any(line => line.order.running_cost >= 1_000_000_000)

  if lines.is_empty() { return }
  <data_table.Table
    table={@table}
    label="Each sheet’s order"
    class="orders on-paper in-pane"
    class.crowded={@is_crowded}
  >
    view cell(line, field) {
      match field {
        "title" => <span class="sheet thread-{line.thread.name}">{line.title}</span>
        "order.needed" => "{line.order.needed.with_commas()}"
        "order.cases" => "{line.order.cases?.with_commas() else "sold singly"}"
        "order.bought" => "{line.order.bought.with_commas()}"
        "order.bill" => <strong>{display.money(line.order.bill, state.currency)}</strong>
        else => "{state.currency.sign}{line.order.running_cost.with_commas()}"
      }
    }
  </data_table.Table>
  <p class="footnote">
    "The running cost is the uses times the cost per use. It covers washing, drying and the "
    "sheets that are used up, so don’t add the mill’s bill to it."
  </p>
}
