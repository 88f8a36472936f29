// Where each sheet's cost per use comes from, the washing and drying rates, and what hotels repay.
import fields
import extra/data_table
import ../cost { Rate, Tariff }
import ../display
import ../entry { rate_scale, share_scale }
import ../ledger_line { LedgerLine }
import ../life { Uses, expected_uses }
import ../sheet { Thread }
import ../standings { Standing }
import ../state
import ./number_field { RequiredField }
import ./unit_picker { UnitPicker }

// A line as the table sorts and draws it.
data Row {
  thread: Thread,
  title: Text,
  trips: Uses,
  wear: Int,
  losses: Int,
  repaid: Int,  // Below zero, so that it sorts as it reads.
  laundering: Int,
  total: Int,
}

Row is fields.Fields

fn row_for(standing: Standing) -> Row {
  cloth = standing.figures.cloth
  trips = expected_uses(cloth.washes, state.loss)
  LedgerLine { wear, losses, repaid, laundering, total } =
    LedgerLine(cloth, state.comparison.tariff, state.loss)
  Row {
    thread: standing.thread,
    title: standing.title,
    trips,
    wear,
    losses,
    repaid: -repaid,
    laundering,
    total,
  }
}

pub view Ledger() {
  live has_share = state.comparison.tariff.share > 0
  live columns = [
    data_table.column("title", "Sheet", cell_class: "wrap"),
    data_table.column("trips", "Trips made"),
    data_table.column("wear", "Wearing out"),
    data_table.column("losses", "Going missing"),
    data_table.column("repaid", "Repaid"),
    data_table.column("laundering", "Washing and drying"),
    data_table.column("total", "In all"),
  ].filter(column => column.field != "repaid" or @has_share)
  live table = data_table.table(
    state.standings.map(it => row_for(it)),
    row => row.thread.name,
    @columns,
    default_sort: "total",
  )

  <header class="leaf-heading">
    <h2>"Where the money goes"</h2>
    <p>"The cost of 1,000 uses, with {display.percent(state.loss)} lost on each trip."</p>
  </header>
  <Rates key={state.edition}/>
  <data_table.Table
    table={@table}
    label="The cost of 1,000 uses"
    empty="No sheet is complete yet."
    class="ledger on-paper"
    class.in-pane={@has_share}
  >
    view cell(row, field) {
      match field {
        "title" => <span class="sheet thread-{row.thread.name}">{row.title}</span>
        "trips" => "{display.trips(row.trips)}"
        "wear" => "{display.money(row.wear, state.currency)}"
        "losses" => "{display.money(row.losses, state.currency)}"
        "repaid" => "{display.money(row.repaid, state.currency)}"
        "laundering" => "{display.money(row.laundering, state.currency)}"
        else => <strong>{display.money(row.total, state.currency)}</strong>
      }
    }
  </data_table.Table>
}

view Rates() {
  live tariff = state.comparison.tariff

  <div class="rates">
    <RateField
      label="Washing costs you"
      rate={@tariff.washing}
      on.set={state.set_tariff(Tariff { ..@tariff, washing: value })}
    />
    <RateField
      label="Drying costs you"
      rate={@tariff.drying}
      on.set={state.set_tariff(Tariff { ..@tariff, drying: value })}
    />
    <RequiredField
      label="Hotels repay"
      scale={share_scale}
      units={@tariff.share}
      suffix="% of a lost sheet’s price"
      on.set={state.set_tariff(Tariff { ..@tariff, share: value })}
    />
    <UnitPicker/>
  </div>
}

view RateField(label: Str, rate: Rate, on.set: Rate) {
  <RequiredField
    label={label}
    scale={rate_scale(state.currency)}
    units={rate}
    suffix="per {state.book.units.weight.name}"
    on.set={on.set(value)}
  />
}
