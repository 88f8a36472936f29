// Each hotel's counts, its loss rate, and the sheet that wins at that rate.
import fields
import extra/data_table
import ../display
import ../entry { Count }
import ../hotel { Hotel, max_hotels }
import ../state
import ./hotel_buttons { AddHotel, RemoveHotel }
import ./loss_button { CountedRate, SliderLimit }
import ./number_field { NumberField }
import ./text_field { TextField }

data Line { title: Text, number: Int, hotel: Hotel }

Line is fields.Fields

pub view HotelList() {
  // None can be sorted by, or a line would move as it's typed in.
  live columns = [
    data_table.column("title", "Hotel", sortable: false),
    data_table.column("sent", Count.sent.label, width: 130, numeric: true, has_data: false),
    data_table.column("missing", Count.missing.label, width: 135, numeric: true, has_data: false),
    data_table.column("loss", "Loss rate", width: 110, numeric: true, has_data: false),
    data_table.column("winners", "Wins at that rate", has_data: false),
    data_table.actions_column("Remove"),
  ]
  live table = data_table.table(
    List.filled_by(state.hotels.all.size, at => Line {
      title: state.hotels.title(at),
      number: at + 1,
      hotel: state.hotels.all[at],
    }),
    line => "{line.hotel.id}",
    @columns,
    data_table.Query { page_size: max_hotels },
  )

  <header class="leaf-heading">
    <h2>"What your hotels lose"</h2>
    <p>"Press a rate to take the slider there."</p>
  </header>
  <data_table.Table
    table={@table}
    label="Your hotels’ counts"
    empty="No hotel is listed yet."
    class="hotels on-paper in-pane"
    tabindex="-1"
    key={state.edition}
  >
    view cell(line, field) {
      match field {
        "title" => <NameField line={line}/>
        "sent" => <CountField line={line} count={:sent}/>
        "missing" => <CountField line={line} count={:missing}/>
        "loss" => <HotelLoss line={line}/>
        "winners" => <Finding hotel={line.hotel}/>
        else => <RemoveHotel id={line.hotel.id} title={line.title}/>
      }
    }
  </data_table.Table>
  <footer><Overall/><AddHotel/></footer>
}

view NameField(line: Line) {
  <TextField
    class="name"
    id="hotel-{line.hotel.id}"
    aria-label="Name of hotel {line.number}"
    placeholder="Hotel {line.number}"
    text={line.hotel.name}
    on.type={state.rename_hotel(line.hotel.id, value)}
  />
}

view CountField(line: Line, count: Count) {
  <NumberField
    label=""
    full_label="{count.label}, {line.title}"
    scale={count.scale}
    units={count.get(line.hotel)}
    on.type={state.enter_count(line.hotel.id, count, value)}
  />
}

view HotelLoss(line: Line) {
  if line.hotel.tally() is some(tally) {
    <CountedRate rate={tally.loss()} name={line.title}/>
  } else {
    <span class="loss gap">"Incomplete"</span>
  }
}

view Finding(hotel: Hotel) {
  live winners = hotel.winners(state.comparison)

  <p class="finding">
    if hotel.tally() is none {
      <span class="gap">{why_incomplete(hotel)}</span>
    } else if @winners.is_empty() {
      <span class="muted">"No winner yet"</span>
    }
    for i, winner in @winners {
      if i > 0 {
        if i + 1 < @winners.size { ", " } else { " and " }
      }
      <span class="sheet thread-{winner.thread.name}">{winner.title}</span>
    }
  </p>
}

fn why_incomplete(hotel: Hotel) -> Text {
  gaps = Count.all.filter(count => count.get(hotel) is none).map(count => count.label.lower_ascii())
  if gaps.is_empty() {
    return "It doesn’t count, since more are missing than were sent."
  }

  "It doesn’t count until you enter its {display.series(gaps)}."
}

view Overall() {
  <p class="overall">
    if state.overall is some(tally) {
      "Your overall rate is "
      <CountedRate rate={tally.loss()} name="your overall rate"/>
      ", with {tally.missing.with_commas()} missing of {tally.sent.with_commas()} sent."
      <SliderLimit rates={[tally.loss()]}/>
    } else {
      "Your overall rate needs a hotel’s counts."
    }
  </p>
}
