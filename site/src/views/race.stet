// The standings, as bars that slide past each other.
import ../bar { Bar }
import ../display
import ../sheet { Thread }
import ../standings { Standing }
import ../state

// The rows stay in the order they were entered and are put in place by a transform, since a row
// that's moved in the document jumps instead of sliding.
pub view Race() {
  live sheets = state.comparison.sheets
  live order = state.standings.map(standing => standing.thread)
    + @sheets.filter(sheet => sheet.figures() is none).map(sheet => sheet.thread)

  // Every row leaves the same room for its score, so that the bars share one scale.
  live score_length = state.standings
      .map(it => display.score(it.score.total(), state.comparison.priorities).char_count())
      .max()
    else 0

  <ul
    class="race"
    aria-label="Standings"
    style.--rows={@sheets.size}
    style.--score-length={@score_length}
  >
    for at, sheet in @sheets {
      row = @order.find(sheet.thread) else continue
      <li class="thread-{sheet.thread.name}" style.--row={row}>
        if state.standings.get(row) is some(standing) {
          <Runner standing={standing}/>
        } else {
          <Scratched title={state.titles[at]} thread={sheet.thread}/>
        }
      </li>
    }
  </ul>
  if not state.standings.is_empty() {
    <p class="key">
      <span>"Points out of 100, for"</span>
      <span><i class="for-cost"></i>"cost"</span>
      <span><i class="for-feel"></i>"feel"</span>
      <span><i class="for-ironing"></i>"ironing"</span>
    </p>
  }
}

view Runner(standing: Standing) {
  live priorities = state.comparison.priorities
  live bar = Bar(standing.score)

  <span class="place">
    if state.is_unweighted { "–" } else { {display.ordinal(standing.place)} }
  </span>
  <span class="title"><Title title={standing.title} thread={standing.thread}/></span>
  <span class="cost">"{display.cost_of_a_use(standing.cost, state.currency)} a use"</span>
  <span class="score">{display.score(standing.score.total(), @priorities)}</span>
  <span class="bar">
    <i class="for-cost" style.width="{display.out_of_100(@bar.cost, @priorities)}%"></i>
    <i class="for-feel" style.width="{display.out_of_100(@bar.feel, @priorities)}%"></i>
    <i class="for-ironing" style.width="{display.out_of_100(@bar.ironing, @priorities)}%"></i>
  </span>
}

view Scratched(title: Str, thread: Thread) {
  <span class="place muted">"–"</span>
  <span class="title muted"><Title title={title} thread={thread}/></span>
  <span class="cost">"incomplete"</span>
  <span class="bar unfilled"></span>
}

// A title that doesn't fit loses the end of its name, and keeps the thread that tells it apart.
view Title(title: Str, thread: Thread) {
  name = title.strip_suffix(" ({thread.name})") else title

  <span class="shortened">{name}</span>
  {title[name.size..]}
}
