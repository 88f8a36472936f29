// The slider that sets the loss rate.
import ../display
import ../state { slider_end }

pub view Losses() {
  <header>
    <label for="loss" class="eyebrow">"Sheets that vanish on each trip"</label>
    <p>
      <strong class="loss-rate">{display.percent(state.loss)}</strong>
      <span class="loss-words">
        match state.loss {
          0 => "Every sheet comes back."
          1 => "Of 1,000 sent out, 1 never comes back."
          else => "Of 1,000 sent out, {state.loss} never come back."
        }
      </span>
    </p>
  </header>
  <input
    id="loss"
    type="range"
    min="0"
    max={slider_end}
    aria-valuetext={display.percent(state.loss)}
    value={state.loss}
    on.input={state.set_loss(value)}
  />
}
