// The slider that sets the loss rate, and the chart that hangs from it.
import ../display
import ../state { slider_end }
import ./chart { Chart }
import ./slider { Slider }

pub view Losses() {
  <header>
    <label for="loss" class="eyebrow">"Sheets that vanish on each trip"</label>
    <p>
      <strong class="loss-rate">{display.percent(state.loss)}</strong>
      <span class="loss-words">
        match state.loss {
          0 => "Every sheet comes back."
          1 => "Of 1,000 sent out, 1 never comes back."
          else => "Of 1,000 sent out, {state.loss} never come back."
        }
      </span>
    </p>
  </header>
  <div class="slider-and-chart">
    <Slider
      id="loss"
      class="slider"
      aria-valuetext={display.percent(state.loss)}
      at={state.loss}
      most={slider_end}
      on.set={state.set_loss(value)}
    />
    <Chart/>
  </div>
}
