// A loss rate that can be pressed to take the slider there. The first two views are its two kinds,
// and hold all that differs between them.
import ../display
import ../life { Loss }
import ../state { slider_end }

const slider_stops = "The slider stops at {display.percent(slider_end)}"

// A rate in the winner's sentence. Pressing it rewrites the sentence, so the slider takes over the
// focus.
pub view HandoverRate(rate: Loss) {
  <LossButton rate={rate} data-tip="Try this loss rate" on.press={Window.focus("loss")}/>
}

// A hotel's rate, or the overall one. The focus stays where it is, since the slider is a long way
// up the page. `name` says whose rate it is, for a screen reader.
pub view CountedRate(rate: Loss, name: Str) {
  <LossButton
    rate={rate}
    class="padded"
    aria-label="{display.percent(rate)}, {name}"
    aria-current={rate == state.loss}
    data-tip="Take the slider to this rate"
    tip_past_the_end={slider_stops}
  />
}

// A rate that the slider can't reach is only text.
view LossButton(rate: Loss, tip_past_the_end: Str? = none, on.press, ...button) {
  if rate <= slider_end {
    <button
      class="plain loss"
      on.click={
        state.set_loss(rate)
        on.press()
      }
      ...
    >
      {display.percent(rate)}
    </button>
  } else {
    <strong class="loss" data-tip={tip_past_the_end}>{display.percent(rate)}</strong>
  }
}

// Follows a sentence that gives some rates, and says why if any of them can't be pressed.
pub view SliderLimit(rates: [Loss]) {
  if rates.any(rate => rate > slider_end) { " {slider_stops}." }
}
