import ../display
import ../life { Loss }
import ../state { slider_end }

// A loss rate that takes the slider there, if it reaches. The focus stays where it is, since the
// slider is a long way up the page. `name` says whose rate it is, for a screen reader.
pub view LossButton(rate: Loss, name: Str) {
  if rate <= slider_end {
    <button
      class="plain loss"
      aria-label="{display.percent(rate)}, {name}"
      aria-current={rate == state.loss}
      data-tip="Take the slider to this rate"
      on.click={state.set_loss(rate)}
    >
      {display.percent(rate)}
    </button>
  } else {
    <strong class="loss" data-tip="The slider stops at {display.percent(slider_end)}">
      {display.percent(rate)}
    </strong>
  }
}
