// The two buttons that start over, each of which asks first. One clears the sheets, and the other
// replaces the whole book with the samples.
import icons { Icon }
import widgets/dialog
import ../state

// A share of 0 is the same after either button, so there's nothing to say about it.
fn share_notice(sentence: Str) -> Text {
  if state.comparison.tariff.share == 0 { "" } else { " {sentence}" }
}

action start_afresh() {
  skip if running

  detail = "Your hotels, weeks, weights and rates for washing and drying will be kept."
    + share_notice("So will the share that hotels repay.")
  if await dialog.confirm(
    "Clear all the sheets?",
    detail: detail,
    accept: "Clear them",
    is_destructive: true,
  ) {
    state.clear_sheets()
  }
}

action bring_back_samples() {
  skip if running

  detail =
    "The samples will take the place of your sheets, hotels, weeks, weights, rates and units."
      + share_notice("The share that hotels repay will go back to 0.")
  if await dialog.confirm(
    "Go back to the samples?",
    detail: detail,
    accept: "Replace mine",
    is_destructive: true,
  ) {
    state.restore_samples()
  }
}

pub view StartOver() {
  <div class="start-over">
    <button class="ghost small" on.click={start_afresh()}>
      <Icon name={icons.eraser}/>"Start afresh"
    </button>
    <button class="ghost small" on.click={bring_back_samples()}>
      <Icon name={icons.rotate_ccw}/>"Restore the samples"
    </button>
  </div>
}
