import widgets/dialog
import widgets/toasts
import widgets/tooltips
import ./state
import ./views/hotel_list { HotelList }
import ./views/ledger { Ledger }
import ./views/losses { Losses }
import ./views/method { Method }
import ./views/order_form { OrderForm }
import ./views/race { Race }
import ./views/swatches { Swatches }
import ./views/weighting { Weighting }
import ./views/winner { Winner }

// Neither of these can be undone.
claim before state.clear_sheets() { dialog.confirm returned true }
claim before state.restore_samples() { dialog.confirm returned true }

view Page() {
  <div class="cover light">
    <header class="masthead">
      <h1>"Which Sheet to Buy"</h1>
      <p>"Is the sturdier sheet worth its price if hotels keep losing it?"</p>
    </header>
    <main>
      if state.is_unreadable {
        <p class="alert warning" role="alert">
          "Your saved sheets couldn’t be read, so these are the samples."
        </p>
      }
      <div class="paper spread">
        <section aria-label="The result"><Winner/><Race/></section>
        <section aria-label="Losses"><Losses/></section>
      </div>
      <div class="paper"><section><Weighting/></section></div>
      <div class="paper"><section><Swatches/></section></div>
      <div class="paper"><section><Ledger/><Method/></section></div>
      <div class="paper"><section><HotelList/></section></div>
      <div class="paper"><section><OrderForm/></section></div>
    </main>
    <footer class="colophon">
      "The sample sheets and hotels are invented. What you enter stays in this browser."
    </footer>
    <dialog.ConfirmDialog/>
    <toasts.ToastList/>
    <tooltips.Tooltips/>
  </div>
}
