// How the figures are worked out, for a reader who wants to check them.
import ../state

pub view Method() {
  <div class="method">
    <div>
      <h3 class="eyebrow">"Working life"</h3>
      <p>
        "A sheet goes out once for each wash that it survives, unless it vanishes first. "
        "At 2% lost a trip, one that’s good for 300 washes makes about 50 trips on average, "
        "and one that’s good for 50 still makes 32."
      </p>
    </div>
    <div>
      <h3 class="eyebrow">"The cost of a use"</h3>
      <p>
        "The price is spread over those trips. Each trip also pays for washing and drying, "
        "by weight, so a heavy sheet costs a little more every time it goes out, "
        "however long it lasts."
      </p>
    </div>
    <div>
      <h3 class="eyebrow">"What hotels repay"</h3>
      <p>
        "Hotels repay their share of the price for each sheet that vanishes, "
        "and nothing for one that wears out. At 0.5% lost, that’s five sheets in 1,000 uses. "
        if state.comparison.tariff.share > 0 {
          "“Repaid” is what’s taken off for them. It stops at what going missing costs, even if "
          "hotels pay more, so losses never make a sheet cheaper."
        }
      </p>
    </div>
    <div>
      <h3 class="eyebrow">"The score"</h3>
      <p>
        "The cheapest sheet to use gets 100 for cost, and each doubling of cost takes off 50. "
        "So twice as dear gets 50, four times gets 0, and eight times gets −50. "
        "A mark of 7 gets 70. The score is the average of the three, by your weights, "
        "and is compared before it’s rounded. Its bar is empty at zero or below."
      </p>
    </div>
  </div>
}
