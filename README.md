# Which Sheet to Buy

Is the sturdier sheet worth its price if hotels keep losing it? This page compares up to five bed sheets for a linen rental laundry, allowing for the ones that go missing before they wear out.

1. Under **The candidates**, write over the invented samples, or press **Start afresh**. Each sheet needs a price, a weight, the washes it survives, and your marks out of 10 for feel and ease of ironing.
2. Under **Where the money goes**, enter what washing and drying cost you by weight.
3. Under **What matters to you**, weight your marks against cost per use.
4. Drag the button along its stitches to set how many sheets vanish on each trip. The sentence under the winner says at what rate it gives up first place, and pressing that rate takes the slider there.

There's no server. What you enter is kept in your browser.

It's written in Stet, whose pages are experimental. It has only been tried in Chromium.

    stet run --watch    # serves the page, and prints its address
    stet test           # runs the tests
    stet prove          # proves the claims
    stet release        # writes the site to site/dist

## How it's worked out

A sheet that survives *n* washes, and has a chance *p* of vanishing on each trip, makes 1 + (1 − *p*) + … + (1 − *p*)ⁿ⁻¹ trips on average.

    cost per use = price ÷ trips + weight × (washing rate + drying rate)

The cheapest sheet to use gets 100 for cost, and the others get 100 × its cost ÷ theirs. A mark of 7 gets 70. The score is the weighted average of the three. Since cost is judged against the cheapest sheet, adding a cheaper one can change the order of the others.

## The rules, and what's proved

These are proved for every figure that the page accepts, in the same whole-number arithmetic that it runs.

| Rule | Where, in site/src |
|-|-|
| Cost per use is the price over the expected trips, plus washing and drying by weight, and those two are never free. | cost.stet |
| Raising losses never makes a sheet cheaper to use. | cost.stet |
| Changing something that's weighted at zero changes no score and no place. With cost at zero, that covers prices, weights, washes, rates and losses. | promises.stet |
| A sheet with a missing figure has no score and no place, so it can't come first. Adding one to the end of the list changes no other sheet's score. | ranking.stet, standings.stet, promises.stet |
| A complete sheet is first exactly when none scores higher, and some sheet is first whenever one is complete. | ranking.stet, promises.stet |
| A sheet never outscores one that's as cheap to use and is marked as well on both counts. | promises.stet |
| The rates found for the winner's sentence are the nearest above and below the slider's, in steps of 0.1% from 0% to 100%, at which it isn't first. If none is found, there's none. | handover.stet |
| The parts of a cost in the ledger add up to its total, to the cent. | cost.stet |

These are only tested:

- That the scores follow the formula above, and that the rounded count of trips stays close to the exact series. Both are compared with floating-point models.
- Reading what's typed, saving it, and the wording of the sentences, including which sheet they say takes over.
- All that's drawn. Page tests read back the winner, the standings, the swatches, the chart and the ledger, and compare them with answers that were worked out separately.

## Where the brief is silent

- **A missing figure keeps a sheet out even if it's weighted at zero.** Two of the brief's rules meet here, and this is the safer reading. A name isn't a figure.
- **Text that isn't a valid figure counts as missing.** A washing or drying rate can't be blank or zero, so there the old rate stands, and the page says so.
- **Equal scores share a place,** since a tie-break could let in something that's weighted at zero. A sheet only gives up first place when it's beaten. With everything weighted at zero, there's no winner.
- **The slider stops at 10%,** but the winner's sentence looks as far as 100%, and at lower rates too.
- **Units are labels.** Choosing euros or kilograms converts nothing.
- **Limits.** A price goes up to 999.99, a weight or a rate to 20, and washes to 999.

## The code

The rules have no vars or views, and build on each other in this order: cost, sheet, ranking, standings, handover and verdict. book.stet is what's saved, state.stet holds it, and site/src/views draws it.

The page uses Stet's look, data table, tabs, dialog, toasts, tooltips and icons. It leaves three parts that might have fitted:

- **The data table's grid,** for entering figures. Candidates are swatches side by side and not rows, and a bad entry has to stay in view as a gap, where the grid would refuse it.
- **extra/sortable,** since the order of the swatches has no bearing on the result.
- **extra/undo,** since a field has the browser's own undo, a removal has a toast, and the two buttons that erase more ask first.
