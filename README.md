# Which Sheet to Buy

Is the sturdier sheet worth its price if hotels keep losing it? This page compares up to five bed sheets for a linen rental laundry, allowing for the ones that go missing before they wear out. It then turns your hotels' counts into an order for the mill.

1. Under **The candidates**, write over the invented samples, or press **Start afresh**. Each sheet needs a price, a weight, the washes it survives, and your marks out of 10 for feel and ease of ironing. Its price may be each or a dozen, and it may come in cases.
2. Under **Where the money goes**, enter what washing and drying cost you by weight, and the share of a lost sheet's price that hotels repay.
3. Under **What matters to you**, weight your marks against cost per use.
4. Drag the button along its stitches to set how many sheets vanish on each trip. The sentence under the winner says at what rate it gives up first place, and pressing that rate takes the slider there.
5. Under **What your hotels lose**, enter the sheets that each hotel was sent and lost. Press a hotel's rate, or your overall one, to take the slider there.
6. Under **The order**, give the weeks that the counts cover and the weeks that the order must last, and read what to ask the mill for.

There's no server. What you enter is kept in your browser.

It's written in Stet, whose pages are experimental. It has only been tried in Chromium.

    stet run --watch    # serves the page, and prints its address
    stet test           # runs the tests
    stet prove          # proves the claims
    stet release        # writes the site to site/dist

## How it's worked out

A sheet that survives *n* washes, and has a chance *p* of vanishing on each trip, makes 1 + (1 − *p*) + … + (1 − *p*)ⁿ⁻¹ trips on average.

    going missing = price ÷ trips − price ÷ n
    repaid        = share × price × p, or going missing if that's less
    cost per use  = price ÷ trips − repaid + weight × (washing rate + drying rate)

**A lost sheet never counts as a gain,** even where that decides the winner. From a share of about 50%, hotels can repay more than going missing costs you, but no more than that cost is taken off. With a share of 100 and 0.5% lost, hotels are charged $67.50 for the twill in 1,000 uses, "Repaid" is −$41.79, and the total is the $307.50 that it is with no losses. The running costs leave the gain out too.

The cheapest complete sheet gets 100 for cost, and each doubling of cost per use takes off 50, smoothly. There's no floor, so four times the cheapest gets 0, and eight times gets −50.

    score for cost = 100 − 50 × log₂(its cost ÷ the cheapest's)

A mark of 7 gets 70. The score is the weighted average of the three. A new cheapest sheet takes the same number of points from every other, so it can't change their order.

A hotel is complete when it has both counts, and no more missing than sent. Only complete hotels count. The order is worked out at the slider's rate, from trips and cost per use as they're ranked, in millionths. A twelfth of a dozen's price is never rounded, and halves round up.

    loss rate     = missing ÷ sent, to the nearest 0.1%
    uses to cover = all sent × weeks to last ÷ weeks counted, rounded up
    sheets needed = uses ÷ trips, rounded up
    sheets bought = those in the fewest whole cases that hold the sheets needed
    mill's bill   = sheets bought × price, to the nearest cent
    running cost  = uses × cost per use, to the nearest dollar

## The rules, and what's proved

These must always hold, and are proved for every figure that the page accepts, in the same whole-number arithmetic that it runs. What's only tested is listed after them.

The *book* is all that you've entered. Each sheet in it has its own color, or *thread*, such as madder. Its *title* is what the page calls it: its name, followed by its thread if two names match.

| Cost | Where, in site/src |
|-|-|
| Cost per use is the price over the expected trips, less what's repaid, plus washing and drying by weight, and those two are never free. With a share of 0, nothing is taken off. | cost.stet |
| Raising losses never makes a sheet cheaper to use, whatever the share. The cost leaves out anything that hotels repay beyond what going missing costs. | no_gain.stet |
| Raising the share never makes a sheet dearer to use. It never changes the sheet's trips, its costs for wearing out and going missing, or its order's sheets, cases and mill's bill. | promises.stet |
| At 0% lost, the share changes no cost, score or place. | promises.stet |
| A lower price per sheet, a lighter cloth or more washes never makes a sheet dearer to use. | cost.stet |
| In the ledger, washing and drying is weight times the rates, to the nearest cent. Wearing out is the price over the washes, to within a cent. Going missing is what losses add to the total before hotels repay. Repaid is the hotels' charge, to within a cent, or all of going missing if that's less. The columns add up to the total exactly. | cost.stet |

| Ranking | Where |
|-|-|
| Each part of a score follows the formula above, with a whole-number logarithm. The cheapest sheet gets exactly 100 for cost. A sheet that's twice as dear to use as another gets exactly 50 less. | ranking.stet, promises.stet |
| Whether one complete sheet is ahead of, level with or behind another never depends on any third sheet, at any loss rate. | promises.stet |
| When cost has a weight, of two sheets with the same marks the cheaper to use is ahead, even by a millionth, and however dear both are. | promises.stet |
| A sheet's place is one more than the number of sheets that score higher. So it's ahead of another exactly when it outscores it. | ranking.stet, promises.stet |
| Changing the value of something that's weighted at zero changes no score and no place. With cost at zero, that covers all that goes into cost per use, including the share and losses. It doesn't cover erasing a figure, which makes its sheet incomplete. | promises.stet |
| A sheet with a missing figure has no score and no place. Wherever it is in the list, the others have the scores and places that they'd have without it. | ranking.stet, promises.stet |
| A sheet never outscores one that's as cheap to use and is marked as well on both counts. | promises.stet |
| The standings have each complete sheet exactly once, best first, with its own figures, cost, score and place. | standings.stet |

| The winner | Where |
|-|-|
| The winners are exactly the complete sheets with the top score, so there's a winner whenever a sheet is complete. But if everything is weighted at zero, there's none. | standings.stet, promises.stet |
| If only cost has a weight, no complete sheet is cheaper to use than a winner. | promises.stet |
| The winner's sentence gives the nearest rates above and below the slider's at which it isn't first, in steps of 0.1% from 0% to 100%. If it gives no such rate, the sheet is first at every one. | handover.stet, verdict.stet |
| The sheets that it says take over are the winners at that rate. There's at least one, and each scores higher there than the sheet that gives way. | verdict.stet, promises.stet |
| At each rate on the chart, the "Wins" band has exactly the sheets that win there. The band is only empty if there's no winner. | curves.stet |

| Hotels | Where |
|-|-|
| A hotel counts exactly when it's complete. Its rate, and the overall one, follow the formula above. | hotel.stet, hotels.stet |
| The hotels that are found to be left out of the order are exactly the incomplete ones, in the list's order. | hotels.stet |
| The sheets named beside a hotel are exactly the winners at its rate. An incomplete hotel has none. | hotel.stet |
| Splitting a hotel's counts over two complete lines, anywhere in the list, changes neither total. The overall rate and every order come from those totals, so they don't change either. | promises.stet |

| Quotes and the order | Where |
|-|-|
| The uses, the sheets needed, the cases, the sheets bought, the bill and the running cost follow the formulas above, each with its own sheet's figures and case. | order.stet |
| An order covers the uses, and one case fewer (or one sheet, if it's sold singly) wouldn't. That's for the complete hotels only, with each sheet making its average trips at the slider's rate. Your real rate may be higher, even if it rounds to the slider's. | order.stet |
| Raising losses never makes a sheet's order smaller, in sheets, in cases or in its bill. | promises.stet |
| A dozen at twelve times the price gives exactly the same costs, ledger, scores, places and order. | promises.stet |
| At a given loss rate, case sizes never change a cost per use, a score or a place. Nor can hotels or weeks, which the ranking is never given. | promises.stet |

| Titles and bars | Where |
|-|-|
| No two sheets have the same title, or titles that differ only in the kind or length of their runs of spaces, or in spaces at their ends. A thread is only added where titles would match. | titles.stet, names.stet |
| Evening out a name's spaces keeps all its other characters, in order. | names.stet |
| A bar's parts add up to its score, or to nothing if that's below zero. So a lower score never has a longer bar. | bar.stet |

| Changing the book | Where |
|-|-|
| Entering one of a sheet's figures sets it to the number that was read, or leaves it missing if the text was refused. Nothing else changes. | entry.stet, book.stet |
| Renaming, adding or removing a sheet changes nothing else. Nor does choosing each or a dozen, or entering a case's size. Adding is only refused when the book is full, and no two sheets share a thread. | book.stet |
| The settings come in three groups: the weights, the rates with the share, and the units. Changing one group changes nothing outside it. | book.stet |
| **Start afresh** changes only the sheets. It keeps the hotels, the weeks and every setting. | book.stet |
| Renaming, adding or removing a hotel, or entering a count, changes nothing else in the list. Adding is only refused at 40. | hotels.stet |
| **Start afresh** and **Restore the samples** only act after a yes. Stet's claims about a page's handlers are experimental. | app.stet |

No figures can cause a panic, such as an overflow, in working out the standings, the winners, the sentence's rates, the band, the titles, a bar, a line's costs in the ledger, a loss rate or an order.

The proofs stop at the figures that the page is given to draw. These are only tested:

- **All that's drawn, and how the controls are wired.** That includes putting a score on the scale of 100, which sheet and figure a field sends its text to, and which sheet and rates a view asks about. Page tests read back the winner, the standings, the swatches, the chart, the ledger, the hotels and the order, and compare them with answers that were worked out separately.
- **That changing a setting keeps the others in its group,** so that a new washing rate leaves the share alone, for example. Setting the weeks isn't proved either.
- **Reading what's typed.** It's only proved that the number is within its limits. For a sheet's five figures and the rates, tests read back every value, and type each sign in each currency. They compare short texts for those figures with a plain model. Counts, weeks and cases are tried with good and bad examples, and the share with every value and some bad examples.
- **That a field shows the figure that counts,** or says that its text is refused, including after a change of currency.
- **That no order is listed without a warning while a hotel is left out of it.** A page test draws books with every kind of incomplete hotel, and reads the words beside the order.
- **The wording.** That includes the order's sentence with its figures, its warning that the order may fall short, and what the winner costs over the cheapest. It also includes how a name becomes a title, which characters are spaces, that words stay apart, what a hotel is called, how titles are joined, and the reasons given for a safe lead, a missing order or an incomplete hotel.
- **That scrolling moves no slider.** Page tests swipe from each one in seven directions, with Chromium's emulated touch. It hasn't been tried on a real phone.
- **Undo,** which a page test tries in a field of each kind, in a drawn order. Undo from the browser's menu has only been tried by hand.
- **High contrast.** A script reads the page's pixels with Chromium's emulated forced colors, light and dark. It needs node, and runs with `stet test --scripts`.
- **The chart's lines and axis.**
- **That the rounded count of trips stays close to the exact series,** which is compared with a floating-point model.
- **That the logarithm is close between doublings.** Tests find it within 0.0002 of a point of the floating-point one, where 0.005 is allowed.
- **Saving,** opening an older book, restoring the samples, and keeping two tabs the same.

One rule is checked as the page runs. A saved book is tested against the limits, and for a repeated thread or hotel's id, each time that it's loaded. If it fails, the page says so and shows the samples.

## Where the brief is silent

- **A name isn't a figure,** so a sheet can win without one.
- **Sheets whose titles would be the same** are each followed by their thread, as in "Heritage Twill (madder)", whether they're complete or not. A sheet that was named "Heritage Twill (madder)" then gets its thread too. The notice of a removal uses the title that the sheet had.
- **In the name of a sheet or a hotel, any run of spaces counts as one,** and spaces at either end count as none. That covers every kind, including no-break and zero-width spaces, and a title has one plain space for each run. Capitals still differ, and the names stay as they were typed.
- **A missing figure keeps a sheet out,** even when it's weighted at zero.
- **Text that isn't a valid figure counts as missing.** Every number counts and is saved as it's typed. A washing or drying rate can't be blank or zero, nor can a number of weeks, and the share can't be blank. So there the value from before the edit stands, and the page says so.
- **Each field for a figure or a name has its own undo.** Ctrl+Z brings back what was last written over in the field that has the cursor, and never touches another. What comes back counts and is saved, and Ctrl+Shift+Z or Ctrl+Y redoes it. Outside any field, undo goes to the one that was edited last. A field forgets its steps when it's removed, at a reload, after **Start afresh** or **Restore the samples**, and when another tab changes the book.
- **In a hotel's count, a comma only sets off thousands.** So "10,40" and "0,400" are refused, and so is any point. In every other figure, including weeks and a case's size, a comma is a decimal point.
- **A case of 1 is still a case.** A sheet is only sold singly if its case's size is blank or refused.
- **A hotel with no name goes by its line,** as in "Hotel 4", in labels and in the notice of its removal. Two with one name are followed by their lines.
- **The orders are listed best sheet first.** With no complete hotel there are no uses, so none is listed.
- **While an order is listed and a hotel is incomplete,** even a blank line, the order says that it may fall short. It names up to three such hotels, in the list's order, and for more it gives how many. The warning about the slider follows, without saying "may fall short" again.
- **Pressing a hotel's rate, or the overall one, doesn't scroll to the slider,** so the order stays in view.
- **If the overall rate is past 10%,** the slider can't reach it, so the order always has its warning.
- **A price or a rate may begin with the book's own sign,** with or without a space after it. Any other sign is refused, and so is a sign on any other figure.
- **The share may end with a %,** with or without a space before it. No other figure may.
- **"Repaid" is what was taken off,** so it's never more than "Going missing", which is still the cost before hotels repay. The ledger has the column whenever the share isn't 0, even if it comes to $0.00.
- **A bar is as long as its score,** and is empty at zero or below. A cost that scores below zero shrinks the parts for feel and ironing in proportion.
- **Costs that are equal to the millionth tie,** so between two very like sheets a tie can come and go as losses rise.
- **Equal scores share a place,** since a tie-break could let in something that's weighted at zero. A sheet only gives up first place when it's beaten. With everything weighted at zero, there's no winner.
- **A swipe that scrolls the page leaves the sliders as they were,** and saves nothing. A finger sets a slider when it's lifted from a tap, or once it has gone 15 pixels, more sideways than up or down.
- **In high contrast,** the sliders, the bars and the "Wins" band are drawn in your theme's colors. The cuttings of cloth and the chart's lines keep their own.
- **The slider stops at 10%,** but the winner's sentence looks as far as 100%, and at lower rates too.
- **The ledger rounds to cents.** Washing and drying shows as 0.00 if it's under half a cent for 1,000 uses, which takes a weight of 0.002 or less. It's still in the cost that's scored. Wearing out can show as 0.00 too, at under 12 cents a dozen. "Repaid" can be rounded either way, so that its line adds up.
- **Costs are cut to a millionth,** so a price of a cent a dozen adds nothing to the cost of a sheet that makes over 833 trips.
- **Units are labels.** Choosing euros or kilograms converts nothing, and changes no figure. So text that was refused for its sign has to be typed again once the book is in that currency, and until then its field is blank, or shows the rate in use.
- **Only the book as it stands and the loss rate are saved.** A mistyped figure is blank after a reload, and a removed sheet or hotel can only be put back while its notice shows.
- **An older book** opens with prices each, no cases, no hotels, 13 weeks counted, 26 to last and a share of 0. **Start afresh** keeps the hotels, weeks and share, and **Restore the samples** replaces them.

## Limits

- A price goes up to 999.99, each or a dozen, a weight or a rate to 20, washes and a case's size to 999, weeks to 104, and a count to 9,999,999. A mark is a whole number from 1 to 10, and the share is one from 0 to 100. There's room for 40 hotels.
- A sheet's name stops at 40 characters, and the page doesn't say so.
- Only spaces are evened out in names. Other look-alikes, such as letters from another alphabet, count as different, so two such titles get no threads.
- A hotel named "Hotel 4" and an unnamed one on line 4 have the same label.
- A name that reads right to left can scramble the sentence around it, such as the order's. The table of orders is right.
- A removal can still be undone after **Restore the samples**, which can list a hotel twice and count it twice.
- In print, the winner beside each hotel is broken into scraps.
- On an upright tablet, the ledger's totals can be partly out of view until it's scrolled sideways.

## The code

The rules have no vars or views, and build on each other in this order: cost, doublings, sheet, names, titles, ranking, standings, handover, hotel, order, hotels and verdict. promises.stet and no_gain.stet only hold proofs. book.stet is what's saved, state.stet holds it, and site/src/views draws it.

The page uses Stet's look, data table, tabs, dialog, toasts, tooltips, shortcuts, undo and icons. It leaves two parts that might have fitted:

- **The data table's grid,** for entering figures. Candidates are swatches side by side and not rows, and a bad entry has to stay in view as a gap, where the grid would refuse it. So the hotels are a plain data table with fields in its cells.
- **extra/sortable,** since the order of the swatches or the hotels has no bearing on the result.
