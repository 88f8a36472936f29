# Which Sheet to Buy

Is the sturdier sheet worth its price if hotels keep losing it? This page compares up to five bed sheets for a linen rental laundry, allowing for the ones that go missing before they wear out. It then turns your hotels' counts into an order for the mill.

You enter each sheet's price, its weight, the washes it survives, and your marks out of 10 for feel and ease of ironing. Its price may be each or a dozen, and it may come in cases. Then you weight those marks against cost per use, and drag a slider to set how many sheets vanish on each trip. The page names the winner, and says at what loss rate it would give up first place.

There's no server, and what you enter stays in your browser. The page is written in Stet, whose pages are experimental, and it has only been tried in Chromium.

## Run it

You need Stet, and node 22.15 or later. Run this in the project's folder, and open the address that it prints, which is http://127.0.0.1:8080.

    stet run --watch

The page opens with invented samples. If you've changed them, press **Restore the samples** and then **Replace mine**.

1. Under **Where the money goes**, type `40` beside **Hotels repay**. That's the percentage of a lost sheet's price that they pay you back.
2. Under **What your hotels lose**, type `1643` over Airport Lodge's sheets missing.
3. Below the hotels, press your overall rate, which is now **1.9%**. The slider goes there.

The sheets now score 85.6, 84.7 and 75.0. Heritage Twill wins, and would give up first place to Harbor Percale at 2.2%. Under **The order**, the page says:

> Order 166 cases of Heritage Twill: 3,984 sheets, for $53,784.00.

For your own order, write over anything that's in blue ink, including what washing and drying cost you, the weeks that your counts cover, and the weeks that the order must last. **Start afresh** clears the sheets.

These commands check the page and release it. The tests need Chromium.

    stet test --scripts    # runs the tests
    stet prove             # proves the claims
    stet release           # writes the site to site/dist

## How it's worked out

A sheet that survives *n* washes, and has a chance *p* of vanishing on each trip, makes 1 + (1 − *p*) + … + (1 − *p*)ⁿ⁻¹ trips on average.

    going missing = price ÷ trips − price ÷ n
    repaid        = share × price × p, or going missing if that's less
    cost per use  = price ÷ trips − repaid + weight × (washing rate + drying rate)

The score is the weighted average of three parts. A mark of 7 for feel or ironing gets 70. The cheapest complete sheet gets 100 for cost, and each doubling takes off 50, smoothly and with no floor. So a new cheapest sheet takes the same points from every other, and can't change their order.

    score for cost = 100 − 50 × log₂(its cost ÷ the cheapest's)

The order is worked out at the slider's rate, from the same trips and costs that are ranked. A hotel only counts if it's *complete*, which means that it has both counts, and no more missing than sent. A twelfth of a dozen's price is never rounded, and halves round up.

    loss rate     = missing ÷ sent, to the nearest 0.1%
    uses to cover = all sent × weeks to last ÷ weeks counted, rounded up
    sheets needed = uses ÷ trips, rounded up
    sheets bought = those in the fewest whole cases that hold the sheets needed
    mill's bill   = sheets bought × price, to the nearest cent
    running cost  = uses × cost per use, to the nearest dollar

The *book* is all that you've entered. Each sheet in it has its own color, or *thread*, such as madder, and its *title* is what the page calls it.

## What's proved

These rules must always hold. They're proved for every figure that the page accepts, in the same whole-number arithmetic that it runs. The files named here are in site/src.

**Cost** is proved in cost.stet, cost_proofs.stet, no_gain.stet, ledger_line.stet and promises.stet.

- Cost per use follows the formula above, and washing and drying are never free. With a share of 0, nothing is taken off.
- Raising losses never makes a sheet cheaper to use, whatever the share.
- A lower price per sheet, a lighter cloth, more washes or a higher share never makes a sheet dearer to use.
- The share never changes a sheet's trips, its costs for wearing out and going missing, or its order's sheets, cases and mill's bill. At 0% lost, it changes no cost, score or place.
- The ledger's columns add up to the total exactly. Washing and drying is right to the nearest cent, and wearing out to within a cent. Going missing is what losses add before hotels repay. Repaid is the hotels' charge, to within a cent, or all of going missing if that's less.

**The ranking** is proved in ranking.stet, standings.stet, bar.stet and promises.stet.

- Each part of a score follows its formula, with a whole-number logarithm. The cheapest sheet gets exactly 100 for cost, and one that's twice as dear as another gets exactly 50 less.
- A sheet's place is one more than the number of sheets that score higher. Whether it's ahead of, level with or behind another never depends on a third sheet.
- A sheet never outscores one that's as cheap to use and is marked as well on both counts. When cost has a weight, the cheaper of two with the same marks is ahead, even by a millionth.
- Changing something that's weighted at zero changes no score and no place. With cost at zero, that includes the share and losses. It doesn't include erasing a figure, which makes a sheet incomplete.
- A sheet with a missing figure has no score and no place, and the others have those that they'd have without it.
- The standings have each complete sheet exactly once, best first, with its own figures, cost, score and place.
- A bar's parts add up to its score, or to nothing if that's below zero. So a lower score never has a longer bar.

**The winner** is proved in standings.stet, handover.stet, verdict.stet, curves.stet and promises.stet.

- The winners are exactly the complete sheets with the top score, so there's one whenever a sheet is complete. But if everything is weighted at zero, there's none.
- If only cost has a weight, no complete sheet is cheaper to use than a winner.
- The winner's sentence gives the nearest rates above and below the slider's at which it isn't first, in steps of 0.1% from 0% to 100%. If it gives none, the sheet is first at every rate.
- The sheets that it says take over are the winners at that rate. There's at least one, and each scores higher there than the sheet that gives way.
- At each rate on the chart, the "Wins" band has exactly the sheets that win there. It's only empty if there's no winner.

**The hotels and the order** are proved in hotel.stet, hotels.stet, order.stet and promises.stet.

- A hotel counts exactly when it's complete, and the others are found to be left out, in the list's order. Its rate and the overall one follow the formula.
- The sheets named beside a hotel are exactly the winners at its rate. An incomplete hotel has none.
- Splitting a hotel's counts over two complete lines changes neither total, and so changes no overall rate or order.
- Every figure of an order follows its formula, with its own sheet's figures and case.
- An order covers the uses, and one case fewer (or one sheet, if it's sold singly) wouldn't. That's for the complete hotels only, with each sheet making its average trips at the slider's rate. Your real rate may be higher, even if it rounds to the slider's.
- Raising losses never makes a sheet's order smaller, in sheets, in cases or in its bill.
- A dozen at twelve times the price gives exactly the same costs, ledger, scores, places and order.
- At a given loss rate, case sizes never change a cost per use, a score or a place. Nor can hotels or weeks, which the ranking is never given.

**Titles** are proved in titles.stet and names.stet.

- No two sheets have the same title, or titles that differ only in their runs of spaces or the spaces at their ends. A thread is only added where titles would match.
- Evening out a name's spaces keeps all its other characters, in order.

**Changes to the book** are proved in entry.stet, book.stet, hotels.stet and app.stet.

- Entering a sheet's figure sets it to the number that was read, or leaves it missing if the text was refused. Nothing else changes.
- Renaming, adding or removing a sheet changes nothing else. Nor does choosing each or a dozen, or entering a case's size. Adding is only refused when the book is full, and no two sheets share a thread.
- Renaming, adding or removing a hotel, or entering a count, changes nothing else in the list. Adding is only refused at 40.
- The settings come in three groups: the weights, the rates with the share, and the units. Changing one group changes nothing outside it.
- **Start afresh** changes only the sheets, and keeps the hotels, the weeks and every setting. It and **Restore the samples** only act after a yes, though Stet's claims about a page's handlers are experimental.

It's also proved that no figures can cause a panic, such as an overflow, in working out the standings, the winners, the sentence's rates, the band, the titles, a bar, a line's costs in the ledger, a loss rate or an order.

## What's only tested

The proofs stop at the figures that the page is given to draw.

- **Drawing and wiring are tested.** That includes putting a score on the scale of 100, the chart's lines and axis, which sheet and figure a field sends its text to, and which sheet and rates a view asks about. Page tests read back each part of the page, and compare it with answers that were worked out separately.
- **The wording is tested.** That includes the order's sentence and its figures, what the winner costs over the cheapest, and the reasons for a safe lead, a missing order or an incomplete hotel. It also includes how a name becomes a title or a hotel's label, which characters are spaces, that words stay apart, and how titles are joined.
- **The order's warning is tested** on books with every kind of incomplete hotel, to see that no order is listed without it while a hotel is left out.
- **Reading what's typed is tested,** and it's only proved that the number is within its limits. Tests read back every value of a sheet's figures, a case's size, the rates and the share, and compare short texts for a sheet's figures with a plain model. Counts and weeks are tried with good and bad examples.
- **The fields are tested,** one of each kind, with each sign in each currency. A field has to show the figure that counts, or say that its text is refused, and a price and a rate are also tried after a change of currency. Setting the weeks is only tested, and so is keeping the other settings in a group, as when a new washing rate leaves the share alone.
- **Two approximations are tested** against floating point. The rounded count of trips stays close to the exact series, and the logarithm is within 0.0002 of a point between doublings, where 0.005 is allowed.
- **Saving is tested,** as are opening an older book, restoring the samples, and keeping two tabs the same.
- **Undo is tested** in a field of each kind. Undo from the browser's menu has only been tried by hand.
- **Swiping and high contrast are tested** with Chromium's emulation of them. Swiping hasn't been tried on a real phone.

One rule is checked as the page runs. Each time that a saved book is loaded, it's checked against the limits, and for a repeated thread or hotel's id. If it fails, the page says so and shows the samples.

## The other rules

SPEC.md is the owner's brief, and these rules settle what it leaves open.

### Typing figures

- Every number counts and is saved as it's typed, and text that isn't a valid figure counts as missing. A washing or drying rate and a number of weeks can't be blank or zero, and the share can't be blank. There the value from before the edit stands, and the page says so.
- In a hotel's count, a comma only sets off thousands, so "10,40", "0,400" and any point are refused. In every other figure, including weeks and a case's size, a comma is a decimal point.
- A price or a rate may begin with the book's own currency sign, and the share may end with a %, with or without a space between. Any other sign is refused, and so is a sign on any other figure.
- Units are labels, so choosing euros or kilograms converts nothing and changes no figure. Text that was refused for its sign has to be typed again once the book is in that currency. Until then its field is blank, or shows the rate in use.

### Names

- A name isn't a figure, so a sheet can win without one.
- In any name, a run of spaces of any kind, including no-break and zero-width ones, counts and shows as one plain space, and spaces at either end count as none. Capitals still differ, and the name itself stays as it was typed.
- Sheets whose titles would be the same, whether they're complete or not, are each followed by their thread, as in "Heritage Twill (madder)". A sheet that was named just that then gets its thread too.
- A hotel with no name goes by its line, as in "Hotel 4", and two with one name are followed by their lines.
- The notice of a removal uses the title or label that the sheet or hotel had.

### Costs and the ledger

- A lost sheet never counts as a gain, even where that decides the winner. From a share of about 50%, hotels can repay more than going missing costs you. "Repaid" is only what was taken off, so it stops at "Going missing", and the running costs leave the gain out too. With a share of 100 and 0.5% lost, hotels are charged $67.50 for the twill in 1,000 uses, but "Repaid" is −$41.79, and the total is the $307.50 that it is with no losses.
- The ledger has "Repaid" whenever the share isn't 0, even if it comes to $0.00.
- The ledger rounds to cents, and "Repaid" can be rounded either way so that its line adds up. Wearing out can show as 0.00 at under 12 cents a dozen. Washing and drying shows as 0.00 if it's under half a cent for 1,000 uses, which takes a weight of 0.002 or less, but it's still in the cost that's scored.
- Costs are cut to a millionth. So a cent a dozen adds nothing to the cost of a sheet that makes over 833 trips, and a tie between two very like sheets can come and go as losses rise.

### Ranking

- A missing figure keeps a sheet out, even when it's weighted at zero.
- Equal scores share a place, since a tie-break could let in something that's weighted at zero. A sheet only gives up first place when it's beaten.
- A cost that scores below zero shrinks a bar's parts for feel and ironing in proportion.

### The order

- The orders are listed best sheet first. With no complete hotel there are no uses, so none is listed.
- A case of 1 is still a case. A sheet is only sold singly if its case's size is blank or refused.
- The page says once that the order may fall short, for either of two reasons. The first is that an order is listed while a hotel is incomplete, even a blank line. It names up to three such hotels, in the list's order, and for more it gives how many. The second, which follows it, is that the slider is below the overall rate.

### The sliders and the screen

- The loss slider stops at 10%, though the winner's sentence looks as far as 100%. If the overall rate is past 10%, the order always has its warning.
- Pressing a rate that the slider can reach takes the slider there. A hotel's rate, or the overall one, doesn't scroll to it, so the order stays in view.
- A swipe that scrolls the page leaves the sliders as they were, and saves nothing. A finger sets a slider when it's lifted from a tap, or once it has gone 15 pixels, more sideways than up or down.
- In high contrast, the sliders, the bars and the "Wins" band are drawn in your theme's colors. The cuttings of cloth and the chart's lines keep their own.

### Undo and saving

- Each field for a figure or a name has its own undo. Ctrl+Z brings back what was last written over in the field that has the cursor, and never touches another. Outside any field, it goes to the one that was edited last. What comes back counts and is saved, and Ctrl+Shift+Z or Ctrl+Y redoes it.
- A field forgets its steps when it's removed, at a reload, after **Start afresh** or **Restore the samples**, and when another tab changes the book.
- Only the book as it stands and the loss rate are saved. A mistyped figure is blank after a reload, and a removed sheet or hotel can only be put back while its notice shows.
- An older book opens with prices each, no cases, no hotels, 13 weeks counted, 26 to last and a share of 0.
- **Restore the samples** replaces the whole book, including the hotels, the weeks and the share.

## Limits

- A price goes up to 999.99, each or a dozen, a weight or a rate to 20, washes and a case's size to 999, weeks to 104, and a count to 9,999,999. A mark is a whole number from 1 to 10, and the share is one from 0 to 100. There's room for five sheets and 40 hotels.
- A sheet's name stops at 40 characters, and the page doesn't say so.
- Only spaces are evened out in names. Other look-alikes, such as letters from another alphabet, count as different, so two such titles get no threads.
- A hotel named "Hotel 4" and an unnamed one on line 4 have the same label.
- A name that reads right to left can scramble the sentence around it, such as the order's. The table of orders is right.
- A removal can still be undone after **Restore the samples**, which can list a hotel twice and count it twice.
- In print, the winner beside each hotel is broken into scraps.
- On an upright tablet, the ledger's totals can be partly out of view until it's scrolled sideways.

## The code

The code is in site/src. The rules have no vars or views, and each file only imports those that come before it in this table.

| Files | What they have |
|-|-|
| rounding, units | Rounding a half up, and the currencies and units of weight |
| life, cost, ledger_line | A sheet's trips, its cost per use, and that cost in the ledger's cents |
| doublings, sheet, names, titles | The logarithm, a sheet as it's entered, and what it's called |
| ranking, standings, handover, bar | Scores and places, the winners, the rates where the lead changes, and a score's bar |
| display, curves | How numbers are written, and what the chart draws |
| hotel, order, entry, hotels | A hotel's rate, the order, reading what's typed, and the list of hotels |
| verdict, samples, book | The winner's and the order's sentences, the samples, and the book that's saved |
| cost_proofs, no_gain, promises | Only proofs, none of which runs in the page |

state.stet holds the book, app.stet lays out the page, and the files in views/ draw it. A view's own styles are beside it, and site/style.css has the shared ones.

A file's tests are beside it. A subject that spans the page has its own: saving.tests, older_books.tests, namesakes.tests, share.tests and largest_book.tests. Shared helpers are in page_helpers.tests and fixtures.tests, and site/test has the script for high contrast. The spec functions, such as `uses_left`, `outscores` and `wins`, and the tests' plain models repeat the code on purpose, so that one slip can't change both.

The page uses Stet's look, data table, tabs, dialog, toasts, tooltips, shortcuts, undo and icons. It leaves two parts that might have fitted:

- It doesn't enter figures in **the data table's grid**. Candidates are swatches side by side and not rows, and a bad entry has to stay in view as a gap, where the grid would refuse it. So the hotels are a plain data table with fields in its cells.
- It doesn't use **extra/sortable**, since the order of the swatches or the hotels has no bearing on the result.
