# Reviews

## 2027-01-08, at bfab089

Two small bugs, both in how things are shown. I found no wrong sum or winner, no lost data and no panic.

**What I tried,** on the built page in Chromium:

- The share's ticket, and good and bad text for the share, typed a key at a time.
- 400 random books against a model of my own: scores, ledger, winner, the sentence's rates, hotels' winners and orders. The only difference was one sheet more in a few orders of over 12,000, since trips are rounded down.
- Double clicks, removing everything and undoing it, two tabs, reloads, an older book, a saved book cut short, full storage, and sorting by "Repaid" before it goes.
- Odd names, five sheets and 40 hotels at the limits, widths from 320 to 1,280 px, and printing.

### Bugs

Each starts from the samples.

1. **A stray space gives two sheets titles that look exactly the same.**
   - **Input:** rename the percale `Heritage  Twill`, with two spaces between the words. Then put the slider at 2.0%.
   - **Right:** the two can be told apart, as they can with one space. The owner asked for threads so that she could tell which to order. README.md counts inner spaces as a difference, but the page doesn't show this one.
   - **Seen:** at 0.5%, Heritage Twill "would give up first place to Heritage Twill". At 2.0% the page says "Order 130 cases of Heritage Twill: 4,680 sheets, for $43,056.00", which is the order for the renamed percale. Pasting the name with a no-break space, inside it or at its end, also gives look-alike titles with no threads.
2. **In print, the winner beside each hotel is broken into scraps.**
   - **Input:** print on A4 or Letter, upright, with the default margins.
   - **Right:** "Heritage Twill" in whole words, as on screen.
   - **Seen:** "H / erita / ge / Twil / l" and "H / arbo / r / Perc / ale", on five lines each.

### For the owner to decide

These follow your tickets or README.md, or are a matter of taste. Each starts from the samples.

- **Stopping "Repaid" at "Going missing" can change the winner.** This bears on README.md's open question. With a share of 80 and 4.0% lost, the twill wins, 87.3 to 87.0. With all that hotels are charged taken off, the percale would, 83.9 to 83.5. With the samples' sheets and weights, it matters from a share of 76.
- **A mistyped count shrinks the order, and nothing beside the order says that a hotel was left out.** Type "62 400" as The Grand's sheets sent, and press the overall rate, now 0.9%. The order is 34 cases with no warning, where it was 56. Only the hotel's own line says that it's incomplete.
- **Rounding the overall rate can leave an order short with no warning.** Make the hotels' missing 0, 0 and 155. That's 0.149%, shown as 0.1%. At 0.1% the order is 816 sheets of twill, and at 0.149% it would take 860.
- **Undo still works after Restore the samples, and can count a hotel twice.** Remove The Grand, restore the samples, and press Undo while its notice shows. It's listed twice, and the order goes from 56 cases to 90.
- **On an upright tablet, the ledger's totals are partly out of view** while the share is 0. At 810 px wide they're cut off mid-figure until the table is scrolled sideways. I saw it from 790 to 834 px.

## 2027-01-08, a second look, at 33083a1

Three more small bugs, none of them in the sums. I found no wrong winner and no panic. The code hasn't changed since the review above, so its two bugs are still open.

**What I tried,** on the built page in Chromium, where that review didn't look:

- The chart's lines, dots and axis on all three tabs, and its "Wins" band, for 100 random books against a model of my own. They all matched.
- 1,200 random edits, removals and undos. After every 20, the page matched a second tab, both before and after reloading that tab, apart from refused text.
- The Back button after another tab changed the book, blocked storage, and a tab left open on the release from before the share. That tab says that it can't save, and the newer book is unharmed.
- The keyboard alone, the browser's undo, editing in the middle of a figure, odd pasted numbers, a Japanese input method, sorting by each column with a share of 0, and "Put it back" among several notices.
- Emulated touch, dark mode and high contrast, larger text, and names that read right to left.
- Speed with five sheets and 40 hotels. A change took under 0.2 s, and under 0.4 s with the processor slowed four times.

### Bugs

Each starts from the samples.

1. **Undo can't bring back a figure once the page has tidied it, and undoes another field instead.**
   - **Input:** type `200` over the percale's washes, and then `12` over the twill's price. Press Tab, click the price again, and press Ctrl+Z four times.
   - **Right:** the price goes back to 13.50 first. README.md says that "a field has the browser's own undo", and it does if the price was typed as `12.25`. Each key is saved at once, so undo is the only way back to a figure that was written over.
   - **Seen:** the price stays at 12.00 however often it's pressed. The third and fourth presses take the percale's washes to 2 and then 110. Undo also can't bring back a count after `50000` becomes "50,000", a rate after `0.1` becomes "0.10", or the share after `40%` becomes "40".
2. **In high contrast, all four sliders are invisible.**
   - **Input:** open the page with forced colors, light or dark, as Windows' contrast themes give. I used Chromium's emulation of `forced-colors: active`.
   - **Right:** the sliders can be seen, since they're how losses and weights are set.
   - **Seen:** blank paper where the loss slider and the three weights should be, with no track and no button. The loss slider showed once it had the keyboard's focus. The score bars and the stretches of the "Wins" band vanish too, though their words stay.
3. **A name that reads right to left scrambles the order's sentence.**
   - **Input:** rename the twill `قطن مصري` (Egyptian cotton).
   - **Right:** "Order 56 cases of NAME: 1,344 sheets, for $18,144.00."
   - **Seen:** from left to right, it's drawn as "Order 56 cases of 1,344 :NAME sheets, for $18,144.00.", which reads as 1,344 sheets to a case. The table below it is right.

### For the owner to decide

- **On a phone, scrolling past a slider can change the winner.** At 390 px wide, start an upward swipe on the left end of the Feel slider. The page scrolls, Feel goes from 3 to 0, and that's saved. The order changes from 56 cases of the twill to 69 of the percale, while the winner is off the screen. Any plain slider does this under Chromium's emulated touch, but here there are four, each nearly as wide as the page. I haven't tried a real phone.
- **A mistyped case size leaves no trace after a reload.** Type "24 pcs" for the twill. The field refuses it, and the order becomes "1,338 sheets", which isn't a whole number of cases. After a reload the advice is gone, and it just says "sold singly". This follows your ticket and README.md.
- **A sheet's name stops at 40 characters, and nothing says so,** including README.md's limits. Pasting "Standard Textile Centium Satin T-300 Queen" leaves "… T-300 Que".
