# Reviews

## 2027-01-08, at bfab089

Two small bugs, both in how things are shown. I found no wrong sum or winner, no lost data and no panic.

**What I tried,** on the built page in Chromium:

- The share's ticket, and good and bad text for the share, typed a key at a time.
- 400 random books against a model of my own: scores, ledger, winner, the sentence's rates, hotels' winners and orders. The only difference was one sheet more in a few orders of over 12,000, since trips are rounded down.
- Double clicks, removing everything and undoing it, two tabs, reloads, an older book, a saved book cut short, full storage, and sorting by "Repaid" before it goes.
- Odd names, five sheets and 40 hotels at the limits, widths from 320 to 1,280 px, and printing.

### Bugs

Each starts from the samples.

1. **A stray space gives two sheets titles that look exactly the same.**
   - **Input:** rename the percale `Heritage  Twill`, with two spaces between the words. Then put the slider at 2.0%.
   - **Right:** the two can be told apart, as they can with one space. The owner asked for threads so that she could tell which to order. README.md counts inner spaces as a difference, but the page doesn't show this one.
   - **Seen:** at 0.5%, Heritage Twill "would give up first place to Heritage Twill". At 2.0% the page says "Order 130 cases of Heritage Twill: 4,680 sheets, for $43,056.00", which is the order for the renamed percale. Pasting the name with a no-break space, inside it or at its end, also gives look-alike titles with no threads.
2. **In print, the winner beside each hotel is broken into scraps.**
   - **Input:** print on A4 or Letter, upright, with the default margins.
   - **Right:** "Heritage Twill" in whole words, as on screen.
   - **Seen:** "H / erita / ge / Twil / l" and "H / arbo / r / Perc / ale", on five lines each.

### For the owner to decide

These follow your tickets or README.md, or are a matter of taste. Each starts from the samples.

- **Stopping "Repaid" at "Going missing" can change the winner.** This bears on README.md's open question. With a share of 80 and 4.0% lost, the twill wins, 87.3 to 87.0. With all that hotels are charged taken off, the percale would, 83.9 to 83.5. With the samples' sheets and weights, it matters from a share of 76.
- **A mistyped count shrinks the order, and nothing beside the order says that a hotel was left out.** Type "62 400" as The Grand's sheets sent, and press the overall rate, now 0.9%. The order is 34 cases with no warning, where it was 56. Only the hotel's own line says that it's incomplete.
- **Rounding the overall rate can leave an order short with no warning.** Make the hotels' missing 0, 0 and 155. That's 0.149%, shown as 0.1%. At 0.1% the order is 816 sheets of twill, and at 0.149% it would take 860.
- **Undo still works after Restore the samples, and can count a hotel twice.** Remove The Grand, restore the samples, and press Undo while its notice shows. It's listed twice, and the order goes from 56 cases to 90.
- **On an upright tablet, the ledger's totals are partly out of view** while the share is 0. At 810 px wide they're cut off mid-figure until the table is scrolled sideways. I saw it from 790 to 834 px.
