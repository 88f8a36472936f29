@import "stet/look";

@palette { color: #2d4373; gray: warm }

/* The page is a mill's swatch book: cream leaves in a cloth cover, filled in with blue ink. */
:root {
  --font-sans: "Iowan Old Style", "Palatino Linotype", Palatino, Charter, "Liberation Serif", serif;
  --font-heading: var(--font-sans);
  --font-size: 1.0625rem;
  --radius: 3px;

  --bookcloth: #22332f;
  --gilt: #e6cf98;
  --paper: #f8f1de;
  --shade: #ebe1c6;
  --rule: #c4b591;
  --pen: #243c78;
  --border: #d9cdae;
}

.thread-indigo { --thread: #2f4a86 }
.thread-madder { --thread: #ab3a2b }
.thread-moss { --thread: #4d7030 }
.thread-ochre { --thread: #996610 }
.thread-plum { --thread: #7d3a73 }

html { background: none }

body {
  background:
    repeating-linear-gradient(0deg, #ffffff08 0 1px, transparent 1px 3px),
    repeating-linear-gradient(90deg, #00000022 0 1px, transparent 1px 3px),
    var(--bookcloth);
  font-variant-numeric: lining-nums tabular-nums;
  line-height: 1.4;
}

h1, h2, h3, p { margin: 0 }

.cover { max-width: 78rem; margin: 0 auto; padding: 0 clamp(0.5rem, 2.5vw, 2rem) 3rem; background: none }
main { display: grid; grid-template-columns: minmax(0, 1fr); gap: 1.5rem; padding: 0 }

.masthead {
  display: flex;
  flex-wrap: wrap;
  align-items: baseline;
  justify-content: space-between;
  gap: 0.1rem 2rem;
  padding: 1.1rem 0.25rem 0.9rem;
  color: var(--gilt);
}

.masthead h1 { font-size: clamp(1.25rem, 5vw, 1.7rem); font-weight: normal; letter-spacing: 0.16em; text-transform: uppercase }
.masthead p { font-style: italic }
.colophon { margin-top: 2rem; color: var(--gilt); font-size: 0.95rem; font-style: italic; text-align: center }

/* The shadows are the edges of the leaves underneath. */
.paper {
  border-radius: 4px;
  background: var(--paper);
  box-shadow: 0 2px 0 #d5c8a5, 0 3px 0 var(--paper), 0 5px 0 #c4b591, 0 12px 24px #0007;
}

dialog, .toast { background: var(--paper) }
.toast { overflow-wrap: anywhere }

.paper > section { display: flex; flex-direction: column; gap: 0.9rem; padding: 1.4rem clamp(1rem, 3vw, 2.25rem) }

.spread { display: grid; grid-template-columns: repeat(2, minmax(0, 1fr)) }
.spread > :first-child { background: linear-gradient(to left, #5a43142e, #5a43140d 0.6rem, transparent 2.2rem) }
.spread > :last-child { background: linear-gradient(to right, #5a431440, #5a431414 2px, transparent 1.6rem) }

.leaf-heading { display: flex; flex-wrap: wrap; align-items: baseline; gap: 0 0.9rem }
.leaf-heading h2 { font-size: 1.4rem; font-weight: normal; letter-spacing: 0 }
.leaf-heading p { color: var(--muted-foreground); font-size: 0.95rem; font-style: italic }

.eyebrow {
  color: var(--muted-foreground);
  font-size: 0.78rem;
  font-weight: bold;
  letter-spacing: 0.16em;
  line-height: 1.4;
  text-transform: uppercase;
}

/* A table is drawn straight onto its leaf. Only the ledger shades the ends of a hovered row. */
.on-paper, .on-paper :is(table, thead, tbody, tr, th, td) { background: none }
.on-paper:not(.ledger) tr { --row-background: transparent }

/* A sheet's title in a table, beside its thread. */
.sheet { padding-inline-start: 0.6rem; border-inline-start: 4px solid var(--thread); overflow-wrap: anywhere }

/* A slider is a button that slides along a line of stitches. */
input[type="range"] {
  --thumb: 1.6rem;
  --hole: var(--paper) 1.4px, transparent 2px;
  --horn: radial-gradient(circle, #5b4327 46%, #33240f 50%, #7a5c37 58%);
  --button:
    radial-gradient(circle at 39% 39%, var(--hole)),
    radial-gradient(circle at 61% 39%, var(--hole)),
    radial-gradient(circle at 39% 61%, var(--hole)),
    radial-gradient(circle at 61% 61%, var(--hole)),
    var(--horn);
  appearance: none;
  width: 100%;
  height: 2.25rem;
  margin: 0;
  padding: 0;
  background: repeating-linear-gradient(90deg, var(--muted-foreground) 0 7px, transparent 7px 11px) center / calc(100% - var(--thumb)) 2px no-repeat;
  cursor: grab;
}

input[type="range"]::-webkit-slider-runnable-track { height: var(--thumb); background: none }
input[type="range"]::-moz-range-track { background: none }

input[type="range"]::-webkit-slider-thumb {
  appearance: none;
  width: var(--thumb);
  height: var(--thumb);
  margin: 0;
  border: 0;
  border-radius: 50%;
  background: var(--button);
  box-shadow: 0 1px 3px #0008;
}

input[type="range"]::-moz-range-thumb {
  width: var(--thumb);
  height: var(--thumb);
  border: 0;
  border-radius: 50%;
  background: var(--button);
  box-shadow: 0 1px 3px #0008;
}

/* High contrast takes backgrounds away, so a slider keeps its own, in the reader's colors. */
@media (forced-colors: active) {
  input[type="range"] {
    --paper: Canvas;
    --muted-foreground: CanvasText;
    --horn: linear-gradient(CanvasText, CanvasText);
    forced-color-adjust: none;
  }

  input[type="range"]:focus-visible { outline-color: Highlight }
}

@media screen and (max-width: 54rem) {
  .spread { grid-template-columns: minmax(0, 1fr) }
  .spread > :first-child { border-top: 1px solid var(--rule); background: none }

  /* The slider goes on top, where a longer sentence can't push it out from under a finger. */
  .spread > :last-child { order: -1; padding-bottom: 0.8rem; background: none }
}

@media print {
  body { background: none }
  .masthead, .colophon { color: inherit }
  .paper { box-shadow: none; break-inside: avoid; print-color-adjust: exact }
}
