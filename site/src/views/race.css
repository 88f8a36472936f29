.race {
  --row-height: 2.7rem;
  --score-width: max(3rem, var(--score-length) * 0.7rem);
  position: relative;
  height: calc(var(--rows) * var(--row-height));
  margin: auto 0 0;
  padding: 0;
  list-style: none;
}

li {
  position: absolute;
  inset: 0 0 auto;
  display: grid;
  grid-template: "place title cost score" auto "place bar bar score" 0.55rem / 1.9rem minmax(0, 1fr) auto var(--score-width);
  gap: 0.05rem 0.6rem;
  align-items: center;
  margin: 0;
  transform: translateY(calc(var(--row) * var(--row-height)));
}

@media (prefers-reduced-motion: no-preference) {
  li { transition: transform 450ms cubic-bezier(0.3, 0, 0.2, 1) }
  .bar i { transition: width 150ms }
}

.place { grid-area: place; font-style: italic }
.title { grid-area: title; display: flex; overflow: hidden; white-space: pre }
.shortened { overflow: hidden; text-overflow: ellipsis; white-space: nowrap }
.cost { grid-area: cost; color: var(--muted-foreground); font-size: 0.9rem }
.score { grid-area: score; color: var(--thread); font-size: 1.35rem; text-align: end }
.bar { grid-area: bar; display: flex; height: 100%; background: var(--shade) }
.unfilled { border: 1px dashed var(--rule); background: none }

.for-cost { background: var(--thread) }
.for-feel { background: repeating-linear-gradient(135deg, var(--thread) 0 2px, var(--paper) 2px 4px) }
.for-ironing { background: color-mix(in srgb, var(--thread) 45%, var(--paper)) }

.key {
  --thread: var(--muted-foreground);
  display: flex;
  flex-wrap: wrap;
  gap: 0 0.8rem;
  margin-top: -0.6rem;
  color: var(--muted-foreground);
  font-size: 0.85rem;
}

.key i { display: inline-block; width: 1rem; height: 0.55rem; margin-inline-end: 0.3rem }

@media (forced-colors: active) {
  i { --thread: CanvasText; --paper: Canvas; forced-color-adjust: none }
  .bar:not(.unfilled) { outline: 1px solid }
}
