.winner {
  display: grid;
  grid-template: "cuttings heading" auto "cuttings reasons" 1fr / 7.5rem minmax(0, 1fr);
  gap: 0.4rem 1.5rem;
  overflow-wrap: anywhere;
}

.cuttings { grid-area: cuttings; display: grid; grid-auto-flow: column; gap: 3px; height: 10.5rem; rotate: -2deg }
.vacant { border: 1.5px dashed var(--rule) }

hgroup { grid-area: heading; align-self: center }
h2 { font-size: 2.4rem; font-weight: normal; line-height: 1.15 }

/* There's room for a long sentence, so that the standings keep still as it changes. */
.reasons { grid-area: reasons; display: grid; align-content: start; gap: 0.45rem; min-height: 8rem }
.outlook { font-size: 1.125rem }
.premium { color: var(--muted-foreground); font-size: 0.95rem; font-style: italic }

@media (max-width: 70rem) {
  .winner { grid-template: "cuttings heading" auto "reasons reasons" 1fr / 4rem minmax(0, 1fr); gap: 0.7rem 1rem }
  .cuttings { height: 4.5rem }
  h2 { font-size: 1.9rem }
}
