.weeks { display: grid; grid-template-columns: repeat(auto-fill, minmax(min(19rem, 100%), 1fr)); align-items: baseline; gap: 0.4rem 2rem }

.demand { color: var(--muted-foreground); font-size: 0.95rem }
.demand strong { color: var(--foreground); font-size: 1.3rem; font-weight: normal }

/* The sentence is on a slip that's pasted into the book. */
.slip { display: grid; gap: 0.5rem; margin: 0.3rem 0; padding: 1rem clamp(0.75rem, 2vw, 1.4rem); background: #fffdf6; box-shadow: 0 1px 3px #0005; overflow-wrap: anywhere }
.recommendation { font-size: clamp(1.1rem, 4.5vw, 1.4rem) }
.short { color: var(--destructive) }

/* Billions are written smaller, so that a line still fits across the page. */
.crowded :global(td) { font-size: clamp(0.8rem, 1.4vw, 1rem) }

.footnote { color: var(--muted-foreground); font-size: 0.95rem; font-style: italic }
