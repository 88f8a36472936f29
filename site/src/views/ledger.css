.rates { display: grid; grid-template-columns: repeat(auto-fit, minmax(min(19rem, 100%), 1fr)); gap: 0.4rem 2rem }

/* On a small phone, the words after the share wrap before its figure is squeezed. */
.rates :global(.unit) { white-space: normal }
.rates :global(input) { flex-shrink: 0 }

/* A seventh column needs more room, so the rows become cards sooner, and headings may wrap. */
.ledger.in-pane :global(th button) { height: auto; white-space: normal; text-align: end }
