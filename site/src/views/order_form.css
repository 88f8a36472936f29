.weeks { display: grid; grid-template-columns: repeat(auto-fill, minmax(min(19rem, 100%), 1fr)); align-items: baseline; gap: 0.4rem 2rem }

.demand { color: var(--muted-foreground); font-size: 0.95rem }
.demand strong { color: var(--foreground); font-size: 1.3rem; font-weight: normal }

.orders, .orders :global(:is(table, thead, tbody, tr, th, td)) { background: none }
.footnote { color: var(--muted-foreground); font-size: 0.95rem; font-style: italic }
