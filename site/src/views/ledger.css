.rates { display: grid; grid-template-columns: repeat(auto-fit, minmax(min(19rem, 100%), 1fr)); gap: 0.4rem 2rem }

.ledger {
  --background: var(--paper);
  --card: var(--paper);
  --muted: #f1e8d0;
  --accent: var(--shade);
}

.sheet { padding-inline-start: 0.6rem; border-inline-start: 4px solid var(--thread); overflow-wrap: anywhere }
