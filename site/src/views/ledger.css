.rates { display: grid; grid-template-columns: repeat(auto-fill, minmax(16rem, 1fr)); gap: 0 2.5rem }

.ledger {
  --background: var(--paper);
  --card: var(--paper);
  --muted: #f1e8d0;
  --accent: var(--shade);
}

.sheet { padding-inline-start: 0.6rem; border-inline-start: 4px solid var(--thread); overflow-wrap: anywhere }
