.rates { display: grid; grid-template-columns: repeat(auto-fit, minmax(min(19rem, 100%), 1fr)); gap: 0.4rem 2rem }

.ledger, .ledger :global(:is(table, thead, tbody, tr, th, td)) { background: none }
