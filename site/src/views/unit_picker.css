.units { display: flex; flex-wrap: wrap; align-items: center; align-self: start; gap: 0.2rem 0.5rem; font-size: 0.95rem }
select { width: auto; border-color: var(--rule); background-color: transparent; color: var(--pen) }
small { font-size: 0.85rem; color: var(--muted-foreground); font-style: italic }
