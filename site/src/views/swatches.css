.swatches { display: grid; grid-template-columns: repeat(auto-fill, minmax(12.25rem, 1fr)); gap: 2rem 1.5rem }
.swatch { position: relative; display: flex; flex-direction: column }

.mount { height: 7rem; rotate: -1deg }
.swatch:nth-child(even) .mount { rotate: 0.8deg }
.incomplete .mount { opacity: 0.6 }

.ticket {
  position: absolute;
  top: 4.4rem;
  left: -0.4rem;
  padding: 0.25rem 0.7rem;
  background: var(--paper);
  box-shadow: 0 1px 3px #0007;
  font-size: 0.75rem;
  font-weight: bold;
  letter-spacing: 0.12em;
  text-transform: uppercase;
  rotate: -2deg;
}

.ticket.won { background: var(--bookcloth); color: var(--gilt) }
.incomplete :is(.ticket, .outcome) { color: var(--destructive) }

.name {
  width: 100%;
  margin: 0.5rem 0 0.2rem;
  padding: 0 0.1rem;
  border: 0;
  border-bottom: 3px double var(--rule);
  border-radius: 0;
  background: none;
  box-shadow: none;
  color: var(--pen);
  font-size: 1.35rem;
  font-style: italic;
  text-overflow: ellipsis;
}

select {
  field-sizing: content;
  width: auto;
  height: auto;
  min-height: 0;
  padding: 0.2rem 0.85rem 0 0.1rem;
  border: 0;
  border-bottom: 1px dotted var(--rule);
  border-radius: 0;
  background-color: transparent;
  background-position: right 5px top 60%, right 0 top 60%;
  background-size: 5px 5px;
  box-shadow: none;
  color: var(--pen);
  font-size: 0.95rem;
  font-style: italic;
}

.outcome { margin-top: 0.6rem; color: var(--muted-foreground); font-size: 0.9rem }
.outcome strong { display: block; color: var(--foreground); font-size: 1.3rem; font-weight: normal }

/* On a phone, the swatches stay side by side and are leafed through. */
@media screen and (max-width: 34rem) {
  .swatches { grid: auto / auto-flow 12.5rem; margin-inline: -1rem; padding: 0.4rem 1rem; overflow-x: auto }
}
