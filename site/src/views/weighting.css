.weighting { display: grid; grid-template-columns: 13rem repeat(3, minmax(0, 1fr)); gap: 0.6rem 2.5rem; margin: -0.4rem 0 -0.6rem }
header { align-content: start }

label { display: grid; grid-template-columns: 1fr auto; align-items: baseline; gap: 0; font-size: 1rem; font-weight: normal }
strong { margin-inline-start: 0.2rem; color: var(--pen); font-size: 1.2rem; font-style: italic; font-weight: normal }
.share { color: var(--muted-foreground); font-size: 0.85rem }
input.slider { --thumb: 1.25rem; grid-column: 1 / -1 }

@media (max-width: 72rem) {
  .weighting { grid-template-columns: repeat(3, minmax(0, 1fr)); column-gap: 1.5rem }
  header { grid-column: 1 / -1 }
}

@media screen and (max-width: 50rem) {
  .weighting { grid-template-columns: minmax(0, 1fr) }
}
