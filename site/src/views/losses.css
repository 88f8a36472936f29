header p { display: flex; align-items: baseline; gap: 0.75rem }
.loss-rate { font-size: 2.4rem; font-weight: normal; line-height: 1.15 }
.loss-words { color: var(--muted-foreground); font-style: italic }
