header p { display: flex; align-items: baseline; gap: 0.75rem }
.loss-rate { font-size: 2.4rem; font-weight: normal; line-height: 1.15 }
.loss-words { color: var(--muted-foreground); font-style: italic }

.slider-and-chart { --axis-width: 1.7rem; display: flex; flex: 1; flex-direction: column; margin-top: -0.9rem }
input[type="range"] { position: relative; z-index: 1; width: calc(100% - var(--axis-width)); margin-left: var(--axis-width) }
