header p { display: flex; align-items: center; gap: 0.75rem }
.loss-rate { font-size: 2.4rem; font-weight: normal; line-height: 1.15 }
.loss-words { color: var(--muted-foreground); font-style: italic; line-height: 1.2 }

.slider-and-chart { --axis-width: 1.7rem; display: flex; flex: 1; flex-direction: column; margin-top: -0.6rem }
input.slider { position: relative; z-index: 1; width: calc(100% - var(--axis-width)); margin-left: var(--axis-width) }
