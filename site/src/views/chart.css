/* These margins match the slider's travel, so that the plumb line hangs from its button. */
.ribbon, .plot { margin: 0 0.8rem 0 calc(var(--axis-width) + 0.8rem) }

.ribbon { position: relative; display: flex; height: 1.35rem; padding: 0; background: var(--shade); list-style: none }

.ribbon::before {
  content: "Wins";
  position: absolute;
  right: calc(100% + 0.5rem);
  color: var(--muted-foreground);
  font-size: 0.8rem;
  line-height: 1.35rem;
}

.ribbon li {
  position: relative;
  z-index: 1;
  overflow: hidden;
  margin: 0;
  background: var(--thread);
  box-shadow: inset -1px 0 var(--paper);
  color: white;
  font-size: 0.75rem;
  line-height: 1.35rem;
  text-indent: 0.25rem;
  text-overflow: ellipsis;
  white-space: nowrap;
}

@media (forced-colors: active) {
  .ribbon li { outline: 1px solid; outline-offset: -1px }
}

.tied { --thread: var(--muted-foreground) }

.panel { display: flex; flex: 1; flex-direction: column; margin: 0; padding: 0 }
.plot { position: relative; flex: 1; min-height: 10rem; margin-block: 0.8rem 1.6rem; color: var(--muted-foreground); font-size: 0.8rem }
.plot > * { position: absolute }
.plot p { inset: 40% 0 auto; font-size: 1rem; font-style: italic; text-align: center }
.plot svg { width: 100%; height: 100%; overflow: visible }

.gridline { width: 100%; border-top: 1px solid var(--border) }
.gridline span { position: absolute; right: calc(100% + 0.5rem); translate: 0 -50% }
.tick { top: calc(100% + 0.25rem); translate: -50% }
.plumb-line { top: -2.5rem; bottom: 0; border-left: 1.5px solid #5b4327; translate: -50% }

.knot {
  width: 0.8rem;
  height: 0.8rem;
  border: 2px solid var(--paper);
  border-radius: 50%;
  background: var(--thread);
  translate: -50% -50%;
}

/* Each thread has its own stitch, so the lines can be told apart without their colors. */
polyline { fill: none; stroke: var(--thread); stroke-width: 2.25; stroke-linecap: round; vector-effect: non-scaling-stroke }
polyline.thread-madder { stroke-dasharray: 9 5 }
polyline.thread-moss { stroke-dasharray: 2.5 4.5 }
polyline.thread-ochre { stroke-dasharray: 10 5 0.5 5 }
polyline.thread-plum { stroke-dasharray: 0.1 6; stroke-width: 3.25 }

.legend { display: flex; flex-wrap: wrap; justify-content: center; gap: 0 1rem; margin: 0; padding: 0; font-size: 0.85rem }
.legend li { display: flex; align-items: center; gap: 0.35rem; margin: 0; overflow-wrap: anywhere }
.legend svg { flex: none; width: 28px }

.measures { align-self: center; margin-top: 0.4rem }
