button.loss {
  display: inline;
  color: var(--pen);
  font: inherit;
  font-weight: bold;
  text-decoration: underline dashed 1px;
  text-underline-offset: 0.2em;
  cursor: pointer;
}

button.loss:hover { text-decoration-style: solid }
button.loss[aria-current="true"] { background: var(--shade) }

/* The padding makes room for a finger, and the margin takes it back from the line. */
button.padded { margin: -0.2rem -0.1rem; padding: 0.2rem; border-radius: var(--radius) }
