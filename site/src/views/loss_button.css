/* The padding makes room for a finger, and the margin takes it back from the line. */
button.loss {
  display: inline;
  margin: -0.2rem -0.1rem;
  padding: 0.2rem;
  border-radius: var(--radius);
  color: var(--pen);
  font: inherit;
  font-weight: bold;
  text-decoration: underline dashed 1px;
  text-underline-offset: 0.2em;
  cursor: pointer;
}

button.loss:hover { text-decoration-style: solid }
button.loss[aria-current="true"] { background: var(--shade) }
