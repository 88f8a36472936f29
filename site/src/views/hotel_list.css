.hotels :global(td) { vertical-align: baseline; white-space: normal }
.hotels :global(th:first-child) { width: 22% }

/* The table gives a count its label and its ruled line, and says which side it goes on. */
.hotels :global(.field label) { display: block; border: 0 }
.hotels :global(.field .label) { display: none }
.hotels :global(.field label input) { display: inline-block; min-width: 4rem; max-width: 100%; margin: -0.25rem -0.25rem 0.15rem; text-align: inherit }

.name {
  width: 100%;
  padding: 0 0.1rem;
  border: 0;
  background: none;
  box-shadow: none;
  color: var(--pen);
  font-size: 1.2rem;
  font-style: italic;
  text-overflow: ellipsis;
}

.name:is(:hover, :focus) { background: #fffdf6 }
.gap { color: var(--destructive); font-size: 0.9rem }

footer { display: flex; flex-wrap: wrap; align-items: center; justify-content: space-between; gap: 0.9rem }
.overall { font-size: 1.125rem }
