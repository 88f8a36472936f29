.method {
  display: grid;
  grid-template-columns: repeat(auto-fit, minmax(min(13rem, 100%), 1fr));
  gap: 1rem 2rem;
  margin-top: 0.4rem;
  padding-top: 1.2rem;
  border-top: 3px double var(--rule);
}

/* Three across would leave the fourth note on its own. */
@media (48rem < width < 68rem) {
  .method { grid-template-columns: 1fr 1fr }
}

p { margin-top: 0.25rem; font-size: 0.95rem }
